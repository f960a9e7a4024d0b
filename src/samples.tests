// A small office, which the other tests share. GB left the EU in 2020, and HR joined it in 2013.
import time { Date }

pub const regions_text = """
  languages ALL = de en fr
  countries WORLD = AT CH DE FR GB HR IE US
  countries EU = AT DE FR HR IE
  countries DACH = AT CH DE
  editions ALL = hardback paperback ebook
  editions PRINT = hardback paperback
  """

pub const history_text = """
  2000-01-01 languages ALL = de en fr
  2000-01-01 countries WORLD = AT CH DE FR GB HR IE US
  2000-01-01 countries EU = AT DE FR GB IE
  2000-01-01 countries DACH = AT CH DE
  2000-01-01 editions ALL = hardback paperback ebook
  2000-01-01 editions PRINT = hardback paperback
  2013-07-01 countries EU = AT DE FR GB HR IE
  2020-02-01 countries EU = AT DE FR HR IE
  """

pub fn day(text: Str) -> Date { Date.parse(text) else panic("a test's date is valid") }
