// A small office, which the other tests share. GB left the EU in 2020, and HR joined it in 2013.
import time { Date }
import ./deals { Deal }
import ./history { History }
import ./regions { RegionList }

pub const regions_text = """
  languages ALL = de en fr
  countries WORLD = AT CH DE FR GB HR IE US
  countries EU = AT DE FR HR IE
  countries DACH = AT CH DE
  editions ALL = hardback paperback ebook
  editions PRINT = hardback paperback
  """

pub const history_text = """
  2000-01-01 languages ALL = de en fr
  2000-01-01 countries WORLD = AT CH DE FR GB HR IE US
  2000-01-01 countries EU = AT DE FR GB IE
  2000-01-01 countries DACH = AT CH DE
  2000-01-01 editions ALL = hardback paperback ebook
  2000-01-01 editions PRINT = hardback paperback
  2013-07-01 countries EU = AT DE FR GB HR IE
  2020-02-01 countries EU = AT DE FR HR IE
  """

pub fn day(text: Str) -> Date { Date.parse(text) else panic("a test's date is valid") }

pub const deals_text = """
  D1 | Salt | Ash | 2012-03-01 | 2012-06-01..2030-05-31 | exclusive | en | WORLD ex (EU ex (IE), US) | PRINT
  D2 | Salt | Birke | 2021-05-01 | 2021-05-01.. | exclusive | de | DACH | ALL
  D3 | Tides | Cedar | 2015-01-01 | 2015-01-01..2024-12-31 | non-exclusive | ALL ex (fr) | EU | ebook
  """

pub fn read_deals(text: Str) -> List<Deal> {
  deals.read_all(text, History.parse(history_text), RegionList.parse(regions_text))
}
