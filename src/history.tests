import ./lines { BadInput }
import ./samples { day, history_text }

fn members(text: Str, name: Str, date: Str) -> Text {
  history = History.parse(text)
  meaning = history.meaning(:countries, name, day(date)) else return "unknown"
  history.codes(:countries).keys().filter(code => meaning.has(code)).sorted().join(" ")
}

test "a definition is in force from its first day, in whatever order the lines are" {
  text = each("{history_text}", history_text.lines().reversed().join("\n"))
  expect members(text, "EU", "1999-12-31") == "unknown"
  expect members(text, "EU", "2013-06-30") == "AT DE FR GB IE"
  expect members(text, "EU", "2013-07-01") == "AT DE FR GB HR IE"
  expect members(text, "EU", "2020-01-31") == "AT DE FR GB HR IE"
  expect members(text, "EU", "9999-12-31") == "AT DE FR HR IE"
}

test "of two definitions for one day, the later line counts" {
  expect members("{history_text}\n2020-02-01 countries EU = FR", "EU", "2020-02-01") == "FR"
}

test "a retired region is only known to older deals" {
  text = "{history_text}\n2015-01-01 countries DACH ="
  expect members(text, "DACH", "2014-12-31") == "AT CH DE"
  expect members(text, "DACH", "2015-01-01") == "unknown"
}

test "a country can take in one that later split from it" {
  text =
    "2011-07-09 countries WORLD = SD SS\n2000-01-01 countries SD = SD SS\n2011-07-09 countries SD ="
  expect members(text, "SD", "2011-07-08") == "SD SS"
  expect members(text, "SD", "2011-07-09") == "SD"
}

test "a bad date or an unlisted member is refused" {
  expect History.parse("countries EU = FR") fails BadInput { line: 1, .. }
  expect History.parse("{history_text}\n2021-01-01 countries EU = UK") fails BadInput {
    line: 9,
    message: "UK isn't listed in countries WORLD",
  }
}

// Gives WORLD these definitions, and returns the day from which GB is gone.
fn gb_dropped_on(lists: [Text]) -> Text {
  text = lists.map(list => list.replace(":", " countries WORLD =")).join("\n")
  dropped = History.parse(text).dropped_on(:countries, "GB") else return "never"
  "{dropped}"
}

test gb_dropped_on {
  ["2000-01-01: GB US"]                                     => "never"
  ["2002-01-01: US", "2000-01-01: GB US", "2001-01-01: UK"] => "2001-01-01"
  ["2000-01-01: GB", "2001-01-01: US", "2002-01-01: GB"]    => "never"
  ["2000-01-01: GB", "2002-01-01: GB", "2002-01-01: US"]    => "2002-01-01"
  ["2000-01-01: US", "2000-01-01: GB", "2003-01-01: US"]    => "2003-01-01"
}
