import ./entries { parse_entries }
import ./samples { day, deals_text, history_text, regions_text }

// Makes one edit to today's list, and records it.
fn recorded(from: Str, to: Str, since: Str) -> Text {
  today = RegionList.parse(regions_text.replace(from, to))
  update = record(history_text, today, day(since), parse_entries(deals_text))
  update.added.join("; ")
}

test recorded {
  "AT CH DE\n", "DE CH AT\n", "2027-01-01" => ""
  "EU = AT", "EU = CH AT", "2027-01-01"    => "2027-01-01 countries EU = CH AT DE FR HR IE"
  "de en fr", "de en cy", "2001-01-01"     => "2001-01-01 languages ALL = de en cy"
  "DACH", "ALPS", "2021-05-02"             => "2021-05-02 countries ALPS = AT CH DE; 2021-05-02 countries DACH ="
}

test "a definition can't reach back to a deal that it would change" {
  to = each("DACH = AT DE", "ALPS = AT CH DE")
  expect recorded("DACH = AT CH DE", to, "2021-05-01") fails Refusal.would_change(
    Contract { id: "D2", .. },
    _,
    _,
  )
}

test "a definition can't go before the region's latest" {
  expect recorded("EU = AT", "EU = CH AT", "2020-01-31") fails Refusal.superseded("EU")
}

test "a deal that names a new region doesn't stop it from being recorded" {
  entries = parse_entries("D | T | B | 2027-01-01 | 2027-01-01.. | exclusive | en | ISLES | ALL")
  today = RegionList.parse("{regions_text}\ncountries ISLES = GB IE")
  update = record(history_text, today, day("2027-01-01"), entries)
  expect entries[0].expand(History.parse(update.history_text)).countries
    == :only(Set.of(["GB", "IE"]))
}

test "a name that can't be read yet doesn't let the rest of a deal change" {
  shorthand_fields = each("dee | DACH", "de | DACH, ISLES", "de | ISLES ex (DACH)")
  entries =
    parse_entries("D | T | B | 2021-01-01 | 2021-01-01.. | exclusive | {shorthand_fields} | ALL")
  today = RegionList.parse("{regions_text.replace("DACH = AT", "DACH =")}\ncountries ISLES = GB IE")
  expect record(history_text, today, day("2021-01-01"), entries) fails Refusal.would_change(
    Contract { id: "D", .. },
    _,
    _,
  )
  expect record(history_text, today, day("2021-01-02"), entries) succeeds
}

// Whether `record` can drop ebook and add UK on the day that a deal was signed.
fn can_drop_ebook(terms: Str) -> Bool {
  entries = parse_entries("D | T | B | 2021-01-01 | 2021-01-01..2021-12-31 | {terms}")
  today = RegionList.parse(regions_text.replace(" ebook", "").replace(" US", " UK US"))
  _ = record(history_text, today, day("2021-01-01"), entries) catch Refusal(_) { return false }
  true
}

test can_drop_ebook {
  "exclusive | en | GB | ALL"                => false
  "non-exclusive | en | GB | ALL ex (PRINT)" => false
  "exclusive | en | GB | ALL ex (ebook)"     => true
  "exclusive | en | GB | ALL, ebook"         => true
  "exclusive | en | WORLD | PRINT, ebook"    => true

  // These can't be read yet.
  "exclusive | en | UK | ALL"                => false
  "exclusive | en | UK | ALL ex (ebook)"     => true
  "exclusive | enn | GB | ALL"               => false
  "exclusive | en | GB | ALL ex (PRNIT)"     => false
  "exclusive | en | GB | PRNIT"              => true
}

test "a region can't lose a dropped code while a deal for WORLD has it only by that name" {
  history = "{history_text}\n2015-01-01 countries WORLD = AT DE FR GB HR IE US"
  entries =
    parse_entries("D | T | B | 2021-01-01 | 2021-01-01.. | exclusive | en | WORLD, DACH | ALL")
  today = RegionList.parse(regions_text.replace(" CH", ""))
  expect record(history, today, day("2021-01-01"), entries) fails Refusal.would_change(_, _, _)
  expect record(history, today, day("2021-01-02"), entries) succeeds
}

test "a first history has all of today's list" {
  today = RegionList.parse(regions_text)
  history = History.parse(record("", today, day("2027-01-01"), []).history_text)
  expect history.latest_regions() == today.regions
}
