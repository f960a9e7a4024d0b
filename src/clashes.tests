import ./history { History }
import ./regions { RegionList }
import ./rights { known_rights }
import ./samples { history_text, read_deals, regions_text }

// Sets a deal beside one for English print in the EU of 2015, through the 2020s.
fn clash_with(ending: Str) -> Text {
  text = "A | T | B | 2015-01-01 | 2020-01-01..2029-12-31 | exclusive | en | EU | PRINT\n"
    + "B | T | B | 2021-01-01 | {ending}"
  known = known_rights(History.parse(history_text), RegionList.parse(regions_text))
  [clash] = find(read_deals(text), known) else return "none"
  right = clash.overlap.right
  "{right.language} {right.country} {right.edition} {clash.overlap.day}"
}

test clash_with {
  "2021-01-01.. | exclusive | ALL | WORLD | ALL"              => "en AT hardback 2021-01-01"
  "2021-01-01.. | exclusive | en | WORLD ex (EU) | paperback" => "en GB paperback 2021-01-01"
  "2029-12-31.. | exclusive | en | FR | PRINT"                => "en FR hardback 2029-12-31"
  "2010-01-01..2020-01-01 | exclusive | en | FR | PRINT"      => "en FR hardback 2020-01-01"
  "2030-01-01.. | exclusive | en | FR | PRINT"                => "none"
  "2010-01-01..2019-12-31 | exclusive | en | FR | PRINT"      => "none"
  "2021-01-01.. | non-exclusive | en | FR | PRINT"            => "none"
  "2021-01-01.. | exclusive | ALL ex (en) | FR | PRINT"       => "none"
  "2021-01-01.. | exclusive | en | WORLD ex (EU, GB) | PRINT" => "none"
  "2021-01-01.. | exclusive | en | FR | ebook"                => "none"
}
