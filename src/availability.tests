import ./samples { day, read_deals }

const all_rights = Rights {
  languages: ["de", "en", "fr"],
  countries: ["DE", "FR", "GB"],
  editions: ["hardback", "ebook"],
}

// Each deal is given from its period on.
fn rows(endings: [Text], on: Str = "2027-01-01") -> List<Text> {
  text = List.filled_by(endings.size, at => "D{at} | T | B | 2015-01-01 | {endings[at]}").join("\n")
  unsold_rows(read_deals(text), all_rights, day(on)).map(row => {
    "{row.languages.join(" ")} | {row.countries.join(" ")} | {row.editions.join(" ")}"
  })
}

const everything = "de en fr | DE FR GB | hardback ebook"

test "with no deals, everything is for sale" { expect rows([]) == [everything] }

test "a deal for everything leaves nothing" {
  expect rows(["2015-01-01.. | exclusive | ALL | WORLD | ALL"]) == []
}

test "an old deal for the EU still holds GB" {
  expect rows(["2015-01-01.. | exclusive | en | EU | ebook"])
    == ["de fr | DE FR GB | hardback ebook", "en | DE FR GB | hardback"]
}

test "a deal holds its rights before it starts, and through its last day" {
  deal: List<Text> = ["2030-01-01..2030-12-31 | exclusive | ALL | WORLD | ALL"]
  expect rows(deal, "2029-12-31") == [] and rows(deal, "2030-12-31") == []
  expect rows(deal, "2031-01-01") == [everything]
}

test "a non-exclusive deal holds nothing" {
  expect rows(["2015-01-01.. | non-exclusive | ALL | WORLD | ALL"]) == [everything]
}

test "languages with the same rights left share a row" {
  expect rows([
    "2015-01-01.. | exclusive | de | DE | ALL",
    "2015-01-01.. | exclusive | fr | DACH | ALL",
  ]) == ["de fr | FR GB | hardback ebook", "en | DE FR GB | hardback ebook"]
}
