import ./samples { day, deals_text, history_text }

fn read_sample(text: Str) -> List<Expansion> { expand_all(text, History.parse(history_text)) }

test "a deal is read with the regions of its signing date" {
  expect read_sample(deals_text)[0] == Expansion {
    contract: Contract {
      id: "D1",
      title: "Salt",
      buyer: "Ash",
      signed: day("2012-03-01"),
      period: Period { first: day("2012-06-01"), last: day("2030-05-31") },
      is_exclusive: true,
    },
    languages: :only(Set.of(["en"])),
    countries: :all_but(Set.of(["AT", "DE", "FR", "GB", "US"])),
    editions: :only(Set.of(["hardback", "paperback"])),
  }
}

test "the signing date counts, and not the first day" {
  deals = read_sample("D | T | B | 2020-01-31 | 2021-01-01.. | exclusive | en | EU | ebook")
  expect deals[0].countries.has("GB")
}

// Makes one change to the sample deals.
fn refusal(from: Str, to: Str) -> Text {
  _ = read_sample(deals_text.replace(from, to)) catch e { return "{e.line else 0}: {e.message}" }
  "accepted"
}

test refusal {
  " | PRINT", ""               => "1: expected 9 fields, but found 8"
  "Birke", ""                  => "2: field 3 is empty"
  "D3", "D1"                   => "3: the ID D1 is used twice"
  "2012-03-01", "2012-02-30"   => "1: \"2012-02-30\" isn't a date such as 2027-03-01"
  "2021-05-01..", "2021-05-01" => "2: expected FIRST..LAST or FIRST.."
  "2030-05-31", "2012-05-31"   => "1: the deal ends before it starts"
  "2030-05-31", "2012-06-01"   => "accepted"
  "D2", "#2"                   => "2: an ID can't start with #, and a comment needs a space after it"
  "D2", "#\n# D2"              => "accepted"
  "non-exclusive", "sole"      => "3: \"sole\" isn't exclusive or non-exclusive"
  "DACH", "DACH,"              => "2: countries: expected a name"
  "DACH", "UK"                 => "2: countries: the history doesn't say what UK meant on 2021-05-01"
  "2012-03-01", "1999-12-31"   => "1: countries: the history doesn't say what EU meant on 1999-12-31"
  "ebook", "en"                => "3: editions: the history doesn't say what en meant on 2015-01-01"
}
