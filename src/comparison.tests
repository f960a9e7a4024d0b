import ./old_reader { OldDeal }
import ./samples { history_text, regions_text }

fn finding_for(countries: Str, today_text: Str = regions_text) -> Finding {
  line = "D | T | B | 2015-01-01 | 2015-01-01.. | exclusive | de | {countries} | ebook"
  today = RegionList.parse(today_text)
  compare(deals.parse_entries(line), History.parse(history_text), today, today_text)[0]
}

test "the readers agree on a deal whose regions haven't changed" {
  expect finding_for("WORLD ex (DACH ex (CH), US)", "\u{feff}{regions_text}")
    == Finding { id: "D", changed_names: [], differences: [] }
}

test "the readers agree on the deepest shorthand" {
  expect finding_for("DACH ex (".repeat(199) + "CH" + ")".repeat(199)).differences == []
}

test "a change to a region affects a deal, even if it makes no difference" {
  expect finding_for("EU, GB") == Finding { id: "D", changed_names: ["EU"], differences: [] }
}

test "a region that has left today's list is beyond the old reader" {
  finding = finding_for("DACH", regions_text.replace("DACH", "ALPS"))
  expect finding.differences == [:refuses("unknown name DACH")] and not finding.is_disagreement()
}

fn old_answer(buyer: Str, countries: List<Text>) -> List<Reading> {
  contract = "D | T | {buyer} | 2015-01-01 | 2015-01-01.. | exclusive"
  [:accepted(OldDeal { contract, languages: ["de"], countries, editions: ["ebook"] })]
}

test "other codes for an unaffected deal are a disagreement" {
  OldReader.read_deals.answer_next(old_answer("B", ["AT", "DE", "FR"]))
  finding = finding_for("DACH")
  expect finding.differences == [:misses(:countries, ["CH"]), :adds(:countries, ["FR"])]
  expect finding.is_disagreement()
}

test "a changed region doesn't excuse another buyer" {
  OldReader.read_deals.answer_next(old_answer("C", ["FR"]))
  expect finding_for("EU").is_disagreement()
}
