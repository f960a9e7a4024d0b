import ./lines { Line }
import ./old_reader { OldDeal }
import ./samples { history_text, regions_text }

fn finding_for(countries: Str, today_text: Str = regions_text) -> Finding {
  line = "D | T | B | 2015-01-01 | 2015-01-01.. | exclusive | de | {countries} | ebook"
  today = RegionList.parse(today_text)
  compare(entries.parse_entries(line), History.parse(history_text), today, today_text)[0]
}

test "the readers agree on a deal whose regions haven't changed" {
  expect finding_for("WORLD ex (DACH ex (CH), US)", "\u{feff}{regions_text}")
    == Finding { id: "D", changed_names: [], differences: [] }
}

test "the readers agree on a title that has unprintable characters" {
  line = "D | \u{200e}Salt\tRoad | B | 2015-01-01 | 2015-01-01.. | exclusive | de | DE | ebook"
  today = RegionList.parse(regions_text)
  findings = compare(entries.parse_entries(line), History.parse(history_text), today, regions_text)
  expect findings[0].differences == []
}

test "the readers agree on the deepest shorthand" {
  expect finding_for("DACH ex (".repeat(199) + "CH" + ")".repeat(199)).differences == []
}

// Returns every line that's one slip of the finger away from `line`, which is ASCII.
fn slips_of(line: Str) -> List<Text> {
  var slips = List<Text>()
  for at in 0..line.size {
    slips.push(line[..at] + line[at + 1..])
    for c in " \t\r\u{b}\u{c}\u{a0}|,().-+#1x".chars {
      slips.push("{line[..at]}{c}{line[at..]}")
      slips.push("{line[..at]}{c}{line[at + 1..]}")
    }
  }

  slips
}

test "after any one slip in a line, both readers refuse it or they read it alike" {
  // No region ever changes, so a slip in the signing date doesn't affect the deal.
  history = History.parse(regions_text.lines().map(line => "0001-01-01 {line}").join("\n"))
  today = RegionList.parse(regions_text)
  written = "D | T | B | 2021-02-28 | 2021-03-01..2021-03-10 | non-exclusive"
    + " | de, en | WORLD ex (EU ex (IE), US) | PRINT"
  slips = slips_of(written)
  var accepted = 0, only_old = List<Text>()
  for at, reading in OldReader.read_deals(regions_text, slips) {
    line = Line { number: 1, text: slips[at] }
    deal = Entry.parse(line).expand(history) catch _ {
      // The old writer refuses an ID that starts with #, though its reader doesn't.
      if reading is :accepted(_) and not line.text.starts_with("#") { only_old.push(line.text) }
      continue
    }

    expect differences(deal, reading, today) == []
    accepted += 1
  }

  // Only the old reader takes a title with nothing visible in it.
  expect only_old == ["\u{b}", "\u{a0}"].map(title => written.replace("| T |", "| {title} |"))
  expect 0 < accepted < slips.size
}

test "a change to a region affects a deal, even if it makes no difference" {
  expect finding_for("EU, GB") == Finding { id: "D", changed_names: ["EU"], differences: [] }
}

test "a region that has left today's list is beyond the old reader" {
  finding = finding_for("DACH", regions_text.replace("DACH", "ALPS"))
  expect finding.differences == [:refuses("unknown name DACH")] and not finding.is_disagreement()
}

fn old_answer(buyer: Str, countries: List<Text>) -> List<Reading> {
  contract = "D | T | {buyer} | 2015-01-01 | 2015-01-01.. | exclusive"
  [:accepted(OldDeal { contract, languages: ["de"], countries, editions: ["ebook"] })]
}

test "other codes for an unaffected deal are a disagreement" {
  OldReader.read_deals.answer_next(old_answer("B", ["AT", "DE", "FR"]))
  finding = finding_for("DACH")
  expect finding.differences == [:misses(:countries, ["CH"]), :adds(:countries, ["FR"])]
  expect finding.is_disagreement()
}

test "a changed region doesn't excuse another buyer" {
  OldReader.read_deals.answer_next(old_answer("C", ["FR"]))
  expect finding_for("EU").is_disagreement()
}
