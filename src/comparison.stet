// Sets the old reader's answers beside ours. They have to match unless a region has changed.
import ./books
import ./entries { Entry, Expansion }
import ./history { History }
import ./old_reader { OldReader, Reading }
import ./regions { Kind, RegionList }
import ./shorthand { Meanings }

// A way in which the old reader's answer isn't ours.
pub type Difference =
  | refuses(Text)
  | misreads(contract: Text)
  | misses(Kind, List<Text>)
  | adds(Kind, List<Text>)

// `changed_names` are those that mean something else today than when the deal was signed.
pub data Finding { id: Text, changed_names: List<Text>, differences: List<Difference> }

pub fn Finding.is_affected(self) -> Bool { not @changed_names.is_empty() }

// No change of a region accounts for this, so one of the readers is wrong.
pub fn Finding.is_disagreement(self) -> Bool {
  @differences.any(difference => not @is_affected() or difference is :misreads(_))
}

// Each deal comes back as hundreds of codes, so asking in batches keeps memory low.
const batch_size = 500

fn changed_names(entry: Entry, history: History, today: [Meanings]) -> List<Text> {
  var changed = List<Text>()
  for kind in Kind.all {
    for name in shorthand.names_in(entry.terms(kind)) {
      if history.meaning(kind, name, entry.contract.signed) != today[Int(kind)].get(name) {
        changed.push_unique(name)
      }
    }
  }

  changed
}

// The old reader keeps a title just as it was written.
fn with_printable_title(contract: Str) -> Text {
  fields = contract.split('|').list()
  "{fields[0]}|{books.printable_title(fields[1])}|{fields[2..].join("|")}"
}

fn differences(deal: Expansion, reading: Reading, today: RegionList) -> List<Difference> {
  old_deal = match reading {
    :accepted(accepted) => accepted
    :refused(reason) => return [:refuses(reason)]
  }

  var found = List<Difference>()
  contract = with_printable_title(old_deal.contract)
  if contract != "{deal.contract}" { found.push(:misreads(contract)) }
  for kind in Kind.all {
    ours = deal.scope(kind).spell_out(today.codes(kind))
    theirs = Set.of(old_deal.codes(kind))
    missed = ours.difference(theirs).keys().sorted()
    added = theirs.difference(ours).keys().sorted()
    if not missed.is_empty() { found.push(:misses(kind, missed)) }
    if not added.is_empty() { found.push(:adds(kind, added)) }
  }

  found
}

// The old reader gets `today_text` and each deal's line as they were written.
pub fn compare(
  entries: [Entry],
  history: History,
  today: RegionList,
  today_text: Str,
) -> List<Finding> {
  meanings = Kind.all.map(kind => today.meanings(kind))
  var findings = List<Finding>()
  for batch in entries.chunks(batch_size) {
    readings = OldReader.read_deals(today_text, batch.map(entry => entry.line))
    for index, entry in batch {
      findings.push(Finding {
        id: entry.contract.id,
        changed_names: changed_names(entry, history, meanings),
        differences: differences(entry.expand(history), readings[index], today),
      })
    }
  }

  findings
}
