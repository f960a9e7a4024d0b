// Carries edits of today's list into the history, which is the only way that they reach a deal.
import time { Date }
import ./deals { Entry }
import ./history { History }
import ./regions { Kind, Region, RegionList }
import ./shorthand

pub type Refusal = would_change(id: Text, signed: Date) | superseded(name: Text)

Refusal is Shown {
  fn text(self) -> Text {
    match self {
      :would_change(id, signed) =>
        "that would change {id}, which was signed on {signed}. Give a later --from"
      :superseded(name) => "the history has a later definition of {name}. Give a later --from"
    }
  }
}

// Returns the definitions that would bring the history up to date with today's list.
pub fn unrecorded(history: History, today: RegionList) -> List<Region> {
  latest = history.latest_regions()
  edited = today.regions.filter(region => not latest.has(region))
  dropped = latest.filter(region => today.find(region.kind, region.name) is none)
  edited + dropped.map(region => Region { ..region, members: Set() })
}

// Whether each of the deal's names that had a meaning when it was signed still has that one.
fn keeps_names(entry: Entry, before: History, after: History) -> Bool {
  signed = entry.contract.signed
  Kind.all.all(kind => shorthand.names_in(entry.terms(kind)).all(name => {
    meaning = before.meaning(kind, name, signed)
    meaning is none or after.meaning(kind, name, signed) == meaning
  }))
}

// A deal that can't be read yet, for a typo or a new region, still has its other names to keep.
pub fn keeps_meaning(entry: Entry, before: History, after: History) -> Bool {
  deal = entry.expand(before) catch _ { return keeps_names(entry, before, after) }
  (entry.expand(after) catch _ { return false }) == deal
}

pub data Update { added: List<Text>, history_text: Text }

// Adds the unrecorded definitions to the history's text, in force from `since`.
pub fn record(history_text: Str, today: RegionList, since: Date, entries: [Entry]) -> Update {
  // No deal on file reads differently from the text that will be saved.
  claim if succeeds {
    every entry in entries {
      keeps_meaning(entry, History.parse(history_text), History.parse(result.history_text))
    }
  }

  before = History.parse(history_text)
  added = unrecorded(before, today).map(region => "{since} {region}")
  var text: Text = history_text
  for line in added {
    if not (text.is_empty() or text.ends_with("\n")) { text.add("\n") }
    text.add("{line}\n")
  }

  after = History.parse(text)
  if unrecorded(after, today).first() is some(region) { fail Refusal.superseded(region.name) }
  if entries.first_where(entry => not keeps_meaning(entry, before, after)) is some(changed) {
    fail Refusal.would_change(changed.contract.id, changed.contract.signed)
  }

  Update { added, history_text: text }
}
