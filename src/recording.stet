// Carries edits of today's list into the history, which is the only way that they reach a deal.
import time { Date }
import ./dropped_codes { has_obsolete_code }
import ./entries { Contract, Entry }
import ./history { Definition, History }
import ./regions { Kind, Region, RegionList }
import ./rights { Right }
import ./shorthand

// `lines` would have been added to the history, in force from `since`.
pub type Refusal =
  | would_change(deal: Contract, since: Date, lines: List<Text>)
  | superseded(name: Text)

// Returns the definitions that would bring the history up to date with today's list.
pub fn unrecorded(history: History, today: RegionList) -> List<Region> {
  latest = history.latest_regions()
  edited = today.regions.filter(region => not latest.has(region))
  dropped = latest.filter(region => today.find(region.kind, region.name) is none)
  edited + dropped.map(region => Region { ..region, members: Set() })
}

// Returns the last definition of each of today's regions, if it starts after `day`. WORLD and ALL
// are left out, since they mean every code on any day.
pub fn not_yet_in_force(history: History, today: RegionList, day: Date) -> List<Definition> {
  later = history.latest_definitions().filter(definition => definition.since > day)
  today.regions
    .filter(region => not region.lists_codes())
    .flat_map(region => later.filter(definition => definition.defines(region.kind, region.name)))
}

spec fn is_name_kept(kind: Kind, name: Text, date: Date, before: History, after: History) -> Bool {
  not before.knows(kind, name, date)
    or (after.knows(kind, name, date) and every code: Text {
      after.took_in(kind, name, date, code) == before.took_in(kind, name, date, code)
    })
}

spec fn are_names_kept(entry: Entry, kind: Kind, before: History, after: History) -> Bool {
  every name: Text {
    if shorthand.mentions(entry.terms(kind), name) {
      is_name_kept(kind, name, entry.contract.signed, before, after)
    }
  }
}

pub spec fn is_unchanged(entry: Entry, before: History, after: History) -> Bool {
  if entry.is_readable(before) {
    entry.is_readable(after)
      and every right: Right { entry.grants(right, after) == entry.grants(right, before) }
  } else {
    every kind: Kind { are_names_kept(entry, kind, before, after) }
  }
}

// A name that had no meaning on that date has none to keep.
fn keeps_name(kind: Kind, name: Text, date: Date, before: History, after: History) -> Bool {
  claim if result { is_name_kept(kind, name, date, before, after) }

  meaning = before.meaning(kind, name, date) else return true
  after.meaning(kind, name, date) == meaning
}

fn keeps_names(entry: Entry, kind: Kind, before: History, after: History) -> Bool {
  claim if result { are_names_kept(entry, kind, before, after) }

  shorthand.names_in(entry.terms(kind))
    .all(name => keeps_name(kind, name, entry.contract.signed, before, after))
}

// A deal that can't be read yet, for a typo or a new region, still has its other names to keep.
pub fn keeps_meaning(entry: Entry, before: History, after: History) -> Bool {
  claim if result { is_unchanged(entry, before, after) }

  deal = entry.expand(before) catch _ {
    return Kind.all.all(kind => keeps_names(entry, kind, before, after))
  }

  (entry.expand(after) catch _ { return false }) == deal
}

// Whether `clashes` would count `right` as the deal's.
spec fn could_clash_over(entry: Entry, right: Right, history: History, today: RegionList) -> Bool {
  entry.is_readable(history)
    and entry.grants(right, history)
    and not has_obsolete_code(right, entry, history, today)
}

// `later` has the definitions that bring a region up to date only after the day that was asked for.
pub data Update { added: List<Text>, later: List<Definition>, history_text: Text }

// Adds the unrecorded definitions to the history's text, in force from `since`.
pub fn record(history_text: Str, today: RegionList, since: Date, entries: [Entry]) -> Update {
  // No deal on file reads differently from the text that will be saved.
  claim if succeeds {
    every entry in entries {
      is_unchanged(entry, History.parse(history_text), History.parse(result.history_text))
    }
  }

  // Rule 9: no deal loses a right that it could clash over, so no clash disappears.
  claim if succeeds {
    every entry in entries {
      every right: Right {
        if could_clash_over(entry, right, History.parse(history_text), today) {
          could_clash_over(entry, right, History.parse(result.history_text), today)
        }
      }
    }
  }

  // Nothing that the history already says is lost.
  claim if succeeds { result.history_text.starts_with(history_text) }

  before = History.parse(history_text)
  added = unrecorded(before, today).map(region => "{since} {region}")
  var text: Text = history_text
  for line in added {
    if not (text.is_empty() or text.ends_with("\n")) { text.add("\n") }
    text.add("{line}\n")
  }

  after = History.parse(text)
  if unrecorded(after, today).first() is some(region) { fail Refusal.superseded(region.name) }

  losers = dropped_codes.losers(entries, before, after, today)
  first_changed = entries.first_where(
    entry => losers.has(entry.contract.id) or not keeps_meaning(entry, before, after)
  )
  if first_changed is some(changed) { fail Refusal.would_change(changed.contract, since, added) }

  // Every deal has passed both checks.
  prove every entry in entries {
    not losers.has(entry.contract.id) and is_unchanged(entry, before, after)
  }

  later = after.latest_definitions().filter(definition => definition.since > since)
  Update { added, later, history_text: text }
}
