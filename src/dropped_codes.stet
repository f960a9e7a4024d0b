// WORLD and ALL cover codes that are listed later, but a clash mustn't hold them to a code that
// had already been dropped at signing. Such a code isn't for sale, so it affects no row.
import ./deals { Deal, have_unique_ids }
import ./entries { Entry, Expansion, are_entries_of, parse_entries }
import ./history { History }
import ./regions { Kind, RegionList }
import ./rights { Right, Rights, listed_rights }
import ./scope { Scope }
import ./shorthand

// Whether the deal has `code` by its own name or in a region, and not just in WORLD or ALL.
spec fn is_named(entry: Entry, kind: Kind, code: Text, history: History) -> Bool {
  any name: Text {
    shorthand.mentions(entry.terms(kind), name)
      and name != kind.everything
      and history.took_in(kind, name, entry.contract.signed, code)
  }
}

// Whether `code` was dropped for good before the deal was signed, and the deal doesn't name it.
spec fn is_obsolete(
  entry: Entry,
  kind: Kind,
  code: Text,
  history: History,
  today: RegionList,
) -> Bool {
  history.ever_listed(kind, code)
    and not today.lists(kind, code)
    and not history.listed_since(kind, code, entry.contract.signed)
    and not is_named(entry, kind, code, history)
}

pub spec fn has_obsolete_code(
  right: Right,
  entry: Entry,
  history: History,
  today: RegionList,
) -> Bool {
  is_obsolete(entry, :languages, right.language, history, today)
    or is_obsolete(entry, :countries, right.country, history, today)
    or is_obsolete(entry, :editions, right.edition, history, today)
}

// Returns the codes that were once listed, and aren't today.
fn dropped(kind: Kind, history: History, today: RegionList) -> Set<Text> {
  claim every code: Text {
    result.has(code) == (history.ever_listed(kind, code) and not today.lists(kind, code))
  }

  history.codes(kind).difference(Set.of(today.codes(kind)))
}

pub fn dropped_rights(history: History, today: RegionList) -> Rights {
  Rights {
    languages: dropped(:languages, history, today).keys(),
    countries: dropped(:countries, history, today).keys(),
    editions: dropped(:editions, history, today).keys(),
  }
}

fn named_codes(entry: Entry, kind: Kind, history: History) -> Scope {
  claim every code: Text { result.has(code) == is_named(entry, kind, code, history) }

  signed = entry.contract.signed
  names = shorthand.names_in(entry.terms(kind))
  var named = scope.nothing()
  for at, name in names {
    invariant every code: Text {
      named.has(code) == any done in names[..at] {
        done != kind.everything and history.took_in(kind, done, signed, code)
      }
    }

    if name == kind.everything { continue }

    // `record` also asks about deals that can't be read yet, where a name may be a new code.
    named = named.union(history.meaning(kind, name, signed) else Scope.only(Set.of([name])))
  }

  named
}

// Returns those of the `dropped_codes` that are obsolete for this deal.
fn obsolete(entry: Entry, kind: Kind, dropped_codes: Set<Text>, history: History) -> Scope {
  claim every code: Text {
    result.has(code)
      == (dropped_codes.has(code)
        and not history.listed_since(kind, code, entry.contract.signed)
        and not is_named(entry, kind, code, history))
  }

  if dropped_codes.is_empty() { return scope.nothing() }
  unlisted = history.unlisted_since(kind, dropped_codes, entry.contract.signed)
  Scope.only(unlisted).without(named_codes(entry, kind, history))
}

fn may_cover_any(entry: Entry, kind: Kind, codes: Scope, history: History) -> Bool {
  if codes == scope.nothing() { return false }

  // If the field can't be read yet, its WORLD or ALL may have any code.
  covered = history.expand(kind, entry.terms(kind), entry.contract.signed) catch _ {
    return shorthand.names_in(entry.terms(kind)).has(kind.everything)
  }

  codes.intersection(covered) != scope.nothing()
}

// Returns the IDs of the deals that have a code that's obsolete with `after`, and wasn't `before`.
fn losers_in(
  entries: [Entry],
  kind: Kind,
  before: History,
  after: History,
  today: RegionList,
) -> Set<Text> {
  claim every entry in entries {
    every code: Text {
      if after.can_read(kind, entry.terms(kind), entry.contract.signed)
          and after.covered(kind, entry.terms(kind), entry.contract.signed, code)
          and is_obsolete(entry, kind, code, after, today)
          and not is_obsolete(entry, kind, code, before, today) {
        result.has(entry.contract.id)
      }
    }
  }

  was = dropped(kind, before, today)
  now = dropped(kind, after, today)
  found = entries.filter(entry => {
    lost = obsolete(entry, kind, now, after).without(obsolete(entry, kind, was, before))
    may_cover_any(entry, kind, lost, after)
  })

  Set.of(found.map(entry => entry.contract.id))
}

// Returns the IDs of the deals that would lose a code that they could clash over.
pub fn losers(entries: [Entry], before: History, after: History, today: RegionList) -> Set<Text> {
  claim every entry in entries {
    every right: Right {
      if entry.is_readable(after)
          and entry.grants(right, after)
          and has_obsolete_code(right, entry, after, today)
          and not has_obsolete_code(right, entry, before, today) {
        result.has(entry.contract.id)
      }
    }
  }

  losers_in(entries, :languages, before, after, today)
    .union(losers_in(entries, :countries, before, after, today))
    .union(losers_in(entries, :editions, before, after, today))
}

pub spec fn is_reading_for_clashes(
  deal: Deal,
  entry: Entry,
  history: History,
  today: RegionList,
) -> Bool {
  deal.contract == entry.contract and every right: Right {
    deal.covers(right)
      == (entry.grants(right, history) and not has_obsolete_code(right, entry, history, today))
  }
}

// Reads deals as `entries.expand_all` does, but leaves out each one's obsolete codes.
pub fn read_for_clashes(text: Str, history: History, today: RegionList) -> List<Deal> {
  claim if succeeds {
    parse_entries(text) returns entries
      and are_entries_of(entries, text.lines())
      and result.size == entries.size
      and every at, entry in entries { is_reading_for_clashes(result[at], entry, history, today) }
  }

  claim if succeeds { have_unique_ids(result) }

  languages = dropped(:languages, history, today)
  countries = dropped(:countries, history, today)
  editions = dropped(:editions, history, today)
  parse_entries(text).map(entry => {
    deal = entry.expand(history)
    narrowed = Deal {
      contract: deal.contract,
      languages: deal.languages.without(obsolete(entry, :languages, languages, history)),
      countries: deal.countries.without(obsolete(entry, :countries, countries, history)),
      editions: deal.editions.without(obsolete(entry, :editions, editions, history)),
    }

    prove is_reading_for_clashes(narrowed, entry, history, today)
    narrowed
  })
}

// The codes in each deal's "holds" note, by its ID.
pub type HeldCodes = Map<Text, List<Text>>

pub data NotedDeals { deals: List<Deal>, held: HeldCodes }

// Whether the deal could clash over `code`, which has been dropped, and lacks a possible successor.
spec fn is_in_doubt(
  entry: Entry,
  kind: Kind,
  code: Text,
  history: History,
  today: RegionList,
) -> Bool {
  terms = entry.terms(kind)
  signed = entry.contract.signed
  history.ever_listed(kind, code)
    and not today.lists(kind, code)
    and history.covered(kind, terms, signed, code)
    and not is_obsolete(entry, kind, code, history, today)
    and any successor: Text {
      today.lists(kind, successor) and not history.covered(kind, terms, signed, successor)
    }
}

spec fn has_doubts_of(held: HeldCodes, entry: Entry, history: History, today: RegionList) -> Bool {
  held.get(entry.contract.id) is some(codes) and every kind: Kind, code: Text {
    if is_in_doubt(entry, kind, code, history, today) { codes.has(code) }
  }
}

// `covered` is the deal's field of this kind, as `expand` shows it.
fn held_in(
  entry: Entry,
  kind: Kind,
  covered: Scope,
  listed: [Text],
  gone: [Text],
  history: History,
) -> List<Text> {
  claim every code: Text {
    if gone.has(code)
        and not listed.has(code)
        and covered.has(code)
        and (history.listed_since(kind, code, entry.contract.signed)
          or is_named(entry, kind, code, history))
        and any successor in listed { not covered.has(successor) } {
      result.has(code)
    }
  }

  codes = covered.held_outside(listed, gone)
  left_out = obsolete(entry, kind, Set.of(codes), history)
  codes.filter(code => not left_out.has(code))
}

// Reads deals as `entries.expand_all` does, with the `unlisted_codes` that each would have for
// clashes.
pub fn read_for_notes(text: Str, history: History, today: RegionList) -> NotedDeals {
  claim if succeeds {
    parse_entries(text) returns entries
      and result.deals.size == entries.size
      and every at, entry in entries { result.deals[at].is_reading_of(entry, history) }
  }

  // Rule 13: no code that a deal could clash over is left out, unless it has every successor.
  claim if succeeds {
    parse_entries(text) returns entries
      and every entry in entries { has_doubts_of(result.held, entry, history, today) }
  }

  listed = listed_rights(today)
  gone = dropped_rights(history, today)
  entries = parse_entries(text)
  all_deals = entries.map(entry => {
    Expansion { contract, languages, countries, editions } = entry.expand(history)
    Deal { contract, languages, countries, editions }
  })

  var held: HeldCodes = Map()
  for at, deal in all_deals {
    invariant every done in 0..at { has_doubts_of(held, entries[done], history, today) }

    entry = entries[at]
    codes = held_in(entry, :languages, deal.languages, listed.languages, gone.languages, history)
      + held_in(entry, :countries, deal.countries, listed.countries, gone.countries, history)
      + held_in(entry, :editions, deal.editions, listed.editions, gone.editions, history)
    prove every kind: Kind, code: Text {
      if is_in_doubt(entry, kind, code, history, today) { codes.has(code) }
    }

    held[entry.contract.id] = codes
  }

  NotedDeals { deals: all_deals, held }
}
