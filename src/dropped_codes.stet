// WORLD and ALL cover codes that are listed later, but a clash mustn't hold them to a code that
// had already been dropped at signing. Such a code isn't for sale, so only clashes are affected.
import ./deals { Deal, Entry, Right, are_entries_of, have_unique_ids }
import ./history { History }
import ./regions { Kind, RegionList }
import ./scope { Scope }
import ./shorthand

// Whether the deal has `code` by its own name or in a region, and not just in WORLD or ALL.
spec fn is_named(entry: Entry, kind: Kind, code: Text, history: History) -> Bool {
  any name: Text {
    shorthand.mentions(entry.terms(kind), name)
      and name != kind.everything
      and history.took_in(kind, name, entry.contract.signed, code)
  }
}

// Whether `code` was dropped for good before the deal was signed, and the deal doesn't name it.
spec fn is_obsolete(
  entry: Entry,
  kind: Kind,
  code: Text,
  history: History,
  today: RegionList,
) -> Bool {
  history.ever_listed(kind, code)
    and not today.lists(kind, code)
    and not history.listed_since(kind, code, entry.contract.signed)
    and not is_named(entry, kind, code, history)
}

pub spec fn has_obsolete_code(
  right: Right,
  entry: Entry,
  history: History,
  today: RegionList,
) -> Bool {
  is_obsolete(entry, :languages, right.language, history, today)
    or is_obsolete(entry, :countries, right.country, history, today)
    or is_obsolete(entry, :editions, right.edition, history, today)
}

// Returns the codes that were once listed, and aren't today.
fn dropped(kind: Kind, history: History, today: RegionList) -> Set<Text> {
  claim every code: Text {
    result.has(code) == (history.ever_listed(kind, code) and not today.lists(kind, code))
  }

  history.codes(kind).difference(Set.of(today.codes(kind)))
}

fn named_codes(entry: Entry, kind: Kind, history: History) -> Scope {
  claim every code: Text { result.has(code) == is_named(entry, kind, code, history) }

  signed = entry.contract.signed
  names = shorthand.names_in(entry.terms(kind))
  var named = scope.nothing()
  for at, name in names {
    invariant every code: Text {
      named.has(code) == any done in names[..at] {
        done != kind.everything and history.took_in(kind, done, signed, code)
      }
    }

    if name == kind.everything { continue }
    named = named.union(history.meaning(kind, name, signed) else panic("the deal has been read"))
  }

  named
}

// Returns those of the `dropped_codes` that are obsolete for this deal.
fn obsolete(entry: Entry, kind: Kind, dropped_codes: Set<Text>, history: History) -> Scope {
  claim every code: Text {
    result.has(code)
      == (dropped_codes.has(code)
        and not history.listed_since(kind, code, entry.contract.signed)
        and not is_named(entry, kind, code, history))
  }

  if dropped_codes.is_empty() { return scope.nothing() }
  unlisted = history.unlisted_since(kind, dropped_codes, entry.contract.signed)
  Scope.only(unlisted).without(named_codes(entry, kind, history))
}

pub spec fn is_reading_for_clashes(
  deal: Deal,
  entry: Entry,
  history: History,
  today: RegionList,
) -> Bool {
  deal.contract == entry.contract and every right: Right {
    deal.covers(right)
      == (entry.grants(right, history) and not has_obsolete_code(right, entry, history, today))
  }
}

// Reads deals as `deals.read_all` does, but leaves out each one's obsolete codes.
pub fn read_for_clashes(text: Str, history: History, today: RegionList) -> List<Deal> {
  claim if succeeds {
    deals.parse_entries(text) returns entries
      and are_entries_of(entries, text.lines())
      and result.size == entries.size
      and every at, entry in entries { is_reading_for_clashes(result[at], entry, history, today) }
  }

  claim if succeeds { have_unique_ids(result) }

  languages = dropped(:languages, history, today)
  countries = dropped(:countries, history, today)
  editions = dropped(:editions, history, today)
  deals.parse_entries(text).map(entry => {
    deal = entry.expand(history)
    narrowed = Deal {
      contract: deal.contract,
      languages: deal.languages.without(obsolete(entry, :languages, languages, history)),
      countries: deal.countries.without(obsolete(entry, :countries, countries, history)),
      editions: deal.editions.without(obsolete(entry, :editions, editions, history)),
    }

    prove is_reading_for_clashes(narrowed, entry, history, today)
    narrowed
  })
}
