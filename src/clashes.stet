// Finds pairs of exclusive deals that sell the same right in one book.
import time { Date }
import ./deals { Deal }
import ./dropped_codes { Field }
import ./rights { Right, Rights }

// A right and a day that two deals both cover.
pub data Overlap { right: Right, day: Date }

// `first` and `second` are positions in the book's deals.
pub data Clash { first: Int, second: Int, overlap: Overlap }

pub spec fn holds_exclusively(deal: Deal, right: Right, day: Date) -> Bool {
  deal.contract.is_exclusive
    and deal.languages.has(right.language)
    and deal.countries.has(right.country)
    and deal.editions.has(right.edition)
    and deal.contract.period.first <= day <= (deal.contract.period.last else day)
}

fn shared_code(codes: [Text], ours: Field, theirs: Field) -> read Text? {
  codes.first_where(code => ours.has(code) and theirs.has(code))
}

pub spec fn covers_on(deal: Deal, right: Right, day: Date) -> Bool {
  deal.covers(right) and deal.contract.period.first <= day <= (deal.contract.period.last else day)
}

// Returns what the deals would clash over, were both exclusive.
pub fn overlap_if_exclusive(ours: Deal, theirs: Deal, known: Rights) -> Overlap? {
  claim if result is some(found) {
    known.has(found.right)
      and covers_on(ours, found.right, found.day)
      and covers_on(theirs, found.right, found.day)
  }

  claim every right: Right, day: Date {
    if known.has(right) and covers_on(ours, right, day) and covers_on(theirs, right, day) {
      result is some(found) and found.day <= day
    }
  }

  day = try ours.contract.period.first_shared_day(theirs.contract.period)
  language = try shared_code(known.languages, ours.languages, theirs.languages)
  edition = try shared_code(known.editions, ours.editions, theirs.editions)
  country = try shared_code(known.countries, ours.countries, theirs.countries)
  Overlap { right: Right { language, country, edition }, day }
}

// Returns the first day on which both deals hold some right in `known`, and one such right.
fn overlap(ours: Deal, theirs: Deal, known: Rights) -> Overlap? {
  claim if result is some(found) {
    known.has(found.right)
      and holds_exclusively(ours, found.right, found.day)
      and holds_exclusively(theirs, found.right, found.day)
  }

  claim every right: Right, day: Date {
    if known.has(right)
        and holds_exclusively(ours, right, day)
        and holds_exclusively(theirs, right, day) {
      result is some(found) and found.day <= day
    }
  }

  if not (ours.contract.is_exclusive and theirs.contract.is_exclusive) { return none }
  overlap_if_exclusive(ours, theirs, known)
}

pub spec fn is_real(clash: Clash, deals: [Deal], known: Rights) -> Bool {
  0 <= clash.first < clash.second < deals.size
    and known.has(clash.overlap.right)
    and holds_exclusively(deals[clash.first], clash.overlap.right, clash.overlap.day)
    and holds_exclusively(deals[clash.second], clash.overlap.right, clash.overlap.day)
}

// Whether `clashes` has every clash between the deal at `second` and the first `count` deals.
pub spec fn is_checked(
  clashes: [Clash],
  deals: [Deal],
  known: Rights,
  second: Int,
  count: Int,
) -> Bool {
  every first in 0..count {
    every right: Right, day: Date {
      if known.has(right)
          and holds_exclusively(deals[first], right, day)
          and holds_exclusively(deals[second], right, day) {
        any clash in clashes { clash.first == first and clash.second == second }
      }
    }
  }
}

// `known` has the codes that a clash may name, since WORLD and ALL name none themselves.
pub fn find(deals: [Deal], known: Rights) -> List<Clash> {
  // Every clash names a country, language, edition and date that both deals cover.
  claim every clash in result { is_real(clash, deals, known) }

  // No right is sold twice without a report.
  claim every second in 0..deals.size { is_checked(result, deals, known, second, second) }

  var found = List<Clash>()
  for second in 0..deals.size {
    for first in 0..second {
      invariant every earlier in 0..second { is_checked(found, deals, known, earlier, earlier) }
      invariant is_checked(found, deals, known, second, first)

      if overlap(deals[first], deals[second], known) is some(shared) {
        found.push(Clash { first, second, overlap: shared })
      }
    }
  }

  found
}
