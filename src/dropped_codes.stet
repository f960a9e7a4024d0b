// A code is *dropped* if the history has listed it and today's list doesn't. It isn't for sale, so
// it affects no row, but it matters in three places.
// - Deals still clash over it, unless it's *obsolete* for one of them. WORLD and ALL take in codes
//   that are listed later, but not one that was off the list for good by the signing date.
// - It may have a successor, and the files don't say which. So the reports note the dropped codes
//   that a deal holds, and those that it leaves out.
// - `record` mustn't make it obsolete for a deal on file.
import time { Date }
import ./entries { Entry }
import ./history { History }
import ./regions { Kind, RegionList }
import ./rights { Right }
import ./scope { Scope }
import ./shorthand

// Whether the deal has `code` by its own name or in a region, and not just in WORLD or ALL.
spec fn is_named(entry: Entry, kind: Kind, code: Text, history: History) -> Bool {
  any name: Text {
    shorthand.mentions(entry.terms(kind), name)
      and name != kind.everything
      and history.took_in(kind, name, entry.contract.signed, code)
  }
}

// Whether `code` was dropped for good before the deal was signed, and the deal doesn't name it.
spec fn is_obsolete(
  entry: Entry,
  kind: Kind,
  code: Text,
  history: History,
  today: RegionList,
) -> Bool {
  history.ever_listed(kind, code)
    and not today.lists(kind, code)
    and not history.listed_since(kind, code, entry.contract.signed)
    and not is_named(entry, kind, code, history)
}

pub spec fn has_obsolete_code(
  right: Right,
  entry: Entry,
  history: History,
  today: RegionList,
) -> Bool {
  is_obsolete(entry, :languages, right.language, history, today)
    or is_obsolete(entry, :countries, right.country, history, today)
    or is_obsolete(entry, :editions, right.edition, history, today)
}

// Whether the deal could clash over `code`, which has been dropped, and lacks a possible successor.
pub spec fn is_in_doubt(
  entry: Entry,
  kind: Kind,
  code: Text,
  history: History,
  today: RegionList,
) -> Bool {
  terms = entry.terms(kind)
  signed = entry.contract.signed
  history.ever_listed(kind, code)
    and not today.lists(kind, code)
    and history.covered(kind, terms, signed, code)
    and not is_obsolete(entry, kind, code, history, today)
    and any successor: Text {
      today.lists(kind, successor) and not history.covered(kind, terms, signed, successor)
    }
}

// The dropped codes of one kind, each with the day from which it's off the history's list for good.
// There's no day until the edit that drops it is recorded.
pub type DropDays = Frozen<Map<Text, Date?>>

pub spec fn are_drop_days(days: DropDays, kind: Kind, history: History, today: RegionList) -> Bool {
  (every code: Text {
    days.value.has(code) == (history.ever_listed(kind, code) and not today.lists(kind, code))
  })
    and every code: Text, date: Date {
      if days.value.get(code) is some(dropped_on) {
        (dropped_on is some(day) and day <= date) == not history.listed_since(kind, code, date)
      }
    }
}

pub fn drop_days(kind: Kind, history: History, today: RegionList) -> DropDays {
  claim are_drop_days(result, kind, history, today)

  dropped = history.codes(kind).difference(Set.of(today.codes(kind)))
  var days = Map<Text, Date?>()
  for code in dropped { days[code] = history.dropped_on(kind, code) }
  Frozen.of(days)
}

fn named_codes(entry: Entry, kind: Kind, history: History) -> Scope {
  claim every code: Text { result.has(code) == is_named(entry, kind, code, history) }

  signed = entry.contract.signed
  names = shorthand.names_in(entry.terms(kind))
  var named = scope.nothing()
  for at, name in names {
    invariant every code: Text {
      named.has(code) == any done in names[..at] {
        done != kind.everything and history.took_in(kind, done, signed, code)
      }
    }

    if name == kind.everything { continue }

    // `record` also asks about deals that can't be read yet, where a name may be a new code.
    named = named.union(history.meaning(kind, name, signed) else Scope.only(Set.of([name])))
  }

  named
}

// The codes of one kind that are obsolete for a deal. All deals share `days`, since hundreds of
// codes may have been dropped, and a set of them for each deal would be slow.
type Obsolete { days: DropDays, signed: Date, named: Scope }

fn Obsolete.new(entry: Entry, kind: Kind, days: DropDays, history: History) -> Obsolete {
  named = if days.value.is_empty() { scope.nothing() } else { named_codes(entry, kind, history) }
  Obsolete { days, signed: entry.contract.signed, named }
}

fn Obsolete.has(self, code: Str) -> Bool {
  @days.value.get(code) is some(some(day)) and day <= @signed and not @named.has(code)
}

// A deal's languages, countries or editions: those that it was signed for and that aren't obsolete.
// Deals are copied a lot, so the copies share both parts.
pub type Field { signed_for: Frozen<Scope>, obsolete: Frozen<Obsolete> }

// `signed_for` is the expansion of the entry's field of this kind.
pub fn Field.new(
  entry: Entry,
  kind: Kind,
  signed_for: Scope,
  days: DropDays,
  history: History,
) -> Field {
  claim every today: RegionList, code: Text {
    if are_drop_days(days, kind, history, today) {
      result.has(code)
        == (signed_for.has(code) and not is_obsolete(entry, kind, code, history, today))
    }
  }

  claim every code: Text, successor: Text {
    if days.value.has(code)
        and result.has(code)
        and not days.value.has(successor)
        and not signed_for.has(successor) {
      result.dropped_held().has(code)
    }
  }

  Field {
    signed_for: Frozen.of(signed_for),
    obsolete: Frozen.of(Obsolete(entry, kind, days, history)),
  }
}

pub inline fn Field.has(self, code: Str) -> Bool {
  @signed_for.has(code) and not @obsolete.has(code)
}

fn Field.is_dropped(self, code: Str) -> Bool { @obsolete.days.value.has(code) }

// Returns the dropped codes that the field has, and whose successors it may lack.
pub fn Field.dropped_held(self) -> List<Text> {
  match @signed_for {
    :only(codes) => codes.keys().filter(code => @is_dropped(code))

    // If it leaves out nothing on today's list, it has any successor too.
    :all_but(codes) if codes.all(code => @is_dropped(code)) => []
    :all_but(_) => @obsolete.days.value.keys().filter(code => @has(code)).sorted()
  }
}

// Returns the dropped codes that the field was signed to leave out of WORLD or ALL.
pub fn Field.dropped_left_out(self) -> List<Text> {
  :all_but(codes) = @signed_for else return []
  codes.keys().filter(code => @is_dropped(code)).sorted()
}

// Returns the most that the field may have, since any listed code could succeed a dropped one.
pub fn Field.with_successors(self) -> Field {
  if @dropped_held().is_empty() {
    self
  } else {
    Field { ..self, signed_for: Frozen.of(scope.everything()) }
  }
}

fn may_cover_any(entry: Entry, kind: Kind, codes: [Text], history: History) -> Bool {
  if codes.is_empty() { return false }

  // If the field can't be read yet, its WORLD or ALL may have any code.
  covered = history.expand(kind, entry.terms(kind), entry.contract.signed) catch _ {
    return shorthand.names_in(entry.terms(kind)).has(kind.everything)
  }

  codes.any(code => covered.has(code))
}

// Returns the IDs of the deals that have a code that's obsolete with `after`, and wasn't `before`.
fn losers_in(
  entries: [Entry],
  kind: Kind,
  before: History,
  after: History,
  today: RegionList,
) -> Set<Text> {
  claim every entry in entries {
    every code: Text {
      if after.can_read(kind, entry.terms(kind), entry.contract.signed)
          and after.covered(kind, entry.terms(kind), entry.contract.signed, code)
          and is_obsolete(entry, kind, code, after, today)
          and not is_obsolete(entry, kind, code, before, today) {
        result.has(entry.contract.id)
      }
    }
  }

  was = drop_days(kind, before, today)
  now = drop_days(kind, after, today)
  found = entries.filter(entry => {
    old_ones = Obsolete(entry, kind, was, before)
    new_ones = Obsolete(entry, kind, now, after)
    lost = now.value.keys().filter(code => new_ones.has(code) and not old_ones.has(code))
    may_cover_any(entry, kind, lost, after)
  })

  Set.of(found.map(entry => entry.contract.id))
}

// Returns the IDs of the deals that would lose a code that they could clash over.
pub fn losers(entries: [Entry], before: History, after: History, today: RegionList) -> Set<Text> {
  claim every entry in entries {
    every right: Right {
      if entry.is_readable(after)
          and entry.grants(right, after)
          and has_obsolete_code(right, entry, after, today)
          and not has_obsolete_code(right, entry, before, today) {
        result.has(entry.contract.id)
      }
    }
  }

  losers_in(entries, :languages, before, after, today)
    .union(losers_in(entries, :countries, before, after, today))
    .union(losers_in(entries, :editions, before, after, today))
}
