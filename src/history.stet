// The dated record of what each region has meant. Deals are read with this alone.
import time { Date }
import ./lines
import ./regions { Kind, Region }
import ./scope { Scope }
import ./shorthand { Meanings, Term, UnknownName }

// A region's members from a date on. A definition with no members retires the region.
pub data Definition { since: Date, region: Region }

// The definitions may be in any order. Of two for one region and date, the later one counts.
pub data History { definitions: List<Definition> }

pub fn History.parse(text: Str) -> History {
  // No line is skipped.
  claim if succeeds { result.definitions.size == lines.entries(text).size }

  entries = lines.entries(text)
  var history = History { definitions: [] }
  for line in entries {
    date = line.text.words().first() else panic("an entry isn't blank")
    since = line.date(date)
    region = regions.parse_region(line, line.text[date.size..])
    history.definitions.push(Definition { since, region })
  }

  codes = Kind.all.map(kind => history.codes(kind))
  for index, definition in history.definitions {
    definition.region.check_members(entries[index], codes[Int(definition.region.kind)])
  }

  history
}

// Returns every code that was ever listed. A deal may name one that was listed after it was signed.
pub fn History.codes(self, kind: Kind) -> Set<Text> {
  claim every code: Text { result.has(code) == @ever_listed(kind, code) }

  var codes = Set<Text>()
  for definition in @definitions {
    if definition.defines(kind, kind.everything) { codes.add_all(definition.region.members) }
  }

  codes
}

pub fn Definition.defines(self, kind: Kind, name: Str) -> Bool {
  @region.kind == kind and @region.name == name
}

fn Definition.lists(self, kind: Kind, code: Str) -> Bool {
  @defines(kind, kind.everything) and @region.members.has(code)
}

fn History.is_code(self, kind: Kind, name: Str) -> Bool {
  @definitions.any(each => each.lists(kind, name))
}

// Returns the position of the definition that's in force on `date`.
fn History.find_in_force(self, kind: Kind, name: Str, date: Date) -> Int? {
  claim (result is none)
    == every each in @definitions { not (each.defines(kind, name) and each.since <= date) }
  claim if result is some(at) {
    0 <= at < @definitions.size
      and @definitions[at].defines(kind, name)
      and @definitions[at].since <= date
  }

  claim if result is some(at) {
    every index, other in @definitions {
      if other.defines(kind, name) and other.since <= date {
        other.since < @definitions[at].since
          or (other.since == @definitions[at].since and index <= at)
      }
    }
  }

  var latest: Int? = none
  for index, definition in @definitions {
    if not definition.defines(kind, name) or definition.since > date { continue }
    if latest is some(at) and @definitions[at].since > definition.since { continue }
    latest = index
  }

  latest
}

// Returns the last definition of each region, even if that retires it.
pub fn History.latest_definitions(self) -> List<Definition> {
  var latest = Map<(Kind, Text), Definition>()
  for definition in @definitions.sorted_by(each => each.since) {
    latest[(definition.region.kind, definition.region.name)] = definition
  }

  latest.values()
}

// Returns each region as it was last defined, unless it's retired.
pub fn History.latest_regions(self) -> List<Region> {
  @latest_definitions().map(each => each.region).filter(region => not region.members.is_empty())
}

// Whether the definition at `at` is the latest one of `name` to have started by `date`.
pub spec fn History.is_in_force(self, at: Int, kind: Kind, name: Text, date: Date) -> Bool {
  0 <= at < @definitions.size
    and @definitions[at].region.kind == kind
    and @definitions[at].region.name == name
    and @definitions[at].since <= date
    and every index, other in @definitions {
      if other.region.kind == kind and other.region.name == name and other.since <= date {
        other.since < @definitions[at].since
          or (other.since == @definitions[at].since and index <= at)
      }
    }
}

pub spec fn History.was_region(self, kind: Kind, name: Text, date: Date) -> Bool {
  any at, each in @definitions {
    @is_in_force(at, kind, name, date) and not each.region.members.is_empty()
  }
}

pub spec fn History.ever_listed(self, kind: Kind, code: Text) -> Bool {
  any each in @definitions {
    each.region.kind == kind
      and each.region.name == kind.everything
      and each.region.members.has(code)
  }
}

// Whether `code` was listed on `date`, or on some later day.
pub spec fn History.listed_since(self, kind: Kind, code: Text, date: Date) -> Bool {
  any at, each in @definitions {
    each.region.kind == kind
      and each.region.name == kind.everything
      and each.region.members.has(code)
      and (each.since > date or @is_in_force(at, kind, kind.everything, date))
  }
}

// Definitions take effect in the order of their dates, and then of their lines.
fn History.comes_after(self, ours: Int, theirs: Int) -> Bool {
  (@definitions[ours].since, ours) > (@definitions[theirs].since, theirs)
}

// Returns the position of the last definition of WORLD or ALL that has `code`.
fn History.find_last_list_with(self, kind: Kind, code: Text) -> Int? {
  claim (result is not none) == @ever_listed(kind, code)
  claim if result is some(last) {
    0 <= last < @definitions.size
      and @definitions[last].lists(kind, code)
      and every at, each in @definitions {
        if each.lists(kind, code) { not @comes_after(at, last) }
      }
  }

  var last: Int? = none
  for at, definition in @definitions {
    if not definition.lists(kind, code) { continue }
    if last is not some(found) or @comes_after(at, found) { last = at }
  }

  last
}

// Returns the day from which `code` has been off the list for good, or none if it's still on it.
pub fn History.dropped_on(self, kind: Kind, code: Text) -> Date? {
  claim if @ever_listed(kind, code) {
    every date: Date {
      (result is some(day) and day <= date) == not @listed_since(kind, code, date)
    }
  }

  last = try @find_last_list_with(kind, code)
  var next: Date? = none
  for at, definition in @definitions {
    invariant every date: Date {
      (next is some(day) and day <= date) == any done in 0..at {
        @definitions[done].defines(kind, kind.everything)
          and @comes_after(done, last)
          and @definitions[done].since <= date
      }
    }

    if not (definition.defines(kind, kind.everything) and @comes_after(at, last)) { continue }
    next = min(next else definition.since, definition.since)
  }

  next
}

// Whether a deal that was signed on `date` may use `name`.
pub spec fn History.knows(self, kind: Kind, name: Text, date: Date) -> Bool {
  name == kind.everything or @was_region(kind, name, date) or @ever_listed(kind, name)
}

// Whether `name` took in `code` on `date`.
pub spec fn History.took_in(self, kind: Kind, name: Text, date: Date, code: Text) -> Bool {
  if name == kind.everything { return true }
  if not @was_region(kind, name, date) { return code == name }
  any at, each in @definitions {
    @is_in_force(at, kind, name, date) and each.region.members.has(code)
  }
}

// What shorthand meant on `date`: a term covered a code if its name did and its exceptions didn't.
pub spec fn History.covered(self, kind: Kind, terms: [Term], date: Date, code: Text) -> Bool {
  any term in terms {
    @took_in(kind, term.name, date, code) and not @covered(kind, term.exceptions, date, code)
  }
}

// Returns what `name` stood for on `date`. A region comes before a code of the same name, so that
// the history can say that `SD` once took in `SS`.
pub fn History.meaning(self, kind: Kind, name: Str, date: Date) -> Scope? {
  claim (result is not none) == @knows(kind, name, date)
  claim if result is some(meant) {
    every code: Text { meant.has(code) == @took_in(kind, name, date, code) }
  }

  if name == kind.everything { return scope.everything() }
  if @find_in_force(kind, name, date) is some(at) {
    members = @definitions[at].region.members
    if not members.is_empty() { return :only(members) }
  }

  if @is_code(kind, name) { :only(Set.of([name])) } else { none }
}

spec fn History.agrees_on(self, kind: Kind, name: Text, date: Date, meanings: Meanings) -> Bool {
  meanings.get(name) is some(meant)
    and every code: Text { meant.has(code) == @took_in(kind, name, date, code) }
}

// Returns what each of `names` stood for on `date`.
fn History.meanings(self, kind: Kind, names: [Text], date: Date) -> Meanings {
  claim succeeds == every name in names { @knows(kind, name, date) }
  claim if succeeds {
    every name in names { @agrees_on(kind, name, date, result) }
  }

  var meanings: Meanings = Map()
  for name in names {
    meanings[name] = @meaning(kind, name, date) else fail UnknownName { name }
  }

  meanings
}

// Returns the codes that `terms` stood for on `date`.
pub fn History.expand(self, kind: Kind, terms: [Term], date: Date) -> Scope {
  claim succeeds == @can_read(kind, terms, date)
  claim if succeeds {
    every code: Text { result.has(code) == @covered(kind, terms, date, code) }
  }

  meanings = @meanings(kind, shorthand.names_in(terms), date)
  prove every code: Text {
    shorthand.covers(terms, meanings, code) == @covered(kind, terms, date, code)
  } by {
    meanings_agree(self, kind, terms, date, meanings, code)
  }

  shorthand.expand(terms, meanings)
}

pub spec fn History.can_read(self, kind: Kind, terms: [Term], date: Date) -> Bool {
  every name: Text {
    if shorthand.mentions(terms, name) { @knows(kind, name, date) }
  }
}

proof fn meanings_agree(
  history: History,
  kind: Kind,
  terms: [Term],
  date: Date,
  meanings: Meanings,
  code: Text,
) {
  require every name: Text {
    if shorthand.mentions(terms, name) { history.agrees_on(kind, name, date, meanings) }
  }

  claim shorthand.covers(terms, meanings, code) == history.covered(kind, terms, date, code)

  prove every term in terms {
    shorthand.covers(term.exceptions, meanings, code)
      == history.covered(kind, term.exceptions, date, code)
  } by {
    meanings_agree(history, kind, term.exceptions, date, meanings, code)
  }
}

// Whether `self` is `before` with more definitions, all of which start after `date`.
pub spec fn History.extends_after(self, before: History, date: Date) -> Bool {
  @definitions.size >= before.definitions.size
    and (every at, definition in before.definitions { identical(@definitions[at], definition) })
    and every at in before.definitions.size..@definitions.size { @definitions[at].since > date }
}

proof fn code_is_kept(
  before: History,
  after: History,
  kind: Kind,
  terms: [Term],
  date: Date,
  code: Text,
) {
  require after.extends_after(before, date)
  claim after.covered(kind, terms, date, code) == before.covered(kind, terms, date, code)

  prove every term in terms {
    after.took_in(kind, term.name, date, code) == before.took_in(kind, term.name, date, code)
  }

  prove every term in terms {
    after.covered(kind, term.exceptions, date, code)
      == before.covered(kind, term.exceptions, date, code)
  } by {
    code_is_kept(before, after, kind, term.exceptions, date, code)
  }
}

pub proof fn meaning_is_kept(
  before: History,
  after: History,
  kind: Kind,
  terms: [Term],
  date: Date,
) {
  require after.extends_after(before, date)
  claim if before.can_read(kind, terms, date) { after.can_read(kind, terms, date) }
  claim every code: Text {
    after.covered(kind, terms, date, code) == before.covered(kind, terms, date, code)
  } by {
    code_is_kept(before, after, kind, terms, date, code)
  }
}
