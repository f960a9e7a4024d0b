// The dated record of what each region has meant. Deals are read with this alone.
import time { Date }
import ./lines
import ./regions { Kind, Region }
import ./scope { Scope }
import ./shorthand { Meanings, UnknownName }

// A region's members from a date on. A definition with no members retires the region.
pub data Definition { since: Date, region: Region }

// The definitions may be in any order. Of two for one region and date, the later one counts.
pub data History { definitions: List<Definition> }

pub fn History.parse(text: Str) -> History {
  entries = lines.entries(text)
  var history = History { definitions: [] }
  for line in entries {
    date = line.text.words().first() else panic("an entry isn't blank")
    since = line.date(date)
    region = regions.parse_region(line, line.text[date.size..])
    history.definitions.push(Definition { since, region })
  }

  codes = Kind.all.map(kind => history.codes(kind))
  for index, definition in history.definitions {
    definition.region.check_members(entries[index], codes[Int(definition.region.kind)])
  }

  history
}

// Returns every code that was ever listed. A deal may name one that was listed after it was signed.
pub fn History.codes(self, kind: Kind) -> Set<Text> {
  var codes = Set<Text>()
  for definition in @definitions {
    if definition.defines(kind, kind.everything) { codes.add_all(definition.region.members) }
  }

  codes
}

fn Definition.defines(self, kind: Kind, name: Str) -> Bool {
  @region.kind == kind and @region.name == name
}

fn History.is_code(self, kind: Kind, name: Str) -> Bool {
  @definitions.any(each => each.defines(kind, kind.everything) and each.region.members.has(name))
}

// Returns the position of the definition that's in force on `date`.
fn History.find_in_force(self, kind: Kind, name: Str, date: Date) -> Int? {
  claim (result is none)
    == every each in @definitions { not (each.defines(kind, name) and each.since <= date) }
  claim if result is some(at) {
    0 <= at < @definitions.size
      and @definitions[at].defines(kind, name)
      and @definitions[at].since <= date
  }

  claim if result is some(at) {
    every index, other in @definitions {
      if other.defines(kind, name) and other.since <= date {
        other.since < @definitions[at].since
          or (other.since == @definitions[at].since and index <= at)
      }
    }
  }

  var latest: Int? = none
  for index, definition in @definitions {
    if not definition.defines(kind, name) or definition.since > date { continue }
    if latest is some(at) and @definitions[at].since > definition.since { continue }
    latest = index
  }

  latest
}

// Returns each region as it was last defined, unless it's retired.
pub fn History.latest_regions(self) -> List<Region> {
  var latest = Map<(Kind, Text), Region>()
  for definition in @definitions.sorted_by(each => each.since) {
    latest[(definition.region.kind, definition.region.name)] = definition.region
  }

  latest.values().filter(region => not region.members.is_empty())
}

// Returns what `name` stood for on `date`. A region comes before a code of the same name, so that
// the history can say that `SD` once took in `SS`.
pub fn History.meaning(self, kind: Kind, name: Str, date: Date) -> Scope? {
  if name == kind.everything { return scope.everything() }
  if @find_in_force(kind, name, date) is some(at) {
    members = @definitions[at].region.members
    if not members.is_empty() { return :only(members) }
  }

  if @is_code(kind, name) { :only(Set.of([name])) } else { none }
}

// Returns what each of `names` stood for on `date`.
pub fn History.meanings(self, kind: Kind, names: [Text], date: Date) -> Meanings {
  claim succeeds == every name in names { @meaning(kind, name, date) is not none }
  claim if succeeds {
    every name: Text {
      result.get(name) == if names.has(name) { @meaning(kind, name, date) } else { none }
    }
  }

  var meanings: Meanings = Map()
  for name in names {
    meanings[name] = @meaning(kind, name, date) else fail UnknownName { name }
  }

  meanings
}

// Whether `self` is `before` with more definitions, all of which start after `date`.
pub spec fn History.extends_after(self, before: History, date: Date) -> Bool {
  @definitions.size >= before.definitions.size
    and (every at, definition in before.definitions { identical(@definitions[at], definition) })
    and every at in before.definitions.size..@definitions.size { @definitions[at].since > date }
}

pub proof fn meaning_is_kept(before: History, after: History, kind: Kind, name: Text, date: Date) {
  require after.extends_after(before, date), before.meaning(kind, name, date) is not none
  claim after.meaning(kind, name, date) == before.meaning(kind, name, date)
}
