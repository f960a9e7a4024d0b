// Parses the lines of deals.txt and offers.txt, and expands their shorthand with the definitions
// that were in force when each was signed. Today's list plays no part here.
import time { Date }
import ./books { printable_title }
import ./history { History }
import ./lines { BadInput, Line }
import ./regions { Kind }
import ./rights { Right }
import ./scope { Scope }
import ./shorthand { Term }

// Both days are included. A period with no last day never ends.
pub data Period { first: Date, last: Date? }

pub fn Period.has(self, day: Date) -> Bool { @first <= day and not @ends_before(day) }
pub fn Period.ends_before(self, day: Date) -> Bool { @last is some(last) and last < day }

pub fn Period.first_shared_day(self, other: Period) -> Date? {
  day = max(@first, other.first)
  if @has(day) and other.has(day) { day } else { none }
}

Period is Shown {
  fn text(self) -> Text {
    if @last is some(last) { "{@first}..{last}" } else { "{@first}.." }
  }
}

// The fields of a deal that aren't shorthand.
pub data Contract {
  id: Text,
  title: Text,
  buyer: Text,
  signed: Date,
  period: Period,
  is_exclusive: Bool,
}

Contract is Shown {
  fn text(self) -> Text {
    exclusivity = if @is_exclusive { "exclusive" } else { "non-exclusive" }
    "{@id} | {@title} | {@buyer} | {@signed} | {@period} | {exclusivity}"
  }
}

// A deal as it's written.
pub data Entry {
  line: Text,
  line_number: Int,
  contract: Contract,
  languages: List<Term>,
  countries: List<Term>,
  editions: List<Term>,
}

spec fn Period.is_written_as(self, text: [u8]) -> Bool {
  if @last is some(last) {
    text == time.date_text(@first) + ".." + time.date_text(last)
  } else {
    text == time.date_text(@first) + ".."
  }
}

fn parse_period(line: Line, text: Str) -> Period {
  claim if succeeds { result.is_written_as(text) }

  (first, some(last)) = text.cut_text("..") else fail line.error("expected FIRST..LAST or FIRST..")
  period = Period {
    first: line.date(first),
    last: if last.is_empty() { none } else { line.date(last) },
  }

  if period.ends_before(period.first) { fail line.error("the deal ends before it starts") }
  period
}

fn parse_terms(line: Line, kind: Kind, text: Str) -> List<Term> {
  claim if succeeds { spells(text, result) }

  shorthand.parse(text) catch e { fail line.error("{kind.name}: {e.message}") }
}

// Whether each part of the entry is what its own field of `line` says.
pub spec fn Entry.is_written_as(self, line: [u8]) -> Bool {
  fields = line.parts('|')
  fields.size == 9
    and @contract.id == fields[0].trim()
    and is_title_of(@contract.title, fields[1].trim())
    and @contract.buyer == fields[2].trim()
    and time.date_text(@contract.signed) == fields[3].trim()
    and @contract.period.is_written_as(fields[4].trim())
    and fields[5].trim() == (if @contract.is_exclusive { "exclusive" } else { "non-exclusive" })
    and spells(fields[6].trim(), @languages)
    and spells(fields[7].trim(), @countries)
    and spells(fields[8].trim(), @editions)
}

spec fn is_title_of(title: Text, field: [u8]) -> Bool {
  any text: Text {
    text == field and printable_title(text) returns _ and printable_title(text) == title
  }
}

spec fn spells(field: [u8], terms: [Term]) -> Bool {
  any text: Text {
    text == field and shorthand.parse(text) returns parsed and parsed == terms
  }
}

pub fn Entry.parse(line: Line) -> Entry {
  claim if succeeds {
    result.line_number == line.number and result.is_written_as(line.text)
  }

  if line.text.starts_with("#") {
    fail line.error("an ID can't start with #, and a comment needs a space after it")
  }

  fields = line.text.split('|').map(field => field.trim())
  [id, title, buyer, signed, period, exclusivity, languages, countries, editions] =
    fields else fail line.error("expected 9 fields, but found {fields.size}")
  if fields.find_where(field => field.is_empty()) is some(at) {
    fail line.error("field {at + 1} is empty")
  }

  if books.is_invisible(title) {
    fail line.error("field 2 is empty, apart from invisible characters")
  }

  is_exclusive = match exclusivity {
    "exclusive" => true
    "non-exclusive" => false
    else => fail line.error("\"{exclusivity}\" isn't exclusive or non-exclusive")
  }

  Entry {
    line: line.text,
    line_number: line.number,
    contract: Contract {
      id,
      title: printable_title(title),
      buyer,
      signed: line.date(signed),
      period: parse_period(line, period),
      is_exclusive,
    },
    languages: parse_terms(line, :languages, languages),
    countries: parse_terms(line, :countries, countries),
    editions: parse_terms(line, :editions, editions),
  }
}

// Whether `entries` has one for each line that isn't blank or a comment, and no others.
pub spec fn are_entries_of(entries: [Entry], written: [Str]) -> Bool {
  (every index, line in written {
    lines.is_ignorable(line) or any entry in entries { entry.line_number == index + 1 }
  })
    and every entry in entries {
      1 <= entry.line_number <= written.size
        and not lines.is_ignorable(written[entry.line_number - 1])
        and entry.is_written_as(written[entry.line_number - 1].trim())
    }
}

pub fn parse_entries(text: Str) -> List<Entry> {
  claim if succeeds { are_entries_of(result, text.lines()) }
  claim if succeeds {
    every later in 0..result.size {
      every earlier in 0..later { result[earlier].contract.id != result[later].contract.id }
    }
  }

  var entries = List<Entry>(), ids = Set<Text>()
  for line in lines.entries(text) {
    entry = Entry.parse(line)
    if not ids.add(entry.contract.id) {
      fail line.error("the ID {entry.contract.id} is used twice")
    }

    entries.push(entry)
  }

  entries
}

pub fn Entry.terms(self, kind: Kind) -> [Term] {
  match kind {
    :languages => @languages
    :countries => @countries
    :editions => @editions
  }
}

// Whether the history says what each of the deal's names meant when it was signed.
pub spec fn Entry.is_readable(self, history: History) -> Bool {
  history.can_read(:languages, @languages, @contract.signed)
    and history.can_read(:countries, @countries, @contract.signed)
    and history.can_read(:editions, @editions, @contract.signed)
}

// Whether the deal's shorthand took in `right` on the day that it was signed.
pub spec fn Entry.grants(self, right: Right, history: History) -> Bool {
  history.covered(:languages, @languages, @contract.signed, right.language)
    and history.covered(:countries, @countries, @contract.signed, right.country)
    and history.covered(:editions, @editions, @contract.signed, right.edition)
}

// What a deal's shorthand meant when it was signed. It comes from the history alone.
pub data Expansion { contract: Contract, languages: Scope, countries: Scope, editions: Scope }

pub spec fn Expansion.covers(self, right: Right) -> Bool {
  @languages.has(right.language) and @countries.has(right.country) and @editions.has(right.edition)
}

pub fn Expansion.scope(self, kind: Kind) -> read Scope {
  match kind {
    :languages => @languages
    :countries => @countries
    :editions => @editions
  }
}

pub spec fn Expansion.is_reading_of(self, entry: Entry, history: History) -> Bool {
  @contract == entry.contract
    and every right: Right { @covers(right) == entry.grants(right, history) }
}

fn Entry.scope(self, kind: Kind, history: History) -> Scope {
  signed = @contract.signed
  history.expand(kind, @terms(kind), signed) catch e {
    message = "{kind.name}: the history doesn't say what {e.name} meant on {signed}"
    fail BadInput { line: @line_number, message }
  }
}

pub fn Entry.expand(self, history: History) -> Expansion {
  claim succeeds == @is_readable(history)
  claim if succeeds { result.is_reading_of(self, history) }

  Expansion {
    contract: @contract,
    languages: @scope(:languages, history),
    countries: @scope(:countries, history),
    editions: @scope(:editions, history),
  }
}

pub fn expand_all(text: Str, history: History) -> List<Expansion> {
  claim if succeeds {
    parse_entries(text) returns entries
      and are_entries_of(entries, text.lines())
      and result.size == entries.size
      and every at, entry in entries { result[at].is_reading_of(entry, history) }
  }

  claim if succeeds {
    every at, deal in result {
      every earlier in 0..at { result[earlier].contract.id != deal.contract.id }
    }
  }

  parse_entries(text).map(entry => entry.expand(history))
}

// Definitions that start after a deal was signed never change what it covers, or get it refused.
pub proof fn older_deal_is_kept(entry: Entry, before: History, after: History) {
  require after.extends_after(before, entry.contract.signed)
  claim if entry.expand(before) returns was {
    entry.expand(after) succeeds
      and every right: Right { entry.expand(after).covers(right) == was.covers(right) }
  }

  signed = entry.contract.signed
  history.meaning_is_kept(before, after, :languages, entry.languages, signed)
  history.meaning_is_kept(before, after, :countries, entry.countries, signed)
  history.meaning_is_kept(before, after, :editions, entry.editions, signed)
}
