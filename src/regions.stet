// Today's region list. People edit it freely, so no deal is ever read with it.
import ./lines { BadInput, Line }
import ./scope { Scope }
import ./shorthand { Meanings, Term }

// The line that defines `everything` lists the codes of its kind.
pub table Kind | everything: Str {
  languages    | "ALL"
  countries    | "WORLD"
  editions     | "ALL"
}

// A named group of codes. Groups of languages and of editions are called regions too.
pub data Region { kind: Kind, name: Text, members: Set<Text> }

Region is Shown {
  fn text(self) -> Text {
    "{@kind.name} {@name} = {@members.keys().join(" ")}".trim_end()
  }
}

pub fn Region.lists_codes(self) -> Bool { @name == @kind.everything }

// Reads `text`, a part of `line` such as `countries DACH = AT CH DE`.
pub fn parse_region(line: Line, text: Str) -> Region {
  (head, some(tail)) = text.cut('=') else fail line.error("expected `KIND NAME = CODES`")
  [kind_name, name] = head.words().list() else fail line.error("expected `KIND NAME = CODES`")
  kind = Kind.from_name(kind_name)
    else fail line.error("\"{kind_name}\" isn't languages, countries or editions")
  if not shorthand.is_name(name) { fail line.error("\"{name}\" isn't a name") }

  var members = Set<Text>()
  for code in tail.words() {
    if not shorthand.is_name(code) or code == kind.everything {
      fail line.error("\"{code}\" isn't a code")
    }

    members.add(code)
  }

  Region { kind, name, members }
}

// A misspelled member would leave a country out of every deal for the region.
pub fn Region.check_members(self, line: Line, codes: Set<Text>) {
  for member in @members {
    if not codes.has(member) {
      fail line.error("{member} isn't listed in {@kind.name} {@kind.everything}")
    }
  }
}

pub type RegionList { pub readonly regions: List<Region> }
  // No name is defined twice.
  claim every at, region in @regions {
    every earlier in 0..at {
      not (@regions[earlier].kind == region.kind and @regions[earlier].name == region.name)
    }
  }

pub fn RegionList.parse(text: Str) -> RegionList {
  // No line is skipped.
  claim if succeeds { result.regions.size == lines.entries(text).size }

  entries = lines.entries(text)
  var list = RegionList { regions: [] }
  for line in entries {
    region = parse_region(line, line.text)
    if region.members.is_empty() { fail line.error("{region.name} has no members") }
    if list.find(region.kind, region.name) is not none {
      fail line.error("{region.name} is defined twice")
    }

    list.regions.push(region)
  }

  for kind in Kind.all {
    if list.find(kind, kind.everything) is none {
      fail BadInput { line: none, message: "there's no line for {kind.name} {kind.everything}" }
    }
  }

  for index, region in list.regions {
    codes = Set.of(list.codes(region.kind))
    region.check_members(entries[index], codes)
    if codes.has(region.name) { fail entries[index].error("{region.name} is already a code") }
  }

  list
}

pub fn RegionList.find(self, kind: Kind, name: Str) -> read Region? {
  @regions.first_where(region => region.kind == kind and region.name == name)
}

pub spec fn RegionList.lists(self, kind: Kind, code: Text) -> Bool {
  any region in @regions {
    region.kind == kind and region.name == kind.everything and region.members.has(code)
  }
}

pub fn RegionList.codes(self, kind: Kind) -> List<Text> {
  claim every code: Text { result.has(code) == @lists(kind, code) }

  everything = @find(kind, kind.everything) else panic("a list has a line for each kind's codes")
  everything.members.keys()
}

// Whether `name` takes in `code` today.
pub spec fn RegionList.takes_in(self, kind: Kind, name: Text, code: Text) -> Bool {
  if not any region in @regions { region.kind == kind and region.name == name } {
    return code == name
  }

  name == kind.everything or any region in @regions {
    region.kind == kind and region.name == name and region.members.has(code)
  }
}

// What shorthand means today: a term covers a code if its name does and its exceptions don't.
pub spec fn RegionList.covers(self, kind: Kind, terms: [Term], code: Text) -> Bool {
  any term in terms {
    @takes_in(kind, term.name, code) and not @covers(kind, term.exceptions, code)
  }
}

// Whether somebody who reads `text` beside this list would find `code` in it.
pub spec fn RegionList.finds(self, kind: Kind, text: Text, code: Text) -> Bool {
  @lists(kind, code) and shorthand.parse(text) returns terms and @covers(kind, terms, code)
}

pub spec fn RegionList.agrees_with(self, kind: Kind, meanings: Meanings) -> Bool {
  every name: Text, code: Text {
    if meanings.get(name) is some(meant) { meant.has(code) == @takes_in(kind, name, code) }
  }
}

pub proof fn meanings_agree(
  today: RegionList,
  kind: Kind,
  terms: [Term],
  meanings: Meanings,
  code: Text,
) {
  require today.agrees_with(kind, meanings)
  require every name: Text {
    if shorthand.mentions(terms, name) { meanings.has(name) }
  }

  claim shorthand.covers(terms, meanings, code) == today.covers(kind, terms, code)

  prove every term in terms {
    shorthand.covers(term.exceptions, meanings, code) == today.covers(kind, term.exceptions, code)
  } by {
    meanings_agree(today, kind, term.exceptions, meanings, code)
  }
}

// Returns what every name of this kind stands for today.
pub fn RegionList.meanings(self, kind: Kind) -> Meanings {
  claim @agrees_with(kind, result)

  var meanings: Meanings = Map.of(@codes(kind), code => (code, Scope.only(Set.of([code]))))
  for at, region in @regions {
    // A name is right, unless a region that's still to come will replace it.
    invariant every name: Text, code: Text {
      if meanings.get(name) is some(meant) {
        meant.has(code) == @takes_in(kind, name, code) or any later in at..@regions.size {
          @regions[later].kind == kind and @regions[later].name == name
        }
      }
    }

    if region.kind != kind { continue }
    meanings[region.name] = if region.lists_codes() {
      scope.everything()
    } else {
      :only(region.members)
    }
  }

  meanings
}
