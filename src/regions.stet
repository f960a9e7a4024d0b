// Today's region list. People edit it freely, so no deal is ever read with it.
import ./lines { BadInput, Line }
import ./scope { Scope }
import ./shorthand { Meanings }

// The line that defines `everything` lists the codes of its kind.
pub table Kind | everything: Str {
  languages    | "ALL"
  countries    | "WORLD"
  editions     | "ALL"
}

// A named group of codes. Groups of languages and of editions are called regions too.
pub data Region { kind: Kind, name: Text, members: Set<Text> }

Region is Shown {
  fn text(self) -> Text {
    "{@kind.name} {@name} = {@members.keys().join(" ")}".trim_end()
  }
}

pub fn Region.lists_codes(self) -> Bool { @name == @kind.everything }

// Reads `text`, a part of `line` such as `countries DACH = AT CH DE`.
pub fn parse_region(line: Line, text: Str) -> Region {
  (head, some(tail)) = text.cut('=') else fail line.error("expected `KIND NAME = CODES`")
  [kind_name, name] = head.words().list() else fail line.error("expected `KIND NAME = CODES`")
  kind = Kind.from_name(kind_name)
    else fail line.error("\"{kind_name}\" isn't languages, countries or editions")
  if not shorthand.is_name(name) { fail line.error("\"{name}\" isn't a name") }

  var members = Set<Text>()
  for code in tail.words() {
    if not shorthand.is_name(code) or code == kind.everything {
      fail line.error("\"{code}\" isn't a code")
    }

    members.add(code)
  }

  Region { kind, name, members }
}

// A misspelled member would leave a country out of every deal for the region.
pub fn Region.check_members(self, line: Line, codes: Set<Text>) {
  for member in @members {
    if not codes.has(member) {
      fail line.error("{member} isn't listed in {@kind.name} {@kind.everything}")
    }
  }
}

pub type RegionList { pub readonly regions: List<Region> }

pub fn RegionList.parse(text: Str) -> RegionList {
  entries = lines.entries(text)
  var list = RegionList { regions: [] }
  for line in entries {
    region = parse_region(line, line.text)
    if region.members.is_empty() { fail line.error("{region.name} has no members") }
    if list.find(region.kind, region.name) is not none {
      fail line.error("{region.name} is defined twice")
    }

    list.regions.push(region)
  }

  for kind in Kind.all {
    if list.find(kind, kind.everything) is none {
      fail BadInput { line: none, message: "there's no line for {kind.name} {kind.everything}" }
    }
  }

  for index, region in list.regions {
    codes = Set.of(list.codes(region.kind))
    region.check_members(entries[index], codes)
    if codes.has(region.name) { fail entries[index].error("{region.name} is already a code") }
  }

  list
}

pub fn RegionList.find(self, kind: Kind, name: Str) -> read Region? {
  @regions.first_where(region => region.kind == kind and region.name == name)
}

pub fn RegionList.codes(self, kind: Kind) -> List<Text> {
  everything = @find(kind, kind.everything) else panic("a list has a line for each kind's codes")
  everything.members.keys()
}

// Returns what every name of this kind stands for today.
pub fn RegionList.meanings(self, kind: Kind) -> Meanings {
  var meanings: Meanings = Map.of(@codes(kind), code => (code, Scope.only(Set.of([code]))))
  for region in @regions {
    if region.kind != kind { continue }
    meanings[region.name] = if region.lists_codes() {
      scope.everything()
    } else {
      :only(region.members)
    }
  }

  meanings
}
