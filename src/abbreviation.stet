// Writes a set of codes as short shorthand, in today's regions. The search is greedy, so the
// answer is short but not always the shortest.
import ./regions { Kind, Region, RegionList }
import ./shorthand { Meanings, Term }

pub type Abbreviator {
  pub readonly today: RegionList,
  pub readonly kind: Kind,
  codes: List<Text>,
  regions: List<Region>,
  meanings: Meanings,
}
  claim every code: Text { @codes.has(code) == @today.lists(@kind, code) }
  claim @today.agrees_with(@kind, @meanings)

pub fn Abbreviator.new(today: RegionList, kind: Kind) -> Abbreviator {
  Abbreviator {
    today,
    kind,
    codes: today.codes(kind),
    regions: today.regions.filter(region => region.kind == kind and not region.lists_codes()),
    meanings: today.meanings(kind),
  }
}

// Regions that are nested deeper than this are harder to read than a list of codes.
const region_levels = 3

fn overlap(region: Region, codes: Set<Text>) -> Int {
  region.members.count(code => codes.has(code))
}

// Picks the region that saves the most names if its exceptions are written as plain codes. If none
// saves any, it picks the one with the most wanted codes, whose exceptions may be a region too.
fn best_region(regions: [Region], wanted: Set<Text>, unwanted: Set<Text>) -> read Region? {
  regions.max_by(region => {
    gained = overlap(region, wanted)
    (max(gained - overlap(region, unwanted) - 1, 0), gained)
  })
}

// Returns terms that cover all of `wanted` and none of `unwanted`. They may cover other codes.
fn cover(
  wanted: Set<Text>,
  unwanted: Set<Text>,
  regions: [Region],
  levels: Int = region_levels,
) -> List<Term> {
  var terms = List<Term>(), left = copy wanted
  while levels > 0 and left.size > 1 {
    region = best_region(regions, left, unwanted) else break
    gained = region.members.intersection(left)
    exceptions = cover(region.members.intersection(unwanted), gained, regions, levels - 1)
    if shorthand.names_in(exceptions).size + 1 >= gained.size { break }
    terms.push(Term { name: region.name, exceptions })
    left.remove_all(gained)
  }

  terms + left.keys().sorted().map(name => Term { name })
}

// Whether `text` stands for just the codes in `wanted`, among today's.
pub fn Abbreviator.reads_as(self, text: Str, wanted: [Text]) -> Bool {
  claim if result {
    every code: Text {
      @today.finds(@kind, text, code) == (wanted.has(code) and @today.lists(@kind, code))
    }
  }

  terms = shorthand.parse(text) catch _ { return false }
  covered = shorthand.expand(terms, @meanings) catch _ { return false }
  prove every code: Text { covered.has(code) == @today.covers(@kind, terms, code) } by {
    regions.meanings_agree(@today, @kind, terms, @meanings, code)
  }

  covered.spell_out(@codes) == Set.of(wanted)
}

// `codes` has to have at least one of today's codes, and no others.
pub fn Abbreviator.write(self, codes: [Text]) -> Text {
  claim @reads_as(result, codes)
  claim every code: Text {
    @today.finds(@kind, result, code) == (codes.has(code) and @today.lists(@kind, code))
  }

  wanted = Set.of(codes)
  unwanted = Set.of(@codes).difference(wanted)
  listed = cover(wanted, unwanted, @regions)
  excepted: List<Term> = [
    Term { name: @kind.everything, exceptions: cover(unwanted, wanted, @regions) },
  ]
  is_listed_shorter = shorthand.names_in(listed).size <= shorthand.names_in(excepted).size
  text =
    shorthand.write(if is_listed_shorter and not unwanted.is_empty() { listed } else { excepted })
  if not @reads_as(text, codes) {
    panic("an abbreviation changed the codes that it stands for")
  }

  text
}
