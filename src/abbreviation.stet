// Writes a set of codes as short shorthand, in today's regions. The search is greedy, so the
// answer is short but not always the shortest.
import bitset { BitSet }
import ./regions { Kind, RegionList }
import ./shorthand { Meanings, Term }

// The search compares every region at each step, so it works on positions in the list of codes.
type Group { name: Text, members: BitSet }

fn positions(codes: [Text], chosen: Set<Text>) -> BitSet {
  var found = BitSet()
  for at, code in codes {
    if chosen.has(code) { found.add(at) }
  }

  found
}

pub type Abbreviator {
  pub readonly today: RegionList,
  pub readonly kind: Kind,
  codes: List<Text>,
  regions: List<Group>,
  meanings: Meanings,
}
  claim every code: Text { @codes.has(code) == @today.lists(@kind, code) }
  claim @today.agrees_with(@kind, @meanings)

pub fn Abbreviator.new(today: RegionList, kind: Kind) -> Abbreviator {
  codes = today.codes(kind)
  regions = today.regions
    .filter(region => region.kind == kind and not region.lists_codes())
    .map(region => Group { name: region.name, members: positions(codes, region.members) })
  Abbreviator { today, kind, codes, regions, meanings: today.meanings(kind) }
}

// Regions that are nested deeper than this are harder to read than a list of codes.
const region_levels = 3

// Picks the region that saves the most names if its exceptions are written as plain codes. If none
// saves any, it picks the one with the most wanted codes, whose exceptions may be a region too.
fn best_region(regions: [Group], wanted: BitSet, unwanted: BitSet) -> read Group? {
  regions.max_by(region => {
    gained = region.members.count_shared(wanted)
    (max(gained - region.members.count_shared(unwanted) - 1, 0), gained)
  })
}

fn intersection(take ours: BitSet, theirs: BitSet) -> BitSet {
  ours.retain_all(theirs)
  ours
}

// Returns terms that cover all of `wanted` and none of `unwanted`. They may cover other codes.
fn Abbreviator.cover(
  self,
  wanted: BitSet,
  unwanted: BitSet,
  levels: Int = region_levels,
) -> List<Term> {
  var terms = List<Term>(), left = copy wanted
  while levels > 0 and left.count() > 1 {
    region = best_region(@regions, left, unwanted) else break
    gained = intersection(region.members, left)
    exceptions = @cover(intersection(region.members, unwanted), gained, levels - 1)
    if shorthand.names_in(exceptions).size + 1 >= gained.count() { break }
    terms.push(Term { name: region.name, exceptions })
    left.remove_all(gained)
  }

  terms + left.list().map(at => @codes[at]).sorted().map(name => Term { name })
}

// Whether `text` stands for just the codes in `wanted`, among today's.
pub fn Abbreviator.reads_as(self, text: Str, wanted: [Text]) -> Bool {
  claim if result {
    every code: Text {
      @today.finds(@kind, text, code) == (wanted.has(code) and @today.lists(@kind, code))
    }
  }

  terms = shorthand.parse(text) catch _ { return false }
  covered = shorthand.expand(terms, @meanings) catch _ { return false }
  prove every code: Text { covered.has(code) == @today.covers(@kind, terms, code) } by {
    regions.meanings_agree(@today, @kind, terms, @meanings, code)
  }

  covered.spell_out(@codes) == Set.of(wanted)
}

// `codes` has to have at least one of today's codes, and no others.
pub fn Abbreviator.write(self, codes: [Text]) -> Text {
  claim @reads_as(result, codes)
  claim every code: Text {
    @today.finds(@kind, result, code) == (codes.has(code) and @today.lists(@kind, code))
  }

  wanted = positions(@codes, Set.of(codes))
  unwanted = wanted.complement(@codes.size)
  direct = @cover(wanted, unwanted)
  excepted: List<Term> = [Term { name: @kind.everything, exceptions: @cover(unwanted, wanted) }]
  is_direct_shorter = shorthand.names_in(direct).size <= shorthand.names_in(excepted).size
  text =
    shorthand.write(if is_direct_shorter and not unwanted.is_empty() { direct } else { excepted })
  if not @reads_as(text, codes) {
    panic("an abbreviation changed the codes that it stands for")
  }

  text
}

// Writes today's codes as `write` does, and then any dropped ones in sorted order.
pub fn Abbreviator.write_with_dropped(self, codes: [Text]) -> Text {
  on_list = Set.of(@codes)
  listed = codes.filter(code => on_list.has(code))
  var parts = codes.filter(code => not on_list.has(code)).sorted()
  if not listed.is_empty() { parts.insert(0, @write(listed)) }
  parts.join(", ")
}
