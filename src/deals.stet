// Deals, as `available`, `clashes` and `check` set them against each other.
import ./entries { Contract, Entry }
import ./history { History }
import ./regions { Kind }
import ./rights { Right, Rights }
import ./scope { Scope }

// A deal with its shorthand expanded.
pub data Deal { contract: Contract, languages: Scope, countries: Scope, editions: Scope }

pub fn Deal.covers(self, right: Right) -> Bool {
  @languages.has(right.language) and @countries.has(right.country) and @editions.has(right.edition)
}

// Returns those of `rights` that the deal covers.
pub fn Deal.among(self, rights: Rights) -> Rights {
  claim every right: Right { result.has(right) == (rights.has(right) and @covers(right)) }

  Rights {
    languages: rights.languages.filter(code => @languages.has(code)),
    countries: rights.countries.filter(code => @countries.has(code)),
    editions: rights.editions.filter(code => @editions.has(code)),
  }
}

// Returns the deal's codes that aren't in `listed`, and whose successors it may not cover. It has
// to have been read for clashes, or WORLD and ALL would have those that were dropped before
// signing.
pub fn Deal.unlisted_codes(self, listed: Rights, dropped: Rights) -> List<Text> {
  Kind.all.flat_map(kind => @scope(kind).held_outside(listed.codes(kind), dropped.codes(kind)))
}

// Returns the codes that the deal leaves out of WORLD or ALL, but that aren't in `listed`.
pub fn Deal.unlisted_exceptions(self, listed: Rights) -> List<Text> {
  @languages.excepted_outside(listed.languages)
    + @countries.excepted_outside(listed.countries)
    + @editions.excepted_outside(listed.editions)
}

pub spec fn Deal.is_reading_of(self, entry: Entry, history: History) -> Bool {
  @contract == entry.contract
    and every right: Right { @covers(right) == entry.grants(right, history) }
}

pub fn Deal.scope(self, kind: Kind) -> read Scope {
  match kind {
    :languages => @languages
    :countries => @countries
    :editions => @editions
  }
}

pub spec fn have_unique_ids(deals: [Deal]) -> Bool {
  every at, deal in deals {
    every earlier in 0..at { deals[earlier].contract.id != deal.contract.id }
  }
}
