// Deals and offers, as `available`, `clashes` and `check` all read them.
import ./dropped_codes { Field, has_obsolete_code, is_in_doubt }
import ./entries { Contract, Entry, are_entries_of, parse_entries }
import ./history { History }
import ./regions { Kind, RegionList }
import ./rights { Right, Rights }

// A deal has what its shorthand meant at signing, less the codes that were obsolete by then.
pub data Deal { contract: Contract, languages: Field, countries: Field, editions: Field }

pub fn Deal.covers(self, right: Right) -> Bool {
  @languages.has(right.language) and @countries.has(right.country) and @editions.has(right.edition)
}

// Returns those of `rights` that the deal covers.
pub fn Deal.among(self, rights: Rights) -> Rights {
  claim every right: Right { result.has(right) == (rights.has(right) and @covers(right)) }

  Rights {
    languages: rights.languages.filter(code => @languages.has(code)),
    countries: rights.countries.filter(code => @countries.has(code)),
    editions: rights.editions.filter(code => @editions.has(code)),
  }
}

// Returns the dropped codes that the deal has, and whose successors it may lack.
pub fn Deal.dropped_held(self) -> List<Text> {
  @languages.dropped_held() + @countries.dropped_held() + @editions.dropped_held()
}

// Returns the dropped codes that the deal leaves out of WORLD or ALL.
pub fn Deal.dropped_left_out(self) -> List<Text> {
  @languages.dropped_left_out() + @countries.dropped_left_out() + @editions.dropped_left_out()
}

pub spec fn Deal.is_reading_of(self, entry: Entry, history: History, today: RegionList) -> Bool {
  @contract == entry.contract and every right: Right {
    @covers(right)
      == (entry.grants(right, history) and not has_obsolete_code(right, entry, history, today))
  }
}

pub spec fn have_unique_ids(deals: [Deal]) -> Bool {
  every at, deal in deals {
    every earlier in 0..at { deals[earlier].contract.id != deal.contract.id }
  }
}

pub fn read_all(text: Str, history: History, today: RegionList) -> List<Deal> {
  claim if succeeds {
    parse_entries(text) returns entries
      and are_entries_of(entries, text.lines())
      and result.size == entries.size
      and every at, entry in entries { result[at].is_reading_of(entry, history, today) }
  }

  claim if succeeds { have_unique_ids(result) }

  // Rule 13: a deal's note has each dropped code that it could clash over, unless it has every
  // successor.
  claim if succeeds {
    parse_entries(text) returns entries and every at, entry in entries {
      every kind: Kind, code: Text {
        if is_in_doubt(entry, kind, code, history, today) { result[at].dropped_held().has(code) }
      }
    }
  }

  languages = dropped_codes.drop_days(:languages, history, today)
  countries = dropped_codes.drop_days(:countries, history, today)
  editions = dropped_codes.drop_days(:editions, history, today)
  parse_entries(text).map(entry => {
    signed_for = entry.expand(history)
    deal = Deal {
      contract: signed_for.contract,
      languages: Field(entry, :languages, signed_for.languages, languages, history),
      countries: Field(entry, :countries, signed_for.countries, countries, history),
      editions: Field(entry, :editions, signed_for.editions, editions, history),
    }

    prove deal.is_reading_of(entry, history, today)
    prove every kind: Kind, code: Text {
      if is_in_doubt(entry, kind, code, history, today) { deal.dropped_held().has(code) }
    }

    deal
  })
}
