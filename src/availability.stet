// Works out which of one book's rights are still unsold.
import time { Date }
import ./deals { Deal }
import ./rights { Right, Rights }

// A deal that hasn't started yet holds its rights too, since they're sold.
pub fn holds_rights(deal: Deal, day: Date) -> Bool {
  claim result == (deal.contract.is_exclusive and (deal.contract.period.last else day) >= day)

  deal.contract.is_exclusive and not deal.contract.period.ends_before(day)
}

pub spec fn is_in_rows(rows: [Rights], right: Right) -> Bool {
  any row in rows { row.has(right) }
}

// Merges `row` into the one that has the same countries and editions, if there is one.
fn add_row(edit rows: List<Rights>, take row: Rights) {
  claim every right: Right {
    is_in_rows(rows, right) == (is_in_rows(old rows, right) or (old row).has(right))
  }

  match rows.find_where(
    other => other.countries == row.countries and other.editions == row.editions
  ) {
    some(at) => rows[at].languages.extend(row.languages)
    none => rows.push(row)
  }
}

// Whether one of `rivals` covers the country and edition, in whatever language.
spec fn is_taken(rivals: [Deal], country: Text, edition: Text) -> Bool {
  any deal in rivals { deal.countries.has(country) and deal.editions.has(edition) }
}

fn unsold_countries(rivals: [Deal], edition: Text, countries: [Text]) -> List<Text> {
  claim every country: Text {
    result.has(country) == (countries.has(country) and not is_taken(rivals, country, edition))
  }

  in_edition = rivals.filter(deal => deal.editions.has(edition))
  countries.filter(country => not in_edition.any(deal => deal.countries.has(country)))
}

// Adds what's left of `rights` in `languages`, all of which each of `rivals` covers.
fn add_unsold(edit rows: List<Rights>, languages: [Text], rivals: [Deal], rights: Rights) {
  claim every right: Right {
    is_in_rows(rows, right)
      == (is_in_rows(old rows, right)
        or (languages.has(right.language)
          and rights.editions.has(right.edition)
          and rights.countries.has(right.country)
          and not is_taken(rivals, right.country, right.edition)))
  }

  groups = rights.editions.group_by(edition => unsold_countries(rivals, edition, rights.countries))
  for countries, editions in groups {
    invariant every right: Right {
      is_in_rows(rows, right)
        == (is_in_rows(old rows, right)
          or (languages.has(right.language)
            and rights.editions.has(right.edition)
            and rights.countries.has(right.country)
            and not is_taken(rivals, right.country, right.edition)
            and not _rest.has(unsold_countries(rivals, right.edition, rights.countries))))
    }

    if countries.is_empty() { continue }
    prove every edition: Text {
      editions.has(edition)
        == (rights.editions.has(edition)
          and unsold_countries(rivals, edition, rights.countries) == countries)
    }

    add_row(edit rows, Rights { languages, countries, editions })
  }
}

fn coverage(holders: [Deal], language: Text) -> List<Bool> {
  holders.map(deal => deal.languages.has(language))
}

// Returns those of `rights` that are for sale from `day`, grouped into a few rows.
pub fn unsold_rows(deals: [Deal], rights: Rights, day: Date) -> List<Rights> {
  // The rows have just the rights that no deal holds.
  claim every right: Right {
    is_in_rows(result, right)
      == (rights.has(right)
        and not any deal in deals { holds_rights(deal, day) and deal.covers(right) })
  }

  // The harm: selling a right in a row never infringes an exclusive deal, on `day` or any later
  // one.
  claim every right: Right, later: Date {
    every deal in deals {
      if is_in_rows(result, right) and later >= day and deal.contract.is_exclusive {
        not (deal.covers(right) and deal.contract.period.has(later))
      }
    }
  }

  holders = deals.filter(deal => holds_rights(deal, day))
  var rows = List<Rights>()

  // Languages that the same deals cover have the same rights left, so one can stand for them all.
  groups = rights.languages.group_by(language => coverage(holders, language))
  for key, languages in groups {
    invariant every right: Right {
      is_in_rows(rows, right)
        == (rights.has(right)
          and not _rest.has(coverage(holders, right.language))
          and not any deal in holders { deal.covers(right) })
    }

    prove every language: Text {
      languages.has(language)
        == (rights.languages.has(language) and coverage(holders, language) == key)
    }

    prove every language in languages {
      every deal in holders {
        deal.languages.has(language) == deal.languages.has(languages[0])
      }
    }

    rivals = holders.filter(deal => deal.languages.has(languages[0]))
    prove every right: Right {
      if languages.has(right.language) {
        is_taken(rivals, right.country, right.edition) == any deal in holders { deal.covers(right) }
      }
    }

    add_unsold(edit rows, languages, rivals, rights)
  }

  rows
}
