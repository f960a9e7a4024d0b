// Works out which of one book's rights are still unsold.
import time { Date }
import ./deals { Deal, Right, Rights }

// A deal that hasn't started yet holds its rights too, since they're sold.
pub fn holds_rights(deal: Deal, today: Date) -> Bool {
  claim result == (deal.contract.is_exclusive and (deal.contract.period.last else today) >= today)

  deal.contract.is_exclusive and not deal.contract.period.ends_before(today)
}

pub spec fn is_offered(offers: [Rights], right: Right) -> Bool {
  any offer in offers { offer.has(right) }
}

// Shares a row with the offer that has the same countries and editions, if there is one.
fn add_offer(edit offers: List<Rights>, take offer: Rights) {
  claim every right: Right {
    is_offered(offers, right) == (is_offered(old offers, right) or (old offer).has(right))
  }

  match offers.find_where(
    row => row.countries == offer.countries and row.editions == offer.editions
  ) {
    some(at) => offers[at].languages.extend(offer.languages)
    none => offers.push(offer)
  }
}

// Whether one of `rivals` covers the country and edition, in whatever language.
spec fn is_taken(rivals: [Deal], country: Text, edition: Text) -> Bool {
  any deal in rivals { deal.countries.has(country) and deal.editions.has(edition) }
}

fn unsold_countries(rivals: [Deal], edition: Text, countries: [Text]) -> List<Text> {
  claim every country: Text {
    result.has(country) == (countries.has(country) and not is_taken(rivals, country, edition))
  }

  in_edition = rivals.filter(deal => deal.editions.has(edition))
  countries.filter(country => not in_edition.any(deal => deal.countries.has(country)))
}

// Adds what's left of `market` in `languages`, all of which each of `rivals` covers.
fn add_unsold(edit offers: List<Rights>, languages: [Text], rivals: [Deal], market: Rights) {
  claim every right: Right {
    is_offered(offers, right)
      == (is_offered(old offers, right)
        or (languages.has(right.language)
          and market.editions.has(right.edition)
          and market.countries.has(right.country)
          and not is_taken(rivals, right.country, right.edition)))
  }

  groups = market.editions.group_by(edition => unsold_countries(rivals, edition, market.countries))
  for countries, editions in groups {
    invariant every right: Right {
      is_offered(offers, right)
        == (is_offered(old offers, right)
          or (languages.has(right.language)
            and market.editions.has(right.edition)
            and market.countries.has(right.country)
            and not is_taken(rivals, right.country, right.edition)
            and not _rest.has(unsold_countries(rivals, right.edition, market.countries))))
    }

    if countries.is_empty() { continue }
    prove every edition: Text {
      editions.has(edition)
        == (market.editions.has(edition)
          and unsold_countries(rivals, edition, market.countries) == countries)
    }

    add_offer(edit offers, Rights { languages, countries, editions })
  }
}

fn coverage(holders: [Deal], language: Text) -> List<Bool> {
  holders.map(deal => deal.languages.has(language))
}

// Returns the rights in `market` that are for sale, grouped into a few rows.
pub fn offers(deals: [Deal], market: Rights, today: Date) -> List<Rights> {
  // The list has just the rights that no deal holds.
  claim every right: Right {
    is_offered(result, right)
      == (market.has(right)
        and not any deal in deals { holds_rights(deal, today) and deal.covers(right) })
  }

  // The harm: selling a listed right never infringes an exclusive deal, today or on any later day.
  claim every right: Right, day: Date {
    every deal in deals {
      if is_offered(result, right) and day >= today and deal.contract.is_exclusive {
        not (deal.covers(right) and deal.contract.period.has(day))
      }
    }
  }

  holders = deals.filter(deal => holds_rights(deal, today))
  var rows = List<Rights>()

  // Languages that the same deals cover have the same rights left, so one can stand for them all.
  groups = market.languages.group_by(language => coverage(holders, language))
  for key, languages in groups {
    invariant every right: Right {
      is_offered(rows, right)
        == (market.has(right)
          and not _rest.has(coverage(holders, right.language))
          and not any deal in holders { deal.covers(right) })
    }

    prove every language: Text {
      languages.has(language)
        == (market.languages.has(language) and coverage(holders, language) == key)
    }

    prove every language in languages {
      every deal in holders {
        deal.languages.has(language) == deal.languages.has(languages[0])
      }
    }

    rivals = holders.filter(deal => deal.languages.has(languages[0]))
    prove every right: Right {
      if languages.has(right.language) {
        is_taken(rivals, right.country, right.edition) == any deal in holders { deal.covers(right) }
      }
    }

    add_unsold(edit rows, languages, rivals, market)
  }

  rows
}
