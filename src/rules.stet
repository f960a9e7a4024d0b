// Joins the other modules' claims into the rules of NOTES.md, from the lines of deals.txt and
// offers.txt to the rows, clashes and verdicts that are reported. Nothing here runs.
// `title_key(…) returns _` only leaves out a title that's too long to fit in memory.
import time { Date }
import ./books { TitleLine, title_key }
import ./clash_list
import ./deals
import ./dropped_codes { has_obsolete_code }
import ./entries { Entry, parse_entries }
import ./history { History }
import ./market { Market, is_on_list }
import ./offer_check
import ./regions { RegionList }
import ./rights { Right, Rights, is_known, known_rights }
import ./rights_list

// Whether the line sells `right` exclusively, as its shorthand read at signing.
spec fn sells(entry: Entry, right: Right, history: History) -> Bool {
  entry.contract.is_exclusive and entry.grants(right, history)
}

spec fn runs_on(entry: Entry, day: Date) -> Bool {
  entry.contract.period.first <= day <= (entry.contract.period.last else day)
}

// Rules 1 and 2: a book's rows have just the rights on today's list that no current deal sells.
pub proof fn just_the_unsold_rights_are_listed(
  text: Str,
  titles: [TitleLine],
  history: History,
  today: RegionList,
  day: Date,
  title: Text?,
) {
  claim if parse_entries(text) returns entries
      and deals.read_all(text, history, today) returns on_file
      and rights_list.listings(on_file, titles, today, day, title) returns listings
      and (every entry in entries { title_key(entry.contract.title) returns _ })
      and (every listing in listings { title_key(listing.title) returns _ }) {
    every listing in listings {
      every right: Right {
        listing.has(right, today)
          == (is_on_list(right, today) and not any entry in entries {
            title_key(entry.contract.title) == title_key(listing.title)
              and sells(entry, right, history)
              and (entry.contract.period.last else day) >= day
          })
      }
    }
  }

  if parse_entries(text) returns entries and deals.read_all(text, history, today) returns on_file {
    prove every at, deal in on_file { deal.is_reading_of(entries[at], history, today) }
  }
}

// Rule 4: a clash names two deals that both sell its right on its day, and neither has one of its
// codes just through a WORLD or ALL that had dropped it for good.
pub proof fn every_clash_is_real(text: Str, history: History, today: RegionList, known: Rights) {
  claim if parse_entries(text) returns entries
      and deals.read_all(text, history, today) returns all_deals
      and clash_list.double_sales(all_deals, known) returns sales
      and (every entry in entries { title_key(entry.contract.title) returns _ })
      and (every sale in sales { title_key(sale.title) returns _ }) {
    every sale in sales {
      sale.first.id != sale.second.id
        and known.has(sale.overlap.right)
        and every contract in [sale.first, sale.second] {
          any entry in entries {
            entry.contract == contract
              and title_key(contract.title) == title_key(sale.title)
              and sells(entry, sale.overlap.right, history)
              and not has_obsolete_code(sale.overlap.right, entry, history, today)
              and runs_on(entry, sale.overlap.day)
          }
        }
    }
  }

  if parse_entries(text) returns entries
      and deals.read_all(text, history, today) returns all_deals {
    prove every at, deal in all_deals { deal.is_reading_of(entries[at], history, today) }
    prove every deal in all_deals {
      any entry in entries { deal.is_reading_of(entry, history, today) }
    }
  }
}

// Rule 5: two deals that sell one right on one day are reported, if its codes were ever listed
// and neither deal has one of them just through a WORLD or ALL that had dropped it for good.
pub proof fn no_clash_is_missed(
  text: Str,
  history: History,
  today: RegionList,
  right: Right,
  day: Date,
) {
  require is_known(:languages, right.language, history, today)
  require is_known(:countries, right.country, history, today)
  require is_known(:editions, right.edition, history, today)
  claim if parse_entries(text) returns entries
      and deals.read_all(text, history, today) returns all_deals
      and known_rights(history, today) returns known
      and clash_list.double_sales(all_deals, known) returns sales {
    every second, theirs in entries {
      every ours in entries[..second] {
        if title_key(ours.contract.title) == title_key(theirs.contract.title)
            and sells(ours, right, history)
            and not has_obsolete_code(right, ours, history, today)
            and runs_on(ours, day)
            and sells(theirs, right, history)
            and not has_obsolete_code(right, theirs, history, today)
            and runs_on(theirs, day) {
          any sale in sales { sale.names(ours.contract, theirs.contract) }
        }
      }
    }
  }
}

// Whether the line has `right` on `day`, exclusively or not, in the sense of rules 4 and 5.
spec fn has_on(entry: Entry, right: Right, day: Date, history: History, today: RegionList) -> Bool {
  entry.grants(right, history)
    and not has_obsolete_code(right, entry, history, today)
    and runs_on(entry, day)
}

spec fn stands_against(
  rival: Entry,
  offer: Entry,
  right: Right,
  day: Date,
  history: History,
  today: RegionList,
) -> Bool {
  title_key(rival.contract.title) == title_key(offer.contract.title)
    and (rival.contract.is_exclusive or offer.contract.is_exclusive)
    and has_on(rival, right, day, history, today)
}

// Rule 10: no other line of either file has a right of a clear offer on one of its days, unless
// neither is exclusive.
pub proof fn clear_offers_can_all_be_signed(
  deals_text: Str,
  offers_text: Str,
  titles: [TitleLine],
  history: History,
  market: Market,
  right: Right,
  day: Date,
) {
  require is_known(:languages, right.language, history, market.today)
  require is_known(:countries, right.country, history, market.today)
  require is_known(:editions, right.edition, history, market.today)
  claim if parse_entries(deals_text) returns sold
      and parse_entries(offers_text) returns wanted
      and deals.read_all(deals_text, history, market.today) returns on_file
      and deals.read_all(offers_text, history, market.today) returns offers
      and known_rights(history, market.today) returns known
      and offer_check.assess_all(offers, on_file, titles, known, market) returns assessments {
    every at, offer in wanted {
      if assessments[at].verdict == :clear and has_on(offer, right, day, history, market.today) {
        (every deal in sold {
          not stands_against(deal, offer, right, day, history, market.today)
        })
          and every other_at, other in wanted {
            other_at == at or not stands_against(other, offer, right, day, history, market.today)
          }
      }
    }
  }

  if parse_entries(deals_text) returns sold
      and parse_entries(offers_text) returns wanted
      and deals.read_all(deals_text, history, market.today) returns on_file
      and deals.read_all(offers_text, history, market.today) returns offers
      and known_rights(history, market.today) returns known
      and offer_check.assess_all(offers, on_file, titles, known, market) returns assessments {
    prove known.has(right)
    prove every at, deal in on_file { deal.is_reading_of(sold[at], history, market.today) }

    prove every at, offer in offers { offer.is_reading_of(wanted[at], history, market.today) }

    prove every at in 0..offers.size, rival in 0..on_file.size {
      if stands_against(sold[rival], wanted[at], right, day, history, market.today)
          and has_on(wanted[at], right, day, history, market.today) {
        assessments[at].verdict != :clear
      }
    } by {
      offer_check.rival_is_counted(
        assessments[at],
        offers[at],
        on_file[rival],
        on_file,
        offers,
        titles,
        known,
        market.today,
        right,
        day,
      )
    }

    prove every at in 0..offers.size, rival in 0..offers.size {
      if rival != at
          and stands_against(wanted[rival], wanted[at], right, day, history, market.today)
          and has_on(wanted[at], right, day, history, market.today) {
        assessments[at].verdict != :clear
      }
    } by {
      offer_check.rival_is_counted(
        assessments[at],
        offers[at],
        offers[rival],
        on_file,
        offers,
        titles,
        known,
        market.today,
        right,
        day,
      )
    }
  }
}

// Rule 11: each listed right of a blocked offer is held or free, and never both. And the harm: a
// right is never called free if an exclusive deal has it on one of the offer's days.
pub proof fn a_blocked_right_is_held_or_free(
  deals_text: Str,
  offers_text: Str,
  titles: [TitleLine],
  history: History,
  market: Market,
  right: Right,
  day: Date,
) {
  require is_on_list(right, market.today)
  claim if parse_entries(deals_text) returns sold
      and parse_entries(offers_text) returns wanted
      and deals.read_all(deals_text, history, market.today) returns on_file
      and deals.read_all(offers_text, history, market.today) returns offers
      and known_rights(history, market.today) returns known
      and offer_check.assess_all(offers, on_file, titles, known, market) returns assessments {
    every at, offer in wanted {
      if assessments[at].verdict == :blocked and offer.grants(right, history) {
        assessments[at].is_held(right) != assessments[at].is_free(right, market.today)
          and every deal in sold {
            if title_key(deal.contract.title) == title_key(offer.contract.title)
                and sells(deal, right, history)
                and runs_on(deal, day)
                and runs_on(offer, day) {
              not assessments[at].is_free(right, market.today)
            }
          }
      }
    }
  }

  if parse_entries(deals_text) returns sold
      and parse_entries(offers_text) returns wanted
      and deals.read_all(deals_text, history, market.today) returns on_file
      and deals.read_all(offers_text, history, market.today) returns offers
      and known_rights(history, market.today) returns known
      and offer_check.assess_all(offers, on_file, titles, known, market) returns assessments {
    prove known.has(right)
    prove every at, deal in on_file { deal.is_reading_of(sold[at], history, market.today) }

    prove every at, offer in offers { offer.is_reading_of(wanted[at], history, market.today) }

    prove every at in 0..offers.size, rival in 0..on_file.size {
      if sold[rival].contract.is_exclusive
          and stands_against(sold[rival], wanted[at], right, day, history, market.today)
          and has_on(wanted[at], right, day, history, market.today) {
        not assessments[at].is_free(right, market.today)
      }
    } by {
      offer_check.rival_is_counted(
        assessments[at],
        offers[at],
        on_file[rival],
        on_file,
        offers,
        titles,
        known,
        market.today,
        right,
        day,
      )
    }
  }
}
