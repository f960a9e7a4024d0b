// Decides whether each offer can be signed.
import time { Date }
import ./availability
import ./books { TitleLine, title_key }
import ./clashes { covers_on }
import ./deals { Deal }
import ./entries { Period }
import ./market { Market, Row, is_on_list }
import ./meetings { Meeting, are_meetings_of, conflict }
import ./regions { RegionList }
import ./rights { Right, Rights }

pub type Verdict = blocked | unknown_title | contested | clear

pub data Assessment {
  offer: Deal,
  verdict: Verdict,
  meetings: List<Meeting>,

  // Only a blocked offer has these.
  free: List<Row>,
  unblocked_on: Date?,
}

pub data ReusedId { id: Text }

ReusedId is Shown {
  fn text(self) -> Text { "both a deal and an offer have the ID {@id}" }
}

table verdict(is_held: Bool, is_known_title: Bool, is_met: Bool) -> Verdict {
  true  | _     | _     => :blocked
  false | false | _     => :unknown_title
  false | true  | true  => :contested
  false | true  | false => :clear
}

// Returns the offer's rights on today's list that none of `holders` has.
fn free_rows(offer: Deal, holders: [Deal], market: Market) -> List<Row> {
  claim every right: Right {
    (any row in result { row.has(right, market.today) })
      == (is_on_list(right, market.today) and offer.covers(right) and not any deal in holders {
        availability.holds_rights(deal, offer.contract.period.first) and deal.covers(right)
      })
  }

  availability.unsold_rows(holders, offer.among(market.rights), offer.contract.period.first)
    .map(rights => market.row(rights))
}

// Returns the first day of `period` by which all of `holders` have ended.
fn first_day_after(holders: [Deal], period: Period) -> Date? {
  claim every day: Date {
    (period.has(day) and every deal in holders { deal.contract.period.ends_before(day) })
      == (result is some(first) and first <= day and period.has(day))
  }

  claim if result is some(first) { period.has(first) }

  var day = period.first
  for deal in holders {
    last = try deal.contract.period.last
    day = max(day, try last.plus_days(1))
  }

  if period.has(day) { day } else { none }
}

spec fn is_blocked(offer: Deal, on_file: [Deal], known: Rights) -> Bool {
  any deal in on_file { deal.contract.is_exclusive and conflict(deal, offer, known) }
}

spec fn is_contested(offer: Deal, on_file: [Deal], offers: [Deal], known: Rights) -> Bool {
  (any deal in on_file { conflict(deal, offer, known) }) or any other in offers {
    other.contract.id != offer.contract.id and conflict(other, offer, known)
  }
}

pub spec fn Assessment.is_held(self, right: Right) -> Bool {
  @offer.covers(right)
    and any meeting in @meetings { meeting.role == :holds and meeting.rival.covers(right) }
}

pub spec fn Assessment.is_free(self, right: Right, today: RegionList) -> Bool {
  any row in @free { row.has(right, today) }
}

// Whether this is the right answer for `offer`, beside its book's deals and offers.
// `has_title_line` says whether books.txt names its book.
pub spec fn Assessment.is_for(
  self,
  offer: Deal,
  on_file: [Deal],
  offers: [Deal],
  has_title_line: Bool,
  known: Rights,
  today: RegionList,
) -> Bool {
  identical(@offer, offer)
    and are_meetings_of(@meetings, offer, on_file, offers, known)
    and if is_blocked(offer, on_file, known) {
      @verdict == :blocked
        and (every right: Right {
          @is_free(right, today)
            == (is_on_list(right, today) and offer.covers(right) and not @is_held(right))
        })
        and (every day: Date {
          (offer.contract.period.has(day) and every meeting in @meetings {
            if meeting.role == :holds { meeting.rival.contract.period.ends_before(day) }
          }) == (@unblocked_on is some(first) and first <= day and offer.contract.period.has(day))
        })
        and if @unblocked_on is some(first) { offer.contract.period.has(first) }
    } else {
      @free.is_empty()
        and @unblocked_on is none
        and if on_file.is_empty() and not has_title_line {
          @verdict == :unknown_title
        } else if is_contested(offer, on_file, offers, known) {
          @verdict == :contested
        } else {
          @verdict == :clear
        }
    }
}

// `on_file` and `offers` are those for the offer's book.
fn assess(
  offer: Deal,
  on_file: [Deal],
  offers: [Deal],
  has_title_line: Bool,
  known: Rights,
  market: Market,
) -> Assessment {
  claim result.is_for(offer, on_file, offers, has_title_line, known, market.today)

  found = meetings.find(offer, on_file, offers, known)
  holders = found.filter(meeting => meeting.role == :holds).map(meeting => meeting.rival)
  is_held = not holders.is_empty()
  Assessment {
    offer,
    verdict: verdict(is_held, has_title_line or not on_file.is_empty(), not found.is_empty()),
    meetings: found,
    free: if is_held { free_rows(offer, holders, market) } else { [] },
    unblocked_on: if is_held { first_day_after(holders, offer.contract.period) } else { none },
  }
}

pub spec fn share_an_id(offers: [Deal], on_file: [Deal]) -> Bool {
  any offer in offers {
    any deal in on_file { deal.contract.id == offer.contract.id }
  }
}

// Refuses offers that couldn't be added to the deals, for an ID or a near title.
fn check_names(offers: [Deal], on_file: [Deal]) {
  claim fails == (share_an_id(offers, on_file) or books.have_near_titles(on_file + offers))

  ids = Set.of(on_file.map(deal => deal.contract.id))
  if offers.first_where(offer => ids.has(offer.contract.id)) is some(reused) {
    fail ReusedId { id: reused.contract.id }
  }

  _ = books.gather(on_file + offers)
}

// Those of `all` that are for the offer's book.
pub spec fn beside(offer: Deal, all: [Deal]) -> [Deal] {
  all.filter(deal => title_key(deal.contract.title) == title_key(offer.contract.title))
}

pub spec fn is_in_books_txt(offer: Deal, titles: [TitleLine]) -> Bool {
  any line in titles { title_key(line.title) == title_key(offer.contract.title) }
}

pub fn assess_all(
  offers: [Deal],
  on_file: [Deal],
  titles: [TitleLine],
  known: Rights,
  market: Market,
) -> List<Assessment> {
  claim fails == (share_an_id(offers, on_file) or books.have_near_titles(on_file + offers))
  claim if succeeds {
    result.size == offers.size and every at, offer in offers {
      result[at].is_for(
        offer,
        beside(offer, on_file),
        beside(offer, offers),
        is_in_books_txt(offer, titles),
        known,
        market.today,
      )
    }
  }

  check_names(offers, on_file)
  sold = on_file.group_by(deal => title_key(deal.contract.title))
  wanted = offers.group_by(offer => title_key(offer.contract.title))
  named = Set.of(titles.map(line => title_key(line.title)))
  var assessments = List<Assessment>()
  for at, offer in offers {
    invariant assessments.size == at
    invariant every done in 0..at {
      assessments[done].is_for(
        offers[done],
        beside(offers[done], on_file),
        beside(offers[done], offers),
        is_in_books_txt(offers[done], titles),
        known,
        market.today,
      )
    }

    key = title_key(offer.contract.title)
    book_deals = sold.get(key) else []
    prove identical(book_deals, beside(offer, on_file))
    prove identical(wanted[key], beside(offer, offers))
    assessments.push(assess(offer, book_deals, wanted[key], named.has(key), known, market))
  }

  assessments
}

// What the verdict and the free rows say about any one deal or other offer for the book.
pub proof fn rival_is_counted(
  assessment: Assessment,
  offer: Deal,
  rival: Deal,
  on_file: [Deal],
  offers: [Deal],
  titles: [TitleLine],
  known: Rights,
  today: RegionList,
  right: Right,
  day: Date,
) {
  require assessment.is_for(
    offer,
    beside(offer, on_file),
    beside(offer, offers),
    is_in_books_txt(offer, titles),
    known,
    today,
  )
  require title_key(rival.contract.title) == title_key(offer.contract.title)
  require known.has(right) and covers_on(rival, right, day) and covers_on(offer, right, day)
  require rival.contract.is_exclusive or offer.contract.is_exclusive
  claim if any deal in on_file { identical(deal, rival) } {
    assessment.verdict != :clear
      and if rival.contract.is_exclusive { not assessment.is_free(right, today) }
  }

  claim if rival.contract.id != offer.contract.id
      and any other in offers { identical(other, rival) } {
    assessment.verdict != :clear
  }

  prove conflict(rival, offer, known)
}
