// Decides whether each offer can be signed.
import time { Date }
import ./availability
import ./books { title_key }
import ./deals { Contract, Deal, Period, Rights }
import ./meetings { Meeting }
import ./rights_list { Market, Row }

pub table Verdict | words: Str {
  blocked         | "blocked"
  unknown_title   | "unknown title"
  contested       | "contested"
  clear           | "clear"
}

pub data Assessment {
  offer: Contract,
  verdict: Verdict,
  meetings: List<Meeting>,

  // Only a blocked offer has these.
  free: List<Row>,
  unblocked_on: Date?,
}

pub data ReusedId { id: Text }

ReusedId is Shown {
  fn text(self) -> Text { "both a deal and an offer have the ID {@id}" }
}

table verdict(is_held: Bool, has_deals: Bool, is_met: Bool) -> Verdict {
  true  | _     | _     => :blocked
  false | false | _     => :unknown_title
  false | true  | true  => :contested
  false | true  | false => :clear
}

// Returns the offer's rights on today's list that none of `holders` has.
fn free_rows(offer: Deal, holders: [Deal], market: Market) -> List<Row> {
  availability.offers(holders, offer.among(market.rights), offer.contract.period.first)
    .map(rights => market.row(rights))
}

// Returns the first day of `period` by which all of `holders` have ended.
fn first_day_after(holders: [Deal], period: Period) -> Date? {
  var day = period.first
  for deal in holders {
    last = try deal.contract.period.last
    day = max(day, try last.plus_days(1))
  }

  if period.has(day) { day } else { none }
}

// `on_file` and `offers` are those for the offer's book.
fn assess(
  offer: Deal,
  on_file: [Deal],
  offers: [Deal],
  known: Rights,
  market: Market,
) -> Assessment {
  found = meetings.find(offer, on_file, offers, known)
  holders = found.filter(meeting => meeting.role == :holds).map(meeting => meeting.rival)
  is_held = not holders.is_empty()
  Assessment {
    offer: offer.contract,
    verdict: verdict(is_held, not on_file.is_empty(), not found.is_empty()),
    meetings: found,
    free: if is_held { free_rows(offer, holders, market) } else { [] },
    unblocked_on: if is_held { first_day_after(holders, offer.contract.period) } else { none },
  }
}

// Refuses offers that couldn't be added to the deals, for an ID or a near title.
fn check_names(offers: [Deal], on_file: [Deal]) {
  ids = Set.of(on_file.map(deal => deal.contract.id))
  if offers.first_where(offer => ids.has(offer.contract.id)) is some(reused) {
    fail ReusedId { id: reused.contract.id }
  }

  _ = books.gather(on_file + offers)
}

pub fn assess_all(
  offers: [Deal],
  on_file: [Deal],
  known: Rights,
  market: Market,
) -> List<Assessment> {
  check_names(offers, on_file)
  sold = on_file.group_by(deal => title_key(deal.contract.title))
  wanted = offers.group_by(offer => title_key(offer.contract.title))
  offers.map(offer => {
    key = title_key(offer.contract.title)
    assess(offer, sold.get(key) else [], wanted[key], known, market)
  })
}
