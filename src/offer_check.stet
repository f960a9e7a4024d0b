// Decides whether each offer can be signed.
import ./books { title_key }
import ./deals { Contract, Deal, Rights }
import ./meetings { Meeting }

pub table Verdict | words: Str {
  blocked         | "blocked"
  unknown_title   | "unknown title"
  contested       | "contested"
  clear           | "clear"
}

pub data Assessment { offer: Contract, verdict: Verdict, meetings: List<Meeting> }

pub data ReusedId { id: Text }

ReusedId is Shown {
  fn text(self) -> Text { "both a deal and an offer have the ID {@id}" }
}

table verdict(is_held: Bool, has_deals: Bool, is_met: Bool) -> Verdict {
  true  | _     | _     => :blocked
  false | false | _     => :unknown_title
  false | true  | true  => :contested
  false | true  | false => :clear
}

// `on_file` and `offers` are those for the offer's book.
fn assess(offer: Deal, on_file: [Deal], offers: [Deal], known: Rights) -> Assessment {
  found = meetings.find(offer, on_file, offers, known)
  is_held = found.any(meeting => meeting.role == :holds)
  Assessment {
    offer: offer.contract,
    verdict: verdict(is_held, not on_file.is_empty(), not found.is_empty()),
    meetings: found,
  }
}

// Refuses offers that couldn't be added to the deals, for an ID or a near title.
fn check_names(offers: [Deal], on_file: [Deal]) {
  ids = Set.of(on_file.map(deal => deal.contract.id))
  if offers.first_where(offer => ids.has(offer.contract.id)) is some(reused) {
    fail ReusedId { id: reused.contract.id }
  }

  _ = books.gather(on_file + offers)
}

pub fn assess_all(offers: [Deal], on_file: [Deal], known: Rights) -> List<Assessment> {
  check_names(offers, on_file)
  sold = on_file.group_by(deal => title_key(deal.contract.title))
  wanted = offers.group_by(offer => title_key(offer.contract.title))
  offers.map(offer => {
    key = title_key(offer.contract.title)
    assess(offer, sold.get(key) else [], wanted[key], known)
  })
}
