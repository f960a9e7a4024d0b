// Finds the deals and other offers that stand in an offer's way.
import ./clashes
import ./deals { Deal, Rights }

// An exclusive deal holds its rights, a non-exclusive deal shares them, and an offer wants them.
pub type Role = holds | shares | wants

// `rival` has its whole period, but only the rights that the offer covers too.
pub data Meeting { role: Role, rival: Deal }

fn Meeting.new(role: Role, rival: Deal, offer: Deal) -> Meeting {
  Meeting {
    role,
    rival: Deal {
      contract: rival.contract,
      languages: rival.languages.intersection(offer.languages),
      countries: rival.countries.intersection(offer.countries),
      editions: rival.editions.intersection(offer.editions),
    },
  }
}

fn meets(rival: Deal, offer: Deal, known: Rights) -> Bool {
  (rival.contract.is_exclusive or offer.contract.is_exclusive)
    and clashes.overlap_if_exclusive(rival, offer, known) is not none
}

// `on_file` and `offers` are those for the offer's book. The deals come first in the result.
pub fn find(offer: Deal, on_file: [Deal], offers: [Deal], known: Rights) -> List<Meeting> {
  sold = on_file.filter(deal => meets(deal, offer, known))
  wanted =
    offers.filter(other => other.contract.id != offer.contract.id and meets(other, offer, known))
  sold.map(deal => Meeting(if deal.contract.is_exclusive { :holds } else { :shares }, deal, offer))
    + wanted.map(other => Meeting(:wants, other, offer))
}
