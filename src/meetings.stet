// Finds the deals and other offers that stand in an offer's way.
import time { Date }
import ./clashes { covers_on }
import ./deals { Deal }
import ./rights { Right, Rights }

// An exclusive deal holds its rights, a non-exclusive deal shares them, and an offer wants them.
pub type Role = holds | shares | wants

// `rival` has its whole period, but only the rights that the offer covers too.
pub data Meeting { role: Role, rival: Deal }

pub spec fn Meeting.is_between(self, rival: Deal, offer: Deal) -> Bool {
  @rival.contract == rival.contract and every right: Right {
    @rival.covers(right) == (rival.covers(right) and offer.covers(right))
  }
}

fn Meeting.new(role: Role, rival: Deal, offer: Deal) -> Meeting {
  claim result.role == role and result.is_between(rival, offer)

  Meeting {
    role,
    rival: Deal {
      contract: rival.contract,
      languages: rival.languages.intersection(offer.languages),
      countries: rival.countries.intersection(offer.countries),
      editions: rival.editions.intersection(offer.editions),
    },
  }
}

// Whether both cover some right on some day, and one of them wants it to itself.
pub spec fn conflict(rival: Deal, offer: Deal, known: Rights) -> Bool {
  (rival.contract.is_exclusive or offer.contract.is_exclusive) and any right: Right, day: Date {
    known.has(right) and covers_on(rival, right, day) and covers_on(offer, right, day)
  }
}

fn meets(rival: Deal, offer: Deal, known: Rights) -> Bool {
  claim result == conflict(rival, offer, known)

  (rival.contract.is_exclusive or offer.contract.is_exclusive)
    and clashes.overlap_if_exclusive(rival, offer, known) is not none
}

spec fn role_of(deal: Deal) -> Role {
  if deal.contract.is_exclusive { :holds } else { :shares }
}

// Whether `found` has every deal and other offer that's in conflict with `offer`, and nothing else.
pub spec fn are_meetings_of(
  found: [Meeting],
  offer: Deal,
  on_file: [Deal],
  offers: [Deal],
  known: Rights,
) -> Bool {
  (every deal in on_file {
    if conflict(deal, offer, known) {
      any meeting in found {
        meeting.role == role_of(deal) and meeting.is_between(deal, offer)
      }
    }
  })
    and (every other in offers {
      if other.contract.id != offer.contract.id and conflict(other, offer, known) {
        any meeting in found { meeting.role == :wants and meeting.is_between(other, offer) }
      }
    })
    and every meeting in found {
      if meeting.role == :wants {
        any other in offers {
          other.contract.id != offer.contract.id
            and conflict(other, offer, known)
            and meeting.is_between(other, offer)
        }
      } else {
        any deal in on_file {
          meeting.role == role_of(deal)
            and conflict(deal, offer, known)
            and meeting.is_between(deal, offer)
        }
      }
    }
}

// `on_file` and `offers` are those for the offer's book. The deals come first in the result.
pub fn find(offer: Deal, on_file: [Deal], offers: [Deal], known: Rights) -> List<Meeting> {
  claim are_meetings_of(result, offer, on_file, offers, known)

  sold = on_file.filter(deal => meets(deal, offer, known))
  wanted =
    offers.filter(other => other.contract.id != offer.contract.id and meets(other, offer, known))
  sold.map(deal => Meeting(if deal.contract.is_exclusive { :holds } else { :shares }, deal, offer))
    + wanted.map(other => Meeting(:wants, other, offer))
}
