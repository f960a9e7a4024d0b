// Finds the deals and other offers that stand in an offer's way.
import time { Date }
import ./clashes { covers_on }
import ./deals { Deal }
import ./dropped_codes { Field }
import ./rights { Right, Rights }

// An exclusive deal holds its rights, a non-exclusive deal shares them, and an offer wants them.
pub type Role = holds | shares | wants

pub data Meeting { role: Role, rival: Deal }

// Returns all that the rival and the offer could clash over.
pub fn Meeting.shared_rights(self, offer: Deal, known: Rights) -> Rights {
  claim every right: Right {
    result.has(right) == (known.has(right) and @rival.covers(right) and offer.covers(right))
  }

  Rights {
    languages: shared_codes(known.languages, @rival.languages, offer.languages),
    countries: shared_codes(known.countries, @rival.countries, offer.countries),
    editions: shared_codes(known.editions, @rival.editions, offer.editions),
  }
}

fn shared_codes(codes: [Text], ours: Field, theirs: Field) -> List<Text> {
  codes.filter(code => ours.has(code) and theirs.has(code))
}

// Whether both cover some right on some day, and one of them wants it to itself.
pub spec fn conflict(rival: Deal, offer: Deal, known: Rights) -> Bool {
  (rival.contract.is_exclusive or offer.contract.is_exclusive) and any right: Right, day: Date {
    known.has(right) and covers_on(rival, right, day) and covers_on(offer, right, day)
  }
}

fn meets(rival: Deal, offer: Deal, known: Rights) -> Bool {
  claim result == conflict(rival, offer, known)

  (rival.contract.is_exclusive or offer.contract.is_exclusive)
    and clashes.overlap_if_exclusive(rival, offer, known) is not none
}

spec fn role_of(deal: Deal) -> Role {
  if deal.contract.is_exclusive { :holds } else { :shares }
}

// Whether `found` has every deal and other offer that's in conflict with `offer`, and nothing else.
pub spec fn are_meetings_of(
  found: [Meeting],
  offer: Deal,
  on_file: [Deal],
  offers: [Deal],
  known: Rights,
) -> Bool {
  (every deal in on_file {
    if conflict(deal, offer, known) {
      any meeting in found {
        meeting.role == role_of(deal) and identical(meeting.rival, deal)
      }
    }
  })
    and (every other in offers {
      if other.contract.id != offer.contract.id and conflict(other, offer, known) {
        any meeting in found { meeting.role == :wants and identical(meeting.rival, other) }
      }
    })
    and every meeting in found {
      if meeting.role == :wants {
        any other in offers {
          other.contract.id != offer.contract.id
            and conflict(other, offer, known)
            and identical(meeting.rival, other)
        }
      } else {
        any deal in on_file {
          meeting.role == role_of(deal)
            and conflict(deal, offer, known)
            and identical(meeting.rival, deal)
        }
      }
    }
}

// `on_file` and `offers` are those for the offer's book. The deals come first in the result.
pub fn find(offer: Deal, on_file: [Deal], offers: [Deal], known: Rights) -> List<Meeting> {
  claim are_meetings_of(result, offer, on_file, offers, known)

  sold = on_file.filter(deal => meets(deal, offer, known))
  wanted =
    offers.filter(other => other.contract.id != offer.contract.id and meets(other, offer, known))
  sold.map(deal => Meeting {
    role: if deal.contract.is_exclusive { :holds } else { :shares },
    rival: deal,
  }) + wanted.map(other => Meeting { role: :wants, rival: other })
}
