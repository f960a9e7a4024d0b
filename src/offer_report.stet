// The report that `check` prints, with a block for each offer.
import ./books { title_key }
import ./deals { Deal }
import ./dropped_codes { HeldCodes, NotedDeals }
import ./market { Market }
import ./meetings { Meeting }
import ./offer_check { Assessment }
import ./rights { Rights }
import ./rights_list { successor_note, unlisted_code_notes }

fn meeting_line(meeting: Meeting, market: Market, known: Rights) -> Text {
  rival = meeting.rival.contract
  rights = market.describe(meeting.rival.among(known))
  "{rival.id} ({rival.buyer}, {rival.period}) {meeting.role.name} {rights}"
}

// `noted` has those of the book's exclusive deals that hold or leave out a code that isn't listed.
fn notes(
  offer: Deal,
  noted: [Deal],
  held: HeldCodes,
  market: Market,
  dropped: Rights,
) -> List<Text> {
  on_deals = noted
    .filter(deal => deal.contract.period.first_shared_day(offer.contract.period) is not none)
    .flat_map(deal => unlisted_code_notes(deal, held, market))
  wanted = offer.unlisted_codes(market.rights, dropped)
  if successor_note(offer.contract.id, "wants", wanted) is some(own) {
    [own] + on_deals
  } else {
    on_deals
  }
}

fn block(assessment: Assessment, its_notes: [Text], market: Market, known: Rights) -> List<Text> {
  offer = assessment.offer
  var details = assessment.meetings.map(meeting => meeting_line(meeting, market, known))
  for row in assessment.free { details.push("free: {row}") }
  if assessment.verdict == :blocked and assessment.free.is_empty() {
    details.push("nothing is free")
  }

  if assessment.unblocked_on is some(day) { details.push("unblocked if it starts on {day}") }
  for note in its_notes { details.push("note: {note}") }

  ["{offer.id} ({offer.buyer}) for {offer.title}: {assessment.verdict.words}"]
    + details.map(line => "  {line}")
}

// `on_file` is read as for `available`. As they're read for `clashes`, deals for WORLD would seem
// to leave out each code that was dropped before signing. `offers` are read as for `clashes`, since
// they get no note on what they leave out.
pub fn lines(
  offers: [Deal],
  assessments: [Assessment],
  on_file: NotedDeals,
  market: Market,
  known: Rights,
  dropped: Rights,
) -> List<Text> {
  require assessments.size == offers.size

  if offers.is_empty() { return ["No offers."] }
  noted = on_file.deals
    .filter(deal => {
      deal.contract.is_exclusive and not unlisted_code_notes(deal, on_file.held, market).is_empty()
    })
    .group_by(deal => title_key(deal.contract.title))
  blocks = List.filled_by(offers.size, at => {
    in_book = noted.get(title_key(offers[at].contract.title)) else []
    its_notes = notes(offers[at], in_book, on_file.held, market, dropped)
    block(assessments[at], its_notes, market, known)
  })

  blocks.join([""])
}
