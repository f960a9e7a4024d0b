// The report that `check` prints, with a block for each offer.
import ./books { title_key }
import ./deals { Deal }
import ./entries { Contract }
import ./market { Market }
import ./meetings { Meeting }
import ./offer_check { Assessment }
import ./rights { Rights }
import ./rights_list { successor_note }

fn meeting_line(meeting: Meeting, offer: Deal, market: Market, known: Rights) -> Text {
  rival = meeting.rival.contract
  rights = market.describe(meeting.shared_rights(offer, known))
  "{rival.id} ({rival.buyer}, {rival.period}) {meeting.role.name} {rights}"
}

// The notes on an exclusive deal's dropped codes, which go under each offer that shares a day.
data DealNotes { contract: Contract, notes: List<Text> }

fn notes(offer: Deal, in_book: [DealNotes]) -> List<Text> {
  on_deals = in_book
    .filter(deal => deal.contract.period.first_shared_day(offer.contract.period) is not none)
    .flat_map(deal => deal.notes)
  if successor_note(offer.contract.id, "wants", offer.dropped_held()) is some(own) {
    [own] + on_deals
  } else {
    on_deals
  }
}

fn block(assessment: Assessment, its_notes: [Text], market: Market, known: Rights) -> List<Text> {
  offer = assessment.offer.contract
  var details =
    assessment.meetings.map(meeting => meeting_line(meeting, assessment.offer, market, known))
  for row in assessment.free { details.push("free: {row}") }
  if assessment.verdict == :blocked and assessment.free.is_empty() {
    details.push("nothing is free")
  }

  if assessment.unblocked_on is some(day) { details.push("unblocked if it starts on {day}") }
  for note in its_notes { details.push("note: {note}") }

  ["{offer.id} ({offer.buyer}) for {offer.title}: {assessment.verdict.words}"]
    + details.map(line => "  {line}")
}

pub fn lines(
  assessments: [Assessment],
  on_file: [Deal],
  market: Market,
  known: Rights,
) -> List<Text> {
  if assessments.is_empty() { return ["No offers."] }
  var noted = Map<Text, List<DealNotes>>()
  for deal in on_file {
    if not deal.contract.is_exclusive { continue }
    found = DealNotes { contract: deal.contract, notes: rights_list.dropped_code_notes(deal) }
    if found.notes.is_empty() { continue }
    noted.get_or_insert(title_key(deal.contract.title), []).push(found)
  }

  blocks = assessments.map(assessment => {
    in_book = noted.get(title_key(assessment.offer.contract.title)) else []
    block(assessment, notes(assessment.offer, in_book), market, known)
  })

  blocks.join([""])
}
