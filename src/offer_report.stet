// The report that `check` prints, with a block for each offer.
import ./books { title_key }
import ./deals { Deal, Period, Rights }
import ./meetings { Meeting }
import ./offer_check { Assessment }
import ./rights_list { Market }

fn meeting_line(meeting: Meeting, market: Market, known: Rights) -> Text {
  rival = meeting.rival.contract
  rights = market.describe(meeting.rival.among(known))
  "{rival.id} ({rival.buyer}, {rival.period}) {meeting.role.name} {rights}"
}

fn notes(deals: [Deal], period: Period, market: Market) -> List<Text> {
  deals
    .filter(deal => deal.contract.period.first_shared_day(period) is not none)
    .flat_map(deal => market.unlisted_code_notes(deal))
}

// `noted` has those of the book's exclusive deals that hold or leave out a code that isn't listed.
fn block(assessment: Assessment, noted: [Deal], market: Market, known: Rights) -> List<Text> {
  offer = assessment.offer
  var details = assessment.meetings.map(meeting => meeting_line(meeting, market, known))
  for row in assessment.free { details.push("free: {row}") }
  if assessment.verdict == :blocked and assessment.free.is_empty() {
    details.push("nothing is free")
  }

  if assessment.unblocked_on is some(day) { details.push("unblocked if it starts on {day}") }
  for note in notes(noted, offer.period, market) { details.push("note: {note}") }

  ["{offer.id} ({offer.buyer}) for {offer.title}: {assessment.verdict.words}"]
    + details.map(line => "  {line}")
}

// `on_file` has to be read as for `available`. As they're read for `clashes`, deals for WORLD would
// seem to leave out each code that was dropped before signing.
pub fn lines(
  assessments: [Assessment],
  on_file: [Deal],
  market: Market,
  known: Rights,
) -> List<Text> {
  if assessments.is_empty() { return ["No offers."] }
  noted = on_file
    .filter(deal => deal.contract.is_exclusive and not market.unlisted_code_notes(deal).is_empty())
    .group_by(deal => title_key(deal.contract.title))
  blocks = assessments.map(assessment => {
    block(assessment, noted.get(title_key(assessment.offer.title)) else [], market, known)
  })

  blocks.join([""])
}
