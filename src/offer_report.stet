// The report that `check` prints, with a block for each offer.
import ./deals { Rights }
import ./meetings { Meeting }
import ./offer_check { Assessment }
import ./rights_list { Market }

fn meeting_line(meeting: Meeting, market: Market, known: Rights) -> Text {
  rival = meeting.rival.contract
  rights = market.describe(meeting.rival.among(known))
  "{rival.id} ({rival.buyer}, {rival.period}) {meeting.role.name} {rights}"
}

fn block(assessment: Assessment, market: Market, known: Rights) -> List<Text> {
  offer = assessment.offer
  var details = assessment.meetings.map(meeting => meeting_line(meeting, market, known))
  for row in assessment.free { details.push("free: {row}") }
  if assessment.verdict == :blocked and assessment.free.is_empty() {
    details.push("nothing is free")
  }

  if assessment.unblocked_on is some(day) { details.push("unblocked if it starts on {day}") }

  ["{offer.id} ({offer.buyer}) for {offer.title}: {assessment.verdict.words}"]
    + details.map(line => "  {line}")
}

pub fn lines(assessments: [Assessment], market: Market, known: Rights) -> List<Text> {
  if assessments.is_empty() { return ["No offers."] }
  assessments.map(assessment => block(assessment, market, known)).join([""])
}
