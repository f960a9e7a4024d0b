// The report that `check` prints, with a block for each offer.
import ./offer_check { Assessment }

fn block(assessment: Assessment) -> List<Text> {
  offer = assessment.offer
  ["{offer.id} ({offer.buyer}) for {offer.title}: {assessment.verdict.words}"]
}

pub fn lines(assessments: [Assessment]) -> List<Text> {
  if assessments.is_empty() { return ["No offers."] }
  assessments.map(assessment => block(assessment)).join([""])
}
