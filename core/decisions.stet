// Turns a score into a decision.

// From the lightest check to the heaviest.
pub type Decision = accept | verify | review

// The lowest score that gets each check, or none if no score does.
pub data Thresholds { verify_from: Int?, review_from: Int? }
  where are_in_order(verify_from, review_from), "verify_from can't be above review_from"

// A swapped pair would send everyone who should verify to the reviewers.
fn are_in_order(verify_from: Int?, review_from: Int?) -> Bool {
  if verify_from is some(verify) and review_from is some(review) { verify <= review } else { true }
}

pub fn Thresholds.decide(self, score: Int) -> Decision {
  claim (result == :review) == (@review_from is some(review) and score >= review)
  claim if result != :review {
    (result == :verify) == (@verify_from is some(verify) and score >= verify)
  }

  if @review_from is some(review) and score >= review { return :review }
  if @verify_from is some(verify) and score >= verify { return :verify }
  :accept
}

// Looking riskier never gets a signup a lighter check. So equal scores get the same one.
pub proof fn riskier_is_never_lighter(thresholds: Thresholds, lower: Int, higher: Int) {
  require lower <= higher

  claim Int(thresholds.decide(lower)) <= Int(thresholds.decide(higher))
}
