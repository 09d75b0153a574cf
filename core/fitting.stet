// Raises a review threshold until one batch's reviews fit the places that there are.
import ./batches { Batch }
import ./cards { UnknownFact }
import ./choosing { lowest_from, lowest_threshold }
import ./decisions { Thresholds }
import ./policies { Policy }
import ./scores as scoring

pub fn fit_batch(policy: Policy, batch: Batch, places: Size) -> Thresholds fails UnknownFact {
  fit(policy.thresholds, scoring.totals_for(policy.card, batch), places)
}

// Scores that `own` doesn't review make no difference, so a caller may leave them out.
pub fn fit(own: Thresholds, scores: [i32], places: Size) -> Thresholds {
  review_from = own.review_from else return own
  reviewed = scores.filter(score => score >= review_from)
  if reviewed.size <= places { return own }

  Thresholds {
    // Whoever loses a review has to verify, even if nobody had to before.
    verify_from: own.verify_from else review_from,
    review_from: lowest_from(reviewed, lowest_threshold(reviewed, places)),
  }
}
