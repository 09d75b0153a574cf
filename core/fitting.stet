// Raises a review threshold until one batch's reviews fit the places that there are.
import ./batches { Batch }
import ./cards { UnknownFact }
import ./decisions { Thresholds }
import ./policies { Policy }
import ./score_lists { lowest_from, lowest_threshold }
import ./scores as scoring

pub spec fn reviews_in(scores: [i32], thresholds: Thresholds) -> Int {
  scores.count(score => thresholds.decide(score) == :review)
}

// Whether these are `own`, if its reviews fit, and otherwise review from the lowest score that
// does.
pub spec fn are_fitted(fitted: Thresholds, own: Thresholds, scores: [i32], places: Int) -> Bool {
  if reviews_in(scores, own) <= places { return fitted == own }

  fitted.verify_from == (own.verify_from else own.review_from)
    and is_lowest_that_fits(fitted.review_from, scores, places)
}

spec fn is_lowest_that_fits(review_from: Int?, scores: [i32], places: Int) -> Bool {
  (if review_from is some(lowest) {
    fits_from(lowest, scores, places) and any score in scores { score == lowest }
  })
    and every score in scores {
      if fits_from(score, scores, places) { review_from is some(lowest) and lowest <= score }
    }
}

spec fn fits_from(threshold: Int, scores: [i32], places: Int) -> Bool {
  scores.count(score => score >= threshold) <= places
}

// Whether the only decision that changes, at any score, is review to verify.
pub spec fn only_moves_reviews(own: Thresholds, fitted: Thresholds) -> Bool {
  every score: i32 {
    fitted.decide(score) == own.decide(score)
      or (own.decide(score) == :review and fitted.decide(score) == :verify)
  }
}

pub fn fit_batch(policy: Policy, batch: Batch, places: Size) -> Thresholds fails UnknownFact {
  fit(policy.thresholds, scoring.totals_for(policy.card, batch), places)
}

// Scores that `own` doesn't review make no difference, so a caller may leave them out.
pub fn fit(own: Thresholds, scores: [i32], places: Size) -> Thresholds {
  claim are_fitted(result, own, scores, places)
  claim reviews_in(scores, result) <= places and only_moves_reviews(own, result)

  review_from = own.review_from else return own
  reviewed = scores.filter(score => score >= review_from)
  if reviewed.size <= places { return own }

  floor = lowest_threshold(reviewed, places)
  prove every score: i32 { fits_from(score, reviewed, places) == (score >= floor) }
  raised = lowest_from(reviewed, floor)
  proof only_reviews_take_places(scores, review_from, places, raised)

  // Whoever loses a review has to verify, even if nobody had to before.
  Thresholds { verify_from: own.verify_from else review_from, review_from: raised }
}

proof fn only_reviews_take_places(scores: [i32], review_from: Int, places: Int, raised: Int?) {
  reviewed = scores.filter(score => score >= review_from)

  require reviewed.size > places

  claim is_lowest_that_fits(raised, scores, places) == is_lowest_that_fits(raised, reviewed, places)

  prove every score in scores {
    if fits_from(score, scores, places) { reviewed.has(score) }
  }
}

// Fitting has one answer, and it's the same without the scores that `own` doesn't review.
pub proof fn only_reviews_are_fitted(own: Thresholds, scores: [i32], places: Int) {
  reviewed = scores.filter(score => own.decide(score) == :review)

  claim every fitted: Thresholds, other: Thresholds {
    if are_fitted(fitted, own, scores, places) and are_fitted(other, own, reviewed, places) {
      fitted == other and reviews_in(scores, fitted) == reviews_in(reviewed, other)
    }
  } by {
    if own.review_from is some(review_from) and reviewed.size > places {
      prove reviewed == scores.filter(score => score >= review_from)
      only_reviews_take_places(scores, review_from, places, other.review_from)
    }
  }
}
