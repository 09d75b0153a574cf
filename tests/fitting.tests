import scorecard { Batch, Policy, Thresholds, UnknownFact }
import sim
import tasks
import ./dated { any_policy, any_score, batch_of, policy_with }

const surge = [90, 70, 80, 70, 40]

fn fitted(verify_from: Int?, review_from: Int?, places: Size) -> (Int?, Int?) {
  policy = policy_with(verify_from, review_from)
  thresholds = scorecard.fit_thresholds(policy, batch_of(surge), places)
  (thresholds.verify_from, thresholds.review_from)
}

test fitted {
  30, 40, 5              => (30, 40)
  30, 40, 4              => (30, 70)
  30, 40, 3              => (30, 80)
  30, 40, 0              => (30, none)
  none, 60, 4            => (none, 60)
  none, 60, 3            => (60, 80)
  none, 60, 0            => (60, none)
  none, 91, 0            => (none, 91)
  30, none, 0            => (30, none)
  none, none, 0          => (none, none)
  30, 35, Size.largest() => (30, 35)
}

test "whoever loses a review has to verify" {
  (own, batch) = (policy_with(none, 60), batch_of(surge))
  assessments =
    Policy { ..own, thresholds: scorecard.fit_thresholds(own, batch, 3) }.assess_batch(batch)
  expect List.filled_by(5, at => assessments.decision(at))
    == [:review, :verify, :review, :verify, :accept]
}

test "a fact that isn't named is refused, even if there's nothing to fit" {
  expect scorecard.fit_thresholds(
    policy_with(none, none),
    Batch.new(["other"]),
    0,
  ) fails UnknownFact { name: "risk" }
}

test "a negative number of places is a caller's mistake" {
  sim.allow_panics(1)
  places = each(-1, Int.min_value())
  expect tasks.isolated(
    () => scorecard.fit_thresholds(policy_with(30, 40), batch_of(surge), places)
  ) fails tasks.StopReport { reason: :panic, .. }
}

// Tries each score as the review threshold.
fn plain_fit(own: Thresholds, scores: [Int], places: Int) -> Thresholds {
  old_review = own.review_from else return own
  if scores.count(score => score >= old_review) <= places { return own }
  fitting = scores.filter(from => scores.count(score => score >= from) <= places)
  Thresholds { verify_from: own.verify_from else old_review, review_from: fitting.min() }
}

test "fitting agrees with trying each score" (is_long: Bool) {
  scores = List.filled_by(Sim.below(if is_long { 600 } else { 12 }), _ => any_score())
  (policy, places) = (any_policy(), Sim.below(scores.size + 1))
  thresholds = scorecard.fit_thresholds(policy, batch_of(scores), places)
  expect thresholds == plain_fit(policy.thresholds, scores, places)

  expect scores.count(score => thresholds.decide(score) == :review) <= places
  for score in scores {
    (before, after) = (policy.thresholds.decide(score), thresholds.decide(score))
    expect before == after or (before == :review and after == :verify)
  }
}
