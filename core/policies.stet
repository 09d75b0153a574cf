// Decides who needs an extra check, and says why.
import ./batches { Batch }
import ./cards { Card, Signup, UnknownFact }
import ./decisions { Decision, Thresholds }
import ./facts { Contribution, points_text }
import ./ranking { max_reasons, ranked, reasons_of, score_of }
import ./scores { Scores }

pub data Policy { card: Card, thresholds: Thresholds }

// The reasons are the three facts that added the most points, or as many as added any. other_points
// is the sum of all the rest.
pub type Assessment {
  pub readonly decision: Decision,
  pub readonly score: Int,
  pub readonly reasons: List<Contribution>,
  pub readonly other_points: Int,
}
  claim @score == @reasons.sum(row => row.points) + @other_points

pub Assessment is Equal

pub Assessment is Shown {
  fn text(self) -> Text {
    var parts = @reasons.map(row => "{row}")
    if @other_points != 0 { parts.push("other facts ({points_text(@other_points)})") }
    if parts.is_empty() { return "{@decision.name}, score {@score}" }
    "{@decision.name}, score {@score}: {parts.join(", ")}"
  }
}

// Whether these are the score, the reasons and the other points of a signup that matches `rows`.
pub spec fn Assessment.is_for(self, rows: [Contribution]) -> Bool {
  @score == score_of(rows)
    and @reasons == reasons_of(rows)
    and @other_points == score_of(ranked(rows)[@reasons.size..])
}

inline fn assessment_of(
  thresholds: Thresholds,
  score: Int,
  take reasons: List<Contribution>,
) -> Assessment {
  proved require i32.min_value() <= score <= i32.max_value(), reasons.size <= max_reasons

  other_points = score - reasons.sum(row => row.points)
  Assessment { decision: thresholds.decide(score), score, reasons, other_points }
}

pub fn Policy.assess(self, signup: Signup) -> Assessment fails UnknownFact {
  claim fails == @card.facts.any(fact => not signup.has(fact.name))
  claim if succeeds { result.decision == @thresholds.decide(result.score) }
  claim if succeeds {
    result.reasons.size == min(max_reasons, @card.rows_for(signup).count(row => row.points > 0))
  }

  claim if succeeds { result.is_for(@card.rows_for(signup)) }
  claim if succeeds { result.score == @card.explain(signup).score }
  claim if succeeds { result.reasons == @card.explain(signup).reasons() }

  (score, reasons) = @card.score_with_reasons(signup)
  proof ranking.reasons_and_others_add_up(@card.rows_for(signup))
  proof ranking.reasons_are_counted(@card.rows_for(signup))
  proof ranking.explanation_starts_with_reasons(@card.rows_for(signup))
  assessment_of(@thresholds, score, reasons)
}

// The assessments of a batch's signups, by their positions in it.
pub type Assessments { pub readonly scores: Scores, pub readonly thresholds: Thresholds }

pub spec fn Assessments.are_for(self, policy: Policy, batch: Batch) -> Bool {
  @thresholds == policy.thresholds and @scores.are_for(policy.card, batch)
}

pub fn Policy.assess_batch(self, batch: Batch) -> Assessments fails UnknownFact {
  claim fails == not batch.names_all_of(@card)
  claim if succeeds { result.are_for(self, batch) }

  Assessments { scores: scores.score(@card, batch), thresholds: @thresholds }
}

// This isn't a method, so that the package's users can't call it.
pub fn assessments_from(take scores: Scores, thresholds: Thresholds) -> Assessments {
  Assessments { scores, thresholds }
}

// This is much cheaper than `get`, which copies the reasons.
pub fn Assessments.decision(self, at: Int) -> Decision {
  require 0 <= at < @scores.totals.size

  claim result == @thresholds.decide(@scores.totals[at])

  @thresholds.decide(@scores.totals[at])
}

// Calls `f` with each reason that `get` would copy, with the biggest first.
pub inline fn Assessments.each_reason<E>(self, at: Int, f: fn(Contribution) fails E) fails E {
  require 0 <= at < @scores.totals.size

  @scores.each_reason(at, f)
}

pub inline fn Assessments.get(self, at: Int) -> Assessment {
  require 0 <= at < @scores.totals.size

  claim result.score == @scores.totals[at]
  claim result.reasons == @scores.reasons_at(at)
  claim result.decision == @thresholds.decide(result.score)

  assessment_of(@thresholds, @scores.totals[at], @scores.reasons(at))
}
