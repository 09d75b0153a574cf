// The rules that compare several calls. Each is about the calls that a user makes.
import ./core/batches { Batch }
import ./core/cards { Card, Signup }
import ./core/days
import ./core/decisions { Decision }
import ./core/facts { Contribution }
import ./core/histories { History, Label }
import ./core/impacts { Impact }
import ./core/policies { Assessments, Policy }
import ./core/ranking
import ./core/workloads { Workload }
import ./core/fitting

// A push keeps each value under its name, and leaves earlier signups alone.
pub fn push_keeps_values(take batch: Batch, values: [Int?]) -> Batch {
  claim if succeeds {
    every column, name in batch.names { result.value(batch.size, name) == values[column] }
  }

  claim if succeeds {
    every at in 0..batch.size {
      every name in batch.names { result.value(at, name) == batch.value(at, name) }
    }
  }

  batch.push(values)
  batch
}

// In a batch, a missing fact matches the `missing` row, and a number matches a range that holds it.
pub proof fn batch_rows_are_awarded(card: Card, batch: Batch, at: Int) {
  claim every place, fact in card.facts {
    fact.awards(batch.value(at, fact.name), batch.rows_for(card, at)[place])
  }
}

// However a card was made, no fact gets points twice, for one signup or in a batch.
pub proof fn no_fact_counts_twice(card: Card, signup: Signup, batch: Batch, at: Int) {
  claim card.rows_for(signup).all_distinct(row => row.fact)
  claim batch.rows_for(card, at).all_distinct(row => row.fact)
}

// An assessment's score, reasons and other points all come from the rows that its signup matches.
pub proof fn batch_is_assessed_by_its_rows(
  policy: Policy,
  batch: Batch,
  all: Assessments,
  at: Int,
) {
  require all.are_for(policy, batch), 0 <= at < batch.size

  claim all.get(at).is_for(batch.rows_for(policy.card, at))

  ranking.reasons_and_others_add_up(batch.rows_for(policy.card, at))
}

// A signup gets the same assessment in a SIMD batch as it does by itself.
pub proof fn batch_agrees_with_one_signup(policy: Policy, batch: Batch, at: Int, signup: Signup) {
  require batch.names_all_of(policy.card), 0 <= at < batch.size
  require every fact in policy.card.facts {
    signup.get(fact.name) is some(value) and value == batch.value(at, fact.name)
  }

  claim if policy.assess_batch(batch) returns together and policy.assess(signup) returns alone {
    together.get(at) == alone
  }

  prove policy.card.rows_for(signup) == batch.rows_for(policy.card, at)
}

// A policy has only one assessment for each signup. So each side of a comparison is what
// `assess_batch` gives, since both claim `are_for`.
pub proof fn assessments_agree(policy: Policy, batch: Batch, one: Assessments, other: Assessments) {
  require one.are_for(policy, batch), other.are_for(policy, batch)

  claim every at in 0..batch.size { one.get(at) == other.get(at) }
}

// A comparison's totals are the numbers of signups that get each decision.
pub proof fn totals_count_decisions(
  impact: Impact,
  labels: [Label],
  label: Label,
  decision: Decision,
) {
  require impact.counts_everyone(labels)

  everyone = range_list(0, labels.size)

  claim impact.count_before(label, decision)
    == everyone.count(at => labels[at] == label and impact.before.decision(at) == decision)
  claim impact.count_after(label, decision)
    == everyone.count(at => labels[at] == label and impact.after.decision(at) == decision)
}

// The workload counts the same days as over that choosing for each day limits.
pub proof fn workload_counts_days_over(
  workload: Workload,
  policy: Policy,
  history: History,
  reviews_a_day: Int,
) {
  require workload.is_for(policy, history, reviews_a_day)

  past = days.dated_signups(policy.card, history)

  claim workload.days_over() == days.count_over(past, policy.thresholds, reviews_a_day)

  prove workload.days_over() == workload.rows.map(row => row.day).count(day => {
    fitting.reviews_in(days.scores_on(day, past), policy.thresholds) > reviews_a_day
  })
}

// Of two facts with equal points, the later is never a reason unless the earlier comes before it.
pub proof fn earlier_fact_wins_a_tie(rows: [Contribution], earlier: Int, rank: Int) {
  places = ranking.places_by_rank(rows)

  require 0 <= rank < rows.size, 0 <= earlier < places[rank]
  require rows[earlier].points == rows[places[rank]].points

  claim places[..rank].has(earlier)

  ranking.every_place_is_ranked(rows, earlier)
}

// No fact is given as a reason unless it added points to that signup's score. Every way of reading
// reasons claims to give `reasons_of` the rows that the signup matches.
pub proof fn reasons_added_points(rows: [Contribution]) {
  claim every reason in ranking.reasons_of(rows) { reason.points > 0 and rows.has(reason) }
}

// A fact that added points is always in the full explanation, and is a reason unless three others
// come before it.
pub proof fn added_points_are_named(rows: [Contribution], place: Int) {
  require 0 <= place < rows.size, rows[place].points > 0

  (row, reasons) = (rows[place], ranking.reasons_of(rows))

  claim ranking.explanation_of(rows).has(row)
  claim reasons.has(row)
    or (reasons.size == 3 and every other in reasons {
      other.points > row.points or (other.points == row.points and rows[..place].has(other))
    })

  ranking.every_place_is_ranked(rows, place)
  ranking.reasons_come_first(rows)
}

// In a batch too, an explanation has the assessment's score and reasons.
pub proof fn batch_explains_its_assessments(
  policy: Policy,
  batch: Batch,
  all: Assessments,
  at: Int,
) {
  require all.are_for(policy, batch), 0 <= at < batch.size

  claim if batch.explain(policy.card, at) returns explanation {
    explanation.score == all.get(at).score and explanation.reasons() == all.get(at).reasons
  }

  ranking.reasons_and_others_add_up(batch.rows_for(policy.card, at))
  ranking.explanation_starts_with_reasons(batch.rows_for(policy.card, at))
}

// `each_reason` lends the reasons that `get` copies, in the same order.
pub fn lent_reasons(all: Assessments, at: Int) -> List<Contribution> {
  require 0 <= at < all.scores.totals.size

  claim result == all.get(at).reasons

  var lent = List<Contribution>()
  all.each_reason(at, reason => lent.push(reason))
  lent
}
