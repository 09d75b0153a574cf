// Scores signups with a readable points table.

pub module

must only panic explicitly

import ./core/batches
import ./core/capacities
import ./core/card_text
import ./core/cards
import ./core/choosing { has_both_labels }
import ./core/daily_choosing
import ./core/decisions
import ./core/facts
import ./core/findings
import ./core/fitting
import ./core/histories
import ./core/impacts
import ./core/policies
import ./core/scores
import ./core/workloads

// A points table.
pub type Card = cards.Card
pub type Fact = facts.Fact
pub type Band = facts.Band
pub type Range = facts.Range
pub type Points = facts.Points
pub type BadCard = card_text.BadCard
pub type Mistake = card_text.Mistake

// Scoring one signup.
pub type Signup = cards.Signup
pub type Explanation = cards.Explanation
pub type Contribution = facts.Contribution
pub type UnknownFact = cards.UnknownFact

// Scoring many signups.
pub type Batch = batches.Batch
pub type Scores = scores.Scores
pub type RepeatedFact = batches.RepeatedFact
pub type WrongFactCount = batches.WrongFactCount

// Deciding.
pub type Decision = decisions.Decision
pub type Thresholds = decisions.Thresholds
pub type Policy = policies.Policy
pub type Assessment = policies.Assessment
pub type Assessments = policies.Assessments

// Choosing thresholds.
pub type Label = histories.Label
pub type History = histories.History
pub type Capacity = capacities.Capacity
pub type AbsentLabel = choosing.AbsentLabel

// Working by the day.
pub type DailyCapacity = capacities.DailyCapacity
pub type Workload = workloads.Workload
pub type WorkloadRow = workloads.WorkloadRow
pub type UndatedSignup = histories.UndatedSignup

// Trying a rule change.
pub type Impact = impacts.Impact
pub type Change = findings.Change

// Reads a points table, in the form that README.md shows. It fails at the first mistake.
pub fn parse(text: Str) -> Card fails BadCard {
  claim if succeeds {
    every fact in result.facts { card_text.is_all_visible(fact.name) }
  }

  claim if succeeds {
    every fact in result.facts { card_text.is_first_word(fact.name, text) }
  }

  card_text.parse(text)
}

// Scores every signup in a batch, with SIMD and on all cores.
pub fn score_batch(card: Card, batch: Batch) -> Scores fails UnknownFact {
  claim fails == not batch.names_all_of(card)
  claim if succeeds { result.are_for(card, batch) }

  scores.score(card, batch)
}

// Chooses the thresholds that catch the most bots in the history without going over capacity.
pub fn choose_thresholds(card: Card, history: History, capacity: Capacity) -> Thresholds
    fails UnknownFact | AbsentLabel {
  claim succeeds == (history.signups.names_all_of(card) and has_both_labels(history.labels))
  claim if succeeds { choosing.are_best(result, card, history, capacity) }

  choosing.choose(card, history, capacity)
}

// Chooses the verify threshold as `choose_thresholds` does. The review threshold is the lowest
// bot's score, from there up, that leaves no more days over than the capacity allows.
pub fn choose_daily_thresholds(card: Card, history: History, capacity: DailyCapacity) -> Thresholds
    fails UnknownFact | AbsentLabel | UndatedSignup {
  claim succeeds
    == (history.signups.names_all_of(card)
      and has_both_labels(history.labels)
      and history.signups.has_every_day())
  claim if succeeds { daily_choosing.are_best(result, card, history, capacity) }
  claim if succeeds { daily_choosing.are_allowed(result, card, history, capacity) }

  daily_choosing.choose(card, history, capacity)
}

// The thresholds to use for a batch that has only so many places in review. They're the policy's
// own if its reviews fit. Otherwise the highest scores keep theirs, and the rest have to verify.
pub fn fit_thresholds(policy: Policy, batch: Batch, places: Size) -> Thresholds fails UnknownFact {
  spec sums = scores.sums_for(policy.card, batch)

  claim fails == not batch.names_all_of(policy.card)
  claim if succeeds { fitting.are_fitted(result, policy.thresholds, sums, places) }

  // The reviewers are never given too much, and nobody gets in because they're busy.
  claim if succeeds { fitting.reviews_in(sums, result) <= places }
  claim if succeeds { fitting.only_moves_reviews(policy.thresholds, result) }

  fitting.fit_batch(policy, batch, places)
}

// Reports each day's checks and reviews under a policy, and how they compare with the daily limit.
pub fn report_workload(policy: Policy, history: History, reviews_a_day: Size) -> Workload
    fails UnknownFact | UndatedSignup {
  claim succeeds == (history.signups.names_all_of(policy.card) and history.signups.has_every_day())
  claim if succeeds { result.is_for(policy, history, reviews_a_day) }

  workloads.report(policy, history, reviews_a_day)
}

// Shows how the history's signups would be treated under `after` in place of `before`. The card,
// the thresholds or both may differ.
pub fn compare(before: Policy, after: Policy, history: History) -> Impact fails UnknownFact {
  spec signups = history.signups

  claim succeeds == (signups.names_all_of(before.card) and signups.names_all_of(after.card))
  claim if succeeds {
    result.before.are_for(before, signups) and result.after.are_for(after, signups)
  }

  claim if succeeds {
    result.counts_everyone(history.labels) and result.lists_the_changes(history.labels)
  }

  impacts.compare(before, after, history.signups, history.labels)
}
