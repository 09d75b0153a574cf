// Histories with days, on a card whose one fact scores its own value.
import scorecard { Batch, Card, History, Label, Policy, Thresholds }
import sim

pub data Past { day: Int, score: Int, label: Label }

// Each multiple of ten from -20 to 90 scores itself.
pub fn own_score_card() -> Card {
  rows = List.filled_by(10, i => "{10 * i - 19} to {10 * i - 10} {10 * i - 10}\n")
  scorecard.parse("risk\n-20 or less -20\n{rows.join("")}81 or more 90\nmissing 0")
}

// Day 3 is a surge.
pub fn week() -> List<Past> {
  signups: List<(Int, Int, Label)> = [
    (3, 90, :bot),
    (1, 70, :bot),
    (3, 70, :bot),
    (1, 10, :customer),
    (2, 50, :bot),
    (3, 80, :bot),
    (1, 50, :customer),
    (3, 70, :bot),
    (2, 30, :bot),
    (2, 10, :customer),
    (1, 30, :customer),
    (3, 40, :bot),
    (7, 10, :customer),
  ]
  signups.map(((day, score, label)) => Past { day, score, label })
}

pub fn history_of(past: [Past]) -> History {
  var history = History.new(["risk"])
  for Past { day, score, label } in past { history.push_on(day, [score], label) }
  history
}

pub fn batch_of(scores: [Int]) -> Batch {
  var batch = Batch.new(["risk"])
  for score in scores { batch.push([score]) }
  batch
}

pub fn policy_with(verify_from: Int?, review_from: Int?) -> Policy {
  Policy { card: own_score_card(), thresholds: Thresholds { verify_from, review_from } }
}

// There are few scores, so that ties are common.
pub fn any_score() -> Int { 10 * Sim.below(12) - 20 }

// A threshold may be at a score, between two, beyond what any card can give, or absent.
pub fn any_policy() -> Policy {
  ends = List.filled_by(2, _ => {
    sim.one_of([any_score(), any_score(), any_score() + 5, Int.min_value(), Int.max_value()])
  })

  policy_with(sim.one_of([ends.min(), none]), sim.one_of([ends.max(), ends.min(), none]))
}

// The days are out of order and far apart, and some are much busier than others.
pub fn any_past(size: Size) -> List<Past> {
  List.filled_by(size, _ => Past {
    day: sim.one_of([3, 3, 3, 0, 0, -1, 4, 1 << 32, Int.min_value(), Int.max_value()]),
    score: any_score(),
    label: sim.one_of(Label.all),
  })
}
