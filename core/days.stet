// Sorts a history's signups into their days.
import ./decisions { Thresholds }
import ./histories { History, Label }

// The signup at this position is the history's first that has no day. That's refused, since leaving
// it out would make some day look lighter than it was.
pub data UndatedSignup { at: Size }

pub UndatedSignup is Shown {
  fn text(self) -> Text {
    "the signup at position {@at} has no day. Add each one with push_on"
  }
}

pub fn check_days(history: History) fails UndatedSignup {
  dated = history.signups.days.size
  if dated < history.signups.size { fail UndatedSignup { at: dated } }
}

// What some thresholds do to one day's signups.
pub data Tally {
  signups: Size = 0,
  customers_checked: Size = 0,
  // The scores of those who are sent to review.
  reviewed: List<i32> = [],
}

// A tally for each day that has a signup.
pub fn tally(
  thresholds: Thresholds,
  scores: [i32],
  labels: [Label],
  days: [Int],
) -> Map<Int, Tally> {
  var tallies = Map<Int, Tally>()
  for at, score in scores {
    edit own = tallies.get_or_insert(days[at], Tally {})
    decision = thresholds.decide(score)
    own.signups += 1
    if decision != :accept and labels[at] == :customer { own.customers_checked += 1 }
    if decision == :review { own.reviewed.push(score) }
  }

  tallies
}
