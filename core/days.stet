// Sorts a history's signups into their days.
import ./cards { Card }
import ./decisions { Thresholds }
import ./fitting { reviews_in }
import ./histories { History, Label }
import ./scores as scoring

// A signup in a history that has all of its days.
pub spec data Dated { day: Int, score: i32, label: Label }

pub spec fn dated_signups(card: Card, history: History) -> [Dated] {
  require history.signups.has_every_day()

  joined(scoring.sums_for(card, history.signups), history.labels, history.signups.days)
}

pub spec fn joined(scores: [i32], labels: [Label], days: [Int]) -> [Dated] {
  opaque

  require scores.size == labels.size == days.size

  claim result.size == scores.size
  claim every at, signup in result {
    signup.day == days[at] and signup.score == scores[at] and signup.label == labels[at]
  }

  range_list(0, scores.size)
    .map(at => Dated { day: days[at], score: scores[at], label: labels[at] })
}

// Each day that has a signup, once.
pub spec fn days_in(past: [Dated]) -> [Int] {
  claim result.all_distinct(day => day) and result.size <= past.size
  claim every signup in past { result.has(signup.day) }
  claim every day in result { past.any(signup => signup.day == day) }

  last = past.last() else return []
  earlier = days_in(past[..past.size - 1])
  if earlier.has(last.day) { earlier } else { earlier + [last.day] }
}

pub spec fn scores_on(day: Int, past: [Dated]) -> [i32] {
  past.filter(signup => signup.day == day).map(signup => signup.score)
}

pub spec fn count_over(past: [Dated], thresholds: Thresholds, reviews_a_day: Int) -> Int {
  days_in(past).count(day => reviews_in(scores_on(day, past), thresholds) > reviews_a_day)
}

pub spec fn customers_checked_on(day: Int, past: [Dated], thresholds: Thresholds) -> Int {
  past.count(
    it => it.day == day and it.label == :customer and thresholds.decide(it.score) != :accept
  )
}

// What some thresholds do to one day's signups.
pub data Tally {
  signups: Size = 0,
  customers_checked: Size = 0,
  // The scores of those who are sent to review.
  reviewed: List<i32> = [],
}

pub spec fn Tally.is_for(self, day: Int, past: [Dated], thresholds: Thresholds) -> Bool {
  @signups == scores_on(day, past).size
    and @customers_checked == customers_checked_on(day, past, thresholds)
    and @reviewed == scores_on(day, past).filter(score => thresholds.decide(score) == :review)
}

pub spec fn are_tallies(tallies: Map<Int, Tally>, past: [Dated], thresholds: Thresholds) -> Bool {
  tallies.keys() == days_in(past)
    and every day, own in tallies { own.is_for(day, past, thresholds) }
}

// A tally for each day that has a signup.
pub fn tally(
  thresholds: Thresholds,
  scores: [i32],
  labels: [Label],
  days: [Int],
) -> Map<Int, Tally> {
  proved require scores.size == labels.size == days.size

  spec past = joined(scores, labels, days)

  claim are_tallies(result, past, thresholds)
  claim result.values().sum(own => own.signups) == scores.size

  var tallies = Map<Int, Tally>()
  for at, score in scores {
    invariant tallies.keys() == days_in(past[..at])
    invariant every day, own in tallies { own.is_for(day, past[..at], thresholds) }
    invariant every _, own in tallies { own.customers_checked <= own.signups <= at }
    invariant tallies.values().sum(own => own.signups) == at

    proof one_more_signup(past, at, thresholds)
    edit own = tallies.get_or_insert(days[at], Tally {})
    prove own.is_for(days[at], past[..at], thresholds)
    decision = thresholds.decide(score)

    // Stet leaves `+= 1` unproved, and then warns each importer that it could panic.
    own.signups = Size(own.signups + 1)
    if decision != :accept and labels[at] == :customer {
      own.customers_checked = Size(own.customers_checked + 1)
    }

    if decision == :review { own.reviewed.push(score) }
    prove own.is_for(days[at], past[..at + 1], thresholds)
  }

  tallies
}

// A signup changes no other day's tally, and a day's first signup starts from an empty one.
proof fn one_more_signup(past: [Dated], at: Int, thresholds: Thresholds) {
  require 0 <= at < past.size

  claim every day: Int, own: Tally {
    if day != past[at].day and own.is_for(day, past[..at], thresholds) {
      own.is_for(day, past[..at + 1], thresholds)
    }
  }

  claim days_in(past[..at]).has(past[at].day)
    or Tally {}.is_for(past[at].day, past[..at], thresholds)
}
