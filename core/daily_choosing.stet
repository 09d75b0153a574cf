// Chooses thresholds that fit the team's reviews on all but a few of the history's days.
import ./capacities { Capacity, DailyCapacity }
import ./cards { Card, UnknownFact }
import ./choosing { AbsentLabel, lowest_from, lowest_threshold, scores_of }
import ./days { Tally, UndatedSignup }
import ./decisions { Thresholds }
import ./histories { History, Label }
import ./scores as scoring

pub fn choose_for(card: Card, history: History, capacity: DailyCapacity) -> Thresholds
    fails UnknownFact | AbsentLabel | UndatedSignup {
  without_reviews = Capacity { reviews: 0, customers_checked: capacity.customers_checked }
  verify_from = choosing.choose_for(card, history, without_reviews).verify_from
  days.check_days(history)
  floor = verify_from else return Thresholds { verify_from: none, review_from: none }

  scores = scoring.totals_for(card, history.signups)
  review_from = review_threshold(floor, scores, history.labels, history.signups.days, capacity)
  Thresholds { verify_from, review_from }
}

// The lowest bot's score, from `floor` up, that leaves no more days over than may be.
fn review_threshold(
  floor: Int,
  scores: [i32],
  labels: [Label],
  signup_days: [Int],
  capacity: DailyCapacity,
) -> Int? {
  heaviest = Thresholds { verify_from: floor, review_from: floor }
  tallies = days.tally(heaviest, scores, labels, signup_days)

  // A day is over if its tipping score reaches the threshold, so days are limited as signups are.
  fits_from = lowest_threshold(tipping_scores(tallies, capacity.reviews_a_day), capacity.surge_days)
  lowest_from(scores_of(:bot, scores, labels), max(floor, fits_from))
}

// For each day that can be over, the highest review threshold at which it is.
fn tipping_scores(tallies: Map<Int, Tally>, reviews_a_day: Size) -> List<i32> {
  var tipping = List<i32>()
  for _, tally in tallies {
    if tally.reviewed.size > reviews_a_day {
      tipping.push(i32(lowest_threshold(tally.reviewed, reviews_a_day) - 1))
    }
  }

  tipping
}
