// Chooses thresholds that fit the team's reviews on all but a few of the history's days.
import ./capacities { Capacity, DailyCapacity, paired }
import ./cards { Card, UnknownFact }
import ./choosing { AbsentLabel, has_both_labels }
import ./days { Dated, Tally, days_in, scores_on }
import ./decisions { Thresholds }
import ./histories { History, Label, UndatedSignup }
import ./score_lists { lowest_from, lowest_threshold, scores_of }
import ./scores as scoring

// No more days are over, and no more customers are checked, than the team allowed.
pub spec fn are_allowed(
  thresholds: Thresholds,
  card: Card,
  history: History,
  capacity: DailyCapacity,
) -> Bool {
  if not history.signups.has_every_day() { return false }

  past = days.dated_signups(card, history)
  checked = past.count(it => it.label == :customer and thresholds.decide(it.score) != :accept)
  days.count_over(past, thresholds, capacity.reviews_a_day) <= capacity.surge_days
    and checked <= capacity.customers_checked
}

// The verify threshold is the one that's chosen for the whole history, with any number of reviews.
// The review threshold is the lowest bot's score from there up that fits.
pub spec fn are_best(
  thresholds: Thresholds,
  card: Card,
  history: History,
  capacity: DailyCapacity,
) -> Bool {
  if not history.signups.has_every_day() { return false }

  (every whole: Capacity, other: Thresholds {
    if whole.customers_checked == capacity.customers_checked
        and choosing.are_best(other, card, history, whole) {
      thresholds.verify_from == other.verify_from
    }
  })
    and match thresholds.verify_from {
      some(floor) => is_lowest_that_fits(
        thresholds.review_from,
        floor,
        days.dated_signups(card, history),
        capacity,
      )
      none => thresholds.review_from is none
    }
}

spec fn is_lowest_that_fits(
  review_from: Int?,
  floor: Int,
  past: [Dated],
  capacity: DailyCapacity,
) -> Bool {
  (if review_from is some(lowest) {
    lowest >= floor
      and fits_from(lowest, past, capacity)
      and any signup in past { signup.label == :bot and signup.score == lowest }
  })
    and every signup in past {
      if signup.label == :bot
          and signup.score >= floor
          and fits_from(signup.score, past, capacity) {
        review_from is some(lowest) and lowest <= signup.score
      }
    }
}

spec fn fits_from(threshold: Int, past: [Dated], capacity: DailyCapacity) -> Bool {
  days_in(past).count(day => is_over_from(threshold, day, past, capacity.reviews_a_day))
    <= capacity.surge_days
}

spec fn is_over_from(threshold: Int, day: Int, past: [Dated], reviews_a_day: Int) -> Bool {
  scores_on(day, past).count(score => score >= threshold) > reviews_a_day
}

pub fn choose(card: Card, history: History, capacity: DailyCapacity) -> Thresholds
    fails UnknownFact | AbsentLabel | UndatedSignup {
  claim succeeds
    == (history.signups.names_all_of(card)
      and has_both_labels(history.labels)
      and history.signups.has_every_day())
  claim if succeeds { are_best(result, card, history, capacity) }
  claim if succeeds { are_allowed(result, card, history, capacity) }

  without_reviews = Capacity { reviews: 0, customers_checked: capacity.customers_checked }
  verify_from = choosing.choose(card, history, without_reviews).verify_from
  histories.check_days(history)
  floor = verify_from else return Thresholds { verify_from: none, review_from: none }

  scores = scoring.totals_for(card, history.signups)
  review_from = review_threshold(floor, scores, history.labels, history.signups.days, capacity)
  thresholds = Thresholds { verify_from, review_from }
  proof days_change_no_check(thresholds, scores, history.labels, history.signups.days)
  proof only_review_threshold_matters(
    thresholds,
    days.dated_signups(card, history),
    capacity.reviews_a_day,
  )
  thresholds
}

// The lowest bot's score, from `floor` up, that leaves no more days over than may be.
fn review_threshold(
  floor: Int,
  scores: [i32],
  labels: [Label],
  signup_days: [Int],
  capacity: DailyCapacity,
) -> Int? {
  proved require scores.size == labels.size == signup_days.size

  spec past = days.joined(scores, labels, signup_days)

  claim is_lowest_that_fits(result, floor, past, capacity)

  heaviest = Thresholds { verify_from: floor, review_from: floor }
  tallies = days.tally(heaviest, scores, labels, signup_days)

  // A day is over if its tipping score reaches the threshold, so days are limited as signups are.
  lowest = lowest_threshold(tipping_scores(tallies, capacity.reviews_a_day), capacity.surge_days)
  prove every threshold: i32 {
    if threshold >= floor {
      fits_from(threshold, past, capacity) == (threshold >= lowest)
    }
  } by {
    tallies_show_days_over(tallies, past, heaviest, threshold, capacity.reviews_a_day)
  }

  lowest_from(scores_of(:bot, scores, labels), max(floor, lowest))
}

// For each day that can be over, the highest review threshold at which it is.
fn tipping_scores(tallies: Map<Int, Tally>, reviews_a_day: Size) -> List<i32> {
  claim every threshold: i32 {
    result.count(score => score >= threshold) == tallies.values()
      .count(it => it.reviewed.count(score => score >= threshold) > reviews_a_day)
  }

  var tipping = List<i32>()
  for _, tally in tallies {
    if tally.reviewed.size > reviews_a_day {
      tipping.push(i32(lowest_threshold(tally.reviewed, reviews_a_day) - 1))
    }
  }

  tipping
}

// Tallies for one review threshold also show which days are over at any higher one.
proof fn tallies_show_days_over(
  tallies: Map<Int, Tally>,
  past: [Dated],
  tallied: Thresholds,
  threshold: Int,
  reviews_a_day: Int,
) {
  require days.are_tallies(tallies, past, tallied)
  require tallied.review_from is some(floor) and floor <= threshold

  claim days_in(past).count(day => is_over_from(threshold, day, past, reviews_a_day))
    == tallies.values().count(it => it.reviewed.count(score => score >= threshold) > reviews_a_day)

  prove every day, own in tallies {
    own.reviewed.count(score => score >= threshold)
      == scores_on(day, past).count(score => score >= threshold)
  }

  by_day = days_in(past).map(day => scores_on(day, past).count(score => score >= threshold))
  by_tally = tallies.values().map(own => own.reviewed.count(score => score >= threshold))
  prove by_day == by_tally
}

proof fn only_review_threshold_matters(thresholds: Thresholds, past: [Dated], reviews_a_day: Size) {
  claim days.count_over(past, thresholds, reviews_a_day) == days_in(past).count(day => {
    thresholds.review_from is some(lowest) and is_over_from(lowest, day, past, reviews_a_day)
  })
}

// The verify threshold was chosen without the days, and checks as many customers with them.
proof fn days_change_no_check(
  thresholds: Thresholds,
  scores: [i32],
  labels: [Label],
  signup_days: [Int],
) {
  require scores.size == labels.size == signup_days.size

  claim days.joined(scores, labels, signup_days)
      .count(it => it.label == :customer and thresholds.decide(it.score) != :accept)
    == paired(scores, labels)
      .count(it => it.label == :customer and thresholds.decide(it.score) != :accept)
}
