// What it means for thresholds to be the best that fit a team's capacity. Both ways of choosing
// them are proved against these definitions.
import ./decisions { Thresholds }
import ./histories { Label }

// Both are counts for the whole history, so all of the reviews may fall on one day.
pub data Capacity {
  // The most signups that may be sent to review, whether they're customers or bots.
  reviews: Size,
  // The most real customers who may get either extra check.
  customers_checked: Size,
}

// The limits of a team whose reviewers work by the day.
pub data DailyCapacity {
  // A day is over if it has more reviews than this.
  reviews_a_day: Size,
  // How many of the history's days may be over, by any amount.
  surge_days: Size,
  // The most real customers who may get either extra check, in the whole history.
  customers_checked: Size,
}

// A signup in the history.
pub spec data Scored { score: i32, label: Label }

pub spec fn paired(scores: [i32], labels: [Label]) -> [Scored] {
  opaque

  require scores.size == labels.size

  claim result.size == scores.size
  claim every at in 0..scores.size {
    result[at] == Scored { score: scores[at], label: labels[at] }
  }

  range_list(0, scores.size).map(at => Scored { score: scores[at], label: labels[at] })
}

// The team is never given more than it can do, and customers aren't bothered more than it allowed.
internal spec fn Capacity.allows(self, thresholds: Thresholds, past: [Scored]) -> Bool {
  past.count(it => thresholds.decide(it.score) == :review) <= @reviews
    and past.count(it => it.label == :customer and thresholds.decide(it.score) != :accept)
      <= @customers_checked
}

// A bot only gets a lighter check if a threshold at its score would have gone over capacity.
internal spec fn Capacity.is_used_by(self, thresholds: Thresholds, past: [Scored]) -> Bool {
  every signup in past {
    if signup.label == :bot and @can_check_from(signup.score, past) {
      thresholds.decide(signup.score) != :accept
        and if @can_review_from(signup.score, past) { thresholds.decide(signup.score) == :review }
    }
  }
}

// Each threshold is the lowest bot's score that fits, or none if no bot's does.
internal spec fn Capacity.leads_to(self, thresholds: Thresholds, past: [Scored]) -> Bool {
  @leads_to_from(i32.min_value(), thresholds.verify_from, thresholds.review_from, past)
}

// The same, among the bots that score at least `floor`.
internal spec fn Capacity.leads_to_from(
  self,
  floor: Int,
  verify_from: Int?,
  review_from: Int?,
  past: [Scored],
) -> Bool {
  (if verify_from is some(lowest) {
    lowest >= floor and count_at(past, lowest, :bot) > 0 and @can_check_from(lowest, past)
  })
    and (if review_from is some(lowest) {
      lowest >= floor and count_at(past, lowest, :bot) > 0 and @can_review_from(lowest, past)
    })
    and every signup in past {
      if signup.label == :bot and signup.score >= floor {
        (if @can_check_from(signup.score, past) {
          verify_from is some(lowest) and lowest <= signup.score
        })
          and if @can_review_from(signup.score, past) {
            review_from is some(lowest) and lowest <= signup.score
          }
      }
    }
}

internal spec fn Capacity.can_check_from(self, threshold: Int, past: [Scored]) -> Bool {
  reaching(past, threshold, :customer) <= @customers_checked
}

// A customer who's sent to review counts against both limits.
internal spec fn Capacity.can_review_from(self, threshold: Int, past: [Scored]) -> Bool {
  @can_check_from(threshold, past)
    and reaching(past, threshold, :customer) + reaching(past, threshold, :bot) <= @reviews
}

pub spec fn reaching(past: [Scored], threshold: Int, label: Label) -> Int {
  claim 0 <= result <= past.size

  past.count(it => it.label == label and it.score >= threshold)
}

pub spec fn count_at(past: [Scored], score: Int, label: Label) -> Int {
  claim 0 <= result <= past.size

  past.count(it => it.label == label and it.score == score)
}

pub proof fn lowest_that_fit_are_best(capacity: Capacity, thresholds: Thresholds, past: [Scored]) {
  require capacity.leads_to(thresholds, past)

  claim capacity.allows(thresholds, past)
  claim capacity.is_used_by(thresholds, past)
}

// No other thresholds that fit give any bot a heavier check.
pub proof fn no_others_catch_more(
  capacity: Capacity,
  chosen: Thresholds,
  others: Thresholds,
  past: [Scored],
) {
  require capacity.leads_to(chosen, past), capacity.allows(others, past)

  claim every signup in past {
    if signup.label == :bot {
      Int(others.decide(signup.score)) <= Int(chosen.decide(signup.score))
    }
  }
}

// Any thresholds that are easier on some score are also easier on one of the bots.
pub proof fn no_others_bother_fewer(
  capacity: Capacity,
  chosen: Thresholds,
  others: Thresholds,
  past: [Scored],
  score: Int,
) {
  require capacity.leads_to(chosen, past), Int(others.decide(score)) < Int(chosen.decide(score))

  claim any signup in past {
    signup.label == :bot and Int(others.decide(signup.score)) < Int(chosen.decide(signup.score))
  }
}
