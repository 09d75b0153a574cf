// Reports how much work a policy would have given the reviewers on each day of a history.
import unicode
import ./cards { UnknownFact }
import ./days { Dated, Tally }
import ./decisions { Thresholds }
import ./fitting { are_fitted, reviews_in }
import ./histories { History, UndatedSignup }
import ./policies { Policy }
import ./scores as scoring

pub data WorkloadRow {
  day: Int,
  signups: Size,
  // The real customers who get either extra check.
  customers_checked: Size,
  reviews: Size,
  // How far the reviews are above the daily limit, or 0 if they aren't.
  over_by: Size,
  // The reviews that are left once this day alone is fitted to the daily limit.
  fitted_reviews: Size,
}

// Whether a row agrees with assessing and fitting its day's signups by themselves.
spec fn WorkloadRow.is_for(self, past: [Dated], own: Thresholds, reviews_a_day: Int) -> Bool {
  scores = days.scores_on(@day, past)
  @signups == scores.size
    and @customers_checked == days.customers_checked_on(@day, past, own)
    and @reviews == reviews_in(scores, own)
    and @over_by == (if @reviews > reviews_a_day { @reviews - reviews_a_day } else { 0 })
    and @fitted_reviews <= reviews_a_day
    and every fitted: Thresholds {
      if are_fitted(fitted, own, scores, reviews_a_day) {
        @fitted_reviews == reviews_in(scores, fitted)
      }
    }
}

// There's a row for each day that has a signup, with the earliest first.
pub type Workload { pub readonly rows: List<WorkloadRow> }

// Every signup is counted once, in the one row for its day.
pub spec fn Workload.is_for(self, policy: Policy, history: History, reviews_a_day: Int) -> Bool {
  if not history.signups.has_every_day() { return false }

  past = days.dated_signups(policy.card, history)
  is_permutation(@rows.map(row => row.day), days.days_in(past))
    and (every i in 1..@rows.size { @rows[i - 1].day < @rows[i].day })
    and @rows.sum(row => row.signups) == past.size
    and every row in @rows { row.is_for(past, policy.thresholds, reviews_a_day) }
}

pub fn report(policy: Policy, history: History, reviews_a_day: Size) -> Workload
    fails UnknownFact | UndatedSignup {
  claim succeeds == (history.signups.names_all_of(policy.card) and history.signups.has_every_day())
  claim if succeeds { result.is_for(policy, history, reviews_a_day) }

  scores = scoring.totals_for(policy.card, history.signups)
  histories.check_days(history)
  tallies = days.tally(policy.thresholds, scores, history.labels, history.signups.days)
  var rows = tallies.map((day, tally) => row_for(day, tally, policy.thresholds, reviews_a_day))
  spec unsorted = rows
  prove rows.map(row => row.day) == tallies.keys()
  prove rows.map(row => row.signups) == tallies.values().map(own => own.signups)
  prove rows.sum(row => row.signups) == scores.size
  rows.sort_by_int(row => row.day)
  proof permutation_map(rows, unsorted, row => row.day)
  proof permutation_sum(rows, unsorted, row => row.signups)
  Workload { rows }
}

fn row_for(day: Int, tally: Tally, own: Thresholds, reviews_a_day: Size) -> WorkloadRow {
  claim result.day == day and result.signups == tally.signups
  claim every past: [Dated] {
    if tally.is_for(day, past, own) { result.is_for(past, own, reviews_a_day) }
  } by {
    fitting.only_reviews_are_fitted(own, days.scores_on(day, past), reviews_a_day)
  }

  Tally { signups, customers_checked, reviewed } = tally
  fitted = fitting.fit(own, reviewed, reviews_a_day)
  WorkloadRow {
    day,
    signups,
    customers_checked,
    reviews: reviewed.size,
    over_by: max(reviewed.size - reviews_a_day, 0),
    fitted_reviews: reviewed.count(score => fitted.decide(score) == :review),
  }
}

// How many days have more reviews than the daily limit.
pub fn Workload.days_over(self) -> Int { @rows.count(row => row.over_by > 0) }

// The day with the most reviews before fitting, and the earliest on a tie. It's none if the history
// is empty.
pub fn Workload.busiest_day(self) -> Int? {
  claim (result is none) == @rows.is_empty()
  claim if result is some(day) {
    any at, busiest in @rows {
      busiest.day == day and every i, row in @rows {
        row.reviews < busiest.reviews or (row.reviews == busiest.reviews and i >= at)
      }
    }
  }

  @rows.max_by(row => row.reviews)?.day
}

pub Workload is Shown {
  fn text(self) -> Text {
    var lines: List<List<Text>> = [
      ["day", "signups", "customers checked", "reviews", "over by", "once fitted"],
    ]
    for row in @rows {
      counts = [row.signups, row.customers_checked, row.reviews, row.over_by, row.fitted_reviews]
      lines.push(["{row.day}"] + counts.map(count => count.with_commas()))
    }

    busiest = if @busiest_day() is some(day) { "{day}" } else { "none" }
    unicode.format_table(lines, [:right; 6])
      + "\ndays over: {@days_over().with_commas()}\nbusiest day: {busiest}"
  }
}
