// Reports how much work a policy would have given the reviewers on each day of a history.
import unicode
import ./cards { UnknownFact }
import ./days { Tally, UndatedSignup }
import ./decisions { Thresholds }
import ./fitting
import ./histories { History }
import ./policies { Policy }
import ./scores as scoring

pub data WorkloadRow {
  day: Int,
  signups: Size,
  // The real customers who get either extra check.
  customers_checked: Size,
  reviews: Size,
  // How far the reviews are above the daily limit, or 0 if they aren't.
  over_by: Size,
  // The reviews that are left once this day alone is fitted to the daily limit.
  fitted_reviews: Size,
}

// There's a row for each day that has a signup, with the earliest first.
pub type Workload { pub readonly rows: List<WorkloadRow> }

pub fn report(policy: Policy, history: History, reviews_a_day: Size) -> Workload
    fails UnknownFact | UndatedSignup {
  scores = scoring.totals_for(policy.card, history.signups)
  days.check_days(history)
  tallies = days.tally(policy.thresholds, scores, history.labels, history.signups.days)
  var rows = tallies.map((day, tally) => row_for(day, tally, policy.thresholds, reviews_a_day))
  rows.sort_by_int(row => row.day)
  Workload { rows }
}

fn row_for(day: Int, tally: Tally, own: Thresholds, reviews_a_day: Size) -> WorkloadRow {
  Tally { signups, customers_checked, reviewed } = tally
  fitted = fitting.fit(own, reviewed, reviews_a_day)
  WorkloadRow {
    day,
    signups,
    customers_checked,
    reviews: reviewed.size,
    over_by: max(reviewed.size - reviews_a_day, 0),
    fitted_reviews: reviewed.count(score => fitted.decide(score) == :review),
  }
}

// How many days have more reviews than the daily limit.
pub fn Workload.days_over(self) -> Int { @rows.count(row => row.over_by > 0) }

// The day with the most reviews before fitting, and the earliest on a tie. It's none if the history
// is empty.
pub fn Workload.busiest_day(self) -> Int? { @rows.max_by(row => row.reviews)?.day }

pub Workload is Shown {
  fn text(self) -> Text {
    var lines: List<List<Text>> = [
      ["day", "signups", "customers checked", "reviews", "over by", "once fitted"],
    ]
    for row in @rows {
      counts = [row.signups, row.customers_checked, row.reviews, row.over_by, row.fitted_reviews]
      lines.push(["{row.day}"] + counts.map(count => count.with_commas()))
    }

    busiest = if @busiest_day() is some(day) { "{day}" } else { "none" }
    unicode.format_table(lines, [:right; 6])
      + "\ndays over: {@days_over().with_commas()}\nbusiest day: {busiest}"
  }
}
