import scorecard { Policy, UndatedSignup, Workload, WorkloadRow }
import sim
import tasks
import ./dated { Past, any_past, any_policy, batch_of, history_of, policy_with, week }

fn cells(workload: Workload) -> List<[Int; 6]> {
  workload.rows.map(row => {
    [row.day, row.signups, row.customers_checked, row.reviews, row.over_by, row.fitted_reviews]
  })
}

test "the workload has a row for each day that has a signup" {
  workload = scorecard.report_workload(policy_with(30, 40), history_of(week()), 2)
  expect cells(workload)
    == [[1, 4, 2, 2, 0, 2], [2, 3, 0, 1, 0, 1], [3, 5, 0, 5, 3, 2], [7, 1, 0, 0, 0, 0]]
  expect workload.days_over() == 1 and workload.busiest_day() == 3
  expect "{workload}" == """
    day  signups  customers checked  reviews  over by  once fitted
      1        4                  2        2        0            2
      2        3                  0        1        0            1
      3        5                  0        5        3            2
      7        1                  0        0        0            0

    days over: 1
    busiest day: 3
    """
}

test "days may be far apart, and the earliest is the busiest on a tie" {
  far = 9_000_000_000_000_000_000
  history = history_of([far, -5].map(day => Past { day, score: 90, label: :bot }))
  workload = scorecard.report_workload(policy_with(30, 40), history, 0)
  expect cells(workload) == [[-5, 1, 0, 1, 1, 0], [far, 1, 0, 1, 1, 0]]
  expect workload.days_over() == 2 and workload.busiest_day() == -5
}

test "an empty history has no rows and no busiest day" {
  workload = scorecard.report_workload(policy_with(30, 40), history_of([]), 2)
  expect workload.rows.is_empty() and workload.days_over() == 0 and workload.busiest_day() is none
  expect "{workload}".ends_with("once fitted\n\ndays over: 0\nbusiest day: none")
}

test "counts are printed with commas, and days without" {
  history = history_of(List.filled(1200, Past { day: 20270108, score: 90, label: :customer }))
  expect "{scorecard.report_workload(policy_with(30, 40), history, 50)}" == """
         day  signups  customers checked  reviews  over by  once fitted
    20270108    1,200              1,200    1,200    1,150            0

    days over: 1
    busiest day: 20270108
    """
}

test "the workload is refused at the first signup that has no day" {
  dated = each(0, 13)
  var history = history_of(week()[..dated])
  for _ in 0..each(1, 2) {
    history.push([10], :customer)
    history.push_on(7, [10], :customer)
  }

  expect scorecard.report_workload(policy_with(30, 40), history, 2) fails UndatedSignup {
    at: dated,
  }
}

test "a negative daily limit is a caller's mistake" {
  sim.allow_panics(1)
  (policy, history, limit) = (policy_with(30, 40), history_of(week()), each(-1, Int.min_value()))
  expect tasks.isolated(() => {
    scorecard.report_workload(policy, history, limit)
  }) fails tasks.StopReport { reason: :panic, .. }
}

// Assesses and fits one day's signups as a batch of their own.
fn row_by_itself(day: Int, past: [Past], policy: Policy, limit: Size) -> WorkloadRow {
  signups = past.filter(it => it.day == day)
  batch = batch_of(signups.map(it => it.score))
  fitted = Policy { ..policy, thresholds: scorecard.fit_thresholds(policy, batch, limit) }
  (before, after) = (policy.assess_batch(batch), fitted.assess_batch(batch))
  everyone = List.filled_by(batch.size, at => at)
  reviews = everyone.count(at => before.decision(at) == :review)
  WorkloadRow {
    day,
    signups: batch.size,
    customers_checked: everyone.count(at => {
      signups[at].label == :customer and before.decision(at) != :accept
    }),
    reviews,
    over_by: if reviews > limit { reviews - limit } else { 0 },
    fitted_reviews: everyone.count(at => after.decision(at) == :review),
  }
}

test "each row agrees with its day's signups by themselves" (is_long: Bool) {
  past = any_past(Sim.below(if is_long { 600 } else { 20 }))
  (policy, limit) = (any_policy(), Sim.below(past.size / 4 + 1))
  workload = scorecard.report_workload(policy, history_of(past), limit)
  days = Set.of(past.map(it => it.day)).keys().sorted()
  rows = days.map(day => row_by_itself(day, past, policy, limit))
  expect workload.rows == rows
  expect workload.days_over() == rows.count(row => row.reviews > limit)
  expect workload.busiest_day()
    == rows.first_where(row => rows.all(other => other.reviews <= row.reviews))?.day
}
