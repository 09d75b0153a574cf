import scorecard {
  AbsentLabel, Capacity, DailyCapacity, History, Label, Policy, UndatedSignup, UnknownFact,
}
import sim
import tasks
import ./dated { Past, any_past, history_of, own_score_card, week }

fn chosen(
  history: History,
  reviews_a_day: Int,
  surge_days: Int,
  customers_checked: Int,
) -> (Int?, Int?) {
  capacity = DailyCapacity { reviews_a_day, surge_days, customers_checked }
  thresholds = scorecard.choose_daily_thresholds(own_score_card(), history, capacity)
  (thresholds.verify_from, thresholds.review_from)
}

fn chosen_for_week(reviews_a_day: Int, surge_days: Int, customers_checked: Int) -> (Int?, Int?) {
  chosen(history_of(week()), reviews_a_day, surge_days, customers_checked)
}

test chosen_for_week {
  2, 0, 2              => (30, 80)
  2, 1, 2              => (30, 40)
  2, 1, 0              => (70, 70)
  0, 0, 2              => (30, none)
  0, 3, 2              => (30, 30)
  Size.largest(), 0, 2 => (30, 30)
  0, Size.largest(), 1 => (40, 40)
}

test "there's no review threshold without a verify threshold" {
  history = history_of(week() + [Past { day: 7, score: 90, label: :customer }])
  expect chosen(history, 99, 99, 0) == (none, none)
}

test "choosing is refused at the first signup that has no day, even if no threshold would fit" {
  var history = history_of(week())
  history.push([each(10, 90)], :customer)
  history.push_on(7, [10], :customer)
  expect chosen(history, 2, 1, each(0, 2)) fails UndatedSignup { at: 13 }
}

test "a history with days needs both labels too" {
  bots = [9_000_000_000_000_000_000, -5].map(day => Past { day, score: 90, label: :bot })
  expect chosen(history_of(bots), 0, 0, 0) fails AbsentLabel { label: :customer }
  expect chosen(history_of([]), 0, 0, 0) fails AbsentLabel { label: :customer }
}

test "a fact is refused before a label, and a label before a day" {
  (label, absent) = each((Label.bot, Label.customer), (Label.customer, Label.bot))
  var misnamed = History.new(["other"]), undated = History.new(["risk"])
  misnamed.push([10], label)
  undated.push([10], label)
  expect chosen(misnamed, 1, 1, 1) fails UnknownFact { name: "risk" }
  expect chosen(undated, 1, 1, 1) fails AbsentLabel { label: absent }
}

test "a negative limit is a caller's mistake" {
  sim.allow_panics(1)
  (reviews_a_day, surge_days, customers_checked) = each((-1, 0, 0), (0, -1, 0), (0, 0, -1))
  expect tasks.isolated(() => {
    chosen_for_week(reviews_a_day, surge_days, customers_checked)
  }) fails tasks.StopReport { reason: :panic, .. }
}

fn plain_days_over(past: [Past], review_from: Int, reviews_a_day: Int) -> Int {
  Set.of(past.map(it => it.day)).count(day => {
    past.count(it => it.day == day and it.score >= review_from) > reviews_a_day
  })
}

test "thresholds for each day agree with trying each bot's score" (is_long: Bool) {
  var past = any_past(2 + Sim.below(if is_long { 600 } else { 20 }))
  for at, label in Label.all { past[at].label = label }
  (card, history) = (own_score_card(), history_of(past))
  (reviews_a_day, surge_days) = (Sim.below(past.size / 8 + 2), Sim.below(4))
  customers_checked = Sim.below(past.size / 2 + 1)
  capacity = DailyCapacity { reviews_a_day, surge_days, customers_checked }
  thresholds = scorecard.choose_daily_thresholds(card, history, capacity)

  whole = Capacity { reviews: Sim.below(past.size), customers_checked }
  expect thresholds.verify_from == scorecard.choose_thresholds(card, history, whole).verify_from

  bots = Set.of(past.filter(it => it.label == :bot).map(it => it.score)).keys()
  fitting = bots.filter(from => {
    thresholds.verify_from is some(verify_from)
      and from >= verify_from
      and plain_days_over(past, from, reviews_a_day) <= surge_days
  })

  expect thresholds.review_from == fitting.min()

  workload = scorecard.report_workload(Policy { card, thresholds }, history, reviews_a_day)
  expect workload.days_over() <= surge_days
  expect workload.rows.sum(row => row.customers_checked) <= customers_checked
}
