// Times choosing for each day, the workload and fitting, and fails if plain counts disagree with
// them. The arguments are optional: how many signups, over how many days, and `shuffled` if the
// days should come in no order.
import random
import scorecard { DailyCapacity, Label, Policy, Thresholds, Workload }
import ./setup { card_text, made_up_history, made_up_rules }
import ./timing { print_time, shown }

type Disagreement = choosing | workload | fitting

fn main() {
  args = Env.args()
  size = args.get(0)?.to_int() else 10_000_000
  day_count = args.get(1)?.to_int() else 365
  var rng = random.new(1), days = List.filled_by(size, at => at * day_count / size)
  rules = made_up_rules(edit rng, :usual)
  if "{args.get(2) else ""}" == "shuffled" { rng.shuffle(edit days) }

  card = scorecard.parse(card_text(rules, :usual))
  var signup_rng = random.new(2)
  (history, filling) = made_up_history(
    edit signup_rng,
    rules,
    :usual,
    size,
    (edit past, at, values, label) => { past.push_on(days[at], values, label) },
  )

  print_time("fill the history", filling)
  capacity = DailyCapacity {
    reviews_a_day: size / day_count / 100,
    surge_days: day_count / 50,
    customers_checked: size / 50,
  }

  thresholds =
    shown("choose by day", () => scorecard.choose_daily_thresholds(card, history, capacity))
  policy = Policy { card, thresholds }
  workload =
    shown("the workload", () => scorecard.report_workload(policy, history, capacity.reviews_a_day))
  places = size / 1000
  fitted = shown("fit the batch", () => scorecard.fit_thresholds(policy, history.signups, places))

  scores = scorecard.score_batch(card, history.signups).totals
  check_choice(thresholds, scores, history.labels, days, capacity)
  check_workload(workload, thresholds, scores, days)
  check_fit(fitted, scores, places)
  Console.print("{workload.days_over()} of {workload.rows.size} days are over")
}

fn reviews_by_day(review_from: Int, scores: [i32], days: [Int]) -> Map<Int, Int> {
  var reviews = Map<Int, Int>()
  for at, score in scores {
    if score >= review_from { reviews.increment(days[at]) }
  }

  reviews
}

// The review threshold has to fit, and the next bot's score below it mustn't.
fn check_choice(
  chosen: Thresholds,
  scores: [i32],
  labels: [Label],
  days: [Int],
  capacity: DailyCapacity,
) {
  review_from = chosen.review_from else Int.max_value()
  var next = Int.min_value()
  for at, score in scores {
    if labels[at] == :bot and next < score < review_from { next = score }
  }

  over = [review_from, next].map(from => {
    reviews_by_day(from, scores, days).count((_, reviews) => reviews > capacity.reviews_a_day)
  })

  if not (over[0] <= capacity.surge_days < over[1]) { fail Disagreement.choosing }
}

fn check_workload(workload: Workload, thresholds: Thresholds, scores: [i32], days: [Int]) {
  reviews = reviews_by_day(thresholds.review_from else Int.max_value(), scores, days)
  if workload.rows.sum(row => row.signups) != scores.size
      or workload.rows.any(row => row.reviews != (reviews.get(row.day) else 0)) {
    fail Disagreement.workload
  }
}

// The review threshold has to fit, and the next score below it mustn't.
fn check_fit(fitted: Thresholds, scores: [i32], places: Int) {
  reviews = scores.count(score => fitted.decide(score) == :review)
  next = scores.filter(score => fitted.decide(score) != :review).max()
  if not (reviews <= places < reviews + scores.count(score => score == next)) {
    fail Disagreement.fitting
  }
}
