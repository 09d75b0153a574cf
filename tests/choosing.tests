import scorecard { AbsentLabel, Capacity, History, Label, Thresholds }
import sim
import ./dated { history_of, own_score_card, week }
import ./plain { any_fact, any_value, plain_score, table_text, with_few_points }

const card_text = """
  seconds
    2 or less   +40
    3 to 9      +15
    10 or more    0
    missing     +20
  """

test "thresholds are chosen from the card's scores for the history" {
  var history = History.new(["seconds"])
  for seconds in [some(30), 45, 8, none] { history.push([seconds], :customer) }
  for seconds in [some(0), 1, 5, none] { history.push([seconds], :bot) }

  capacity = Capacity { reviews: 3, customers_checked: 1 }
  thresholds = scorecard.choose_thresholds(scorecard.parse(card_text), history, capacity)
  expect thresholds == Thresholds { verify_from: 20, review_from: 40 }
}

test "choosing for the whole history ignores its days" {
  var undated = History.new(["risk"]), mixed = history_of(week())
  for signup in week() { undated.push([signup.score], signup.label) }
  mixed.push([10], :customer)
  mixed.push_on(7, [10], :customer)

  capacity = Capacity { reviews: 6, customers_checked: 2 }
  for history in [history_of(week()), undated, mixed] {
    expect scorecard.choose_thresholds(own_score_card(), history, capacity)
      == Thresholds { verify_from: 30, review_from: 70 }
  }
}

test "thresholds aren't chosen from a history that lacks a label" {
  card = scorecard.parse(each(card_text, "seconds\nany 30000\nmissing -30000"))
  capacity = Capacity { reviews: 1, customers_checked: 1 }
  var history = History.new(["seconds"])
  expect scorecard.choose_thresholds(card, history, capacity) fails AbsentLabel { label: :customer }

  (label, absent) = each((Label.bot, Label.customer), (Label.customer, Label.bot))
  history.push([1], label)
  expect scorecard.choose_thresholds(card, history, capacity) fails AbsentLabel { label: absent }
}

// Tries each bot's score as a threshold.
fn plain_thresholds(past: [(Int, Label)], capacity: Capacity) -> Thresholds {
  bots = past.filter_map(((score, label)) => if label == :bot { some(score) } else { none })
  checked = Set.of(bots).filter(from => {
    past.count(((score, label)) => label == :customer and score >= from)
      <= capacity.customers_checked
  })

  reviewed = checked.keys().filter(from => past.count(it => it.0 >= from) <= capacity.reviews)
  Thresholds { verify_from: checked.keys().min(), review_from: reviewed.min() }
}

// A card with few possible scores is handled by counting them, and any other by listing them.
test "thresholds agree with trying each bot's score" (has_few_points: Bool, is_long: Bool) {
  facts =
    [any_fact("a"), any_fact("b")].map(it => if has_few_points { with_few_points(it) } else { it })
  size = 2 + Sim.below(if is_long { 1100 } else { 20 })
  var history = History.new(["a", "b"]), past = List<(Int, Label)>()
  for at in 0..size {
    values = [any_value(), any_value()]
    label = Label.all.get(at) else sim.one_of(Label.all)
    history.push(values, label)
    past.push((plain_score(facts, values), label))
  }

  capacity = Capacity { reviews: Sim.below(size), customers_checked: Sim.below(size / 2 + 1) }
  expect scorecard.choose_thresholds(scorecard.parse(table_text(facts)), history, capacity)
    == plain_thresholds(past, capacity)
}

test "a history that starts with its riskiest customers doesn't mislead the choice" {
  var history = History.new(["seconds"])
  for at in 0..2000 {
    history.push([if at < 512 { 1 } else { 30 }], :customer)
  }

  for seconds in [some(1), 5, 30, none] { history.push([seconds], :bot) }

  capacity = Capacity { reviews: 514, customers_checked: 600 }
  thresholds = scorecard.choose_thresholds(scorecard.parse(card_text), history, capacity)
  expect thresholds == Thresholds { verify_from: 15, review_from: 20 }
}

test "a capacity may be nothing, or have no limit" {
  var history = History.new(["seconds"])
  for at in 0..1500 { history.push([at % 12], Label.all[at / 12 % 2]) }

  most = Size.largest()
  card = scorecard.parse(card_text)
  cases: List<(Size, Size, Int?, Int?)> = [
    (0, 0, none, none),
    (most, 0, none, none),
    (0, most, 0, none),
    (most, most, 0, 0),
  ]
  for (reviews, customers_checked, verify_from, review_from) in cases {
    expect scorecard.choose_thresholds(card, history, Capacity { reviews, customers_checked })
      == Thresholds { verify_from, review_from }
  }
}
