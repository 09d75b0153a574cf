import scorecard { Capacity, History, Thresholds, WrongFactCount }

const card_text = """
  seconds
    2 or less   +40
    3 to 9      +15
    10 or more    0
    missing     +20
  """

test "thresholds are chosen from the card's scores for the history" {
  var history = History.new(["seconds"])
  for seconds in [some(30), 45, 8, none] { history.push([seconds], :customer) }
  for seconds in [some(0), 1, 5, none] { history.push([seconds], :bot) }

  capacity = Capacity { reviews: 3, customers_checked: 1 }
  thresholds = scorecard.choose_thresholds(scorecard.parse(card_text), history, capacity)
  expect thresholds == Thresholds { verify_from: 20, review_from: 40 }
}

test "a signup that's refused leaves no label behind" {
  var history = History.new(["seconds"])
  expect history.push([], :bot) fails WrongFactCount { expected: 1, given: 0 }
  expect history.labels.is_empty()
}
