fn chosen(customers: [i32], bots: [i32], reviews: Size, customers_checked: Size) -> (Int?, Int?) {
  labels = List.filled(customers.size, Label.customer) + List.filled(bots.size, Label.bot)
  check_labels(labels)
  thresholds = choose_by_listing(customers + bots, labels, Capacity { reviews, customers_checked })
  (thresholds.verify_from, thresholds.review_from)
}

test chosen {
  [0, 10, 50], [40, 70, 90], 2, 1   => (40, 70)
  [0, 10, 50], [40, 70, 90], 2, 0   => (70, 70)
  [0, 10, 50], [40, 70, 90], 0, 1   => (40, none)
  [0, 10, 50], [40, 70, 90], 99, 99 => (40, 40)
  [-9, -5], [-7, -1], 1, 1          => (-7, -1)
  [99], [40, 70], 9, 0              => (none, none)
}

test "a tie that doesn't fit stays out of review as a whole" {
  expect chosen([0], [70, 70, 70, 90], 3, 0) == (70, 90)
  expect chosen([0], [70, 70, 70], 2, 0) == (70, none)
  expect chosen([0, 70], [70, 70], 2, 1) == (70, none)
}

test "scores may be at the ends of their range" {
  (least, greatest) = (i32.min_value(), i32.max_value())
  expect chosen([least], [least, greatest], 1, 1) == (Int(least), Int(greatest))
  expect chosen([greatest], [least, greatest], 0, 0) == (none, none)
}

test "a history needs both customers and bots" {
  expect chosen([], [], 1, 1) fails AbsentLabel { label: :customer }
  expect chosen([], [5], 1, 1) fails AbsentLabel { label: :customer }
  expect chosen([5], [], 1, 1) fails AbsentLabel { label: :bot }
}

// There are few scores, so that ties are common.
type Score = i32 where -3 <= it <= 3
type Limit = Int where 0 <= it <= 8
data Past { score: Score, label: Label }

// How good a pair of thresholds is, or none if it's over capacity. It's better to check more bots,
// then fewer customers, then to review more bots, and then to have fewer reviews.
fn merit(history: [Past], capacity: Capacity, verify: Int, review: Int) -> (Int, Int, Int, Int)? {
  checked = history.filter(past => past.score >= verify or past.score >= review)
  reviewed = history.filter(past => past.score >= review)
  customers_checked = checked.count(past => past.label == :customer)
  if reviewed.size > capacity.reviews or customers_checked > capacity.customers_checked {
    return none
  }

  bots_reviewed = reviewed.count(past => past.label == :bot)
  (checked.size - customers_checked, -customers_checked, bots_reviewed, -reviewed.size)
}

test "no other pair is better" (rest: [Past], bot: Score, customer: Score, limits: (Limit, Limit)) {
  history = rest + [Past { score: bot, label: :bot }, Past { score: customer, label: :customer }]
  capacity = Capacity { reviews: limits.0, customers_checked: limits.1 }
  best =
    choose_by_listing(history.map(past => past.score), history.map(past => past.label), capacity)
  var counts = counting.Counts.new(-3, 3)
  for Past { score, label } in history {
    counts.add([score; chunk_size], [label], proof_only([Scored { score, label }]))
  }

  expect counts.thresholds(capacity) == best

  best_merit = try merit(history, capacity, best.verify_from else 4, best.review_from else 4)
  for verify in -3..=4 {
    for review in -3..=4 {
      if merit(history, capacity, verify, review) is some(other) { expect other <= best_merit }
    }
  }
}
