import scorecard {
  AbsentLabel, Capacity, DailyCapacity, History, Policy, RepeatedFact, Signup, Thresholds,
  UndatedSignup, UnknownFact, WrongFactCount,
}
import ./helpers { signup_of }

test "each refusal names what was wrong" {
  expect "{UnknownFact { name: "age" }}"
    == "the card uses age, which wasn't given. If it's missing, give none"
  expect "{RepeatedFact { name: "age" }}" == "the batch names age twice"
  expect "{WrongFactCount { expected: 3, given: 2 }}"
    == "each signup in this batch has 3 facts, and not 2"
  expect "{AbsentLabel { label: :bot }}"
    == "thresholds can't be chosen from a history that has no bots"
  expect "{UndatedSignup { at: 13 }}"
    == "the signup at position 13 has no day. Add each one with push_on"
}

test "every call that scores names the fact that wasn't given" {
  var names: List<Str> = ["a", "b", "c"]
  card = scorecard.parse(names.map(name => "{name}\nany 1\nmissing 2\n").join(""))
  policy = Policy { card, thresholds: Thresholds { verify_from: 4, review_from: 6 } }
  place = each(0..3)
  absent = copy names[place]
  names[place] = "misspelled"

  signup = signup_of(names, [0, 0, 0])
  var history = History.new(names)
  for label in [scorecard.Label.customer, :bot] { history.push([0, 0, 0], label) }
  capacity = Capacity { reviews: 1, customers_checked: 1 }
  daily = DailyCapacity { reviews_a_day: 1, surge_days: 1, customers_checked: 1 }

  expect card.explain(signup) fails UnknownFact { name: absent }
  expect policy.assess(signup) fails UnknownFact { name: absent }
  expect history.signups.explain(card, 0) fails UnknownFact { name: absent }
  expect policy.assess_batch(history.signups) fails UnknownFact { name: absent }
  expect scorecard.score_batch(card, history.signups) fails UnknownFact { name: absent }
  expect scorecard.choose_thresholds(card, history, capacity) fails UnknownFact { name: absent }
  expect scorecard.choose_daily_thresholds(card, history, daily) fails UnknownFact { name: absent }
  expect scorecard.fit_thresholds(policy, history.signups, 9) fails UnknownFact { name: absent }
  expect scorecard.report_workload(policy, history, 9) fails UnknownFact { name: absent }
  expect scorecard.compare(policy, policy, history) fails UnknownFact { name: absent }
}
