import scorecard { AbsentLabel, RepeatedFact, UnknownFact, WrongFactCount }

test "each refusal names what was wrong" {
  expect "{UnknownFact { name: "age" }}"
    == "the card uses age, which wasn't given. If it's missing, give none"
  expect "{RepeatedFact { name: "age" }}" == "the batch names age twice"
  expect "{WrongFactCount { expected: 3, given: 2 }}"
    == "each signup in this batch has 3 facts, and not 2"
  expect "{AbsentLabel { label: :bot }}"
    == "thresholds can't be chosen from a history that has no bots"
}
