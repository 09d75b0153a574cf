// Which facts are named, in every way that a signup's reasons or explanation can be read.
import scorecard { Batch, Change, History, Policy, Thresholds }
import ./helpers { assessed, card_of, expect_assessment, expect_reasons, signup_of, usual_policy }

const names: [Str] = ["form_seconds", "recent_attempts", "email_domain_days", "pointer_moves"]

const card_text = """
  form_seconds
    2 or less    +40
    3 to 9       +15
    10 or more     0
    missing      +20

  recent_attempts
    2 or less      0
    3 or more    +15
    missing       +5

  email_domain_days
    6 or less    +25
    7 or more      0
    missing       +1

  pointer_moves
    0 or less    +15
    1 or more      0
    missing        0
  """

const policy = usual_policy(scorecard.parse(card_text))

const hasty: [Int?; 4] = [1, 0, 400, 50]
const ordinary: [Int?; 4] = [45, 0, 400, 50]
const scriptless: [Int?; 4] = [none, 4, 400, none]
const odd_in_every_way: [Int?; 4] = [5, 4, 2, 0]
const unknown_domain: [Int?; 4] = [45, 0, none, 50]

// Prints a signup's assessment, and expects its explanation to have the same reasons.
fn printed(values: [Int?]) -> Text {
  assessment = policy.assess(signup_of(names, values))
  expect policy.card.explain(signup_of(names, values)).reasons() == assessment.reasons
  "{assessment}"
}

fn explained(values: [Int?]) -> List<Text> {
  policy.card.explain(signup_of(names, values)).contributions.map(row => row.fact)
}

test "a fact that added no points isn't named" {
  expect printed(hasty) == "verify, score 40: form_seconds 2 or less (+40)"
  expect explained(hasty) == ["form_seconds"]
}

test "an assessment with nothing to list ends at its score" {
  expect printed(ordinary) == "accept, score 0"
  expect policy.assess(signup_of(names, ordinary)).reasons.is_empty()
  expect explained(ordinary).is_empty()

  strict = Policy { ..policy, thresholds: Thresholds { verify_from: 0, review_from: 60 } }
  expect "{strict.assess(signup_of(names, ordinary))}" == "verify, score 0"
}

test "a missing fact goes by its points" {
  expect printed(scriptless)
    == "verify, score 35: form_seconds missing (+20), recent_attempts 3 or more (+15)"
  expect explained(scriptless) == ["form_seconds", "recent_attempts"]
}

test "a fourth fact that added points is explained, but isn't a reason" {
  expect printed(odd_in_every_way)
    == "review, score 70: email_domain_days 6 or less (+25), form_seconds 3 to 9 (+15), "
      + "recent_attempts 3 or more (+15), other facts (+15)"
  expect explained(odd_in_every_way)
    == ["email_domain_days", "form_seconds", "recent_attempts", "pointer_moves"]
}

test "an assessment doesn't mention other facts that cancel out, but the explanation does" {
  facts = [("a", 40), ("b", 20), ("c", 20), ("d", 15), ("e", -15)]
  card = card_of(facts.map(((name, points)) => "{name} / any {points} / missing 0").join(" / "))
  (letters, values) = (facts.map(fact => fact.0), facts.map(_ => some(1)))

  assessment = assessed(usual_policy(card), letters, values)
  expect "{assessment}" == "review, score 80: a any (+40), b any (+20), c any (+20)"
  expect assessment.other_points == 0
  expect card.explain(signup_of(letters, values)).contributions.map(row => "{row}")
    == ["a any (+40)", "b any (+20)", "c any (+20)", "d any (+15)", "e any (-15)"]
}

test "one point is enough to be named" {
  expect printed(unknown_domain) == "accept, score 1: email_domain_days missing (+1)"
  expect explained(unknown_domain) == ["email_domain_days"]
}

test "a batch names the same facts, however it's read" {
  signups = [hasty, ordinary, scriptless, odd_in_every_way, unknown_domain]
  var batch = Batch.new(names)
  for at in 0..1500 { batch.push(signups[at % 5]) }

  (assessments, scores) = (policy.assess_batch(batch), scorecard.score_batch(policy.card, batch))
  for at in 0..1500 {
    signup = signup_of(names, signups[at % 5])
    alone = policy.assess(signup)
    expect alone.reasons.size == [1, 0, 2, 3, 1][at % 5]
    expect_assessment(assessments, at, alone)
    expect_reasons(scores, at, alone.reasons)
    expect batch.explain(policy.card, at) == policy.card.explain(signup)
  }
}

test "each side of a rule change names the facts that added points under its own card" {
  var history = History.new(names)
  history.push(ordinary, :customer)
  card = scorecard.parse(card_text.replace("1 or more      0", "1 or more +30"))
  proposed = Policy { ..policy, card }

  impact = scorecard.compare(policy, proposed, history)
  expect impact.changes == [Change { at: 0, label: :customer, before: :accept, after: :verify }]
  expect "{impact.before.get(0)}" == "accept, score 0"
  expect "{impact.after.get(0)}" == "verify, score 30: pointer_moves 1 or more (+30)"
  expect_assessment(impact.before, 0, policy.assess(signup_of(names, ordinary)))
  expect_assessment(impact.after, 0, proposed.assess(signup_of(names, ordinary)))
}
