// What the tests of several subjects share.
import scorecard {
  Assessment, Assessments, Batch, Card, Contribution, Policy, Scores, Signup, Thresholds,
}

// Each " / " stands for a new line.
pub fn card_of(text: Str) -> Card { scorecard.parse(text.replace(" / ", "\n")) }

pub fn usual_policy(take card: Card) -> Policy {
  Policy { card, thresholds: Thresholds { verify_from: 30, review_from: 60 } }
}

pub fn signup_of(names: [Str], values: [Int?]) -> Signup {
  require values.size == names.size

  var signup = Signup()
  for i, name in names { signup[name] = values[i] }
  signup
}

// Expects these reasons, whether they're copied or lent.
pub fn expect_reasons(scores: Scores, at: Int, reasons: [Contribution]) {
  var lent = List<Contribution>()
  scores.each_reason(at, reason => lent.push(reason))
  expect scores.reasons(at) == reasons and lent == reasons
}

// Expects this assessment, in every way that a batch's can be read.
pub fn expect_assessment(all: Assessments, at: Int, alone: Assessment) {
  var lent = List<Contribution>()
  all.each_reason(at, reason => lent.push(reason))
  expect all.get(at) == alone and all.decision(at) == alone.decision and lent == alone.reasons
  expect_reasons(all.scores, at, alone.reasons)
}

// Assesses a signup by itself, and expects the same of it in a batch.
pub fn assessed(policy: Policy, names: [Str], values: [Int?]) -> Assessment {
  alone = policy.assess(signup_of(names, values))
  var batch = Batch.new(names)
  batch.push(values.map(_ => some(9)))
  batch.push(values)
  expect_assessment(policy.assess_batch(batch), 1, alone)
  alone
}
