import scorecard { Batch, Signup, UnknownFact }
import sim
import tasks
import ./helpers { assessed, usual_policy }

const names: [Str] = ["seconds", "attempts", "email_days", "invited"]

const card_text = """
  seconds
    2 or less  +40
    3 or more    0
    missing    +20
  attempts
    2 or less    0
    3 or more  +30
    missing     +5
  email_days
    6 or less  +10
    7 or more   -5
    missing     +5
  invited
    0 or less    0
    1 or more  -25
    missing      0
  """

const policy = usual_policy(scorecard.parse(card_text))

fn printed(values: [Int?]) -> Text { "{assessed(policy, names, values)}" }

test "each decision comes with reasons that add up to its score" {
  expect printed([1, 5, 0, 0])
    == "review, score 80: seconds 2 or less (+40), attempts 3 or more (+30), "
      + "email_days 6 or less (+10)"
  expect printed([1, 5, 0, 1])
    == "verify, score 55: seconds 2 or less (+40), attempts 3 or more (+30), "
      + "email_days 6 or less (+10), other facts (-25)"
  expect printed([none, 0, 400, 0]) == "accept, score 15: seconds missing (+20), other facts (-5)"
}

test "points that were taken away are never a reason, and the printed score still adds up" {
  expect printed([9, 0, 400, 1]) == "accept, score -30: other facts (-30)"
  expect printed([9, none, 400, 0]) == "accept, score 0: attempts missing (+5), other facts (-5)"
}

test "equal scores from different facts get the same decision" {
  expect printed([none, 0, 0, 0]).starts_with("verify, score 30:")
  expect printed([none, none, none, none]).starts_with("verify, score 30:")
}

test "a signup that doesn't name a fact gets no decision" {
  expect policy.assess(Signup()) fails UnknownFact { name: "seconds" }
}

type Enough {}

test "a failure in each_reason's closure stops it, and reaches the caller" {
  var batch = Batch.new(names), calls = 0
  batch.push([1, 5, 0, 0])
  expect policy.assess_batch(batch).each_reason(0, _ => {
    calls += 1
    if calls == 2 { fail Enough {} }
  }) fails Enough {}

  expect calls == 2
}

type Reading = assessment | decision | each_reason | explanation

// Reads one position of a batch that has three signups.
fn read_at(reading: Reading, at: Int) -> Text {
  var batch = Batch.new(names), lent = ""
  for seconds in [some(9), none, 1] { batch.push([seconds, 0, none, 0]) }
  all = policy.assess_batch(batch)
  match reading {
    :assessment => "score {all.get(at).score}"
    :decision => all.decision(at).name
    :each_reason => {
      all.each_reason(at, reason => lent.add("{reason.fact};"))
      lent
    }
    :explanation => "{batch.explain(policy.card, at).contributions.map(row => row.points)}"
  }
}

test read_at {
  :assessment, 2  => "score 45"
  :decision, 2    => "verify"
  :each_reason, 2 => "seconds;email_days;"
  :explanation, 2 => "[40, 5]"
}

test "a position outside a batch is a caller's mistake" {
  sim.allow_panics(1)
  (reading, at) = (each(Reading.all), each(-1, 3))
  expect tasks.isolated(() => read_at(reading, at)) fails tasks.StopReport { reason: :panic, .. }
}
