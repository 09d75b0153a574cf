// Cards and thresholds may be built or edited in code, and a mistake there panics.
import scorecard { Band, Card, Fact, Range, Thresholds }
import sim
import tasks
import ./helpers { assessed, signup_of, usual_policy }

const attempts = "attempts\n0 or less 0\n1 or more 30\nmissing 5\n"

test "joining two cards can't give a fact its points twice" {
  sim.allow_panics(1)
  (ours, theirs) = (scorecard.parse(attempts), scorecard.parse(attempts))
  signup = signup_of(["attempts"], [1])
  expect tasks.isolated(() => {
    Card { facts: ours.facts + theirs.facts }.explain(signup).score
  }) fails tasks.StopReport { reason: :panic, .. }
}

test "a fact may be renamed to anything but another fact's name" {
  sim.allow_panics(1)
  names = ["a", "b", "c"]
  card = scorecard.parse(names.map(name => "{name}\nany 1\nmissing 2\n").join(""))
  (place, name) = (each(0..3), each("a", "b", "c", "A", "ab"))
  is_accepted = tasks.isolated(() => {
    var edited = copy card
    edited.facts[place].name = name
    edited.facts[place].name == name
  }) catch tasks.StopReport { reason: :panic, .. } {
    false
  }

  expect is_accepted == (name == names[place] or not names.has(name))
}

test "a name is taken as it's given, even if a card's text couldn't have it" {
  band = Band { range: Range { low: Int.min_value(), high: Int.max_value() }, points: 30 }
  card = Card { facts: [Fact { name: "2fa #x", bands: [band], missing_points: 0 }] }
  expect "{assessed(usual_policy(card), ["2fa #x"], [1])}" == "verify, score 30: 2fa #x any (+30)"
}

test "a card needs a fact, and a fact needs all of its ranges" {
  sim.allow_panics(2)
  facts = scorecard.parse(attempts).facts
  expect tasks.isolated(() => Card {
    facts: facts.filter(fact => fact.name == "other"),
  }) fails tasks.StopReport { reason: :panic, .. }

  var bands = copy facts[0].bands
  bands.remove(each(0, 1))
  expect tasks.isolated(() => Fact { ..facts[0], bands }) fails tasks.StopReport {
    reason: :panic,
    ..,
  }
}

test "thresholds can't be swapped" {
  sim.allow_panics(1)
  verify_from = each(31, 60)
  expect tasks.isolated(() => Thresholds { verify_from, review_from: 30 }) fails tasks.StopReport {
    reason: :panic,
    ..,
  }
}
