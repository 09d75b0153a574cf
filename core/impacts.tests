import sim
import ../tests/helpers { signup_of }
import ./batches
import ./card_text
import ./decisions { Thresholds }

const names: [Str] = ["a", "b", "c", "d"]

// Four facts, of which the second has `points` for the value 0, and `ranges` more ranges above it.
fn policy(points: Int, ranges: Int = 1) -> Policy {
  var text = "a\n9 or less 5\n10 to 99999 1\n100000 or more 3\nmissing 4\nb\nmissing 2\n"
  text.add("0 or less {points}\n")
  for value in 1..ranges { text.add("{value} {value % 5}\n") }
  text.add("{ranges} or more 0\nc\n-1 or less 6\n0 or more 3\nmissing 0\nd\nany 3\nmissing -9\n")
  Policy {
    card: card_text.parse(text),
    thresholds: Thresholds { verify_from: 14, review_from: 20 },
  }
}

// One signup in `rarity` has the value of b that the policies differ on.
fn any_signup(rarity: Int) -> List<Int?> {
  b = if Sim.below(rarity) == 0 { 0 } else { 1 + Sim.below(300) }
  values = [sim.one_of([0, 9, 10, 99_999, 100_000]), b, Sim.below(4) - 2, 0]
  values.map(value => if Sim.below(9) == 0 { none } else { value })
}

// Compares two policies on a history with small segments. Each assessment has to be what the signup
// gets by itself, even after the history has grown.
fn expect_agreement(before: Policy, after: Policy, size: Size, rarity: Int) -> Impact {
  signups = List.filled_by(size, _ => any_signup(rarity))
  labels = signups.map(_ => sim.one_of(Label.all))
  var batch = batches.with_segments_of(59, names)
  for values in signups { batch.push(values) }
  impact = compare(before, after, batch, labels)
  for _ in 0..1100 { batch.push([1, 1, 1, 1]) }

  var changes = List<Change>()
  for at, values in signups {
    signup = signup_of(names, values)
    (was, now) = (before.assess(signup), after.assess(signup))
    expect impact.before.get(at) == was and impact.after.get(at) == now
    if was.decision != now.decision {
      changes.push(Change { at, label: labels[at], before: was.decision, after: now.decision })
    }
  }

  expect impact.changes == changes
  impact
}

test "reasons are the same whether a rank takes one byte or two" {
  set_time_limit(120s)
  ranges = each(1, 280)
  impact = expect_agreement(policy(0, ranges), policy(9, ranges), 2700, 20)
  expect impact.changes.size > 50
}

test "many of a history's signups may change" {
  set_time_limit(120s)
  (rarity, least, most) = each((4, 600, 1024), (1, 1025, 4000))
  expect least <= expect_agreement(policy(0), policy(30), 3700, rarity).changes.size <= most
}

test "the changes that several cores find stay in order" {
  set_time_limit(120s)
  expect expect_agreement(policy(0), policy(9), 18_000, 50).changes.any(it => it.at > 16_384)
}
