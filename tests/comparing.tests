import scorecard { Change, Decision, History, Label, Policy, Thresholds, UnknownFact }
import sim
import ./plain { any_fact, any_value, plain_score, table_text }

fn policy(text: Str, verify_from: Int, review_from: Int) -> Policy {
  Policy { card: scorecard.parse(text), thresholds: Thresholds { verify_from, review_from } }
}

const by_speed = "seconds\n2 or less 50\n3 or more 0\nmissing 20\n"
const by_attempts = "attempts\n2 or less -10\n3 or more 30\nmissing 0\n"

test "the report shows who a new fact would stop, and why" {
  var history = History.new(["seconds", "attempts"])
  history.push([30, 0], :customer)
  history.push([30, 4], :customer)
  history.push([none, 1], :customer)
  history.push([none, 9], :bot)
  history.push([9, 9], :bot)

  impact =
    scorecard.compare(policy(by_speed, 20, 50), policy(by_speed + by_attempts, 20, 50), history)
  expect impact.changes[0] == Change { at: 1, label: :customer, before: :accept, after: :verify }
  expect "{impact.after.get(1)}"
    == "verify, score 30: attempts 3 or more (+30), seconds 3 or more (0)"
  expect "{impact}" == """
                       before  after  change
    customers: accept       2      2       0
    customers: verify       1      1       0
    customers: review       0      0       0
    bots: accept            1      0      -1
    bots: verify            1      1       0
    bots: review            0      1      +1
    all reviews             0      1      +1

    customers with a heavier check: 1, with a lighter one: 1
    bots with a heavier check: 2, with a lighter one: 0
    """
}

test "a new fact that the history doesn't have is refused" {
  history = History.new(["seconds"])
  expect scorecard.compare(
    policy(by_speed, 1, 2),
    policy(by_attempts, 1, 2),
    history,
  ) fails UnknownFact { name: "attempts" }
}

fn plain_decision(score: Int, verify_from: Int, review_from: Int) -> Decision {
  if score < verify_from { :accept } else if score < review_from { :verify } else { :review }
}

type HistorySize = Int where 0 <= it <= 70

test "the report agrees with deciding each signup twice" (size: HistorySize) {
  old_facts = [any_fact("a"), any_fact("b")]
  new_facts = [any_fact("a"), any_fact("b")]
  var history = History.new(["a", "b"]), moves = List<Change>()
  for at in 0..size {
    values = [any_value(), any_value()]
    label = sim.one_of(Label.all)
    history.push(values, label)
    before = plain_decision(plain_score(old_facts, values), 1, 40)
    after = plain_decision(plain_score(new_facts, values), 2, 41)
    moves.push(Change { at, label, before, after })
  }

  old_policy = policy(table_text(old_facts), 1, 40)
  impact = scorecard.compare(old_policy, policy(table_text(new_facts), 2, 41), history)
  expect impact.changes == moves.filter(move => move.before != move.after)
  for label in Label.all {
    own = moves.filter(move => move.label == label)
    expect impact.heavier(label) == own.count(move => Int(move.after) > Int(move.before))
    expect impact.lighter(label) == own.count(move => Int(move.after) < Int(move.before))
    for one in Decision.all {
      expect impact.count_before(label, one) == own.count(move => move.before == one)
      expect impact.count_after(label, one) == own.count(move => move.after == one)
      for other in Decision.all {
        expect impact.count(label, one, other)
          == own.count(move => (move.before, move.after) == (one, other))
      }
    }
  }
}

test "thresholds may be absent, or beyond every score" {
  ends: List<Int?> = [none, Int.min_value(), -10, 31, 1 << 31, Int.max_value()]
  (verify_from, review_from) = (each(ends), each(ends))
  if verify_from is some(verify) and review_from is some(review) and verify > review { return }

  var history = History.new(["attempts"])
  for attempts in [some(0), 9, none] { history.push([attempts], :bot) }
  before = Policy {
    card: scorecard.parse(by_attempts),
    thresholds: Thresholds { verify_from, review_from },
  }

  impact = scorecard.compare(before, policy(by_attempts, 0, 30), history)
  now = [Decision.accept, :review, :verify]
  for at, score in [-10, 30, 0] {
    was = before.thresholds.decide(score)
    expect impact.count(:bot, was, now[at]) == 1
    expect impact.changes.has(Change { at, label: :bot, before: was, after: now[at] })
      == (was != now[at])
  }
}

// Facts that both cards have are scored once, wherever each card lists them.
test "cards may share some of their facts" (size: HistorySize) {
  (kept, moved, dropped) = (any_fact("a"), any_fact("b"), any_fact("c"))
  old_facts = [kept, moved, dropped, any_fact("d")]
  new_facts = [any_fact("d"), moved, kept]
  signups = List<List<Int?>>.filled_by(size, _ => old_facts.map(_ => any_value()))
  var history = History.new(["a", "b", "c", "d"])
  for values in signups { history.push(values, :customer) }

  old_policy = policy(table_text(old_facts), 1, 40)
  impact = scorecard.compare(old_policy, policy(table_text(new_facts), 1, 40), history)
  for at, values in signups {
    expect impact.before.get(at).score == plain_score(old_facts, values)
    expect impact.after.get(at).score == plain_score(new_facts, [values[3], values[1], values[0]])
  }
}
