import scorecard { Change, Decision, History, Label, Policy, Thresholds, UnknownFact }
import sim
import ./plain {
  PlainFact, any_fact, any_value, fact_with_ends, plain_reasons, plain_score, table_text,
  with_few_points,
}

fn policy(text: Str, verify_from: Int, review_from: Int) -> Policy {
  Policy { card: scorecard.parse(text), thresholds: Thresholds { verify_from, review_from } }
}

const by_speed = "seconds\n2 or less 50\n3 or more 0\nmissing 20\n"
const by_attempts = "attempts\n2 or less -10\n3 or more 30\nmissing 0\n"

test "the report shows who a new fact would stop, and why" {
  var history = History.new(["seconds", "attempts"])
  history.push([30, 0], :customer)
  history.push([30, 4], :customer)
  history.push([none, 1], :customer)
  history.push([none, 9], :bot)
  history.push([9, 9], :bot)

  impact =
    scorecard.compare(policy(by_speed, 20, 50), policy(by_speed + by_attempts, 20, 50), history)
  expect impact.changes[0] == Change { at: 1, label: :customer, before: :accept, after: :verify }
  expect "{impact.after.get(1)}" == "verify, score 30: attempts 3 or more (+30)"
  expect "{impact}" == """
                       before  after  change
    customers: accept       2      2       0
    customers: verify       1      1       0
    customers: review       0      0       0
    bots: accept            1      0      -1
    bots: verify            1      1       0
    bots: review            0      1      +1
    all reviews             0      1      +1

    customers with a heavier check: 1, with a lighter one: 1
    bots with a heavier check: 2, with a lighter one: 0
    """
}

test "a change of thresholds alone is reported, whether or not the signups have days" {
  var history = History.new(["a"])
  history.push_on(9, [1], :customer)
  history.push([1], :bot)
  history.push_on(2, [0], :customer)

  text = "a\n0 or less 0\n1 or more 50\nmissing 0"
  impact = scorecard.compare(policy(text, 30, 60), policy(text, 0, 50), history)
  expect impact.changes == [
    Change { at: 0, label: :customer, before: :verify, after: :review },
    Change { at: 1, label: :bot, before: :verify, after: :review },
    Change { at: 2, label: :customer, before: :accept, after: :verify },
  ]
  expect "{impact}".contains("\nall reviews             0      2      +2\n")
}

test "an empty history has no changes, and every count is 0" {
  history = History.new(["seconds", "attempts"])
  impact = scorecard.compare(policy(by_speed, 30, 60), policy(by_attempts, 30, 60), history)
  expect impact.changes.is_empty()
  expect impact.count(each(Label.all), each(Decision.all), each(Decision.all)) == 0
  expect "{impact}" == """
                       before  after  change
    customers: accept       0      0       0
    customers: verify       0      0       0
    customers: review       0      0       0
    bots: accept            0      0       0
    bots: verify            0      0       0
    bots: review            0      0       0
    all reviews             0      0       0

    customers with a heavier check: 0, with a lighter one: 0
    bots with a heavier check: 0, with a lighter one: 0
    """
}

test "a new fact that the history doesn't have is refused" {
  history = History.new(["seconds"])
  expect scorecard.compare(
    policy(by_speed, 1, 2),
    policy(by_attempts, 1, 2),
    history,
  ) fails UnknownFact { name: "attempts" }
}

fn plain_decision(score: Int, verify_from: Int, review_from: Int) -> Decision {
  if score < verify_from { :accept } else if score < review_from { :verify } else { :review }
}

type HistorySize = Int where 0 <= it <= 70

test "the report agrees with deciding each signup twice" (size: HistorySize) {
  old_facts = [any_fact("a"), any_fact("b")]
  new_facts = [any_fact("a"), any_fact("b")]
  var history = History.new(["a", "b"]), moves = List<Change>()
  for at in 0..size {
    values = [any_value(), any_value()]
    label = sim.one_of(Label.all)
    history.push(values, label)
    before = plain_decision(plain_score(old_facts, values), 1, 40)
    after = plain_decision(plain_score(new_facts, values), 2, 41)
    moves.push(Change { at, label, before, after })
  }

  old_policy = policy(table_text(old_facts), 1, 40)
  impact = scorecard.compare(old_policy, policy(table_text(new_facts), 2, 41), history)
  expect impact.changes == moves.filter(move => move.before != move.after)
  for label in Label.all {
    own = moves.filter(move => move.label == label)
    expect impact.heavier(label) == own.count(move => Int(move.after) > Int(move.before))
    expect impact.lighter(label) == own.count(move => Int(move.after) < Int(move.before))
    for one in Decision.all {
      expect impact.count_before(label, one) == own.count(move => move.before == one)
      expect impact.count_after(label, one) == own.count(move => move.after == one)
      for other in Decision.all {
        expect impact.count(label, one, other)
          == own.count(move => (move.before, move.after) == (one, other))
      }
    }
  }
}

test "thresholds may be absent, or beyond every score" {
  ends: List<Int?> = [none, Int.min_value(), -10, 31, 1 << 31, Int.max_value()]
  (verify_from, review_from) = (each(ends), each(ends))
  if verify_from is some(verify) and review_from is some(review) and verify > review { return }

  var history = History.new(["attempts"])
  for attempts in [some(0), 9, none] { history.push([attempts], :bot) }
  before = Policy {
    card: scorecard.parse(by_attempts),
    thresholds: Thresholds { verify_from, review_from },
  }

  impact = scorecard.compare(before, policy(by_attempts, 0, 30), history)
  now = [Decision.accept, :review, :verify]
  for at, score in [-10, 30, 0] {
    was = before.thresholds.decide(score)
    expect impact.count(:bot, was, now[at]) == 1
    expect impact.changes.has(Change { at, label: :bot, before: was, after: now[at] })
      == (was != now[at])
  }
}

// Facts that both cards have are scored once, but each card's own order has to settle its ties.
test "cards may share some of their facts" (size: HistorySize, has_few_points: Bool) {
  names = ["a", "b", "c", "d", "e"]
  common = names.map(name => made_fact(name, has_few_points))
  signups = List<List<Int?>>.filled_by(size, _ => names.map(_ => any_value()))
  var history = History.new(names)
  for values in signups { history.push(values, :customer) }

  sides = [any_columns(), any_columns()].map(columns => {
    facts = columns.map(i => if Sim.below(4) == 0 {
      made_fact(names[i], has_few_points)
    } else {
      common[i]
    })

    (columns, facts)
  })

  impact = scorecard.compare(
    policy(table_text(sides[0].1), 1, 40),
    policy(table_text(sides[1].1), 1, 40),
    history,
  )
  for side, assessments in [impact.before, impact.after] {
    (columns, facts) = sides[side]
    for at, all_values in signups {
      (values, assessment) = (columns.map(i => all_values[i]), assessments.get(at))
      expect assessment.score == plain_score(facts, values)
      expect assessment.reasons.map(row => (row.fact, Int(row.points)))
        == plain_reasons(facts, values).map(line => (line.fact, line.points))
    }
  }
}

fn made_fact(name: Str, has_few_points: Bool) -> PlainFact {
  if has_few_points { with_few_points(any_fact(name)) } else { any_fact(name) }
}

// Some of five columns, mostly in order.
fn any_columns() -> List<Int> {
  var columns: List<Int> = [0, 1, 2, 3, 4]
  for _ in 0..Sim.below(3) { columns.swap(Sim.below(5), Sim.below(5)) }
  for _ in 0..Sim.below(5) { columns.remove(Sim.below(columns.size)) }
  columns
}

test "two cards may have more rows between them than one card can" {
  set_time_limit(120s)
  ends = List.filled_by(33_000, i => i)
  facts = [fact_with_ends("a", ends), fact_with_ends("a", ends)]
  var history = History.new(["a"])
  for value in [none, some(7), 32_999] { history.push([value], :bot) }

  impact = scorecard.compare(
    policy(table_text(facts[..1]), 1, 40),
    policy(table_text(facts[1..]), 1, 40),
    history,
  )
  for side, assessments in [impact.before, impact.after] {
    for at, value in [none, some(7), 32_999] {
      score = plain_score(facts[side..=side], [value])
      expect assessments.get(at).reasons.map(row => Int(row.points)) == [score].filter(it => it > 0)
      expect assessments.get(at).other_points == min(score, 0)
    }
  }
}
