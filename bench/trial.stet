// Times a team's trial of rule changes. Only the package's work, and reading its answers, is timed.
// The arguments are optional: how many signups, and one of the shapes in setup.stet.
import random { Rng }
import scorecard {
  Assessment, Assessments, Capacity, Card, Contribution, History, Impact, Policy, Signup,
}
import ./setup { Rule, Shape, card_text, fact_count, made_up_history, made_up_rules, make_up }
import ./timing { group, print_time, timed }

const edit_count = 20

data Times {
  filling: Duration,
  choosing: Duration = 0s,
  comparing: Duration = 0s,
  reading_changes: Duration = 0s,
  assessing: Duration = 0s,
  reading_all: Duration = 0s,
  one_at_a_time: Duration = 0s,
  // This reads the same answers as `reading_all`, so it isn't counted in the total.
  lending: Duration = 0s,
}

// The policy that checks the most bots, how many customers the edits changed, and their digest.
data Outcome { picked: Policy, changed: Int = 0, sum: Int = 0 }

fn main() {
  args = Env.args()
  size = args.get(0)?.to_int() else 10_000_000
  shape = Shape.from_name("{args.get(1) else "usual"}") else panic("there's no such shape")
  var rng = random.new(1)
  rules = made_up_rules(edit rng, shape)
  (history, filling) = made_up_history(
    edit rng,
    rules,
    shape,
    size,
    (edit past, _, values, label) => { past.push(values, label) },
  )

  var times = Times { filling }
  Outcome { picked, changed, sum } = try_edits(edit rng, rules, shape, history, edit times)
  assessments = timed(edit times.assessing, () => picked.assess_batch(history.signups))
  batch_sum = timed(edit times.reading_all, () => read_by_get(assessments))
  lent_sum = timed(edit times.lending, () => read_by_each_reason(assessments))
  single_sum = assess_singly(edit rng, rules, shape, picked, size / 10, edit times.one_at_a_time)

  total = sum + batch_sum + single_sum
  Console.print("{changed} customers changed, and the answers add up to {total} ({lent_sum} lent)")
  times.print()
}

// Edits one row at a time, chooses thresholds for each new card, and compares it with the first.
fn try_edits(
  edit rng: Rng,
  rules: [Rule],
  shape: Shape,
  history: History,
  edit times: Times,
) -> Outcome {
  customers = history.labels.count(label => label == :customer)
  capacity = Capacity { reviews: history.labels.size / 100, customers_checked: customers / 50 }
  current = chosen_policy(card_text(rules, shape), history, capacity, edit times.choosing)

  var outcome = Outcome { picked: current }, most_bots = 0
  for number in 0..edit_count {
    var edited = copy rules
    edit points = edited[number % fact_count].points
    points[rng.below(points.size)] += rng.between(3, 12) * (1 - 2 * (number % 2))
    proposed = chosen_policy(card_text(edited, shape), history, capacity, edit times.choosing)
    impact = timed(edit times.comparing, () => scorecard.compare(current, proposed, history))
    timed(edit times.reading_changes, () => outcome.read_changes(impact))

    bots = impact.count_after(:bot, :verify) + impact.count_after(:bot, :review)
    outcome.sum += bots + impact.heavier(:customer) + impact.changes.size
    if bots > most_bots { (outcome.picked, most_bots) = (proposed, bots) }
  }

  outcome
}

fn chosen_policy(text: Str, history: History, capacity: Capacity, edit time: Duration) -> Policy {
  card = scorecard.parse(text)
  thresholds = timed(edit time, () => scorecard.choose_thresholds(card, history, capacity))
  Policy { card, thresholds }
}

fn Outcome.read_changes(edit self, impact: Impact) {
  for change in impact.changes {
    if change.label != :customer { continue }
    @sum += digest(impact.before.get(change.at)) + 2 * digest(impact.after.get(change.at))
    @changed += 1
  }
}

fn read_by_get(assessments: Assessments) -> Int {
  var sum = 0
  for at in 0..assessments.scores.totals.size { sum += digest(assessments.get(at)) }
  sum
}

fn read_by_each_reason(assessments: Assessments) -> Int {
  var sum = 0
  for at in 0..assessments.scores.totals.size {
    var rank = 0
    sum += Int(assessments.decision(at))
    assessments.each_reason(at, reason => {
      sum += reason_digest(rank, reason)
      rank += 1
    })
  }

  sum
}

fn assess_singly(
  edit rng: Rng,
  rules: [Rule],
  shape: Shape,
  policy: Policy,
  size: Int,
  edit time: Duration,
) -> Int {
  var signups = List.filled(group, Signup()), values = List<Int?>.filled(fact_count, none), sum = 0
  for start in 0..size by group {
    count = min(group, size - start)
    for edit signup in signups[..count] {
      _ = make_up(edit rng, rules, shape, edit values)
      for i, rule in rules { signup[rule.name] = values[i] }
    }

    timed(edit time, () => {
      for signup in signups[..count] { sum += digest(policy.assess(signup)) }
    })
  }

  sum
}

// Folds all of an assessment into a number, so that two builds can be seen to agree.
fn digest(assessment: Assessment) -> Int {
  var sum = Int(assessment.decision) + 3 * assessment.score + 5 * assessment.other_points
  for rank, reason in assessment.reasons { sum += reason_digest(rank, reason) }
  sum
}

fn reason_digest(rank: Int, reason: Contribution) -> Int {
  (rank + 1) * (reason.points + reason.fact.size + ((reason.range?.low else 7) & 255))
    + Int(reason.fact[reason.fact.size - 1])
}

fn Times.print(self) {
  stages = [
    ("fill the history", @filling),
    ("choose thresholds", @choosing),
    ("compare policies", @comparing),
    ("read the changes", @reading_changes),
    ("assess the batch", @assessing),
    ("read the batch", @reading_all),
    ("one at a time", @one_at_a_time),
  ]
  for (title, time) in stages { print_time(title, time) }
  print_time("in all", stages.sum(((_, time)) => time))
  print_time("or by each_reason", @lending)
}
