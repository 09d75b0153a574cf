// Times a team's trial of rule changes. Only the package's work, and reading its answers, is timed.
// The arguments are optional: how many signups, and one of the shapes in setup.stet.
import random { Rng }
import scorecard { Assessment, Capacity, Contribution, Policy, Signup }
import ./setup { Shape, card_text, fact_count, made_up_history, made_up_rules, make_up }
import ./timing { group, print_time, timed }

const edit_count = 20

// Folds all of an assessment into a number, so that two builds can be seen to agree.
fn digest(assessment: Assessment) -> Int {
  var sum = Int(assessment.decision) + 3 * assessment.score + 5 * assessment.other_points
  for rank, reason in assessment.reasons { sum += reason_digest(rank, reason) }
  sum
}

fn reason_digest(rank: Int, reason: Contribution) -> Int {
  (rank + 1) * (reason.points + reason.fact.size + ((reason.range?.low else 7) & 255))
    + Int(reason.fact[reason.fact.size - 1])
}

fn main() {
  args = Env.args()
  size = args.get(0)?.to_int() else 10_000_000
  shape = Shape.from_name("{args.get(1) else "usual"}") else panic("there's no such shape")
  var rng = random.new(1)
  rules = made_up_rules(edit rng, shape)
  var choosing = 0s, comparing = 0s, reading_changes = 0s
  var assessing = 0s, reading_all = 0s, one_at_a_time = 0s
  (history, filling) = made_up_history(
    edit rng,
    rules,
    shape,
    size,
    (edit past, _, values, label) => { past.push(values, label) },
  )

  customers = history.labels.count(label => label == :customer)
  capacity = Capacity { reviews: size / 100, customers_checked: customers / 50 }
  first_card = scorecard.parse(card_text(rules, shape))
  current = Policy {
    card: first_card,
    thresholds: timed(edit choosing, () => {
      scorecard.choose_thresholds(first_card, history, capacity)
    }),
  }

  var picked = current, most_bots = 0, changed = 0, sum = 0
  for number in 0..edit_count {
    var edited = copy rules
    edit points = edited[number % fact_count].points
    points[rng.below(points.size)] += rng.between(3, 12) * (1 - 2 * (number % 2))
    card = scorecard.parse(card_text(edited, shape))
    thresholds = timed(edit choosing, () => scorecard.choose_thresholds(card, history, capacity))
    proposed = Policy { card, thresholds }
    impact = timed(edit comparing, () => scorecard.compare(current, proposed, history))
    timed(edit reading_changes, () => {
      for change in impact.changes {
        if change.label != :customer { continue }
        sum += digest(impact.before.get(change.at)) + 2 * digest(impact.after.get(change.at))
        changed += 1
      }
    })

    bots = impact.count_after(:bot, :verify) + impact.count_after(:bot, :review)
    sum += bots + impact.heavier(:customer) + impact.changes.size
    if bots > most_bots { (picked, most_bots) = (proposed, bots) }
  }

  assessments = timed(edit assessing, () => picked.assess_batch(history.signups))
  timed(edit reading_all, () => {
    for at in 0..size { sum += digest(assessments.get(at)) }
  })

  // The same decisions and reasons, read without copying them. This isn't counted in the total.
  var lending = 0s, lent_sum = 0
  timed(edit lending, () => {
    for at in 0..size {
      var rank = 0
      lent_sum += Int(assessments.decision(at))
      assessments.each_reason(at, reason => {
        lent_sum += reason_digest(rank, reason)
        rank += 1
      })
    }
  })

  var new_signups = List.filled(group, Signup()), values = List<Int?>.filled(fact_count, none)
  for start in 0..size / 10 by group {
    count = min(group, size / 10 - start)
    for edit signup in new_signups[..count] {
      _ = make_up(edit rng, rules, shape, edit values)
      for i, rule in rules { signup[rule.name] = values[i] }
    }

    timed(edit one_at_a_time, () => {
      for signup in new_signups[..count] { sum += digest(picked.assess(signup)) }
    })
  }

  Console.print("{changed} customers changed, and the answers add up to {sum} ({lent_sum} lent)")
  times = [
    ("fill the history", filling),
    ("choose thresholds", choosing),
    ("compare policies", comparing),
    ("read the changes", reading_changes),
    ("assess the batch", assessing),
    ("read the batch", reading_all),
    ("one at a time", one_at_a_time),
  ]
  for (title, time) in times { print_time(title, time) }
  print_time("in all", times.sum(((_, time)) => time))
  print_time("or by each_reason", lending)
}
