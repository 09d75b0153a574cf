#!/bin/sh
# Adds the package to a new program, and then builds and proves several uses of it. An importer proves
# the package's guards again from its claims, without proofs/found/ and without supposing that a
# lemma's numbers fit in an Int. So a proof can pass here and still fail there, which the gate misses.
set -e
package=$(cd "$(dirname "$0")/.." && pwd)
folder=$(mktemp -d)
trap 'rm -rf "$folder"' EXIT

stet new "$folder/app" tool empty
cd "$folder/app"
rm -f src/*.tests
stet add "$package" risk/scorecard > "$folder/added" 2>&1 || { cat "$folder/added"; exit 1; }

# These are the limit on a segment's size, and four counters.
grep "has 1 call of .panic. and 4 unproved guards" "$folder/added" || { cat "$folder/added"; exit 1; }

# Takes a program on standard input, and a line that it has to print.
try() {
  cat > src/main.stet
  stet prove
  stet build
  tmp/main | grep -Fx "$1"
}

# Prints one of README.md's blocks, given its language and which of those it is.
readme_block() {
  awk -v start="\`\`\`$1" -v wanted="$2" \
    '/^```$/ { on = 0 } on; $0 == start { on = ++seen == wanted }' "$package/README.md"
}

readme_block text 1 > src/signups.card
readme_block stet 1 | try "customer 1: verify to accept"
readme_block stet 2 | try "review, verify, verify, verify"

try "verify, score 4: a missing (+4)" <<'END'
import risk/scorecard { Policy, Signup, Thresholds }

fn main() {
  thresholds = Thresholds { verify_from: 4, review_from: none }
  signup: Signup = Map.of_pairs([("a", none)])
  policy = Policy { card: scorecard.parse("a\nany 1\nmissing 4"), thresholds }
  Console.print("{policy.assess(signup)}")
}
END

# A refusal may be taken apart, built and looked up by a program that doesn't know every mistake.
try "line 2: remove the invisible character U+200B" <<'END'
import risk/scorecard { BadCard, Mistake }

fn problem(text: Str) -> Text {
  _ = scorecard.parse(text) catch BadCard { line, mistake } {
    if Mistake.from_name(mistake.name) == :gap { return mistake.advice }
    return "{BadCard { line, mistake }}"
  }

  "none"
}

fn main() { Console.print(problem("a\nany\u{200b} 1\nmissing 4")) }
END

# A history may be taken apart by a program that doesn't know of days.
try "1 signup, 1 label" <<'END'
import risk/scorecard { History }

fn main() {
  var history = History.new(["a"])
  history.push([1], :bot)
  History { signups, labels } = history
  Console.print("{signups.size} signup, {labels.size} label")
}
END

# A program may prove that its history has every day, and so that a call can't be refused.
try "1 day" <<'END'
import risk/scorecard { Capacity, Card, History, Policy, Thresholds, Workload }

fn dated() -> History {
  claim if succeeds { result.signups.has_every_day() }

  var history = History.new(["a"])
  history.push_on(7, [1], :bot)
  history
}

fn add_undated(edit history: History) {
  claim if succeeds { not history.signups.has_every_day() }

  history.push([0], :customer)
}

fn workload(policy: Policy, history: History) -> Workload {
  claim if history.signups.names_all_of(policy.card) { succeeds == history.signups.has_every_day() }

  scorecard.report_workload(policy, history, 5)
}

fn chosen(card: Card, history: History) -> Thresholds {
  claim if history.signups.names_all_of(card) {
    succeeds == (history.labels.has(:bot) and history.labels.has(:customer))
  }

  scorecard.choose_thresholds(card, history, Capacity { reviews: 1, customers_checked: 1 })
}

fn main() {
  card = scorecard.parse("a\nany 1\nmissing 4")
  var mixed = dated()
  add_undated(edit mixed)
  policy = Policy { card, thresholds: chosen(card, mixed) }
  Console.print("{workload(policy, dated()).rows.size} day")
}
END

# A card may be built and edited in code, and kept with a history in the program's own type.
try "verify, score 7: a missing (+7)" <<'END'
import risk/scorecard { Band, Card, Fact, History, Policy, Range, Thresholds }

type Desk { policy: Policy, history: History }

fn Desk.try_points(self, points: scorecard.Points) {
  var edited = copy @policy
  edited.card.facts[0].missing_points = points
  impact = scorecard.compare(@policy, edited, @history)
  for change in impact.changes { Console.print("{impact.after.get(change.at)}") }
}

fn main() {
  band = Band { range: Range { low: Int.min_value(), high: Int.max_value() }, points: 1 }
  card = Card { facts: [Fact { name: "a", bands: [band], missing_points: 2 }] }
  policy = Policy { card, thresholds: Thresholds { verify_from: 4, review_from: none } }
  var desk = Desk { policy, history: History.new(["a"]) }
  for value in [none, some(0)] { desk.history.push([value], :customer) }
  desk.try_points(7)
}
END

# A fact may have enough ranges to be bisected, in a constant too, with no guard left unproved.
try "199 and 199" <<'END'
must only panic explicitly

import risk/scorecard { Batch }

const rows = List.filled_by(299, i => "{i + 1} {i + 1}\n").join("")
const card = scorecard.parse("a\n0 or less 0\n{rows}300 or more 0\nmissing 4")
const known = score_of(199)

fn score_of(value: Int) -> Int {
  var batch = Batch.new(["a"])
  batch.push([value])
  scorecard.score_batch(card, batch).totals.first() else panic("there's one signup")
}

fn main() { Console.print("{known} and {score_of(199)}") }
END

# A card and a history may be constants, and a closure that's lent reasons may use a port or fail.
try "f2 1 (+9)" <<'END'
import risk/scorecard { Capacity, History, Policy }

type Unexpected {}

const names = List.filled_by(40, i => "f{i}")
const rows = "0 or less 1\n1 9\n2 to 5 3\n6 to 9 2\n10 or more 0\nmissing 4\n"
const card = scorecard.parse(names.map(name => "{name}\n{rows}").join(""))
const history = made_up()

fn made_up() -> History {
  var past = History.new(names.map(name => name[..]))
  for at in 0..2000 {
    past.push(names.map(_ => some(at % 2)), if at % 2 == 0 { :customer } else { :bot })
  }

  past
}

fn main() {
  capacity = Capacity { reviews: 0, customers_checked: 0 }
  policy = Policy { card, thresholds: scorecard.choose_thresholds(card, history, capacity) }
  Console.print("{policy.assess(Map.of(names, name => (copy name, some(1))))}")
  Console.print("{scorecard.compare(policy, policy, history).after.get(1)}")
  policy.assess_batch(history.signups).each_reason(1, reason => {
    if reason.range is none { fail Unexpected {} }
    Console.print("{reason}")
  }) catch _ { Console.print("a value went missing") }
}
END

stet release
