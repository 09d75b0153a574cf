#!/bin/sh
# Adds the package to a new program, and then builds and proves several uses of it. An importer proves
# the package's guards again from its claims, without proofs/found/ and without supposing that a
# lemma's numbers fit in an Int. So a proof can pass here and still fail there, which the gate misses.
set -e
package=$(cd "$(dirname "$0")/.." && pwd)
folder=$(mktemp -d)
trap 'rm -rf "$folder"' EXIT

stet new "$folder/app" tool empty
cd "$folder/app"
rm -f src/*.tests
stet add "$package" risk/scorecard > "$folder/added" 2>&1 || { cat "$folder/added"; exit 1; }

# These are the limit on a segment's size, and four counters.
grep "has 1 call of .panic. and 4 unproved guards" "$folder/added" || { cat "$folder/added"; exit 1; }

# Takes a program on standard input, and a line that it has to print.
try() {
  cat > src/main.stet
  stet prove
  stet build
  tmp/main | grep -Fx "$1"
}

readme_block() { sed -n "/^\`\`\`$1\$/,/^\`\`\`\$/p" "$package/README.md" | grep -v '^```'; }

readme_block text > src/signups.card
readme_block stet | try "customer 1: verify to accept"

try "verify, score 4: a missing (+4)" <<'END'
import risk/scorecard { Policy, Signup, Thresholds }

fn main() {
  thresholds = Thresholds { verify_from: 4, review_from: none }
  signup: Signup = Map.of_pairs([("a", none)])
  policy = Policy { card: scorecard.parse("a\nany 1\nmissing 4"), thresholds }
  Console.print("{policy.assess(signup)}")
}
END

# A history may be a constant, and a closure that's lent reasons may use a port or fail.
try "a 1 or more (+9)" <<'END'
import risk/scorecard { History }

type Unexpected {}

const history = made_up()

fn made_up() -> History {
  var past = History.new(["a"])
  for at in 0..20_000 { past.push([at % 2], :customer) }
  past
}

fn main() {
  card = scorecard.parse("a\n0 or less 1\n1 or more 9\nmissing 4")
  scorecard.score_batch(card, history.signups).each_reason(1, reason => {
    if reason.range is none { fail Unexpected {} }
    Console.print("{reason}")
  }) catch _ { Console.print("a value went missing") }
}
END
