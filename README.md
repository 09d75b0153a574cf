# scorecard
A Stet package that scores signups with a points table that the whole team can read. It answers
accept, verify or review, with reasons. It also chooses thresholds that fit your review capacity, and
shows what a rule change would have done to real customers. It reads no files and uses no network.

Add it to your program with `stet add PATH/TO/THIS/FOLDER risk/scorecard`. For a tour on 100,000
made-up signups, build the demo with `stet build demo/main.stet -o tmp/demo`, and run `tmp/demo`.

## Write a card
Save this as signups.card. Each fact has a one-word name, its ranges from the lowest up, and a row
for when it's missing.

```text
form_seconds
  2 or less    +40  # Nobody types this fast.
  3 to 9       +15
  10 or more     0
  missing      +20

recent_attempts
  0 or less     -5
  1              0
  2 or more    +30
  missing       +5
```

A range includes both of its ends, and `any` is the range of every number. A card with a gap, an
overlap or no `missing` row is refused, with the line and what to write. Facts are whole numbers, so
count in milliseconds if you need fractions of a second, and use 0 and 1 for no and yes. Points run
from -32,768 to 32,767, a range's ends are within 2,000,000,000 of zero, and a card has at most
65,536 rows. A fact's value can be any Int.

## Use it
```stet
import risk/scorecard { Capacity, History, Policy, Thresholds }

const card_text: Str = embed "signups.card"

fn main() {
  card = scorecard.parse(card_text)
  current = Policy { card, thresholds: Thresholds { verify_from: 30, review_from: 60 } }

  // Assess one signup. Name every fact that the card uses, with none if it's missing.
  signup: scorecard.Signup = Map.of_pairs([("form_seconds", none), ("recent_attempts", some(4))])
  Console.print("{current.assess(signup)}")
  // verify, score 50: recent_attempts 2 or more (+30), form_seconds missing (+20)

  // Choose thresholds from past signups. Both limits are counts for the whole history.
  var history = History.new(["form_seconds", "recent_attempts"])
  history.push([45, 0], :customer)
  history.push([30, 3], :customer)
  history.push([none, 5], :bot)
  history.push([1, 9], :bot)
  capacity = Capacity { reviews: 1, customers_checked: 0 }
  proposed = Policy { card, thresholds: scorecard.choose_thresholds(card, history, capacity) }

  // Assess a whole batch with SIMD.
  assessments = proposed.assess_batch(history.signups)
  Console.print("{assessments.get(3)}")
  // review, score 70: form_seconds 2 or less (+40), recent_attempts 2 or more (+30)

  // See who the change would affect. Printing `impact` gives a table of counts.
  impact = scorecard.compare(current, proposed, history)
  for change in impact.changes {
    Console.print("{change.label.name} {change.at}: {change.before.name} to {change.after.name}")
  }
  // customer 1: verify to accept
}
```

| Call | What it gives |
|-|-|
| `policy.assess(signup)` | The `decision`, the `score`, three `reasons`, and `other_points` for the rest of the facts |
| `card.explain(signup)` | The score and every contribution, with the biggest first |
| `Batch.new(names)`, `batch.push(values)` | Signups with no labels. `batch.explain(card, at)` explains one in full |
| `policy.assess_batch(batch)` | `get(at)` for an assessment, or the much cheaper `decision(at)` |
| `score_batch(card, batch)` | `totals` and `reasons(at)`, with no thresholds |
| `choose_thresholds(card, history, capacity)` | Thresholds that check the most bots, and then review the most, within both limits. One is none if no bot fits |
| `compare(before, after, history)` | Counts for customers and bots, each signup that changes, and its reasons under both policies |

The reasons are the facts with the most points, and the earlier fact wins a tie. Signups with equal
scores are never split to fill the last places in review, so some capacity may be left over.

## Speed
To time ten million signups with five facts each, build with `stet build bench/main.stet -o tmp/bench`,
and run `tmp/bench`. On an AMD EPYC with AVX-512:

| | One core | Four cores |
|-|-:|-:|
| Scores and top three, plain version | 500 ms | |
| Scores and top three, SIMD | 14 ms | 7 ms |
| Choosing thresholds, with scoring | 54 ms | 50 ms |
| Comparing two policies, with scoring | 48 ms | 35 ms |

Filling that batch takes 90 to 200 ms, and copying out every signup's reasons about 320 ms. A batch
takes 4 bytes for each fact of each signup, and its scores take 10 bytes a signup. Scoring time grows
with the number of rows in the card.

## What's proved
- An explanation's score is exactly the sum of its contributions, which are one for each fact, with
  the biggest first. An assessment's score is the sum of its reasons and its other points.
- When one signup is scored, a missing fact gets the `missing` row's points, and a number gets those
  of a range that holds it. In a batch, a missing fact is never stored as a number, nor a number as
  missing.
- A decision depends only on the score and the thresholds, and a higher score never gets a lighter
  check.
- Given the history's scores, chosen thresholds stay within both limits. A bot only escapes a check,
  or a review, if a threshold at its score would break a limit.
- Given both policies' scores, a comparison counts each signup once, under its own label and
  decisions, and lists the positions of exactly those whose decision changes.

## What's only tested
- SIMD gives the same scores and reasons as a plain version, so the batch scores that the last two
  proofs start from are only tested. The tests use random cards, the largest card, and ten million
  signups on the processor's real vector instructions.
- No pair of thresholds catches the same bots while bothering fewer customers. That's compared with
  trying every pair, on small histories.
- Reading a card's text, filling a batch, the details of each change, and the printed reports.

Some rules are checked at run time, and breaking one panics: a position outside a batch, a negative
capacity, a `verify_from` above `review_from`, or a `Card` built in code with a gap or too many rows.
