# scorecard
This Stet package helps an app slow down automated signups without annoying everyone else. Your team
writes a card, which is a table of points for facts such as the seconds spent on the form. The package
scores each signup and answers accept, verify or review, with its reasons. From your past signups, it also
chooses thresholds that fit your reviewers' capacity, and shows what a rule change would have done to real
customers. It reads no files and uses no network.

## Start here
Make a program and add the package to it. The first `stet add` takes two to three minutes on four idle
cores, and longer on a busy machine, since Stet proves the package's guards again.

```sh
stet new signups tool empty
cd signups
stet add PATH/TO/THIS/FOLDER risk/scorecard
```

Save this card as src/signups.card. Each fact has a one-word name, its ranges from the lowest up, and a row
for when it's missing. More points mean that a signup looks more automated.

```text
form_seconds
  2 or less    +40  # Nobody types this fast.
  3 to 9       +15
  10 or more     0
  missing      +20

recent_attempts
  0 or less     -5
  1              0
  2 or more    +30
  missing       +5
```

Save this program as src/main.stet.

```stet
import risk/scorecard { Capacity, History, Policy, Thresholds }

const card_text: Str = embed "signups.card"

fn main() {
  card = scorecard.parse(card_text)
  current = Policy { card, thresholds: Thresholds { verify_from: 30, review_from: 60 } }

  // Assess one signup. Name every fact that the card uses, with none if it's missing.
  signup: scorecard.Signup = Map.of_pairs([("form_seconds", none), ("recent_attempts", some(4))])
  Console.print("{current.assess(signup)}")

  // Choose thresholds from past signups. Both limits are counts for the whole history.
  var history = History.new(["form_seconds", "recent_attempts"])
  history.push([45, 0], :customer)
  history.push([30, 3], :customer)
  history.push([none, 5], :bot)
  history.push([1, 9], :bot)
  capacity = Capacity { reviews: 1, customers_checked: 0 }
  proposed = Policy { card, thresholds: scorecard.choose_thresholds(card, history, capacity) }

  // Assess a whole batch with SIMD.
  assessments = proposed.assess_batch(history.signups)
  Console.print("{assessments.get(3)}")

  // See who the change would affect. Printing `impact` gives a table of counts.
  impact = scorecard.compare(current, proposed, history)
  for change in impact.changes {
    Console.print("{change.label.name} {change.at}: {change.before.name} to {change.after.name}")
  }
}
```

Then `stet run` prints these lines.

```text
verify, score 50: recent_attempts 2 or more (+30), form_seconds missing (+20)
review, score 70: form_seconds 2 or less (+40), recent_attempts 2 or more (+30)
customer 1: verify to accept
```

For a tour on 100,000 made-up signups, run `stet build demo/main.stet -o tmp/demo && tmp/demo` in this folder.

## The main calls
| Call | What it gives |
|-|-|
| `policy.assess(signup)` | The `decision`, the `score`, up to three `reasons`, and `other_points` for the rest of the facts |
| `card.explain(signup)` | The `score`, all the `contributions` that add up to it, and the `reasons()` |
| `Batch.new(names)`, `batch.push(values)` | Signups with no labels. `batch.explain(card, at)` explains one in full |
| `policy.assess_batch(batch)` | `get(at)` for an assessment. `decision(at)` and `each_reason(at, reason => …)` are much cheaper, as they copy nothing |
| `score_batch(card, batch)` | `totals`, `reasons(at)` and `each_reason`, with no thresholds |
| `choose_thresholds(card, history, capacity)` | Thresholds that check the most bots, and then review the most, within both limits |
| `compare(before, after, history)` | Counts for customers and bots, each signup that changes, and its reasons under both policies |

The reasons are the three facts that added the most points, so a signup may have two, one or none. A fact
that took points away is never a reason, and is printed among the rest, as in
`accept, score -5: other facts (-5)`. An assessment with nothing to list ends at its score.

A batch is for many signups, and scores ten million with 20 facts each in about 20 ms on four cores. Assess
a few signups singly. [bench/README.md](bench/README.md) has the other times and sizes.

## Work by the day
A short attack can take most of a whole history's reviews. If your reviewers work by the day, add each
signup with its day, which may be any Int, in any order. Choose thresholds for the ordinary days, and fit
them to each surge when it comes. This program uses the same card.

```stet
import risk/scorecard { Batch, DailyCapacity, History, Policy }

const card_text: Str = embed "signups.card"

fn main() {
  card = scorecard.parse(card_text)

  // Each day has a customer and two bots, and day 2 also has an attack.
  var history = History.new(["form_seconds", "recent_attempts"])
  for day in 1..=3 {
    history.push_on(day, [45, 0], :customer)
    history.push_on(day, [5, 1], :bot)
    history.push_on(day, [1, 9], :bot)
  }

  for _ in 0..20 { history.push_on(2, [5, 9], :bot) }

  // One day may be over two reviews. The limit on customers is still for the whole history.
  capacity = DailyCapacity { reviews_a_day: 2, surge_days: 1, customers_checked: 0 }
  usual = Policy { card, thresholds: scorecard.choose_daily_thresholds(card, history, capacity) }
  Console.print("{scorecard.report_workload(usual, history, 2)}")

  // When the next surge comes, fit it to the day's two places.
  var surge = Batch.new(["form_seconds", "recent_attempts"])
  for seconds in [1, 5, 5, 5] { surge.push([seconds, 9]) }
  fitted = Policy { card, thresholds: scorecard.fit_thresholds(usual, surge, 2) }
  assessments = fitted.assess_batch(surge)
  Console.print(List.filled_by(surge.size, at => assessments.decision(at).name).join(", "))
}
```

```text
day  signups  customers checked  reviews  over by  once fitted
  1        3                  0        2        0            2
  2       23                  0       22       20            1
  3        3                  0        2        0            2

days over: 1
busiest day: 2
review, verify, verify, verify
```

A day is over if it has more reviews than the daily limit, by any amount. The workload has `days_over()`,
`busiest_day()` and `rows`. There's a row for each day that has a signup, with its `day`, `signups`,
`customers_checked`, `reviews`, `over_by` and `fitted_reviews`.

A signup that's added by `push` has no day. Choosing for each day and the workload then fail with
`UndatedSignup { at }`, where `at` is the first such position, counted from 0. Every other call ignores days.

## Limits
- Thresholds only fit the history or batch that you pass in, so later signups may go over your capacity.
- Equal scores are never split, so some capacity may be left over. If more signups share the top score than
  there are places, fitting reviews nobody. If no bot's score fits your limits, both thresholds are none,
  and every signup is accepted.
- An assessment doesn't mention other facts that cancel out, such as +15 and -15 after its three reasons.
  The full explanation has them.
- A card can't be printed, so keep its text. A policy or a reason can't be written as JSON, so copy what you
  need into your own types.

## Writing a card
A range includes both of its ends, and `any` is the range of every number. A card with a gap, an overlap
or no `missing` row is refused, with the line and what to write. A fact's value can be any Int, so count in
milliseconds if you need fractions of a second, and use 0 and 1 for no and yes. Points run from -32,768 to
32,767, a range's ends are within 2,000,000,000 of zero, and a card has at most 65,536 rows.

A fact's name is one word on its own line, and a card can't have it twice. It can't start with a digit from
0 to 9, a `+` or a `-`, be `any` or `missing`, or hold a `#`. So `2fa_enabled` and `retries#24h` are refused.
A `#` starts a comment anywhere else, but put a space between a name and its comment. Names may be in any
script and are compared byte for byte, so case matters, and letters that only look alike aren't caught.

You can paste a card from chat, email or a wiki, since every Unicode space (category Zs) counts as an
ordinary one. Outside a comment, an invisible character is refused with the mistake `:invisible(character)`.
That's a control character (category Cc) or a Default_Ignorable_Code_Point, such as a joiner or a variation
selector, apart from tabs, form feeds, line endings and one byte order mark at the very start. A few others,
such as a blank Braille cell, look empty but are accepted.

These rules on spelling only apply to a card's text. Names in a signup, a batch, a history or a card that's
built in code are taken as they're given.

## What's proved
These rules hold for every card, signup and history.

- **Names.** In a card that `parse` accepts, each name is the whole first word of a line, and has no
  invisible character.
- **Scores.** A score is exactly the sum of the rows that the signup matches, one for each fact. A missing
  fact gets the `missing` row, and a number gets a range that holds it. `explain` lists the rows whose points
  aren't zero, with the most points first, and the earlier fact wins a tie.
- **Reasons.** The reasons are the first three rows of that list that added points. An assessment has the
  same reasons, and its other points are the sum of the rest of its rows.
- **Decisions.** A decision depends only on the score and the thresholds, and a higher score never gets
  a lighter check.
- **Batches.** A signup that's pushed keeps its values, and earlier signups don't change. A number more than
  2,000,000,000 from zero may be stored as a nearer one that matches the same rows. A history keeps each
  signup's day, up to the first that has none.
- **SIMD.** A signup gets the same assessment in a batch as it does by itself. `each_reason` and `get`
  give the same reasons, in the same order.
- **Thresholds.** Chosen thresholds stay within both limits. Each is the lowest bot's score that does, or
  none if no bot's does. No other thresholds within the limits give any bot a heavier check, and any that
  are easier on a customer are also easier on some bot.
- **Thresholds for each day.** They never leave more days over, or check more customers, than was allowed.
  The verify threshold is the one that `choose_thresholds` gives. The review threshold is the lowest bot's
  score from there up that fits, or none if there's no such score or no verify threshold.
- **Fitting.** A fitted batch never has more reviews than places, and the only decision that changes is
  review to verify. The thresholds are the policy's own if its reviews fit. Otherwise the review threshold
  is the lowest score in the batch that fits, or none if no score does, and a policy with no verify threshold
  verifies from its old review threshold.
- **The workload.** Every signup is counted once, in its own day's row, and the earliest day comes first.
  Each row agrees with assessing and fitting that day's signups by themselves. Days over are counted just
  as `choose_daily_thresholds` counts them. The busiest day is the earliest with the most reviews before
  fitting, and an empty history has none.
- **Comparisons.** The assessments before and after are what each policy gives by itself. Every signup is
  counted once, under its own label and decisions, and `count_before` and `count_after` are the numbers of
  signups that get each decision. The changes are exactly the signups whose decision differs, in order.
- **Refusals.** A call that scores is refused in just three cases: the signup or batch doesn't name one of
  the card's facts, it chooses thresholds from a history with no bots or no customers, or it needs days
  and a signup has none.
- **Panics.** No index, conversion or sum in the package's own code can panic, apart from those that
  are listed below as checked at run time.

The proofs are about calls that return, so they don't cover time or memory. They assume that Stet's compiler
and library are right, and that work on several cores gives the same result as on one.

## What's only tested
- A card's text is split into the right lines and words. It gives the rows that were written, or else the
  right line and mistake, whichever kinds of space it has. Names with any other character are accepted.
- Assessments, reports and messages are printed as shown. A refusal names the right fact, label or position,
  and the right one comes first if several apply.
- A failure in `each_reason`'s closure reaches its caller.
- This page's two programs print what's shown.
- The built code matches a plain version on ten million signups, on real vector instructions and cores.
- A large batch is no slower than assessing singly, for facts of 4 to 65,535 ranges. That's timed on one
  core, with AVX2 and with AVX-512. Nothing has been run on ARM, or as JavaScript or Wasm.
- A development build checks a large card or fact that's made whole, as the next section advises.

## What's checked at run time
A caller's mistake panics. That's a position outside a batch, a capacity, daily limit or number of places
that's negative or above `Size.largest()`, or a `verify_from` above `review_from`. It's also a `Card` built in
code that has a gap, an overlap, points or a range's end beyond the limits, too many rows, no facts or a
repeated fact.

A card is checked again at each edit, which includes assigning to its `facts` or to a fact's `bands`. But a
development build (`stet run`, `--dev` and perhaps `stet test`) logs a note and mostly skips those checks once
they're slow, as after pushing about 1,500 facts one at a time. A repeated fact can then score twice. So
gather a large card's facts in your own list, and make it whole with `Card { facts }`, which is always checked.
Likewise, to move the end of a range, edit a copy of the `bands` and write `Fact { ..fact, bands }`.

`stet add` reports five other ways to panic. Four are counts of signups or chunks, which would have to
pass 2^56. The fifth needs a batch with over 130 million facts for each signup. A caller can say
`must only panic explicitly`, but Stet refuses even `assess` under `must not panic`.
