# scorecard
A Stet package that scores signups with a points table that the whole team can read. It answers
accept, verify or review, with reasons. It also chooses thresholds that fit your review capacity, in all
or on each day, and shows what a rule change would have done to real customers. It reads no files and
uses no network.

Add it to your program with `stet add PATH/TO/THIS/FOLDER risk/scorecard`. The first time, that takes
about two minutes, since Stet proves the package's guards again. For a tour on 100,000 made-up signups,
build the demo with `stet build demo/main.stet -o tmp/demo`, and run `tmp/demo`.

## Write a card
Save this as signups.card. Each fact has a one-word name, its ranges from the lowest up, and a row
for when it's missing.

```text
form_seconds
  2 or less    +40  # Nobody types this fast.
  3 to 9       +15
  10 or more     0
  missing      +20

recent_attempts
  0 or less     -5
  1              0
  2 or more    +30
  missing       +5
```

A range includes both of its ends, and `any` is the range of every number. A card with a gap, an
overlap or no `missing` row is refused, with the line and what to write. Facts are whole numbers, so
count in milliseconds if you need fractions of a second, and use 0 and 1 for no and yes. Points run
from -32,768 to 32,767, a range's ends are within 2,000,000,000 of zero, and a card has at most
65,536 rows. A fact's value can be any Int.

A fact's name is one word on its own line, and a card can't have it twice. It can't start with a digit
from 0 to 9, a `+` or a `-`, be `any` or `missing`, or hold a `#` or an invisible character. So
`2fa_enabled` is refused, and so is `retries#24h`. Put a space before a comment that follows a name.
Anywhere else, a `#` starts a comment with or without one.

You can paste a card from chat, email or a wiki. Every Unicode space (category Zs), such as a no-break
space, counts as an ordinary one. A comment may hold anything, but elsewhere an invisible character is
refused, as in `line 4: remove the invisible character U+200B`. That's a control character (category
Cc) or a Default_Ignorable_Code_Point, apart from tabs, form feeds, line endings and one byte order mark
at the very start. The `BadCard`'s mistake is then `:invisible(character)`.

Names may be in any script, and are compared byte for byte. So case matters, and letters that only look
alike, such as a Latin and a Cyrillic a, aren't caught. Joiners and variation selectors count as invisible,
even where a word or an emoji is usually written with one. Only a card's text is checked: names in a
signup, a batch, a history or a card that's built in code are taken as they're given.

## Use it
```stet
import risk/scorecard { Capacity, History, Policy, Thresholds }

const card_text: Str = embed "signups.card"

fn main() {
  card = scorecard.parse(card_text)
  current = Policy { card, thresholds: Thresholds { verify_from: 30, review_from: 60 } }

  // Assess one signup. Name every fact that the card uses, with none if it's missing.
  signup: scorecard.Signup = Map.of_pairs([("form_seconds", none), ("recent_attempts", some(4))])
  Console.print("{current.assess(signup)}")
  // verify, score 50: recent_attempts 2 or more (+30), form_seconds missing (+20)

  // Choose thresholds from past signups. Both limits are counts for the whole history.
  var history = History.new(["form_seconds", "recent_attempts"])
  history.push([45, 0], :customer)
  history.push([30, 3], :customer)
  history.push([none, 5], :bot)
  history.push([1, 9], :bot)
  capacity = Capacity { reviews: 1, customers_checked: 0 }
  proposed = Policy { card, thresholds: scorecard.choose_thresholds(card, history, capacity) }

  // Assess a whole batch with SIMD.
  assessments = proposed.assess_batch(history.signups)
  Console.print("{assessments.get(3)}")
  // review, score 70: form_seconds 2 or less (+40), recent_attempts 2 or more (+30)

  // See who the change would affect. Printing `impact` gives a table of counts.
  impact = scorecard.compare(current, proposed, history)
  for change in impact.changes {
    Console.print("{change.label.name} {change.at}: {change.before.name} to {change.after.name}")
  }
  // customer 1: verify to accept
}
```

| Call | What it gives |
|-|-|
| `policy.assess(signup)` | The `decision`, the `score`, up to three `reasons`, and `other_points` for the rest of the facts |
| `card.explain(signup)` | The `score`, the `contributions` that add up to it, with the biggest first, and the same `reasons()` |
| `Batch.new(names)`, `batch.push(values)` | Signups with no labels. `batch.explain(card, at)` explains one in full |
| `policy.assess_batch(batch)` | `get(at)` for an assessment. `decision(at)` and `each_reason(at, reason => …)` are much cheaper, as they copy nothing |
| `score_batch(card, batch)` | `totals`, `reasons(at)` and `each_reason`, with no thresholds |
| `choose_thresholds(card, history, capacity)` | Thresholds that check the most bots, and then review the most, within both limits. One is none if no bot fits |
| `compare(before, after, history)` | Counts for customers and bots, each signup that changes, and its reasons under both policies |

A fact is only a reason if it added points to that signup's score, and a missing fact goes by its points
as any other does. The reasons are the three such facts with the most points, and the earlier fact wins a
tie. So a signup may have two reasons, one or none, however they're read. An assessment with nothing to
list ends at its score, as in `accept, score 0`.

A full explanation names every fact that added points, and none whose points are zero. What's listed
always adds up to the score, so it ends with any facts that took points away. Those are never reasons,
and an assessment counts them among its other facts, as in `accept, score -5: other facts (-5)`.

Signups with equal scores are never split to fill the last places in review, so some capacity may be left
over.

## Work by the day
`Capacity` counts reviews over the whole history, so a short attack can take most of them. If your
reviewers work by the day, add each signup with its day. A day is any Int, and days may come in any order,
with gaps. Choose thresholds for the ordinary days, and fit them to each surge when it comes.

```stet
import random { Rng }
import risk/scorecard { Batch, DailyCapacity, History, Label, Policy }

const card_text: Str = embed "signups.card"

fn made_up(edit rng: Rng, label: Label) -> [Int?; 2] {
  (most_seconds, most_attempts) = if label == :bot { (20, 4) } else { (600, 1) }
  [
    if rng.chance(0.05) { none } else { rng.between(2, most_seconds) },
    rng.between(0, most_attempts),
  ]
}

fn main() {
  card = scorecard.parse(card_text)

  // Each day has 1,000 customers and 50 bots, apart from an attack on days 12 and 13.
  var month = History.new(["form_seconds", "recent_attempts"]), rng = random.new(1)
  for day in 1..=30 {
    bots = if day is 12 | 13 { 1000 } else { 50 }
    for _ in 0..1000 { month.push_on(day, made_up(edit rng, :customer), :customer) }
    for _ in 0..bots { month.push_on(day, made_up(edit rng, :bot), :bot) }
  }

  // Choose thresholds for ordinary days, by letting two days be over.
  capacity = DailyCapacity { reviews_a_day: 50, surge_days: 2, customers_checked: 300 }
  usual = Policy { card, thresholds: scorecard.choose_daily_thresholds(card, month, capacity) }
  Console.print("{scorecard.report_workload(usual, month, 50)}")
  // day  signups  customers checked  reviews  over by  once fitted
  //   1    1,050                  0       35        0           35
  // …
  //  12    2,000                  1      630      580           36
  //  13    2,000                  0      610      560           32
  // …
  //  30    1,050                  2       32        0           32
  //
  // days over: 2
  // busiest day: 12

  // When the next surge comes, fit it to the day's 50 places.
  var surge = Batch.new(["form_seconds", "recent_attempts"])
  for _ in 0..1200 { surge.push(made_up(edit rng, :bot)) }
  fitted = Policy { card, thresholds: scorecard.fit_thresholds(usual, surge, 50) }
  for policy in [usual, fitted] {
    assessments = policy.assess_batch(surge)
    decisions = List.filled_by(surge.size, at => assessments.decision(at))
    reviews = decisions.count(it => it == :review)
    Console.print("{reviews} to review, {decisions.count(it => it == :verify)} to verify")
  }
  // 765 to review, 0 to verify
  // 36 to review, 729 to verify
}
```

| Call | What it gives |
|-|-|
| `history.push_on(day, values, label)` | A signup with its day. One that's added by `push` has none |
| `choose_daily_thresholds(card, history, capacity)` | The verify threshold that `choose_thresholds` gives. The review threshold is the lowest bot's score, from there up, that leaves at most `surge_days` days over. It's none if no bot's does, or if there's no verify threshold |
| `fit_thresholds(policy, batch, places)` | The policy's own thresholds, if the batch's reviews fit. Otherwise the review threshold rises to the lowest score in the batch at which they do, or to none |
| `report_workload(policy, history, reviews_a_day)` | `rows`, `days_over()` and `busiest_day()`. There's a row for each day that has a signup, earliest first, with its `day`, `signups`, `customers_checked`, `reviews`, `over_by` and `fitted_reviews` |

A day is over if it has more reviews than the daily limit, by any amount. `customers_checked` in
`DailyCapacity` is still a count for the whole history. The busiest day has the most reviews before
fitting, and the earliest wins a tie. An empty history has none.

Whoever loses a review by fitting has to verify. So if the policy has no verify threshold, its old review
threshold becomes that. Fitting never splits equal scores either: if more signups share the top score than
there are places, all of them verify and nobody is reviewed.

Choosing for each day and the workload fail with `UndatedSignup { at }` if a signup has no day. `at` is the
first one's position, counted from 0. Every other call ignores days.

## Speed
`stet build bench/trial.stet -o tmp/trial && tmp/trial` times a trial of 20 rule changes on ten million
signups with 20 facts each. These times are from four shared Xeon cores with AVX-512, where a run can
be a third quicker or slower.

| | Time |
|-|-:|
| Filling the history, a signup at a time | 540 ms |
| Choosing thresholds, each time | 13 ms |
| Comparing two policies, each time | 32 ms |
| Reading both assessments of 16,000 changed customers | 7 ms |
| Assessing the whole batch | 21 ms |
| Reading all of its assessments by `get` | 530 ms |
| Or all of its decisions and reasons by `each_reason` | 135 ms |
| Assessing a million signups one at a time | 350 ms |

The trial peaks at 430 MB. A batch stores each fact in as many bits as the spread of its values needs
among 512 signups in a row, such as 10 for values below 1,000, and at most 32. Its scores take 7 bytes a
signup, or 10 if the card has over 256 rows. A comparison has two sets, and counts both cards' rows.

A single signup is quickest if its facts are in the card's order. Choosing thresholds takes about 200 ms
if the card has more than some 150,000 possible scores. bench/simd_check.stet compares SIMD with a plain
version, which takes about 30 times as long on one core.
`each_reason` takes 3 to 6 ns more a signup if the number of reasons varies at random, since the processor
can't then predict how often to call the closure.

bench/days.stet times ten million such signups over 365 days.

| | Days in order | Days shuffled |
|-|-:|-:|
| Filling the history, a signup at a time | 600 ms | 600 ms |
| Choosing thresholds for each day | 150 ms | 190 ms |
| Reporting the workload | 110 ms | 140 ms |
| Fitting all ten million as one batch | 28 ms | 28 ms |

A day takes 8 bytes a signup, and a history with no days stores none. If all ten million have different
days, choosing takes 1.6 s and the workload 3 s, and the run peaks at 1.6 GB.

A fact's time in a batch grows in step with its ranges up to about a hundred, and only slowly after that.
So however many it has, a large batch is quicker than assessing its signups singly, even on one core, and
comparing takes less than twice as long. bench/ranges.stet times a million signups on a card whose one
fact has 60,000 ranges.

| | One core | Four cores |
|-|-:|-:|
| Assessing them one at a time, on one core | 250 ms | |
| Assessing the batch | 38 ms | 21 ms |
| Comparing two policies | 115 ms | 55 ms |
| Choosing thresholds | 15 ms | 6 ms |
| Choosing thresholds for each day | 36 ms | 23 ms |
| Fitting | 15 ms | 8 ms |
| Reporting the workload | 22 ms | 17 ms |

Each call first prepares the card's rows, which for so many takes up to 6 ms, or 20 ms in a comparison.
So assess a few signups singly.

## What's proved
These rules hold for every card, signup and history. Limits on reviews and checks are only proved for the
history or batch that you pass in, so later signups may go over them.

- **Names.** No fact in a card that `parse` accepts has an invisible character in its name, as "Write a
  card" defines those. A few others, such as a blank Braille cell, also look empty and are accepted.
  Each name is the whole first word of a line in the text. Splitting it into lines and words is only tested.
- **Rows.** A missing fact gets the `missing` row, and a number gets a range that holds it.
- **Scores.** A score is exactly the sum of the rows that the signup matches, one for each fact.
  `explain` lists those whose points aren't zero, with the most points first, and the earlier fact wins a
  tie. No fact counts twice, since a card's names are checked whenever it's built or edited. But a
  development build may skip that for a large card's edits, as "What's checked at run time" explains.
- **Reasons.** No fact is a reason unless it added points. One that did is always in the full explanation,
  and is a reason unless three others come before it. An assessment has the same reasons as the
  explanation, and its other points are the sum of the rest of its rows.
- **Batches.** A signup that's pushed keeps its values, with missing facts still missing, and earlier
  signups don't change. A number more than 2,000,000,000 from zero may be stored as a nearer one that
  matches the same rows. A history keeps each signup's day, up to the first that has none.
- **SIMD.** A signup gets the same assessment in a batch as it does by itself. `each_reason` and `get`
  give the same reasons, in the same order.
- **Decisions.** A decision depends only on the score and the thresholds, and a higher score never gets
  a lighter check.
- **Thresholds.** Chosen thresholds stay within both limits. Each is the lowest bot's score that does, or
  none if no bot's does. If both are none, every signup is accepted. No other thresholds within the limits
  give any bot a heavier check, and any that are easier on a customer are also easier on some bot.
- **Thresholds for each day.** They never leave more days over, or check more customers, than was allowed.
  The verify threshold is the one that `choose_thresholds` gives. The review threshold is the lowest bot's
  score from there up that fits, or none if no bot's does.
- **Fitting.** A fitted batch never has more reviews than places, and the only decision that changes is
  review to verify. The thresholds are the policy's own if its reviews fit. Otherwise the review threshold
  is the lowest score in the batch that fits, or none if no score does.
- **The workload.** Every signup is counted once, in its own day's row, and the earliest day comes first.
  Each row agrees with assessing and fitting that day's signups by themselves. Days over are counted just
  as `choose_daily_thresholds` counts them, and the busiest day is the earliest with the most reviews.
- **Comparisons.** The assessments before and after are what each policy gives by itself. Every signup is
  counted once, under its own label and decisions. The changes are exactly the signups whose decision
  differs, in order. `count_before` and `count_after` are the numbers of signups that get each decision.
- **Refusals.** A call that scores is refused in just three cases: the signup or batch doesn't name one of
  the card's facts, it chooses thresholds from a history with no bots or no customers, or it needs days
  and a signup has none.
- **Panics.** No index, conversion or sum in the package's own code can panic, apart from those that
  are listed as checked at run time.

That a card has the rows that its text gives is only tested. The proofs are about calls that return, so
they don't cover time or memory. They assume that Stet's compiler and library are right, and that work on
several cores gives the same result as on one.

core/ranking.stet defines a score and its reasons, core/capacities.stet defines the best thresholds, and
proved.stet has the rules that compare several calls.

## What's only tested
- Reading a card's text gives the rows that were written, or the right line and mistake, whichever
  kinds of space it has. That includes which invisible character is reported, and that names with
  any other character are accepted.
- The printed assessments, reports and messages, and which fact, label or position a refusal names.
  So is which refusal comes first, if several apply.
- A development build checks a large card or fact that's made whole, however many were made before.
- A failure in `each_reason`'s closure reaches its caller.
- The built code matches a plain version on ten million signups, on the processor's real vector
  instructions and cores.
- A large batch is no slower than assessing singly, for facts of 4 to 65,535 ranges. That's timed on one
  core, with AVX2 and with AVX-512.

## What's checked at run time
A caller's mistake panics: a position outside a batch, a capacity, daily limit or number of places
that's negative or above `Size.largest()`, a `verify_from` above `review_from`, or a `Card` built in
code that has a gap, an overlap, points or a range's end beyond the limits, too many rows, no facts or a
repeated fact.

A plain build or a release checks a card, and a fact, again at each edit. A development build, as made by
`stet run` or `--dev`, logs a note and mostly skips those checks once they've become slow, and so may
`stet test`. Pushing facts onto a card one at a time gets there at about 1,500, and a repeated fact can
then score twice. Assigning to a card's `facts` or a fact's `bands` counts as an edit too.

So to build or change a large card, gather its facts in a list of your own, and then make it whole with
`Card { facts }`. Likewise, to move the end of a range, edit a copy of the fact's `bands` and then write
`Fact { ..fact, bands }`. Those are checked in a development build too, as is any card that `parse` reads.

`stet add` reports five other ways to panic. Four are counts of signups or chunks, which would have to
pass 2^56. The fifth needs a batch with over 130 million facts for each signup. A caller can say
`must only panic explicitly`, but Stet refuses even `assess` under `must not panic`.
