# Reviews

## 2027-01-08, at 28cc51d
No bug found.

### What I tried
All of it went through a program that imports the package by `stet add`.

- About 1,950 random pairs of cards, with 6 million signups, against a separate model in Python. That
  compared every way of reading reasons and explanations, both ways of choosing, fitting, the workload
  and rule changes, with their printed text. It had many ties, negative and extreme points, values and
  days out to the ends of an Int, histories of 0 to 40,000 signups, and cards of 65,536 rows or 32,768
  facts. 400 pairs ran on a release build, and 60 under valgrind, which has no AVX-512.
- Every Unicode character in a name, in a comment, between words and before a number, and some 30 odd
  or mistaken cards.
- Edits in code that break a card or its thresholds. Each one panicked, and none gave a wrong answer.
- Times, with up to 40 million signups, a million different days, equal scores throughout and the
  largest cards. No call took much over a second.

### For the owner to decide
These look deliberate, but could hurt a user.

1. **Choosing can turn off every check, with no warning.** Take a history in which 1,000 bots and one
   customer score 50, and 1,000 customers score 0. With `reviews: 5000, customers_checked: 0`, both
   thresholds are none, so every signup is accepted. A history with no bots is refused for having that
   same effect.
2. **One tie can leave the reviewers idle.** Fitting that history to 1,000 places, from thresholds of 30
   and 50, reviews nobody, since 1,001 signups share the top score. All of them verify.
3. **An assessment can hide facts that cancel out.** Facts of +40, +20, +20, +15 and -15 print as
   `review, score 80: a any (+40), b any (+20), c any (+20)`, with no "other facts". A reviewer can't tell
   that a fourth fact added points. The full explanation has all five.
4. **A full explanation names facts that took points away,** such as that -15, though the last ticket
   says to name only those that added some. This is the open question in NOTES.md.
5. **A `#` cuts a name short.** A card's `retries#24h` is the fact `retries`. If a signup has both,
   with 0 and 9, the card scores the 0 with no warning. If it has no `retries`, it's refused.
6. **A name can look right and not match.** A card may have `fast` with a Cyrillic a, or followed by a
   blank Braille cell (U+2800). Every signup is then refused for lacking a fact that it seems to have.
7. **Moving a range's end in code panics halfway.** Setting one band's `high` and then the next one's
   `low` stops at the first, even in a copy of the card's `facts`. Editing a copy of the fact's `bands`,
   and assigning that, works.

## 2027-01-08, a second review, at 73caa1a
No bug found. The code hasn't changed since the review above, so its seven gaps are still open.

### What I tried
All of it went through a program that imports the package by `stet add`.

- About 2,400 rule changes, with 45 million signups, against a separate plain model. Each left a card as
  it was, or moved, added, removed or edited a few of its facts. I compared scores, reasons, chosen
  thresholds, the changes and each day's reviews. 14 histories had 1.25 to 2.5 million signups. 100 ran on
  one core, and 300 on a `--min` or `--dev` build.
- Those histories had values whose spread shifts along the way, long runs of missing facts, and bots that
  come only at the end, or only inside or outside the part that choosing samples. They had refused pushes
  among good ones, were scored while still growing, and half were copied midway and grown from the copy.
- 16 tasks on one history, calls inside the caller's own parallel loop, calls in a canceled task, and 44
  runs that a time or memory limit stopped partway. Every answer then and afterward was the same.
- Thresholds, a comparison and a workload as constants, and adding to a copy of a constant history.
- Ten ways for a caller to forge or reach inside a history, a batch or its scores. None compiled.
- 25 cards with typing, pasting or joining slips, and README.md's card cut short at every byte. A cut
  just after a `missing` row's first digit, or later on that row, leaves a valid card and is accepted.
- Times with days that are timestamps or multiples of a power of two, a history of 5,000 facts, and large
  cards together with large histories.

I didn't run it as JavaScript, as Wasm or on ARM. The first two build.

### For the owner to decide
8. **A fact with very many ranges makes a batch slower than scoring singly.** Take one fact with 60,000
   ranges, such as blocks of IP addresses, and ten million signups. `compare` took 22 s on four cores and
   104 s on one. Calling `assess` on every signup under both policies took 5 s and 9 s. With 5,000 ranges
   the two ways are about level on four cores. The answers agree, and README.md says that time grows with
   the rows, but not that the batch can lose.
9. **A development build can count a fact twice.** Push 3,000 facts onto a card's `facts`, one at a time,
   with the last repeating `f0`. Under `stet run` or `--dev`, a signup then gets
   `verify, score 40: f0 1 or more (+20), f0 1 or more (+20)`. Stet logs that it will mostly skip a slow
   check. A plain build panics, as does a development one with 1,000 facts. README.md says that the names
   are checked at every edit, with no exception.
10. **Reasons and cards can't be written as JSON.** A caller's record that holds a `Contribution` or a
    `Policy` is refused by the compiler if it says `is Json`, and the caller can't add the line that the
    error asks for. So it has to copy them into its own types. Nor can a card be printed, so one that was
    tuned in code can't be handed back to the team as a table.
11. **A name that starts with a digit gets misleading advice.** `2fa_enabled` is refused, as NOTES.md says.
    But the message is "a row has to end with its points", or for the first fact, that a name "is one word
    on its own line", which it is. README.md only asks for a one-word name.
