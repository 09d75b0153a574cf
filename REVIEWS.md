# Reviews

## 2027-01-08, at 28cc51d
No bug found.

### What I tried
All of it went through a program that imports the package by `stet add`.

- About 1,950 random pairs of cards, with 6 million signups, against a separate model in Python. That
  compared every way of reading reasons and explanations, both ways of choosing, fitting, the workload
  and rule changes, with their printed text. It had many ties, negative and extreme points, values and
  days out to the ends of an Int, histories of 0 to 40,000 signups, and cards of 65,536 rows or 32,768
  facts. 400 pairs ran on a release build, and 60 under valgrind, which has no AVX-512.
- Every Unicode character in a name, in a comment, between words and before a number, and some 30 odd
  or mistaken cards.
- Edits in code that break a card or its thresholds. Each one panicked, and none gave a wrong answer.
- Times, with up to 40 million signups, a million different days, equal scores throughout and the
  largest cards. No call took much over a second.

### For the owner to decide
These look deliberate, but could hurt a user.

1. **Choosing can turn off every check, with no warning.** Take a history in which 1,000 bots and one
   customer score 50, and 1,000 customers score 0. With `reviews: 5000, customers_checked: 0`, both
   thresholds are none, so every signup is accepted. A history with no bots is refused for having that
   same effect.
2. **One tie can leave the reviewers idle.** Fitting that history to 1,000 places, from thresholds of 30
   and 50, reviews nobody, since 1,001 signups share the top score. All of them verify.
3. **An assessment can hide facts that cancel out.** Facts of +40, +20, +20, +15 and -15 print as
   `review, score 80: a any (+40), b any (+20), c any (+20)`, with no "other facts". A reviewer can't tell
   that a fourth fact added points. The full explanation has all five.
4. **A full explanation names facts that took points away,** such as that -15, though the last ticket
   says to name only those that added some. This is the open question in NOTES.md.
5. **A `#` cuts a name short.** A card's `retries#24h` is the fact `retries`. If a signup has both,
   with 0 and 9, the card scores the 0 with no warning. If it has no `retries`, it's refused.
6. **A name can look right and not match.** A card may have `fast` with a Cyrillic a, or followed by a
   blank Braille cell (U+2800). Every signup is then refused for lacking a fact that it seems to have.
7. **Moving a range's end in code panics halfway.** Setting one band's `high` and then the next one's
   `low` stops at the first, even in a copy of the card's `facts`. Editing a copy of the fact's `bands`,
   and assigning that, works.
