# Notes

## Open questions
None.

## Rules that must always hold
1. A score is exactly the sum of the contributions that are listed with it.
2. A missing fact gets its own points, and is never read as zero or as any other number.
3. No fact is a reason unless it added points. One that did is always in the full explanation, and is a
   reason unless three others come before it. The explanation ends with the facts that took points away.
4. Equal scores get the same decision, and a higher score never gets a lighter check.
5. A signup gets the same score and the same reasons in a SIMD batch as it does by itself, however many
   ranges a fact has.
6. On the history, chosen thresholds never check more real customers than the team allowed. Nor do they
   send more signups to review than it allowed or, if they're chosen for each day, leave more days over.
7. A fitted batch never has more reviews than places, and the only decision that fitting changes is
   review to verify.
8. The workload counts every signup once, and each row agrees with assessing and fitting that day's
   signups by themselves.
9. The report on a rule change counts every signup once, and names each one whose decision changes.
10. In a card that was read from text, each fact's name is the whole first word of its line, and has no
    invisible character.
11. Swapping one kind of space for another never changes a card, or the line and mistake of its refusal.

## Other rules
- A signup or a batch may have facts that the card doesn't use, and they're ignored.
- A fact added points if its row has more than zero, whatever its other rows have, and even if the
  score is zero or less.
- A card's text with no facts, a batch that names a fact twice, and a signup with the wrong number of
  values are refused.
- A card's line, and its comment, ends at LF, CR LF, CR, a vertical tab, U+0085, U+2028 or U+2029.
- A card fails at its first mistake, reading down. On its own line, an invisible character comes before
  any other mistake that the line would bring to light, such as a row that the fact above it lacks.
  A `#` in a name comes after that lack, and before a repeated fact.
- A word that can't be a name is only told so before the first fact, or after a fact that has all of its
  rows, and then even if a `#` follows it. Elsewhere it's refused as a row.
- A `Mistake` isn't a number or a CSV column, so a program that needs one can use `mistake.name`.
  `Mistake.from_name("invisible")` is none, since that mistake needs its character.
- The limit on customers checked sets the verify threshold, and a customer who's sent to review counts
  against both limits.
- If several refusals apply, a fact that isn't named comes first, then an absent label, and then a signup
  with no day.
- The workload prints its counts with commas and its days without, since a day may be a date such as
  20270108.
