# Notes

## Open questions
None.

## Rules that must always hold
1. A score is exactly the sum of the contributions that are listed with it.
2. A missing fact gets its own points, and is never read as zero or as any other number.
3. Equal scores get the same decision, and a higher score never gets a lighter check.
4. On the history, chosen thresholds never send more signups to review than the team can handle,
   or check more real customers than it allowed.
5. A signup gets the same score and the same reasons in a SIMD batch as it does by itself, however many
   ranges a fact has.
6. The report on a rule change counts every signup once, and names each one whose decision changes.
7. Swapping one kind of space for another never changes a card, or the line and mistake of its refusal.
8. No fact in a card that was read from text has an invisible character in its name.
9. On the history, thresholds chosen for each day never leave more days over, or check more customers,
   than was allowed.
10. A fitted batch never has more reviews than places, and the only decision that fitting changes is
    review to verify.
11. The workload counts every signup once, and each row agrees with assessing and fitting that day's
    signups by themselves.
12. No fact is given as a reason unless it added points.
13. A fact that added points is always in the full explanation, and is a reason unless three others come
    before it.
14. In a card that was read from text, each fact's name is the whole first word of its line.
15. A full explanation ends with the facts that took points away, so that it adds up. They're never reasons.

## Other rules
- A fact that the card uses, but the signup or the batch doesn't name, is refused and isn't taken as
  missing. Facts that the card doesn't use are ignored.
- A fact added points if its row has more than zero, whatever its other rows have, and even if the
  score is zero or less.
- A card with no facts, a fact that's named twice in a card or a batch, and a signup with the wrong
  number of values are refused.
- A word that can't be a name is only told so before the first fact, or after a fact that has all of its
  rows, and then even if a `#` follows it. Elsewhere it's refused as a row.
- A card's line, and its comment, ends at LF, CR LF, CR, a vertical tab, U+0085, U+2028 or U+2029.
- A card fails at its first mistake, reading down. On its own line, an invisible character comes before
  any other mistake that the line would bring to light, such as a row that the fact above it lacks.
  A `#` in a name comes after that lack, and before a repeated fact.
- A `Mistake` isn't a number or a CSV column. A program that needs one can use `mistake.name`.
- `Mistake.from_name("invisible")` is none, since that mistake needs its character.
- The limit on customers checked sets the verify threshold.
- Both limits in `Capacity` are counts for the whole history, and not for each day. In
  `DailyCapacity`, only the reviews are for each day.
- Thresholds aren't chosen from a history that has no bots or no customers.
- A chosen threshold is always some bot's score. A customer who's sent to review counts against both
  limits. A fitted review threshold may be anyone's score, since a batch has no labels.
- A surge day may be over by any amount.
- A history may mix signups with and without days. Only choosing for each day and the workload refuse
  that, after a fact that isn't named and, for choosing, a label that's absent.
- The workload doesn't need both labels. If no day has a review, the busiest is the earliest.
- The workload prints its counts with commas and its days without, since a day may be a date such as
  20270108.
