# Notes

## Open questions about the spec
- **Is a rounded conversion a price change?** A box of 12 at 10.00 has no exact price by the piece.
  We say that it isn't, if the supplier's price is the ordered one converted and rounded to two or
  more places, and that moves it by at most 1%. So 0.8333 and 0.83 are marked `rounded`, and aren't
  repriced. But 0.13 a piece, for a box of 100 at 12.50, costs 4% more and is repriced. The 1% is
  our choice.
- **What is a line that fits none of the five words?** One that the supplier left open, or confirmed
  too much of, would mislead as "accepted". We add the statuses `unanswered` and `excess`.
- **What is a line that fits several?** It lists them all. Its one `status` is the first of rejected,
  substituted, repriced, delayed, unanswered and excess that holds for any of its pieces.
- **Which dialect?** The spec gives none. Ours is a subset of X12 4010's 850 and 855.

## Rules that must always hold
1. No piece goes missing. For every line, the confirmed, delayed, rejected and unanswered quantities
   equal the amount ordered plus any reported excess.
2. A change of unit alone is never called a price change.
3. A price change never hides behind a change of unit.
4. A reply whose envelope counts are wrong is refused whole.
5. "Accepted" means that I get just what I ordered: that part, that many, on time, at that price.
6. Nothing in an order's text can break out of its element and change what the supplier reads.
