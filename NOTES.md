# Notes

## Open questions about the spec
- What should a long price be, if it's too small for nine places? For 0.00000014 a hundred,
  0.0000000014 a piece is exact, but its nine places are 29% lower. Rule 2 forbids calling that
  repriced, so today it refuses the reply. It could be compared and reported with all of its places.
  That would also show a real change of less than half a billionth, which rounding now hides, even
  behind a change of unit. Both only matter for a unit that costs less than 0.0000001.

## Rules that must always hold
1. No piece goes missing. For every line, the confirmed, delayed, rejected and unanswered quantities
   equal the amount ordered plus any reported excess.
2. A change of unit alone is never called a price change. Nor is a price that was only converted to
   a pack of another size, and then rounded or cut off within 1%, however many places it has.
3. A price change never hides behind a change of unit.
4. A reply whose envelope counts are wrong is refused whole.
5. "Accepted" means that I get just what I ordered: that part, that many, on time, at that price.
6. Nothing in an order's text can break out of its element and change what the supplier reads.
7. Pieces that the supplier has turned down, by a rejection for 0, one with no quantity or one of
   the order, never show as unanswered.
8. A rejection for 0, or of the order, never takes pieces from another answer, and never makes an
   excess or adds to one.
9. A date that's only requested, on a PO1 or the heading, never overrides an ACK's promise.
10. A line is never accepted if a PO1 that sends pieces promises late delivery while its ACKs
    promise only shipping, or if pieces are put off with only a date from before my order.

## Other rules
### Orders
- An order needs at least one line, line numbers that differ, and a pack size for each unit but EA
  and PC (1) and DZ (12). Pack sizes that disagree are refused.
- Its text is printable ASCII, within X12's lengths. A quantity has at most 12 digits, a pack size
  6, and a price 9 before the point and 9 after it.
- It's written with `*`, `>` and `~`, and a segment on each line. A delimiter that's in its text
  gives way to `|`, `:` or `!`, and then to a control character.

### Replies
- A reply has to be from the order's supplier to its buyer, and marked as production and not test.
- Sets other than 855 have their envelopes checked, and are otherwise skipped.
- It's refused if it acknowledges the order twice, or has a line that wasn't ordered.
- It's refused if BAK rejects the order and an ACK doesn't, if IP comes with no price, if IQ has no
  quantity on it or its PO1, or if IS names no other part.
- A unit is two capital letters or digits. One of two digits, on any PO1 or ACK of the order,
  refuses the reply unless one of our pack sizes, of any part, is for that unit. A PO4 isn't enough.
- A unit may come with no quantity, and a price's basis with no price. A date or a part's number and
  its qualifier need each other.
- Each reply is read on its own. A later one isn't merged with an earlier one.
- Control numbers are compared as numbers. CTT's hash total isn't checked.
- Spaces around elements and segments are ignored. Bytes that aren't UTF-8 are reported as U+FFFD.

### Lines
- The supplier's figures decide, and not its code. IA with a later date is delayed, and IP with the
  same price isn't repriced. A lower price is repriced too.
- A line may have several PO1s, and their answers add up.
- A lone ACK with no quantity answers for its PO1's quantity, or else for the ordered number of the
  ordered unit, even if those packs now hold another number of pieces. So does a BAK that accepts,
  where there's no ACK. But a rejecting ACK with no quantity on it or its PO1 is for as many pieces
  as were ordered, whatever part or pack the PO1 gives.
- A rejection that has a quantity, even 0, still needs a unit of known size.
- If all of a PO1's answers reject, whether its ACKs or else the BAK, they're counted in the ordered
  part's packs, whatever part the PO1 names. A PO4 still outranks our pack size. Beside any other
  ACK, even one for 0, a rejection is counted in the packs of the PO1's part.
- A rejecting ACK for 0, whether the 0 is its own or its PO1's, rejects all of the line's ordered
  pieces that no other answer covers, wherever those answers are. A BAK that rejects the order does
  the same for every line, whatever its PO1s count, though their quantities still have to be valid.
- Those pieces, if there are any, are one portion after the line's others. It points at the line's
  first rejecting ACK for 0, or else at the BAK, and that segment is among the supporting ones.
- Any other ACK answers for just its quantity, so one for 0 answers for nothing.
- A quantity may have up to 6 places, not counting zeros at its end, but has to come to whole
  pieces. A line's total may be at most 10^18 pieces.
- A reply's price may have any number of places. It's first rounded to nine, with an exact half
  going down, and that figure is compared and reported. It has to be less than 1,000,000,000.
- If that figure is the ordered price converted to nine places, yet more than 1% from it, a price
  that had more places refuses the reply, to keep rule 2.
- The supplier's PO4 outranks our pack size, except for EA, PC and DZ. A unit of unknown size
  refuses the reply, if an answer is counted or priced by it.
- An ACK's part outranks its PO1's. In one segment SR outranks VP, and two different numbers of the
  kind that counts refuse the reply. Other kinds, such as BP, are skipped if either is there.
- A substitute is counted in its own packs. If its ACK has the PO1's unit, the PO1's price is for
  one of those packs. Otherwise it's for a pack of the PO1's part.
- With no price in the reply, a piece costs what was ordered. Rejected pieces have no price or part.
- An ACK's date outranks its PO1's, which outranks the heading's, and of several the latest counts.
  Promised and requested dates are each chosen that way, separately. With none, it's the order's due
  date.
- A PO1's promise of delivery (017, 067, 069) is for its last shipment. So an ACK that promises only
  to ship (011, 068) takes its PO1's latest delivery date, if that's later. It doesn't if another
  ACK that sends pieces under that PO1 has a later promise, or no promise. ACKs that tie all take
  it. Otherwise a shipping date is taken as the delivery date.
- A requested date (002) counts only if it's later than both the due date and any promised date
  that was chosen, and no promise stands nearer to the pieces. The ACK is nearest, then the PO1.
- For pieces that are put off, a promise earlier than the order's own date counts as no promise,
  wherever it stands. Other pieces keep such a date.
- Pieces that are put off are delayed with no date, unless their ACK has a promised date or they
  inherit a late one. If the ACK's date is on time, and no requested date counts, they're confirmed.
- A line's supporting segments are its PO1s with all that follows each but CTT and AMT, and the
  heading's latest promised and requested DTMs, even if they're outranked. The BAK is one too if the
  line has no PO1, has a PO1 with no ACK, or has a portion that points at the BAK.
