# Notes
These are the rules beyond those in SPEC.md and README.md, which explains the terms. The *heading*
is a reply's BAK and what comes before its first PO1. A price is *only converted* from another if a
piece costs the same, or if it's rounded as rule 2 allows.

## Rules that must always hold
1. No piece goes missing. In a report, and after any replies, a line's confirmed, delayed, rejected
   and unanswered quantities equal the amount ordered plus any reported excess, and its findings
   follow from its portions. Following one reply gives the same quantities, findings and portions
   as reading it.
2. A price change never hides behind a change of unit, and a change of unit alone is never called a
   price change. Nor is a price that was only converted to a pack of another size, and then rounded
   or cut off within 1%, after two or more places. For 100 or 1,000 pieces, those may be the places
   of one piece's price.
3. A reply whose envelope counts are wrong is refused whole.
4. "Accepted" means that I get just what I ordered: that part, that many, on time, at that price. So
   a line is never accepted if a PO1 that sends pieces promises late delivery while its ACKs promise
   only shipping, or if pieces are put off with only a date from before my order.
5. Nothing in an order's text can break out of its element and change what the supplier reads.
6. Pieces that the supplier has turned down, by a rejection for 0, one with no quantity or one of
   the order, never show as unanswered, unless a replacement has withdrawn that. A rejection for 0,
   or of the order, takes back older replies' answers, but never takes pieces from another answer
   in its own reply, and never makes an excess or adds to one.
7. A date that's only requested, on a PO1 or the heading, never overrides an ACK's promise, even
   one that still stands from an older reply.
8. Listing the replies in another order, or one of them twice, never changes a line's standing or
   history. Sending the newest reply again, with a later date, never changes its quantities.
9. Unless it's a replacement, a reply with no PO4 for a line never changes what the supplier's packs
   hold. Unless it's a replacement or rejects the order, a reply with no PO1 for a line never clears
   its rejection, delay, new price or substitute.
10. A line's first mark is at the first entry whose price isn't my order's, only converted. A later
    one is judged from the last mark's price, and not from the entry before. No mark shows a price
    that isn't in that line's history or my order.

## Other rules
### Orders
- An order needs at least one line, line numbers that differ, and a pack size for each unit but EA
  and PC (1) and DZ (12). Pack sizes that disagree are refused.
- Its text is printable ASCII, within X12's lengths. A quantity has at most 12 digits, a pack size
  6, and a price 9 before the point and 9 after it.
- It's written with `*`, `>` and `~`, and a segment on each line. A delimiter that's in its text
  gives way to `|`, `:` or `!`, and then to a control character.

### Replies
- A reply has to be from the order's supplier to its buyer, and marked as production and not test.
- Sets other than 855 have their envelopes checked, and are otherwise skipped.
- A reply is refused if it acknowledges the order twice, or has a line that wasn't ordered.
- It's refused if BAK rejects the order and an ACK doesn't, if IP comes with no price, if IQ has no
  quantity on it or its PO1, or if IS names no other part.
- A BAK or a DTM of more than 1,000 bytes refuses it, since each line that rests on one has a copy.
- A unit is two capital letters or digits. One of two digits, on any PO1 or ACK of the order,
  refuses the reply unless one of our pack sizes, of any part, is for that unit. A PO4 isn't enough.
- A unit may come with no quantity, and a price's basis with no price. A date or a part's number and
  its qualifier need each other.
- Control numbers are compared as numbers. CTT's hash total isn't checked.
- Spaces around elements and segments are ignored. Bytes that aren't UTF-8 are reported as U+FFFD.

### Quantities and parts
- The supplier's figures decide, and not its code. IA with a later date is delayed, and IP with the
  same price isn't repriced. A lower price is repriced too.
- A line may have several PO1s. Its portions are their answers, in the reply's order, leaving out
  those for 0.
- A lone ACK with no quantity answers for its PO1's quantity, or else for the ordered number of the
  ordered unit, even if those packs now hold another number of pieces. So does a BAK that accepts,
  where there's no ACK.
- A quantity may have up to 6 places, not counting zeros at its end, but has to come to whole
  pieces. A line's total may be at most 10^18 pieces.
- The supplier's PO4 outranks our pack size, except for EA, PC and DZ. A unit of unknown size
  refuses the reply if an answer is counted or priced by it, even a rejection for 0.
- An ACK's part outranks its PO1's. In one segment SR outranks VP, and two different numbers of the
  kind that counts refuse the reply. Other kinds, such as BP, are skipped if either is there.
- A substitute is counted in its own packs. If its ACK has the PO1's unit, the PO1's price is for
  one of those packs. Otherwise it's for a pack of the PO1's part.
- A line's supporting segments are its PO1s with all that follows each but CTT and AMT, and the
  heading's latest promised and requested DTMs, even if they're outranked. The BAK is one too if the
  line has no PO1, has a PO1 with no ACK, or has a portion that points at the BAK.

### Rejections
- A rejecting ACK with no quantity on it or its PO1 is for as many pieces as were ordered, whatever
  part or pack the PO1 gives.
- A rejecting ACK for 0, whether the 0 is its own or its PO1's, rejects all of the line's ordered
  pieces that no other answer covers, wherever those answers are. A BAK that rejects the order does
  the same for every line, whatever its PO1s count, though their quantities still have to be valid.
- Those pieces, if there are any, are one portion after the line's others. It points at the line's
  first rejecting ACK for 0, or else at the BAK.
- If all of a PO1's answers reject, whether its ACKs or else the BAK, they're counted in the ordered
  part's packs, whatever part the PO1 names. Beside any other ACK, even one for 0, a rejection is
  counted in the packs of the PO1's part.
- Rejected pieces have no price or part.

### Prices
- With no price in the reply, a piece costs what was ordered.
- A reply's price may have any number of places. It's first rounded to nine, with an exact half
  going down, and that figure is compared and reported. It has to be less than 1,000,000,000.
- If that figure is the ordered price converted to nine places, yet more than 1% from it, a price
  that had more places refuses the reply, to keep rule 2.
- Rule 2's allowance for 100 or 1,000 pieces goes by a price's basis or its pack. It doesn't apply
  if the ordered price is for one piece, or between packs of the same size.

### Dates
- An ACK's date outranks its PO1's, which outranks the heading's, and of several the latest counts.
  Promised and requested dates are each chosen that way, separately. With none, it's the order's due
  date.
- A PO1's promise of delivery is for its last shipment. So an ACK that promises only to ship takes
  its PO1's latest delivery date, if that's later. It doesn't if another ACK that sends pieces under
  that PO1 has a later promise, or no promise. ACKs that tie all take it. Otherwise a shipping date
  is taken as the delivery date.
- A requested date counts only if it's later than both the due date and any promised date that was
  chosen, and no promise stands nearer to the pieces. The ACK is nearest, then the PO1.
- Only for pieces that are put off, a promise earlier than the order's own date counts as no
  promise, wherever it stands.
- Pieces that are put off are delayed with no date, unless their ACK has a promised date or they
  inherit a late one. If the ACK's date is on time, and no requested date counts, they're confirmed.
- A delivery is split if two portions that will be sent differ in their dates, or only one has one.

### The sequence of an order's replies
- Each reply is first read alone, and then its date and time are. The first in the list that's
  refused refuses the call, even if it would have been passed over or withdrawn.
- Replies count from oldest to newest, by the date and time in the GS around the order's 855, and
  then by ISA's control number. Those three are a reply's stamp.
- The date is CCYYMMDD. The time is HHMM, and may go on with seconds, and then tenths or hundredths.
  Anything else is an invalid value at that GS, but only when an order is followed.
- Replies that tie count as one if their bytes match. Otherwise the one that's listed later is an
  invalid value at its ISA. Ties are only looked for once every reply has been read alone. A control
  number that isn't a number ties with any other of the same date and time.
- A duplicate is passed over if an older reply has the same BAK02, and the same elements between BAK
  and SE. Delimiters, padding and empty elements at a segment's end make no difference. Any other
  duplicate counts as an original does.
- Where a duplicate or its original has its component separator, the other may have the same byte,
  as text, or its own separator. Bytes that aren't UTF-8 are compared as U+FFFD, unless one of the
  listed replies declares them as its separator.

### What's carried from one reply to the next
- Pieces that are sent with no price keep the last price that older replies gave for sent pieces of
  that part on that line, even if those pieces are gone. If one reply gave several, it's the last in
  that reply. It's judged against the order's price.
- A reply with no PO4 for a line uses the last one that older replies gave on that line, for that
  part and unit, even if its PO1 answered for nothing. That's just for the quantities and prices
  that it writes. A reply with any PO4 for the line uses no older one.
- A PO4 is remembered for the part whose packs it counted. So it's for the ordered part if its PO1
  only rejects, even if that names a substitute.
- If an older PO4 leaves a quantity that isn't whole pieces, a line of more than 10^18 pieces or a
  price that's too small for nine places, the oldest such reply refuses the call, even if it's
  withdrawn later. That's only looked for after ties, and not in a duplicate that's passed over.
- A replacement withdraws all older answers, prices and PO4s, even rejections.

### Revising a line
- A reply revises the lines that it has a PO1 for, or all if it's a replacement or its BAK rejects.
  A BAK that accepts also revises lines with no portion. Each such line gets an entry in its
  history, even if it stands as before.
- On other lines, if that BAK's heading gives a late date, pieces that are expected sooner move to
  it. They keep their place, part and price, and point at that BAK. Pieces with no date stay, and
  those that point at an ACK with a promise of its own only move to a date that's promised, to keep
  rule 7. It's a revision just if some pieces move.
- If a revision answers for all the ordered pieces, its portions replace the line's.
- If it answers for fewer, but its PO1s give the same portions as the PO1s of the line's last
  revision did, it's a repeat, and they just take the place of those. They're compared in order, by
  pieces, outcome, part and date, but not price. It's no repeat if only the newer reply has an IQ
  for the line, or if the last revision only moved pieces to its heading's date. A rejection can
  then count twice.
- Otherwise the first of these applies, or the third if it has an IQ for the line or answers for
  none:
  1. If the line's confirmed, delayed, rejected or unanswered pieces are just as many as its own, it
     replaces them. If several are, only the outcome that all its own pieces have qualifies.
  2. If the line stood wholly in one portion, even one with an excess, its pieces come out of that,
     unless every piece would then be confirmed.
  3. Older rejections stay, oldest first, as far as the ordered number allows. The rest is
     unanswered.
- Portions that stay come first, in their order.

### Marking where a price moved
- An entry's price is that of its dearest portion that will be sent, whatever its part, by exactly
  what a piece costs. Of several that tie, it's the first. With no such portion, an entry has no
  price and no mark.
- A mark's old price is the last mark's new price, even across a replacement, or else the order's.
  It gives both prices as they stand there.
- Once a line has a mark, there's no other while both prices are one source price, only converted,
  even if their packs match. A source is the order's price, the last mark's new price, or the price
  of an entry since that mark. Nor is there if their packs differ, and our own rounding of a longer
  price to nine places can explain the gap. Any other gap is marked, even if the entry before costs
  the same.
- The small caller shows a mark as the first line under its entry's heading.
