# poack

A library for Go that writes X12-style purchase orders (850), and reads suppliers' acknowledgments
(855) against them. It counts everything in pieces, so an order by the box can be confirmed by the
piece, and it shows the split deliveries, substitutions and price changes that other units would
hide. It can read one reply, or follow an order through all of its replies. It keeps no state and
does no input or output. Any number of goroutines may call it at once.

## Build it and try it

    stet release --lib go poack.stet -o dist/go
    cd hosts/go
    go run . write testdata/order.json 42
    go run . read testdata/order.json testdata/reply.edi
    go run . follow testdata/order.json testdata/update.edi testdata/reply.edi

The first command writes the Go module `stet/poack`, which needs no cgo. hosts/go is a small caller,
and its go.mod shows how to depend on the module. Its report on one reply begins:

    line 1: delayed (split delivery)
      1000 ordered at 12.50 per 100
      600 confirmed: BOLT-M8 for 2027-02-01 at 0.125 per 1 (same)
      400 delayed: BOLT-M8 for 2027-03-01 at 0.125 per 1 (same)
        segment 5: "PO1|1|1000|EA|0.125||VP|BOLT-M8"
        segment 6: "ACK|IA|600|EA|067|20270201"
        segment 7: "ACK|IB|400|EA|067|20270301"

## Call it

| Function | Returns |
|-|-|
| `WriteOrder(order, packSizes, transmission)` | The text to send |
| `AcknowledgedOrders(reply)` | The numbers of the orders in a reply, so that you can fetch them |
| `ReadAcknowledgment(order, packSizes, reply)` | A `LineReport` for each of the order's lines |
| `FollowOrder(order, packSizes, replies)` | A `FollowedLine` for each, with where it stands and its history |

A report has the line's `Quantities` in pieces, the `Portions` that the supplier answered for, and
the supporting `Segments`. Its `Findings` list each of rejected, substituted, repriced, delayed,
unanswered and excess that holds for any piece. Its `Status` is the first of those, or accepted.
Unanswered means that the reply says nothing about some pieces, and excess that it answers for more
than were ordered.

A rejection for 0, or of the whole order, rejects all of a line's ordered pieces that no other
answer covers. They're the line's last portion. A rejection with no quantity is for all that were
ordered.

A price for a pack of another size is marked `rounded`, and isn't repriced, if it's the ordered
price converted and then rounded or cut off after two to nine places, and that moves it by **at most
1%**. So for 8.00 a dozen, 0.6667, 0.6666 and 0.66 a piece are all rounded. Beyond 1% the bill has
really moved: for 12.50 a hundred, 0.12 a piece is repriced. A price for 100 or 1,000 pieces is also
rounded if the same price for one piece would be, as 667 per thousand is for that dozen. Between
packs of the same size, any difference is a price change. A reply's price may have any number of
places. It's first rounded to nine, with an exact half going down, and that figure is compared and
reported.

An error is a `Refusal` if the reply is at fault, with a reason and the segment's position. It's an
`InvalidOrder` or `ErrInvalidArgument` if your own order is. `go doc -all stet/poack`, in hosts/go,
gives every field and its range. Replies have no size limit, so a service should cap them, or call
`SetMemoryLimit`. Writing and reading 100,000 lines took about 2 seconds and 750 MB.

## Follow an order

`FollowOrder` takes any number of replies, listed in any order. They count from oldest to newest, by
the date and time in their 855's GS and then by ISA's control number. Those three are a reply's
`Stamp`. A reply that's listed twice counts once, a duplicate (07) of an older one is passed over,
and a replacement (05) withdraws all older answers, prices and PO4s. Any other reply changes only
the lines that it speaks of, by the rules in [NOTES.md](NOTES.md). Sending the newest reply again
changes no quantity.

A line's `Standing` has a report's status, findings, quantities and portions, and each portion comes
with its reply's stamp. Its `History` has an entry for each reply that revised it, oldest first,
with the stamp, that reply's supporting segments, and the line as it then stood.

An entry's `PriceMove` marks a rise or a fall, with the `OldPrice` and the `NewPrice` as they stand
in their entries or your order. It's nil if the price didn't move. An entry's price is that of its
dearest portion that will be sent, by what a piece costs, and it's compared with the last mark's new
price, or else with your order's. There's no mark if both are one source price, converted to some
pack and perhaps rounded as in a report. A source is your order's price, that mark's new price, or
the price of an entry since that mark. So a line's first mark is at the first entry whose price
isn't yours, only converted. The small caller shows a mark under its entry's heading, as in
`price rose from 12.50 per 100 to 14.00 per 100`.

If a reply is at fault, the error is a `RefusedReply`, with its `Place` in your list, counting from
1, and its `Refusal`. Besides what's refused alone, that's a reply whose GS has an unreadable date
or time, or one that ties with another and isn't the same bytes. So is one that can't be read in the
packs of an older PO4, such as for a quarter of a box of 50.

Following 100,000 lines through one full reply and 200 short ones took about 8 seconds and 1.3 GB.
Each entry has its own copy of the line's portions, so a history's size is their number times the
number of revisions. An entry may be compared with each different price since its line's last mark,
and a duplicate with each older reply that differs from it only in its component separators. With
50,000 replies that were made for it, the first took 50 seconds and the second 6, against the usual
1 or 2.

## The dialect

[order.edi](hosts/go/testdata/order.edi) and [reply.edi](hosts/go/testdata/reply.edi) are samples.
The dialect is a subset of X12 4010's 850 and 855. A reply is one interchange, whose ISA declares
its delimiters. Each 855 in it may have these:

| Segment | Elements that are read |
|-|-|
| BAK | 01 is 00, 05, 06 or 07. 02 says what a line with no ACK is: unanswered (AC, AD, AK), accepted (AE, AT) or rejected (RD, RJ). 03 is the order's number. |
| CUR | 02 has to be the order's currency. |
| PO1 | 01 line number, 02 quantity, 03 unit, 04 price. 05 says that the price is for one unit (empty, UM), or for 1 (PE), 100 (HP) or 1,000 (TP) pieces. From 06, the part, after VP or SR. |
| PO4 | 01 is how many pieces the supplier puts in the PO1's unit. |
| ACK | 01 is accepted (IA, AC, AR, IC), accepted in a new quantity (IQ), repriced (IP), substituted (IS), put off (IB, DR) or rejected (IR, ID). 02 quantity, 03 unit, 04 and 05 a date as in DTM. From 07, the part. |
| DTM | 01 is a promise to ship (011, 068) or to deliver (017, 067, 069), or a requested date (002), and 02 is CCYYMMDD. It applies to the nearest ACK, PO1 or BAK above it. |
| CTT | 01 has to be the number of PO1s. |
| AMT, MSG, N1 to N4, N9, PER, PID, REF, TD5 | None. |

Any other segment or code refuses the reply, since it might change what a line means. So does a BAK
or a DTM of more than 1,000 bytes, since each line that rests on one has its own copy.
[NOTES.md](NOTES.md) has the finer rules.

## Limits

A reply can't settle everything. These examples are for 10 boxes of 100, due on February 1.
- **Whose box a substitute's price is for.** If its ACK has its PO1's unit, the price is for one of
  the substitute's packs, since that's what would be billed. Otherwise it's for a pack of the PO1's
  part. So if the substitute has 50 in a box, `PO1*1*10*BX*12.5` is repriced by an IS for `10*BX`,
  but not by one for `500*EA`.
- **An acceptance with no quantity anywhere** is for the ordered number of the ordered unit, even if
  those packs now hold another number of pieces. `PO1*1**BX~PO4*80~ACK*IA~` confirms 800.
- **Time in transit isn't known.** An ACK that promises only to ship takes its PO1's later delivery
  date, if it's that PO1's last shipment. Any other shipping date is taken as the delivery date, so
  pieces that ship on February 1 are on time. A late delivery date in the heading doesn't change
  that, and one on the PO1 doesn't outrank an ACK's own promise of delivery.
- **A dummy date is only noticed** if the pieces are put off and it's earlier than the order's date.
  A backorder for the order's own day is accepted, and so is `ACK*IA***067*19000101`, since goods
  can ship before their order is written. 99991231 is reported as a real, late date.
- **A number that slips into a unit's place** refuses the reply, unless one of your pack sizes is
  for a unit of that name. If you list a unit called 15, for any part, `PO1*1*10*15~ACK*IA*10*BX~`
  is accepted at the ordered price.
- **A unit that costs less than 0.0000001** may be more than 1% from its nine places. If that
  would make a conversion look like a price change, the reply is refused.

Nor does a reply say which older pieces it's about, so `FollowOrder` has to guess.
- **The same portions again are a repeat,** even at another price, and take the place of those that
  the PO1s of the line's last revision gave. So a supplier that rejects 2 boxes, and then 2 more in
  the same words, has rejected 2. It's no repeat if the portions come in another order, if only the
  newer reply has an IQ, or if the line was revised between them, even by a heading's date. Then
  the guesses below apply, and a rejection can count twice.
- **The same number means the same pieces.** After 6 boxes are confirmed and 4 delayed, an answer
  for 4 replaces the delayed ones, even if the supplier meant 4 of the 6. If several kinds of pieces
  are that many, it replaces the kind that it has itself, if that's one of them.
- **A smaller answer comes out of a line that's all one portion.** After 10 are confirmed, a
  backorder of 3 leaves 7 confirmed. But confirming 6 may be a cut, so it leaves 4 unanswered.
- **Otherwise only rejections stay,** oldest first and as far as the ordered number allows, and the
  rest is unanswered. So it is after any IQ for part of the line, or a PO1 that answers for nothing.
  After 5 are confirmed and 5 delayed, rejecting 5 leaves the others unanswered.
- **A missing price is the last one** that an older reply gave for sent pieces of that part on that
  line. A supplier that goes back to your price has to say so, or send a replacement.
- **A missing PO4 is the last one** that an older reply gave on that line, for that part and unit. A
  supplier that goes back to your pack has to say so, or send a replacement. It's only for the
  quantities and prices that a reply writes, so after boxes of 80, `PO1*1~ACK*IA~` confirms 1,000.
  A reply with any PO4 for the line uses no older one. Each reply still has to be readable alone, so
  you need a pack size of your own for a unit that comes with no PO4.
- **A missing date or part isn't carried over.** It means what it does in a lone reply, so
  `PO1*1~ACK*IA~` confirms the ordered part for February 1, even after a substitute or a delay.
- **A BAK that accepts doesn't take back bad news.** On a line that has portions and no PO1, it only
  moves pieces to a late date in its heading. Pieces with no date stay. So do those whose date is
  still an ACK's promise, if the heading's date is only requested.
- **The supplier's clock is trusted.** A GS has no time zone, and an older reply that's sent again
  with a new date counts as news, unless it's marked as a duplicate and its elements are the same.

For the same reason, a mark only follows a line's dearest pieces.
- **A move in a cheaper portion isn't marked.** While 3 boxes stand at 14.00, the other 7 can go
  from 12.50 to 13.00 with no mark.
- **Losing the dearest pieces shows as a fall.** If those 3 are rejected, the entry falls from 14.00
  to the price of the others, though no price was cut.

Nor does a reply say whether its price is rounded.
- **A new price is taken as exact.** If a supplier goes from your 10.00 a dozen to 1.17 a piece, and
  then to 14.00 a dozen, that's a rise and a small fall. In the other order it's just the rise.
- **A price since the last mark may pass for the real one.** After a rise to 14.00 a dozen, 1.1667 a
  piece and then 14.0004 a dozen have no mark, since both dozens could come from 1.1667. After a
  rise to 1.1667 a piece, 1.17 is another rise, unless 14.00 a dozen came between them.
- **A mark may come at an entry that costs what the one before did.** From your 8.00 a dozen, 0.67 a
  piece is taken as rounded, so the rise only shows once the supplier says 8.04 a dozen.

## What's proved, and what's tested

The proofs about replies start from the segments, and from the codes, quantities, units, dates and
prices that were read from them. Reading those is only tested. So a price here is the one with nine
places. It's *only converted* if a piece costs exactly the same, or if it's `rounded` as above.

Proved, of every report that `ReadAcknowledgment` returns (src/rules.stet):
- There's one for each ordered line. Its confirmed, delayed, rejected and unanswered pieces equal
  those ordered plus the excess. The first three are the sums of its portions, and it never has both
  unanswered pieces and an excess.
- Its portions are the line's own answers, in the reply's order, leaving out just those for 0. Each
  points at its answer's segment, and has the pieces, part, date and price that NOTES.md's rules
  give it (src/meaning.stet). That covers turning units into pieces, and finding a price's pack.
- If a PO1's price is for its ACK's unit, the pieces cost that price times the ACK's quantity.
- Pieces are never expected sooner than their ACK promises, and a date that's only requested, on the
  PO1 or the heading, never overrides that promise. A backorder's dummy date isn't a promise.
- No piece is unanswered if the line has a rejection for 0 or with no quantity, or if the order is
  rejected.
- A rejection for 0, or of the order, makes one last portion of the pieces that other answers leave.
  It points at the first such ACK, or else the BAK. It never changes how many pieces are confirmed
  or delayed, or the excess.
- It's repriced just if some price isn't your order's, only converted. So it never is for a change
  of unit alone, and always is if a piece's cost moved by more than 1%.
- Each portion's outcome and price change follow from its own date and price. Each other finding is
  listed just if it holds for some piece. The findings come once each in the order above, and the
  status is the first. It's split just if two portions that will be sent differ in their dates, or
  only one of them has a date.
- It's accepted only if just the ordered number of the ordered part is confirmed, on time and within
  1% of its price. It always is if that's so at the exact price.
- It's delayed, and never accepted, if an ACK puts pieces off without itself promising a date on or
  after the order's. So it is if a PO1 promises late delivery, and has ACKs that send pieces, none
  of which promises delivery.

Proved, of all that `FollowOrder` returns (src/history_rules.stet):
- There's a result for each ordered line. Now, and in each entry of its history, its pieces add up
  as a report's do, and its outcomes, price changes, findings, status and split follow from its
  portions. **That those portions are what the replies said is only tested.**

Proved, of the marks in each history that it returns (src/move_rules.stet):
- A mark's new price is that of its entry's dearest portion that will be sent, or the first if they
  tie. Its old one is the last mark's new price, or else your order's. So it never shows a price
  that isn't in the history or the order, and an entry that sends nothing has no mark.
- It's a rise only if a piece costs more, and a fall only if it costs less.
- The first mark is at the first entry whose price isn't your order's, only converted.
- There's no mark if both prices are only converted from your order's price, from the last mark's
  new price, or from the price of an entry since that mark.
- Any other gap is marked, unless it's in the ninth place: the packs differ, and half a billionth on
  each amount would close it. So any gap of more than 2.1% is, unless it's in the ninth place.

Proved, of single steps in following a line. That `FollowOrder` gives each step the right pieces,
and keeps its answer, is only tested.
- A reply with no PO1 for a line leaves each of its portions the same pieces, part and price, unless
  it's a replacement or rejects the order. Rejected and undated ones stay so, and none comes sooner.
- A reply with no PO4 for a line leaves the pack sizes that are kept for it as they were, unless
  it's a replacement. With those sizes, its answers have the pieces and prices that NOTES.md gives.
- A partial revision that repeats the last one's portions changes none of the line's quantities,
  unless only it has an IQ.
- Older pieces that stay beside a revision keep their part, date and price, and none stays if the
  revision answers for the whole line. Any excess is no more than the line or the revision had.
- A revision takes back no more rejected pieces than it answers for, counting only up to the number
  ordered.
- A heading's date that's only requested doesn't move pieces whose date is still an ACK's promise.
  Once a heading's own promise has moved them, a later request can.

Proved, of every text that `WriteOrder` returns (src/wire.stet):
- Split by the delimiters that its ISA declares, it has just the segments and elements that were put
  in it. So nothing in an order's text can end an element or add a segment.
- The buyer, supplier, order number and currency are each whole in their own elements. Its PO1s are
  just the order's lines, each with its own number, quantity, unit and part.

Also proved:
- If any SE, GE or IEA has a wrong count, no function that reads that reply returns a result.
- Once its segments are read, `ReadAcknowledgment` refuses a reply to a valid order just if it has
  another currency, a line that wasn't ordered, a unit of two digits that none of your pack sizes is
  for, an answer that has no meaning by NOTES.md's rules, or a line of more than 10^18 pieces. That
  `FollowOrder` refuses those too is only tested.
- A pack size of ours is the one that you listed for that part and unit, or 1 for EA and PC and 12
  for DZ. None is made up, and your list is refused just if sizes disagree.
- When a segment's part is read, every SR number in its pairs is that part. If it has no SR, every
  VP number is. Which element the pairs start at is only tested.
- When two prices are compared for packs of the same size, any difference is a price change. A
  conversion to another size that's right to four places never is, if that unit is worth at least
  half a cent.

These are only tested too:
- Rounding a longer price to nine places, and that this never makes a conversion a price change.
- Which dates are promises to ship or to deliver, and which is the latest of each kind.
- Splitting a reply, finding the order's 855, reading each element, and which PO1 or ACK a segment
  belongs to. So is that a good reply gets that far, and the reason that a refusal gives.
- Supporting segments, CTT's count, control numbers, and that an order's line numbers differ.
- The sequence of replies, with its ties and duplicates, and so that the order they're listed in
  makes no difference. So is which of several replies is the one refused.
- Which lines a reply revises, which older pieces it replaces, which price and PO4 are carried
  over, and what each entry of a history holds. So is that following one reply gives the report that
  reading does, and that sending the newest reply again changes no quantity.
- That a gap in the ninth place goes unmarked just if our rounding of a longer price can explain it.
- The prices, pack sizes, dates and envelopes that an order is written with, and that a valid order
  isn't refused.

The made-up suppliers in tests/ mix their units, turn pieces down, round and cut off prices at up to
28 places, put dates and remarks at every level, and send an order back as its own reply. A line's
supporting segments are tested to be just its own, and to be enough to give the same report. Others
misplace or leave out elements, which mustn't get a changed line accepted, and pad segments, which
mustn't swell other lines' reports. One answers an order again and again, and is checked against a
model that follows each box. One leaves out the PO4s that it has already sent, and one resends its
replies in other delimiters, and neither may make a difference. One keeps changing the pack that it
quotes for, which mustn't get a mark, and one lets its price drift, which must. Every code in the
dialect is tried, and so are damaged replies, but no real supplier's files.
The ranges of arguments are checked on every call, and a panic would come back to Go as an error.
