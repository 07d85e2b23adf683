# poack

A library for Go that writes X12-style purchase orders (850), and reads suppliers' acknowledgments
(855) against them. It counts everything in pieces, so an order by the box can be confirmed by the
piece, and it shows the split deliveries, substitutions and price changes that other units would
hide. It keeps no state and does no input or output. Any number of goroutines may call it at once.

## Build it and try it

    stet release --lib go poack.stet -o dist/go
    cd hosts/go
    go run . write testdata/order.json 42
    go run . read testdata/order.json testdata/reply.edi

The first command writes the Go module `stet/poack`, which needs no cgo. hosts/go is a small caller,
and its go.mod shows how to depend on the module. Its report begins:

    line 1: delayed (split delivery)
      1000 ordered at 12.50 per 100
      600 confirmed: BOLT-M8 for 2027-02-01 at 0.125 per 1 (same)
      400 delayed: BOLT-M8 for 2027-03-01 at 0.125 per 1 (same)
        segment 5: "PO1|1|1000|EA|0.125||VP|BOLT-M8"
        segment 6: "ACK|IA|600|EA|067|20270201"
        segment 7: "ACK|IB|400|EA|067|20270301"

## Call it

| Function | Returns |
|-|-|
| `WriteOrder(order, packSizes, transmission)` | The text to send |
| `AcknowledgedOrders(reply)` | The numbers of the orders in a reply, so that you can fetch them |
| `ReadAcknowledgment(order, packSizes, reply)` | A `LineReport` for each of the order's lines |

A report has the line's `Quantities` in pieces, the `Portions` that the supplier answered for, and
the supporting `Segments`. Its `Findings` list each of rejected, substituted, repriced, delayed,
unanswered and excess that holds for any piece. Its `Status` is the first of those, or accepted.
Unanswered means that the reply says nothing about some pieces, and excess that it answers for more
than were ordered.

A rejection for 0, or of the whole order, rejects all of a line's ordered pieces that no other answer
covers. They're the line's last portion.

A price for a pack of another size is marked `rounded`, and isn't repriced, if it's the ordered price
converted and then rounded or cut off after two or more places, and that moves it by **at most 1%**.
So for 8.00 a dozen, 0.6667, 0.6666 and 0.66 a piece are all rounded. Beyond 1% the bill has really
moved: for 12.50 a hundred, 0.12 a piece is repriced. Between packs of the same size, any difference
is a price change.

An error is a `Refusal` if the reply is at fault, with a reason and the segment's position. It's an
`InvalidOrder` or `ErrInvalidArgument` if your own order is. `go doc -all stet/poack`, in hosts/go,
gives every field and its range. Replies have no size limit, so a service should cap them, or call
`SetMemoryLimit`. Writing and reading 100,000 lines took about 2 seconds and 750 MB.

## The dialect

[order.edi](hosts/go/testdata/order.edi) and [reply.edi](hosts/go/testdata/reply.edi) are samples.
The dialect is a subset of X12 4010's 850 and 855. A reply is one interchange, whose ISA declares its
delimiters. Each 855 in it may have these:

| Segment | Elements that are read |
|-|-|
| BAK | 01 is 00, 05, 06 or 07. 02 says what a line with no ACK is: unanswered (AC, AD, AK), accepted (AE, AT) or rejected (RD, RJ). 03 is the order's number. |
| CUR | 02 has to be the order's currency. |
| PO1 | 01 line number, 02 quantity, 03 unit, 04 price. 05 says that the price is for one unit (empty, UM), or for 1 (PE), 100 (HP) or 1,000 (TP) pieces. From 06, the part, after VP or SR. |
| PO4 | 01 is how many pieces the supplier puts in the PO1's unit. |
| ACK | 01 is accepted (IA, AC, AR, IC, IQ), repriced (IP), substituted (IS), put off (IB, DR) or rejected (IR, ID). 02 quantity, 03 unit, 04 and 05 a date as in DTM. From 07, the part. |
| DTM | 01 is promised (011, 017, 067, 068, 069) or requested (002), and 02 is CCYYMMDD. It applies to the nearest ACK, PO1 or BAK above it. |
| CTT | 01 has to be the number of PO1s. |
| AMT, MSG, N1 to N4, N9, PER, PID, REF, TD5 | None. |

Any other segment or code refuses the reply, since it might change what a line means.
[NOTES.md](NOTES.md) has the finer rules.

## What's proved, and what's tested

Proved, of every report that `ReadAcknowledgment` returns (src/rules.stet):
- There's one for each ordered line. Its confirmed, delayed, rejected and unanswered pieces equal
  those ordered plus the excess. The first three are the sums of its portions, and it never has both
  unanswered pieces and an excess.
- It has no unanswered pieces if the line has a rejection for 0, or the order is rejected.
- It's never repriced if each piece costs exactly what was ordered, whatever the units. It always is
  if some piece's cost moved by more than 1%. Between those, it's repriced just if some price isn't
  the ordered one converted to a pack of another size, and rounded or cut off as above.
- It's accepted only if just the ordered number of the ordered part is confirmed, on time and within
  1% of its price. It always is if that's so at the exact price.

Also proved:
- If any SE, GE or IEA has a wrong count, neither reading function returns a result.
- The step that rejects the rest of a line leaves the other answers as they are, and never makes an
  excess or adds to one. That no other step does, that the rest is counted as rejected, and which
  segment it points at, are only tested.
- When two prices are compared for packs of the same size, any difference is a price change. A
  conversion to another size that's right to four places never is, if that unit is worth at least
  half a cent.

Those proofs start from the segments, pieces, dates and prices that were read. Reading them from the
text, and looking up pack sizes, is only tested. So are the other findings and their order, split
deliveries, supporting segments, CTT's count, control numbers, and that a good reply isn't refused.
Writing is tested by reading it back, and each call checks that its delimiters aren't in the order's
text. The tests include made-up suppliers that mix their units and turn pieces down, and damaged
replies, but no real supplier's files. The ranges of arguments are checked on every call, and a panic
would come back to Go as an error.
