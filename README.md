# poack

This is a library for Go that writes purchase orders, and reads suppliers' replies against them. A
buyer may order bolts by the box and have them confirmed by the piece, and that can hide a split
delivery, a substitute or a new price. So the library counts everything in pieces, and says what
became of each line of the order. Your service sends the messages and stores the orders. The library
keeps no state and does no input or output, so any number of goroutines may call it at once.

## The messages

Orders and replies are written in a small part of X12, a standard for business messages. A message
is a list of *segments*, such as `ACK*IA*600*EA~`. Each begins with its name, and goes on with
values that are called *elements*. Around them are *envelopes*, which are segments that say who sent
the message and when, and count what's inside. A reply has three main kinds of segment:

- A **BAK** comes first, and names the order. It may accept or reject the whole of it.
- A **PO1** names one line of the order, and may give a quantity, a unit and a price.
- An **ACK** answers for some of the pieces of the PO1 above it. The one above accepts (IA) 600
  single pieces (EA).

## Read a reply

This program reads a reply to an order for 10 boxes of 100 bolts, at 12.50 a box. The supplier
quotes 0.125 a piece, accepts 600 pieces, and puts off the other 400 until March.

```go
package main

import (
	"fmt"
	"log"

	"stet/poack"
)

const reply = `ISA*00**00**ZZ*ACME*ZZ*PARTSCO*270108*1015*U*00401*7*0*P*>~
GS*PR*ACME*PARTSCO*20270108*1015*7*X*004010~ST*855*1~
BAK*00*AC*PO-1001~
PO1*1*1000*EA*0.125~
ACK*IA*600*EA~
ACK*IB*400*EA*067*20270301~
SE*6*1~GE*1*7~IEA*1*7~`

func main() {
	price, err := poack.ParseMoney("12.50")
	if err != nil {
		log.Fatal(err)
	}
	order := poack.Order{
		Number: "PO-1001", Buyer: "PARTSCO", Supplier: "ACME", Currency: "USD",
		Date: poack.TimeDate{Year: 2027, Month: 1, Day: 7},
		Lines: []poack.OrderLine{{
			Number: 1, Part: "BOLT-M8", Quantity: 10, Unit: "BX", Price: price,
			Due: poack.TimeDate{Year: 2027, Month: 2, Day: 1},
		}},
	}
	packSizes := []poack.PackSize{{Part: "BOLT-M8", Unit: "BX", Pieces: 100}}

	reports, err := poack.ReadAcknowledgment(order, packSizes, []byte(reply))
	if err != nil {
		log.Fatal(err)
	}
	for _, report := range reports {
		fmt.Printf("line %d is %s\n", report.Number, report.Status)
		for _, portion := range report.Portions {
			fmt.Printf("  %d pieces are %s\n", portion.Pieces, portion.Outcome)
		}
	}
}
```

It's in hosts/go/example. To run it, build the Go module `stet/poack`, which needs no cgo. Your own
module can depend on that as hosts/go/go.mod does.

```sh
stet release --lib go poack.stet -o dist/go
cd hosts/go
go run ./example
```

The price is the same in another unit, so the program reports only the delay:

```text
line 1 is delayed
  600 pieces are confirmed
  400 pieces are delayed
```

You get a report for each line of the order. A *portion* is some pieces that the supplier answered
for together, with their part, date and price. The report also has the line's `Quantities` in
pieces, and the `Segments` that it rests on. Its `Findings` list whichever of these hold for any
piece, in this order: rejected, substituted, repriced, delayed, unanswered, and excess, which means
more than you ordered. Its `Status` is the first finding, or accepted if there's none.

A price for a pack of another size isn't a change if it's your price, converted and then rounded or
cut off after two to nine places, and that moves it by at most 1%. So 0.67 a piece is `rounded` from
8.00 a dozen, but 0.12 a piece is lower than 12.50 a hundred. Between packs of the same size, any
difference is a change.

If the reply is at fault, it's refused whole. The error is a `Refusal`, with a reason and the
position of the segment. If your own order is at fault, the error is an `InvalidOrder` or
`ErrInvalidArgument`.

## The other functions

- `WriteOrder(order, packSizes, transmission)` returns the text of an order, for you to send.
- `AcknowledgedOrders(reply)` returns the numbers of the orders in a reply, so you can fetch them.
- `FollowOrder(order, packSizes, replies)` follows an order through all of its replies, which you
  may list in any order. For each line, it returns the `Standing`, which is like a report, and a
  `History` with an entry for each reply that revised the line. An entry's `PriceMove` *marks* a
  rise or a fall in the price of the line's dearest pieces. If a reply is at fault, the error is a
  `RefusedReply`, with its `Place` in your list, counting from 1.

In hosts/go, `go doc -all stet/poack` gives every field and its range. That folder is also a small
caller, which you can try on its samples:

```sh
go run . write testdata/order.json 42
go run . read testdata/order.json testdata/reply.edi
go run . follow testdata/order.json testdata/update.edi testdata/reply.edi
```

## The dialect

Orders are X12 4010's message 850, and replies are its 855. A reply is one *interchange*, which is
the outermost envelope. Its first segment, ISA, declares the delimiters, and it may hold an 855 for
each of several orders. An 855 may have these segments, whose elements are numbered from 01:

| Segment | Elements that are read |
|-|-|
| BAK | 01 is an original (00), a replacement (05), a confirmation (06) or a duplicate (07). 02 says what a line with no ACK is: unanswered (AC, AD, AK), accepted (AE, AT) or rejected (RD, RJ). 03 is the order's number. |
| CUR | 02 has to be the order's currency. |
| PO1 | 01 line number, 02 quantity, 03 unit, 04 price. 05 says that the price is for one unit (empty, UM), or for 1 (PE), 100 (HP) or 1,000 (TP) pieces. From 06, the part, after VP or SR. |
| PO4 | 01 is how many pieces the supplier puts in the PO1's unit. |
| ACK | 01 is accepted (IA, AC, AR, IC), accepted in a new quantity (IQ), repriced (IP), substituted (IS), put off (IB, DR) or rejected (IR, ID). 02 quantity, 03 unit, 04 and 05 a date as in DTM. From 07, the part. |
| DTM | 01 is a promise to ship (011, 068) or to deliver (017, 067, 069), or a requested date (002), and 02 is CCYYMMDD. It applies to the nearest ACK, PO1 or BAK above it. |
| CTT | 01 has to be the number of PO1s. |
| AMT, MSG, N1 to N4, N9, PER, PID, REF, TD5 | None. |

Any other segment or code refuses the reply, since it might change what a line means.
[NOTES.md](NOTES.md) has the finer rules.

## Limits

A reply can mean more than the library sees in it.
- A change in what isn't read, such as a MSG or another kind of part number, leaves a line accepted.
- A PO4 or a price doesn't reach another PO1 in its own reply.
- Two ACKs about the same pieces count twice, and an ACK that echoes your part hides its PO1's
  substitute.
- A rejection goes by its line number, whatever part it names.
- An old reply to the same order number counts. The supplier's clock is trusted, and has no zone.
- Time in transit isn't known, so a shipping date is usually taken as the delivery date.

`FollowOrder` also has to guess, by the rules in NOTES.md.
- A reply doesn't say which older pieces it's about. After 6 boxes are confirmed and 4 delayed, an
  answer for 4 replaces the delayed ones, even if the supplier meant 4 of the 6. A supplier that
  rejects 2 boxes, and then 2 more in the same words, has rejected 2.
- A missing price or pack size is carried over from an older reply, but a missing date or part means
  what it does in a reply that's read alone. So `PO1*1~ACK*IA~` confirms your part for your due
  date, even after a substitute or a delay.
- A move in a cheaper portion isn't marked, and losing the dearest pieces shows as a fall.
- A reply doesn't say whether its price is rounded, so a small move may be marked falsely, late or
  not at all. Going from a new price of 1.17 a piece to 14.00 a dozen is marked as a fall.

Take care with these in Go.
- A price that's left out of an order is 0.
- `==` can be false for two `Stamp`s of one reply, since the control number in each is a pointer.
- A refusal's message has the supplier's text as it came, so escape it before you print or log it.

Large inputs take time and memory.
- Replies have no size limit, so a service should cap them, or call `SetMemoryLimit`. Reading
  100,000 lines took about 2 seconds and 750 MB. Following them through one full reply and 200 short
  ones took about 8 seconds and 1.3 GB.
- Reading every order of one interchange takes time that grows with the square of their number.
- Each entry of a history has its own copy of the line's portions. Following 50,000 replies usually
  takes 1 or 2 seconds, but it can take a minute if they give one line that many unmarked prices,
  and 6 seconds if they're duplicates that differ only in their separators.

## What's proved, and what's only tested

The library is written in Stet, whose compiler proves claims for every input. The proofs about a
reply start from the quantities, units, dates and prices that were read from its segments, with each
price rounded to nine places. Reading those from the text is only tested.

These are proved of every report from `ReadAcknowledgment` (src/rules.stet):
- No piece goes missing. A line's confirmed, delayed, rejected and unanswered pieces equal those
  ordered plus the excess, and its findings and status follow from its portions.
- The portions are the supplier's answers, with the pieces, part, date and price that the rules in
  NOTES.md give them.
- A line is never repriced for a change of unit alone. It always is if a piece's cost moved by more
  than 1%.
- A line is accepted only if just the ordered number of the ordered part is confirmed, on time and
  within 1% of its price. It always is if that's so at the exact price.
- No piece is left unanswered if the supplier rejects the order, or rejects the line with a quantity
  of 0 or with none.

These are proved of every result from `FollowOrder` (src/history_rules.stet, src/move_rules.stet):
- A line's pieces add up, and its findings follow from its portions, both now and in each entry of
  its history. **That those portions are what the replies said is only tested.**
- A mark shows only prices from that history or your order. It's a rise only if a piece costs more,
  and a fall only if it costs less.
- The first mark comes just when the dearest pieces' price is no longer yours, converted or rounded
  as above. After that, any move of more than 2.1% from the last mark is marked, unless rounding to
  nine places could explain it.

Some single steps in following a line are proved too, but that they're put together rightly is only
tested. For example, a reply with no PO1 for a line can't clear a rejection or a delay, unless it
rejects the order or is marked as replacing the older replies.

These are also proved:
- If an envelope's count is wrong, no function that reads that reply returns a result.
- Nothing in an order's text can end an element or add a segment. The text that's written has the
  order's own parties, number and currency, and each line's number, quantity, unit and part
  (src/wire.stet).
- Once its segments are read, `ReadAcknowledgment` refuses a reply to a valid order only for another
  currency, a line that wasn't ordered, or a unit, an answer or a total that NOTES.md rules out.

These are only tested:
- A reply is split into the right segments, a good one is read, and a bad one gets the right reason.
- A report lists the right supporting segments.
- Replies are put in sequence, duplicates are passed over, and the right older pieces, prices and
  pack sizes are replaced or carried over.
- An order is written with the right prices, pack sizes, dates and envelopes.

The tests use made-up suppliers and slow models, every code in the dialect, and damaged replies, but
no real supplier's files. The ranges of arguments are checked on every call, and a panic would come
back to Go as an error. To check it all, run `stet prove --thorough`, and then
`stet test --thorough --scripts`.
