# Reviews

## 2027-01-07, of commit 85b049a

I read the code and its claims, and tried the Go module through the small caller and a caller of my
own. I found one small bug, in the marks, and none in the quantities, the envelopes or the writer.

The examples are for line 1: 10 BX of BOLT at 12.50, with 100 in a box, ordered on 2027-01-07 and
due on February 1. Replies A, B, C and D are sent on successive days. Each BAK has the codes 00 and
AC unless it says otherwise, and the segments shown follow it, inside right envelopes.

### What I tried
- Odd numbers, dates, times, delimiters and line endings, wrong counts, a reply that's cut short or
  doubled, remarks that look like segments, and other orders and a 997 in the same interchange.
- About 45 histories by hand, with ties, duplicates, replacements and most of README.md's limits.
- 20,000 drawn histories from eight goroutines, under Go's race detector, each also shuffled and
  with a reply repeated, and 100,000 damaged replies. None panicked or depended on the listing.
- 1,500 histories made from a known price that's quoted again in other packs. 13 had a false mark,
  which is the bug below. No real move, of 10% each, was missed.
- Sizes. For 100,000 lines, reading took 3 s and 0.8 GB, and following three full replies 13 s and
  2.6 GB. 100,000 ACKs or PO1s on one line took 2 s, and 20,000 replies 1 s. The slowest was 5,000
  lines with 5,000 replies and 100,000 pack sizes, at 30 s.

### Bug: the way back from a rounded price can be marked as a move
**Input.** Follow the order through these. The supplier has one new price, 14.12 a box.

    A  PO1*1*1000*EA*0.1412~ACK*IP~
    B  PO1*1*10*BX*14.12~ACK*IP~
    C  PO1*1*1000*EA*0.14~ACK*IP~
    D  PO1*1*10*BX*14.12~ACK*IP~

**The right answer.** Only A has a mark. C is B converted and rounded within 1%, and D is B again.
README.md says that a price that was only converted and rounded isn't a move, "and nor is the way
back". So does the open question in NOTES.md, and by its rule 2 and SPEC.md, a change of unit alone
is never called a price change. The finer rule at the end of NOTES.md allows this mark, so it
disagrees with those.

**What it did.** B and C have no mark, but D has `price rose from 0.14 per 1 to 14.12 per 100`.
Given just B, C and D, it rightly doesn't mark D.

It can be a fall too. For an order of 10 DZ at 10.00, the prices 1.1667 EA, 14 DZ, 1.17 EA and 14 DZ
end with `price fell from 1.17 per 1 to 14.00 per 12`. The standings are right in both.

### For the owner to decide
I saw each of these. They follow the rules as written, but could hurt a buyer. The worst are first.

1. **A supplier's pack size is forgotten in its next reply,** and README.md doesn't say so. A is
   `PO1*1*20*BX*6.25~PO4*50~ACK*IA~`, which is accepted. B only delays it, with
   `PO1*1*20*BX*6.25~ACK*IB*20*BX*067*20270301~`. That gives 2,000 pieces, an excess of 1,000 and
   `price fell from 6.25 per 50 to 6.25 per 100`. It can hide bad news too. After
   `PO1*1*10*BX*12.5~PO4*80~ACK*IA~`, the same PO1 with a new date and no PO4 is accepted, with
   1,000 pieces. With no price either, the boxes count as 100 each, yet cost 12.50 per 80.
2. **A new price can vanish, and the line be accepted.** A is
   `PO1*1*3*BX*14~ACK*IB***067*20270301~PO1*1*7*BX*12.5~ACK*IA~`, and B is `PO1*1~ACK*IA*3*BX~`.
   The 3 boxes take A's last price, 12.50, and are marked as a fall, though no reply withdrew 14.00.
   A price is also lost if nothing was sent at it: `PO1*1*10*BX*14~` with no ACK, and then a bare
   AT, is accepted at 12.50.
3. **A new date clears a substitute.** `PO1*1~ACK*IS*20*BX****SR*ZN~` and then
   `PO1*1~ACK*DR***067*20270125~` is accepted, as BOLT. And an AT that only echoes the order's PO1
   and requested date clears a rejection, or a backorder that an ACK promised for April.
4. **A guess can clear a rejection or a delay.** After 6 boxes are confirmed and 4 rejected, a
   backorder of 4 leaves none rejected. After 6 are confirmed and 4 delayed, confirming 4 makes the
   line accepted. Nothing in the result says that it was a guess.
5. **A late date in a heading can go unreported.** `DTM*067*20270301~PO1*1~ACK*IA***068*20270201~`
   is accepted. An accepted line also stays so after an AC with only `DTM*067*20270301~`.
6. **A PO1's substitute is hidden if its ACK echoes our part.**
   `PO1*1*10*BX*12.5**VP*BOLT*SR*ZN~ACK*IA*10*BX****VP*BOLT~` is accepted.
7. **A reply to an older order with the same number counts.** One whose BAK04 and GS are dated 2025
   is accepted for this order. Neither date is compared with the order's.
8. **Rounding to fewer than two places is a price change.** For 10.00 a dozen, 0.833 a piece is
   accepted, but the same price as `83.3*HP` or `833*TP` is repriced. README.md says two to nine
   places, and rule 2 in NOTES.md says "however many places it has".
9. **The marks can miss a real move, or show one that isn't.** From 10.00 a dozen, 10.05 DZ, 0.83 EA
   and 10.00 DZ show a rise and never a fall. 14 DZ, 15 DZ, 1.17 EA and 14 DZ end with a second
   fall. While 3 boxes stand at 14.00, the other 7 go from 12.50 to 13.00 with no mark.
10. **A requested date can move pieces that an ACK once promised.** An ACK promises January 25, an
    AT's heading promises February 10, and a second AT's only requests March 1. They move to March
    1. Without the first AT they'd stay.
11. **A resent reply can refuse the whole call,** if it has its original's date, time and control
    number, and differs only by the code 07 or by a last line break.

## 2027-01-07, of commit a356827

This second review looked where the first didn't. I found two bugs, and both need unusual input. The
examples are for the same line, written in the same way. The bug above hasn't been fixed yet.

### What I tried
- The Go boundary: nil, zero and out-of-range arguments, reusing a reply's buffer, editing a result,
  and results through JSON. With `SetMemoryLimit` and eight goroutines, just large calls stopped.
- 300,000 drawn prices, packs and quantities, up to the largest allowed, against exact arithmetic in
  Go. 50,000 orders with odd text, written and sent back as their own replies. All were right, in
  64-bit and 32-bit builds. The small caller only compiles for 64 bits.
- About 70 replies and histories by hand: the same answers twice, duplicates in other delimiters,
  values in elements that aren't read, long and odd prices, and text that's wrapped at 80 columns.
- One interchange for many orders, and the small caller with incomplete orders and a full disk.

### Bug 1: a duplicate in other delimiters can count as news, and clear a newer delay
**Input.** A and B declare `>` as their component separator. C is A's duplicate, with BAK01 07, and
declares `:`.

    A  REF*ZZ*1**A>B~MSG*Note: thanks~PO1*1~ACK*IA~
    B  PO1*1~ACK*IB***067*20270301~
    C  REF*ZZ*1**A:B~MSG*Note: thanks~PO1*1~ACK*IA~

**The right answer.** C is passed over, and the line stays delayed to March 1. NOTES.md says that
delimiters make no difference to a duplicate. That's the answer without the REF, or without the MSG,
or if C uses `^`.

**What it did.** C has an entry in the history, and the line is accepted for February 1.

It also happens with no delimiter in any text: put `N1*SU*Müller~`, in Latin-1, in the MSG's place,
and let C's component separator be the byte 0xAC.

### Bug 2: reading one interchange for many orders takes minutes
**Input.** One interchange with an 855 for each of many orders. Each has 20 lines, such as
`PO1*1*1000*EA*0.125**VP*BOLT~ACK*IA*1000*EA*067*20270201~`. Call `AcknowledgedOrders`, and then
`ReadAcknowledgment` for each order, as README.md suggests.

**The right answer.** The reports in a few seconds at most. README.md says that replies have no size
limit, and that 100,000 lines take about 2 seconds. The largest here has 40,000, in 2.4 MB.

**What it did.** The reports came, but in a time that grows with the square of the number of orders.
No one call is slow, but the library has no other way to read them all.

| Orders | In one interchange | As many replies of one order |
|-|-|-|
| 100 | 0.6 s | 0.03 s |
| 500 | 13 s | 0.14 s |
| 1,000 | 47 s | 0.27 s |
| 2,000 | 168 s | 0.46 s |

### For the owner to decide
I saw each of these, and none is in the list above. They follow the finer rules, but could hurt a
buyer. The worst are first.

1. **The same answer twice can double a rejection.** A is `PO1*1~ACK*IA*6*BX~ACK*IR*2*BX~`, and B is
   a confirmation (06) that repeats it. The line then has 400 rejected and none unanswered, though
   the supplier only turned down 200. A repeat can also lose confirmed pieces: after 6 boxes are
   confirmed and 4 delayed, confirming the 4 is accepted, and saying so again leaves 600 unanswered.
2. **A reply that's only about the price clears a delay.** After a backorder for April 1,
   `PO1*1*10*BX*14~ACK*IP~` is confirmed for February 1. Or an AK that only echoes the PO1 makes the
   line unanswered, and then a bare AT makes it accepted.
3. **A forgotten price is ordered at 0.** If a line in the small caller's JSON has no `Price`, or a
   null one, it writes `PO1*1*10*BX*0`. A Go caller that leaves the field out gets the same. An
   order that's due before its own date is written too.
4. **Delaying one shipment of two loses the other.** A confirms 6 boxes for January 25 and 4 for
   January 30. B is `PO1*1~ACK*DR*4*BX*067*20270301~`. The 600 become unanswered.
5. **A PO4 doesn't reach the line's next PO1,** even in the same reply.
   `PO1*1*12*BX*6.25~PO4*50~ACK*IA~PO1*1*8*BX*6.25~ACK*IB***067*20270301~` is repriced, with an
   excess of 400. Nor does a price: `PO1*1*10*BX*14~PO1*1~ACK*IA~` is accepted at 12.50.
6. **A rejection that names another line's part is put on the wrong line.** If line 2 is 500 of NUT,
   an AE with `PO1*1*500*EA*0.04**VP*NUT~ACK*IR~` rejects 500 bolts and accepts the nuts.
7. **Changes in what isn't read leave a line accepted.** That goes for `VP*BOLT*RR*ZN` or
   `VP*BOLT*sr*ZN` on the PO1, a late date in ACK06, a range that ends late in DTM06, an IC that's
   explained only by a MSG, an AMT of 175.00 for this 125.00 order, and an 865 that rejects the
   order in the same interchange. A reply that's wrapped at 80 columns may be read or refused. If a
   break falls inside the `SR` of `VP*BOLT*SR*ZN`, the substitute is lost.
8. **Two ACKs about the same pieces count twice.**
   `PO1*1*10*BX*14~ACK*IP*10*BX~ACK*DR*10*BX*067*20270301~` has 1,000 confirmed on time, 1,000
   delayed and an excess of 1,000.
9. **Small things refuse a whole reply, and so every `FollowOrder` that lists it:** a backorder
   dated 00000000 or 99999999, a TA1 receipt after the ISA, or a wrong CTT in another order's 855.
10. **In Go, `==` is false for two stamps of the same reply,** since `ControlNumber` is a pointer.
    So `portion.Reply == entry.Reply` compiles, but doesn't find a portion's entry.
11. **A refusal's message has the supplier's text as it came,** even line breaks and a terminal's
    escape codes, and the small caller prints it. So a reply can forge a line in a log.
