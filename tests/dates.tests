// Which date each portion gets, for 10 boxes of 100 that were ordered on January 7 and are due on
// February 1.

import ../poack { read_acknowledgment }
import ../src/line { Portion }
import ../src/samples { bolts, order_of, pack_sizes, reply_with }

// Gives the line's status, whether it's split, and its portions.
fn schedule(body: Str) -> Text {
  reply = reply_with(body)
  line = read_acknowledgment(order_of([bolts()]), pack_sizes, reply)[0]
  split = if line.is_split { ", split" } else { "" }
  "{line.status.name}{split}: {line.portions.map(describe).join(", ")}"
}

fn describe(portion: Portion) -> Text {
  counted = "{portion.pieces} {portion.outcome.name}"
  if portion.delivery?.date is some(date) { "{counted} {date}" } else { counted }
}

test "a requested date doesn't count if a promise stands nearer to the pieces" {
  expect schedule("DTM*002*20270215~PO1*1~ACK*IA*6*BX*067*20270125~ACK*IA*4*BX*067*20270210~")
    == "delayed, split: 600 confirmed 2027-01-25, 400 delayed 2027-02-10"
  expect schedule("PO1*1~DTM*002*20270215~ACK*IA*6*BX*067*20270125~ACK*IA*4*BX~")
    == "delayed, split: 600 confirmed 2027-01-25, 400 delayed 2027-02-15"
  expect schedule("DTM*002*20270215~PO1*1~DTM*067*20270125~ACK*IA~")
    == "accepted: 1000 confirmed 2027-01-25"
  expect schedule("DTM*002*20270215~PO1*1~DTM*067*20270125~ACK*IB~") == "delayed: 1000 delayed"
}

test "a late requested date counts if it's as near as the promise, or nearer" {
  body = each(
    "PO1*1~ACK*IA***067*20270125~DTM*002*20270215~",
    "DTM*067*20270125~PO1*1~DTM*002*20270215~ACK*IA~",
  )
  expect schedule(body) == "delayed: 1000 delayed 2027-02-15"
}

test "for pieces that are put off, a promise from before the order is no promise" {
  expect schedule(each("PO1*1~ACK*IB***067*19000101~", "PO1*1~ACK*DR***067*20270106~"))
    == "delayed: 1000 delayed"

  inheriting = each(
    "PO1*1~DTM*067*20270301~ACK*IB***067*19000101~",
    "DTM*067*20270301~PO1*1~DTM*067*19000101~ACK*IB~",
    "PO1*1~DTM*002*20270301~ACK*IB***067*19000101~",
  )
  expect schedule(inheriting) == "delayed: 1000 delayed 2027-03-01"
}

test "a backorder may be promised for the order's day, and other pieces for an earlier one" {
  expect schedule("PO1*1~ACK*IB***067*20270107~") == "accepted: 1000 confirmed 2027-01-07"
  expect schedule("PO1*1~ACK*IA***011*20270105~") == "accepted: 1000 confirmed 2027-01-05"
}

// A PO1 that promises delivery on March 1.
const march = "PO1*1~DTM*067*20270301~"

test "an ACK that promises only to ship takes its PO1's later delivery date" {
  body = each(
    "{march}ACK*IA***068*20270125~",
    "{march}DTM*068*20270401~DTM*017*20270210~ACK*IA***011*20270125~",
    "{march}ACK*IB***067*19000101~DTM*068*20270125~",
  )
  expect schedule(body) == "delayed: 1000 delayed 2027-03-01"
  expect schedule("{march}ACK*IA***068*20270302~") == "delayed: 1000 delayed 2027-03-02"
}

test "a PO1's delivery date is for its last shipment" {
  expect schedule("{march}ACK*IA*4*BX*068*20270125~ACK*IA*5*BX*068*20270120~ACK*IR*1*BX~")
    == "rejected, split: 400 delayed 2027-03-01, 500 confirmed 2027-01-20, 100 rejected"

  last = each("ACK*IB*4*BX~", "ACK*IB*4*BX*067*19000101~")
  expect schedule("{march}ACK*IA*6*BX*068*20270125~{last}")
    == "delayed, split: 600 confirmed 2027-01-25, 400 delayed 2027-03-01"
}

test "shipments that tie are all last, and an ACK for 0 is no shipment" {
  other = each("", "ACK*IB*0*BX~", "ACK*IA*0*BX*068*20270130~")
  expect schedule("{march}ACK*IA*6*BX*068*20270125~{other}ACK*IA*4*BX*011*20270125~")
    == "delayed: 600 delayed 2027-03-01, 400 delayed 2027-03-01"
}

test "an ACK's promise still outranks every other one" {
  body = each(
    "{march}ACK*IA***067*20270125~",
    "{march}ACK*IA***068*20270125~DTM*067*20270120~",
    "PO1*1~DTM*068*20270301~ACK*IA***068*20270125~",
    "DTM*067*20270301~PO1*1~ACK*IA***068*20270125~",
  )
  expect schedule(body) == "accepted: 1000 confirmed 2027-01-25"
}
