// Which date each portion gets, for 10 boxes of 100 that were ordered on January 7 and are due on
// February 1.

import ../poack { read_acknowledgment }
import ../src/line { Portion }
import ../src/samples { bolts, date, order_of, pack_sizes, reply_with }
import ./plans { Ack, Day, Dtm, Dtms, Line, Plan, Po1, Verdict, latest, read }

// Gives the line's status, whether it's split, and its portions.
fn schedule(body: Str) -> Text {
  reply = reply_with(body)
  line = read_acknowledgment(order_of([bolts()]), pack_sizes, reply)[0]
  split = if line.is_split { ", split" } else { "" }
  "{line.status.name}{split}: {line.portions.map(describe).join(", ")}"
}

fn describe(portion: Portion) -> Text {
  counted = "{portion.pieces} {portion.outcome.name}"
  if portion.delivery?.date is some(date) { "{counted} {date}" } else { counted }
}

test "a requested date doesn't count if a promise stands nearer to the pieces" {
  expect schedule("DTM*002*20270215~PO1*1~ACK*IA*6*BX*067*20270125~ACK*IA*4*BX*067*20270210~")
    == "delayed, split: 600 confirmed 2027-01-25, 400 delayed 2027-02-10"
  expect schedule("PO1*1~DTM*002*20270215~ACK*IA*6*BX*067*20270125~ACK*IA*4*BX~")
    == "delayed, split: 600 confirmed 2027-01-25, 400 delayed 2027-02-15"
  expect schedule("DTM*002*20270215~PO1*1~DTM*067*20270125~ACK*IA~")
    == "accepted: 1000 confirmed 2027-01-25"
  expect schedule("DTM*002*20270215~PO1*1~DTM*067*20270125~ACK*IB~") == "delayed: 1000 delayed"
}

test "a late requested date counts if it's as near as the promise, or nearer" {
  body = each(
    "PO1*1~ACK*IA***067*20270125~DTM*002*20270215~",
    "DTM*067*20270125~PO1*1~DTM*002*20270215~ACK*IA~",
  )
  expect schedule(body) == "delayed: 1000 delayed 2027-02-15"
}

test "for pieces that are put off, a promise from before the order is no promise" {
  expect schedule(each("PO1*1~ACK*IB***067*19000101~", "PO1*1~ACK*DR***067*20270106~"))
    == "delayed: 1000 delayed"

  inheriting = each(
    "PO1*1~DTM*067*20270301~ACK*IB***067*19000101~",
    "DTM*067*20270301~PO1*1~DTM*067*19000101~ACK*IB~",
    "PO1*1~DTM*002*20270301~ACK*IB***067*19000101~",
  )
  expect schedule(inheriting) == "delayed: 1000 delayed 2027-03-01"
}

test "a backorder may be promised for the order's day, and other pieces for an earlier one" {
  expect schedule("PO1*1~ACK*IB***067*20270107~") == "accepted: 1000 confirmed 2027-01-07"
  expect schedule("PO1*1~ACK*IA***011*20270105~") == "accepted: 1000 confirmed 2027-01-05"
}

// A PO1 that promises delivery on March 1.
const march = "PO1*1~DTM*067*20270301~"

test "an ACK that promises only to ship takes its PO1's later delivery date" {
  body = each(
    "{march}ACK*IA***068*20270125~",
    "{march}DTM*068*20270401~DTM*017*20270210~ACK*IA***011*20270125~",
    "{march}ACK*IB***067*19000101~DTM*068*20270125~",
  )
  expect schedule(body) == "delayed: 1000 delayed 2027-03-01"
  expect schedule("{march}ACK*IA***068*20270302~") == "delayed: 1000 delayed 2027-03-02"
}

test "a PO1's delivery date is for its last shipment" {
  expect schedule("{march}ACK*IA*4*BX*068*20270125~ACK*IA*5*BX*068*20270120~ACK*IR*1*BX~")
    == "rejected, split: 400 delayed 2027-03-01, 500 confirmed 2027-01-20, 100 rejected"

  last = each("ACK*IB*4*BX~", "ACK*IB*4*BX*067*19000101~")
  expect schedule("{march}ACK*IA*6*BX*068*20270125~{last}")
    == "delayed, split: 600 confirmed 2027-01-25, 400 delayed 2027-03-01"
}

test "shipments that tie are all last, and an ACK for 0 is no shipment" {
  other = each("", "ACK*IB*0*BX~", "ACK*IA*0*BX*068*20270130~")
  expect schedule("{march}ACK*IA*6*BX*068*20270125~{other}ACK*IA*4*BX*011*20270125~")
    == "delayed: 600 delayed 2027-03-01, 400 delayed 2027-03-01"
}

test "an ACK's promise still outranks every other one" {
  body = each(
    "{march}ACK*IA***067*20270125~",
    "{march}ACK*IA***068*20270125~DTM*067*20270120~",
    "PO1*1~DTM*068*20270301~ACK*IA***068*20270125~",
    "DTM*067*20270301~PO1*1~ACK*IA***068*20270125~",
  )
  expect schedule(body) == "accepted: 1000 confirmed 2027-01-25"
}

// The rest is a model of which date is meant, for the made-up supplier in plans.tests.

// Pieces that the supplier will send.
data Shipment { line: Line, pieces: Int, day: Day? }

fn is_late(day: Day) -> Bool { Int(day) > Int(Day.due) }

// The dates that count for an ACK's pieces.
fn heeded(dtms: [Dtm], is_put_off: Bool) -> List<Dtm> {
  dtms.filter(dtm => not (is_put_off and dtm.is_promise and dtm.day == :dummy))
}

fn Ack.promises(self) -> List<Dtm> {
  heeded(@dtms, @verdict != :accept).filter(dtm => dtm.is_promise)
}

fn Dtm.is_delivery(self) -> Bool { @text()[..3] is "017" | "067" | "069" }

// The ACK's dates, and its PO1's promises of delivery if those are for its pieces.
fn dtms_for(ack: Ack, sending: [Ack], of_po1: [Dtm]) -> List<Dtm> {
  ships = latest(ack.promises(), true) else return ack.dtms
  is_last =
    sending.all(other => latest(other.promises(), true) is some(day) and Int(day) <= Int(ships))
  if not is_last or ack.promises().any(dtm => dtm.is_delivery()) { return ack.dtms }
  ack.dtms + of_po1.filter(dtm => dtm.is_delivery())
}

fn day_meant(is_put_off: Bool, of_ack: [Dtm], of_po1: [Dtm], of_heading: [Dtm]) -> Day? {
  // Nothing counts that's further from the pieces than the nearest promise.
  var promised: Day? = none, requested: Day? = none
  for dtms in [of_ack, of_po1, of_heading] {
    requested = requested else latest(dtms, false)
    promised = latest(heeded(dtms, is_put_off), true)
    if promised is not none { break }
  }

  // If either is late, the later one counts.
  late_days = [promised, requested].filter_map(day => day).filter(is_late)
  if late_days.max_by(day => Int(day)) is some(day) { return day }
  if is_put_off { latest(heeded(of_ack, true), true) } else { promised else Day.due }
}

fn Plan.shipments(self) -> List<Shipment> {
  var shipments = List<Shipment>()
  for po1 in @po1s {
    if @heading == :accepting and po1.acks.is_empty() {
      shipments.push(Shipment {
        line: po1.line,
        pieces: 4 * po1.box(),
        day: day_meant(false, [], po1.dtms, @dtms),
      })
    }

    sending = po1.acks.filter(ack => ack.boxes > 0 and @verdict_of(ack) != :reject)
    for ack in sending {
      day = day_meant(ack.verdict != :accept, dtms_for(ack, sending, po1.dtms), po1.dtms, @dtms)
      shipments.push(Shipment { line: po1.line, pieces: ack.boxes * po1.box(), day })
    }
  }

  for line in Line.all {
    if @heading == :accepting and @po1s.all(po1 => po1.line != line) {
      shipments.push(Shipment { line, pieces: 1000, day: day_meant(false, [], [], @dtms) })
    }
  }

  shipments
}

test "each portion has the date that's meant for it" (plan: Plan) { expect_dates(plan) }

// A drawn plan seldom has two ACKs that send pieces under a PO1 that promises delivery.
test "that holds for every pair of promises under a PO1" {
  var choices: List<Dtms> = [[]]
  for day in [Day.dummy, :ordered, :early] {
    // These are 068 and 067.
    for qualifier in [3, 2] { choices.push([Dtm { day, is_promise: true, qualifier }]) }
  }

  first = Ack {
    verdict: each(Verdict.accept, :backorder),
    boxes: 6,
    dtms: each(choices),
    holds_a_date: true,
    has_remark: false,
  }

  second = Ack { ..first, verdict: each(Verdict.accept, :backorder, :reject), dtms: each(choices) }
  promise = Dtm { day: each(Day.due, :later), is_promise: true, qualifier: each(0..5) }
  po1 = Po1 {
    line: :first,
    has_own_box: false,
    has_remark: false,
    dtms: [promise],
    acks: [first, second],
  }

  expect_dates(Plan { heading: :detailed, dtms: [], has_remark: false, po1s: [po1] })
}

fn expect_dates(plan: Plan) {
  reports = read(plan.segments())
  for line in Line.all {
    report = reports[Int(line)]
    expected = plan.shipments().filter(shipment => shipment.line == line)
    sent = report.portions.filter(portion => portion.outcome != :rejected)
    expect sent.map(portion => (Int(portion.pieces), portion.delivery?.date))
      == expected.map(shipment => (shipment.pieces, shipment.day.map(day => date(day.text))))

    delayed = expected.filter(shipment => is_late(shipment.day else Day.late))
    expect report.quantities.delayed == delayed.sum(shipment => shipment.pieces)
    expect report.findings.has(:delayed) == not delayed.is_empty()
    expect report.is_split == expected.any(shipment => shipment.day != expected[0].day)
  }
}
