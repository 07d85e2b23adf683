// A made-up supplier puts dates, pack sizes and remarks wherever the dialect allows, and mixes its
// lines up. Each portion has to get the date that's meant for it, and each line just the segments
// that it rests on.

import ../poack { read_acknowledgment }
import ../src/line { Delivery, LineReport }
import ../src/samples { bak, bak_with, bolts, date, interchange, order_of_two, pack_sizes }

table Day | text: Str {
  dummy   | "1900-01-01"
  ordered | "2027-01-07"
  early   | "2027-01-31"
  due     | "2027-02-01"
  late    | "2027-02-02"
  later   | "2027-03-01"
  far_off | "9999-12-31"
}

// A requested date is drawn about as often as a promised one.
data Dtm { day: Day, is_promise: Bool, qualifier: PromiseQualifier }
type PromiseQualifier = Int where 0 <= it < 5
type Dtms = List<Dtm> where it.size <= 3

table Heading | code: Str {
  detailed    | "AC"
  accepting   | "AE"
  rejecting   | "RD"
}

table Verdict | code: Str {
  accept      | "IA"
  backorder   | "IB"
  reschedule  | "DR"
  reject      | "IR"
}

type Boxes = Int where 0 <= it <= 6
type Line = first | second

// An ACK may give its first date itself, in place of a DTM.
data Ack { verdict: Verdict, boxes: Boxes, dtms: Dtms, holds_a_date: Bool, has_remark: Bool }
type Acks = List<Ack> where it.size <= 3

data Po1 { line: Line, has_own_box: Bool, has_remark: Bool, dtms: Dtms, acks: Acks }
type Po1s = List<Po1> where it.size <= 4

data Plan { heading: Heading, dtms: Dtms, has_remark: Bool, po1s: Po1s }

// Pieces that the supplier will send.
data Shipment { line: Line, pieces: Int, day: Day? }

fn Dtm.text(self) -> Text {
  qualifier = if @is_promise { ["011", "017", "067", "068", "069"][@qualifier] } else { "002" }
  "{qualifier}*{@day.text.replace("-", "")}"
}

fn Po1.box(self) -> Int {
  if @has_own_box { 80 } else { 100 }
}

// A reply that rejects the order is refused if it has any other kind of ACK.
fn Plan.verdict_of(self, ack: Ack) -> Verdict {
  if @heading == :rejecting { :reject } else { ack.verdict }
}

// Returns the segments from BAK on.
fn Plan.segments(self) -> List<Text> {
  var segments: List<Text> = [bak_with("00*{@heading.code}")]
  segments.append(@dtms.map(dtm => "DTM*{dtm.text()}"))
  if @has_remark { segments.append(["CUR*SE*USD", "N1*SU*Acme"]) }
  segments.append(@po1s.flat_map(po1 => @segments_of(po1)))
  if @has_remark { segments.append(["CTT*{@po1s.size}", "AMT*TT*250"]) }
  segments
}

fn Plan.segments_of(self, po1: Po1) -> List<Text> {
  var segments: List<Text> = ["PO1*{Int(po1.line) + 1}*4*BX*12.5"]
  if po1.has_remark { segments.push("PID*F****Bolts") }
  if po1.has_own_box { segments.push("PO4*80") }
  segments.append(po1.dtms.map(dtm => "DTM*{dtm.text()}"))
  for ack in po1.acks {
    held = if ack.holds_a_date { ack.dtms.first_items(1) } else { [] }
    segments.push(
      "ACK*{@verdict_of(ack).code}*{ack.boxes}*BX*{held.map(dtm => dtm.text()).join("")}"
    )
    if ack.has_remark { segments.push("MSG*Sorry") }
    segments.append(ack.dtms[held.size..].map(dtm => "DTM*{dtm.text()}"))
  }

  segments
}

fn read(segments: [Text]) -> List<LineReport> {
  read_acknowledgment(order_of_two(bolts()), pack_sizes, interchange([
    ("855", segments.join("~") + "~"),
  ]))
}

fn latest(dtms: [Dtm], is_promise: Bool) -> Day? {
  dtms.filter(dtm => dtm.is_promise == is_promise).map(dtm => dtm.day).max_by(day => Int(day))
}

fn is_late(day: Day) -> Bool { Int(day) > Int(Day.due) }

// The dates that count for an ACK's pieces.
fn heeded(dtms: [Dtm], is_put_off: Bool) -> List<Dtm> {
  dtms.filter(dtm => not (is_put_off and dtm.is_promise and dtm.day == :dummy))
}

fn Ack.promises(self) -> List<Dtm> {
  heeded(@dtms, @verdict != :accept).filter(dtm => dtm.is_promise)
}

fn Dtm.is_delivery(self) -> Bool { @text()[..3] is "017" | "067" | "069" }

// The ACK's dates, and its PO1's promises of delivery if those are for its pieces.
fn dtms_for(ack: Ack, sending: [Ack], of_po1: [Dtm]) -> List<Dtm> {
  ships = latest(ack.promises(), true) else return ack.dtms
  is_last =
    sending.all(other => latest(other.promises(), true) is some(day) and Int(day) <= Int(ships))
  if not is_last or ack.promises().any(dtm => dtm.is_delivery()) { return ack.dtms }
  ack.dtms + of_po1.filter(dtm => dtm.is_delivery())
}

fn day_meant(is_put_off: Bool, of_ack: [Dtm], of_po1: [Dtm], of_heading: [Dtm]) -> Day? {
  // Nothing counts that's further from the pieces than the nearest promise.
  var promised: Day? = none, requested: Day? = none
  for dtms in [of_ack, of_po1, of_heading] {
    requested = requested else latest(dtms, false)
    promised = latest(heeded(dtms, is_put_off), true)
    if promised is not none { break }
  }

  // If either is late, the later one counts.
  late_days = [promised, requested].filter_map(day => day).filter(is_late)
  if late_days.max_by(day => Int(day)) is some(day) { return day }
  if is_put_off { latest(heeded(of_ack, true), true) } else { promised else Day.due }
}

fn Plan.shipments(self) -> List<Shipment> {
  var shipments = List<Shipment>()
  for po1 in @po1s {
    if @heading == :accepting and po1.acks.is_empty() {
      shipments.push(Shipment {
        line: po1.line,
        pieces: 4 * po1.box(),
        day: day_meant(false, [], po1.dtms, @dtms),
      })
    }

    sending = po1.acks.filter(ack => ack.boxes > 0 and @verdict_of(ack) != :reject)
    for ack in sending {
      day = day_meant(ack.verdict != :accept, dtms_for(ack, sending, po1.dtms), po1.dtms, @dtms)
      shipments.push(Shipment { line: po1.line, pieces: ack.boxes * po1.box(), day })
    }
  }

  for line in Line.all {
    if @heading == :accepting and @po1s.all(po1 => po1.line != line) {
      shipments.push(Shipment { line, pieces: 1000, day: day_meant(false, [], [], @dtms) })
    }
  }

  shipments
}

test "each portion has the date that's meant for it" (plan: Plan) { expect_dates(plan) }

// A drawn plan seldom has two ACKs that send pieces under a PO1 that promises delivery.
test "that holds for every pair of promises under a PO1" {
  var choices: List<Dtms> = [[]]
  for day in [Day.dummy, :ordered, :early] {
    // These are 068 and 067.
    for qualifier in [3, 2] { choices.push([Dtm { day, is_promise: true, qualifier }]) }
  }

  first = Ack {
    verdict: each(Verdict.accept, :backorder),
    boxes: 6,
    dtms: each(choices),
    holds_a_date: true,
    has_remark: false,
  }

  second = Ack { ..first, verdict: each(Verdict.accept, :backorder, :reject), dtms: each(choices) }
  promise = Dtm { day: each(Day.due, :later), is_promise: true, qualifier: each(0..5) }
  po1 = Po1 {
    line: :first,
    has_own_box: false,
    has_remark: false,
    dtms: [promise],
    acks: [first, second],
  }

  expect_dates(Plan { heading: :detailed, dtms: [], has_remark: false, po1s: [po1] })
}

fn expect_dates(plan: Plan) {
  reports = read(plan.segments())
  for line in Line.all {
    report = reports[Int(line)]
    expected = plan.shipments().filter(shipment => shipment.line == line)
    sent = report.portions.filter(portion => portion.outcome != :rejected)
    expect sent.map(portion => (Int(portion.pieces), portion.delivery?.date))
      == expected.map(shipment => (shipment.pieces, shipment.day.map(day => date(day.text))))

    delayed = expected.filter(shipment => is_late(shipment.day else Day.late))
    expect report.quantities.delayed == delayed.sum(shipment => shipment.pieces)
    expect report.findings.has(:delayed) == not delayed.is_empty()
    expect report.is_split == expected.any(shipment => shipment.day != expected[0].day)
  }
}

// Whether the BAK answers for a PO1, for the whole line, or for what the line's ACKs leave.
fn Plan.rests_on_bak(self, line: Line) -> Bool {
  own = @po1s.filter(po1 => po1.line == line)
  if own.is_empty() or own.any(po1 => po1.acks.is_empty()) { return true }

  answered = own.sum(po1 => po1.acks.sum(ack => ack.boxes * po1.box()))
  @heading == :rejecting and answered < 1000 and own.all(po1 => po1.acks.all(ack => ack.boxes > 0))
}

fn Plan.supporting_positions(self, line: Line) -> List<Int> {
  var positions = List<Int>()
  if @rests_on_bak(line) { positions.push(bak) }
  for is_promise in [true, false] {
    day = latest(@dtms, is_promise)
    if @dtms.find_where(dtm => dtm.is_promise == is_promise and dtm.day == day) is some(at) {
      positions.push(bak + 1 + at)
    }
  }

  var position = bak + 1 + @dtms.size + if @has_remark { 2 } else { 0 }
  for po1 in @po1s {
    for _ in @segments_of(po1) {
      if po1.line == line { positions.push(position) }
      position += 1
    }
  }

  positions.sorted()
}

test "a line is supported by all of its own segments, and by no other line's" (plan: Plan) {
  segments = plan.segments()
  reports = read(segments)
  for line in Line.all {
    expect reports[Int(line)].segments.map(segment => (segment.position, segment.text))
      == plan.supporting_positions(line).map(position => (position, segments[position - bak]))
  }
}

// What a report says, with each portion pointing at a segment's text and not its position.
fn account(report: LineReport) -> List<(Int, Delivery?, Text)> {
  report.portions.map(portion => {
    source = report.segments.first_where(segment => segment.position == portion.segment)
      else panic("a portion's segment supports its line")
    (Int(portion.pieces), portion.delivery, source.text)
  })
}

// This needs no model of which segments matter.
test "a line's supporting segments are enough to give the same report" (plan: Plan) {
  for at, report in read(plan.segments()) {
    var segments = report.segments.map(segment => segment.text)
    if report.segments[0].position != bak { segments.insert(0, bak_with("00*AC")) }

    again = read(segments)[at]
    expect account(again) == account(report)
    expect again.quantities == report.quantities and again.findings == report.findings
  }
}
