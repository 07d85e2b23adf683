// Each line's supporting segments have to be just those that it rests on, wherever a supplier puts
// its dates and remarks.

import ../src/line { Delivery, LineReport }
import ../src/samples { bak, bak_with }
import ./plans { Line, Plan, latest, read }

// Whether the BAK answers for a PO1, for the whole line, or for what the line's ACKs leave.
fn Plan.rests_on_bak(self, line: Line) -> Bool {
  own = @po1s.filter(po1 => po1.line == line)
  if own.is_empty() or own.any(po1 => po1.acks.is_empty()) { return true }

  answered = own.sum(po1 => po1.acks.sum(ack => ack.boxes * po1.box()))
  @heading == :rejecting and answered < 1000 and own.all(po1 => po1.acks.all(ack => ack.boxes > 0))
}

fn Plan.supporting_positions(self, line: Line) -> List<Int> {
  var positions = List<Int>()
  if @rests_on_bak(line) { positions.push(bak) }
  for is_promise in [true, false] {
    day = latest(@dtms, is_promise)
    if @dtms.find_where(dtm => dtm.is_promise == is_promise and dtm.day == day) is some(at) {
      positions.push(bak + 1 + at)
    }
  }

  var position = bak + 1 + @dtms.size + if @has_remark { 2 } else { 0 }
  for po1 in @po1s {
    for _ in @segments_of(po1) {
      if po1.line == line { positions.push(position) }
      position += 1
    }
  }

  positions.sorted()
}

test "a line is supported by all of its own segments, and by no other line's" (plan: Plan) {
  segments = plan.segments()
  reports = read(segments)
  for line in Line.all {
    expect reports[Int(line)].segments.map(segment => (segment.position, segment.text))
      == plan.supporting_positions(line).map(position => (position, segments[position - bak]))
  }
}

// What a report says, with each portion pointing at a segment's text and not its position.
fn account(report: LineReport) -> List<(Int, Delivery?, Text)> {
  report.portions.map(portion => {
    source = report.segments.first_where(segment => segment.position == portion.segment)
      else panic("a portion's segment supports its line")
    (Int(portion.pieces), portion.delivery, source.text)
  })
}

// This needs no model of which segments matter.
test "a line's supporting segments are enough to give the same report" (plan: Plan) {
  for at, report in read(plan.segments()) {
    var segments = report.segments.map(segment => segment.text)
    if report.segments[0].position != bak { segments.insert(0, bak_with("00*AC")) }

    again = read(segments)[at]
    expect account(again) == account(report)
    expect again.quantities == report.quantities and again.findings == report.findings
  }
}
