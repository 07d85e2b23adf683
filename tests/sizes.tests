// A made-up supplier pads one of its segments. A service that caps the size of replies has to be
// safe, so a line's report may only grow with the segments that are its own.

import ../poack { read_acknowledgment }
import ../src/order { OrderLine }
import ../src/refusal { Refusal }
import ../src/samples { bak, bak_with, bolts, interchange, order_of, pack_sizes }

const lines = 50

// Every kind of segment, in the heading, under a line and after the lines.
const remarks = "AMT*TT*1~MSG*1~N1*1~N2*1~N3*1~N4*1~N9*1~PER*1~PID*1~REF*1~TD5*1~CUR*SE*USD~"
const dates = "DTM*067*20270201~DTM*002*20270201~"
const item = "PO1*1*10*BX~PO4*100~{dates}ACK*IA*10*BX~"
const body = "{bak_with("00*AE")}~{remarks}{dates}{item}{remarks}{dates}CTT*1~{remarks}"

test "a long segment isn't repeated for each line" {
  var segments = body.split('~').map(segment => Text(segment))
  at = each(0..segments.size - 1)
  segments[at].add(each("*", " ").repeat(each(900, 20_000)))
  reply = interchange([("855", segments.join("~"))])

  order = order_of(List.filled_by(lines, index => OrderLine { ..bolts(), number: index + 1 }))
  reports = read_acknowledgment(order, pack_sizes, reply) catch Refusal(refusal) {
    // Only a segment that lines may share is refused, and only if it's far longer than X12 allows.
    expect segments[at][..3] is "BAK" | "DTM"
    expect segments[at].size > 1000 and refusal.segment == bak + at
    return
  }

  expect reports.all(report => report.status == :accepted)
  expect reports.sum(report => report.segments.sum(segment => segment.text.size))
    <= reply.size + lines * 3000
}
