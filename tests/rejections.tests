// A made-up supplier says no in each way that it can, among its other answers. The report has to
// give every answer its own pieces, and a rejection of the rest just those that are left.

import ../poack { read_acknowledgment }
import ../src/line { Outcome }
import ../src/samples { bak, bolts, order_of, order_of_two, pack_sizes, reply_with }

table Heading         | code: Str {
  detailed            | "AC"
  accepting           | "AE"
  rejecting_in_detail | "RD"
  rejecting           | "RJ"
}

table Verdict | code: Str | outcome: Outcome {
  accept      | "IA"      | :confirmed
  put_off     | "IB"      | :delayed
  reject      | "IR"      | :rejected
  delete      | "ID"      | :rejected
}

// Each line is for ten boxes.
table Boxes | count: Int {
  zero      | 0
  few       | 3
  rest      | 7
  ten       | 10
  too_many  | 12
}

data Ack { verdict: Verdict, boxes: Boxes }
type Acks = List<Ack> where it.size <= 3

// A lone ACK may leave its quantity to its PO1.
data Po1 { is_second_line: Bool, boxes: Boxes, acks: Acks, leaves_quantity_out: Bool }
type Po1s = List<Po1> where it.size <= 4

// An answer, and the position of the segment that gives it.
data Said { line: Int, pieces: Int, outcome: Outcome, segment: Int }

fn Heading.rejects(self) -> Bool { self is :rejecting | :rejecting_in_detail }

// Returns the reply, and the answers in it.
fn speak(heading: Heading, po1s: [Po1]) -> (Text, List<Said>) {
  var segments = List<Text>(), answers = List<Said>()
  for po1 in po1s {
    line = if po1.is_second_line { 2 } else { 1 }
    if heading == :accepting and po1.acks.is_empty() {
      pieces = po1.boxes.count * 100
      answers.push(Said { line, pieces, outcome: :confirmed, segment: bak + 1 + segments.size })
    }

    segments.push("PO1*{line}*{po1.boxes.count}*BX~")
    for ack in po1.acks {
      // A reply that rejects the order is refused if it has any other kind of ACK.
      verdict: Verdict = if heading.rejects() and ack.verdict != :delete {
        :reject
      } else {
        ack.verdict
      }

      is_bare = po1.leaves_quantity_out and po1.acks.size == 1
      pieces = (if is_bare { po1.boxes } else { ack.boxes }).count * 100
      answers.push(Said {
        line,
        pieces,
        outcome: verdict.outcome,
        segment: bak + 1 + segments.size,
      })

      segments.push("ACK*{verdict.code}{if is_bare { "" } else { "*{pieces}*EA" }}~")
    }
  }

  for line in 1..=2 {
    if heading == :accepting and po1s.all(po1 => po1.is_second_line != (line == 2)) {
      answers.push(Said { line, pieces: 1000, outcome: :confirmed, segment: bak })
    }
  }

  (reply_with(segments.join(""), "00*{heading.code}"), answers)
}

test "a rejection for 0, or of the order, takes just the pieces that are left" (
  heading: Heading,
  po1s: Po1s,
) {
  (reply, answers) = speak(heading, po1s)
  for report in read_acknowledgment(order_of_two(bolts()), pack_sizes, reply) {
    line = report.number
    own = answers.filter(said => said.line == line)
    answered = own.sum(said => said.pieces)
    var rejections =
      own.filter(said => said.outcome == :rejected and said.pieces == 0).map(said => said.segment)
    if heading.rejects() { rejections.push(bak) }

    var expected = own.filter(said => said.pieces > 0)
    if answered < 1000 and rejections.first() is some(segment) {
      expected.push(Said { line, pieces: 1000 - answered, outcome: :rejected, segment })
    }

    expect report.portions.map(portion => (Int(portion.pieces), portion.outcome, portion.segment))
      == expected.map(said => (said.pieces, said.outcome, said.segment))
    expect report.quantities.unanswered
      == if rejections.is_empty() { max(1000 - answered, 0) } else { 0 }
    expect report.quantities.excess == max(answered - 1000, 0)
    for said in expected {
      expect report.segments.count(segment => segment.position == said.segment) == 1
    }
  }
}

// With no ACK, it's the BAK that rejects.
test "a rejection with no quantity is for the ordered pieces, whatever else its PO1 says" {
  (heading, ack) =
    each(("AC", "ACK*IR~"), ("AE", "ACK*ID**CA~"), ("RD", "ACK*IR******SR*NEW~"), ("RJ", ""))
  unit = each("BX", "CA", "EA", "PL")
  part = each("", "VP*BOLT-M8", "VP*BOLT-M8-ZN", "VP*BOLT-M8*SR*BOLT-M8-ZN", "SR*NEW")
  pack = each("", "PO4*80~", "PO4*120~")
  reply = reply_with("PO1*1**{unit}***{part}~{pack}{ack}", "00*{heading}")

  report = read_acknowledgment(order_of([bolts()]), pack_sizes, reply)[0]
  expect report.findings == [:rejected]
  expect report.portions.map(portion => Int(portion.pieces)) == [1000]
}

test "the part that a PO1 names changes nothing if all of its answers reject" (
  heading: Heading,
  boxes: Boxes,
  acks: Acks,
  leaves_quantity_out: Bool,
  has_own_box: Bool,
) {
  if acks.is_empty() and not heading.rejects() { return }
  is_bare = leaves_quantity_out and acks.size == 1
  rejections = acks.map(ack => if is_bare { "ACK*ID~" } else { "ACK*IR*{ack.boxes.count}*BX~" })
  rest = (if has_own_box { "PO4*80~" } else { "" }) + rejections.join("")

  reports = ["", "VP*BOLT-M8-ZN", "VP*BOLT-M8*SR*BOLT-M8-ZN", "SR*NEW"].map(part => {
    reply = reply_with("PO1*1*{boxes.count}*BX***{part}~{rest}", "00*{heading.code}")
    read_acknowledgment(order_of([bolts()]), pack_sizes, reply)[0]
  })

  for report in reports {
    expect report.portions == reports[0].portions and report.quantities == reports[0].quantities
  }
}
