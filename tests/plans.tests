// A made-up supplier that puts dates, pack sizes and remarks wherever the dialect allows, and mixes
// its lines up. A Plan is one of its replies.

import ../poack { read_acknowledgment }
import ../src/line { LineReport }
import ../src/samples { bak_with, bolts, interchange, order_of_two, pack_sizes }

pub table Day | text: Str {
  dummy       | "1900-01-01"
  ordered     | "2027-01-07"
  early       | "2027-01-31"
  due         | "2027-02-01"
  late        | "2027-02-02"
  later       | "2027-03-01"
  far_off     | "9999-12-31"
}

// A requested date is drawn about as often as a promised one.
pub data Dtm { day: Day, is_promise: Bool, qualifier: PromiseQualifier }
pub type PromiseQualifier = Int where 0 <= it < 5
pub type Dtms = List<Dtm> where it.size <= 3

pub table Heading | code: Str {
  detailed        | "AC"
  accepting       | "AE"
  rejecting       | "RD"
}

pub table Verdict | code: Str {
  accept          | "IA"
  backorder       | "IB"
  reschedule      | "DR"
  reject          | "IR"
}

pub type Boxes = Int where 0 <= it <= 6
pub type Line = first | second

// An ACK may give its first date itself, in place of a DTM.
pub data Ack { verdict: Verdict, boxes: Boxes, dtms: Dtms, holds_a_date: Bool, has_remark: Bool }
pub type Acks = List<Ack> where it.size <= 3

pub data Po1 { line: Line, has_own_box: Bool, has_remark: Bool, dtms: Dtms, acks: Acks }
pub type Po1s = List<Po1> where it.size <= 4

pub data Plan { heading: Heading, dtms: Dtms, has_remark: Bool, po1s: Po1s }

pub fn Dtm.text(self) -> Text {
  qualifier = if @is_promise { ["011", "017", "067", "068", "069"][@qualifier] } else { "002" }
  "{qualifier}*{@day.text.replace("-", "")}"
}

pub fn Po1.box(self) -> Int {
  if @has_own_box { 80 } else { 100 }
}

// A reply that rejects the order is refused if it has any other kind of ACK.
pub fn Plan.verdict_of(self, ack: Ack) -> Verdict {
  if @heading == :rejecting { :reject } else { ack.verdict }
}

// Returns the segments from BAK on.
pub fn Plan.segments(self) -> List<Text> {
  var segments: List<Text> = [bak_with("00*{@heading.code}")]
  segments.append(@dtms.map(dtm => "DTM*{dtm.text()}"))
  if @has_remark { segments.append(["CUR*SE*USD", "N1*SU*Acme"]) }
  segments.append(@po1s.flat_map(po1 => @segments_of(po1)))
  if @has_remark { segments.append(["CTT*{@po1s.size}", "AMT*TT*250"]) }
  segments
}

pub fn Plan.segments_of(self, po1: Po1) -> List<Text> {
  var segments: List<Text> = ["PO1*{Int(po1.line) + 1}*4*BX*12.5"]
  if po1.has_remark { segments.push("PID*F****Bolts") }
  if po1.has_own_box { segments.push("PO4*80") }
  segments.append(po1.dtms.map(dtm => "DTM*{dtm.text()}"))
  for ack in po1.acks {
    held = if ack.holds_a_date { ack.dtms.first_items(1) } else { [] }
    segments.push(
      "ACK*{@verdict_of(ack).code}*{ack.boxes}*BX*{held.map(dtm => dtm.text()).join("")}"
    )
    if ack.has_remark { segments.push("MSG*Sorry") }
    segments.append(ack.dtms[held.size..].map(dtm => "DTM*{dtm.text()}"))
  }

  segments
}

pub fn read(segments: [Text]) -> List<LineReport> {
  read_acknowledgment(order_of_two(bolts()), pack_sizes, interchange([
    ("855", segments.join("~") + "~"),
  ]))
}

pub fn latest(dtms: [Dtm], is_promise: Bool) -> Day? {
  dtms.filter(dtm => dtm.is_promise == is_promise).map(dtm => dtm.day).max_by(day => Int(day))
}
