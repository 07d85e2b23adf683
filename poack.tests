import ./src/line { Quantities, Status }
import ./src/order { OrderLine }
import ./src/samples {
  bolts, date, interchange, nuts, order_of, pack_sizes, per, reply_with, studs,
}

// Line 1 is ten boxes of 100 bolts at 12.50, and line 2 is 500 nuts at 0.04.
fn read(reply: Str) -> List<LineReport> {
  read_acknowledgment(order_of([bolts(), nuts()]), pack_sizes, reply)
}

fn read_set(kind: Str, body: Str) -> List<LineReport> { read(reply_with(body, "00*{kind}")) }

fn statuses(kind: Str, body: Str) -> List<Status> { read_set(kind, body).map(line => line.status) }

fn evidence(line: LineReport) -> List<Text> { line.segments.map(segment => segment.text) }

const full_reply = """
  ISA|00|          |00|          |ZZ|ACME           |ZZ|PARTSCO        |270108|1015|U|00401|000000007|0|P|^!
  GS|PR|ACME|PARTSCO|20270108|1015|7|X|004010!
  ST|855|0001!
  BAK|00|AC|PO-1001|20270107!
  CUR|SE|USD!
  PO1|2|5|BG|4|HP|VP|NUT-M8!
  PO4|100!
  ACK|IA|5|BG!
  PO1|1|1000|EA|0.125||VP|BOLT-M8!
  ACK|IA|600|EA|067|20270201!
  ACK|IB|4|BX!
  DTM|067|20270301!
  CTT|2!
  SE|12|0001!
  GE|1|7!
  IEA|1|000000007!
  """

test "boxes confirmed by the piece, in two deliveries" {
  expect acknowledged_orders(full_reply) == ["PO-1001"]
  [bolt_line, nut_line] = read(full_reply) else panic("the order has two lines")
  expect bolt_line.findings == [:delayed] and bolt_line.is_split
  expect bolt_line.quantities == Quantities {
    ordered: 1000,
    confirmed: 600,
    delayed: 400,
    rejected: 0,
    unanswered: 0,
    excess: 0,
  }

  expect bolt_line.portions.map(portion => portion.segment) == [10, 11]
  expect bolt_line.portions[1].delivery?.date == date("2027-03-01")
  expect evidence(bolt_line) == [
    "PO1|1|1000|EA|0.125||VP|BOLT-M8", "ACK|IA|600|EA|067|20270201", "ACK|IB|4|BX",
    "DTM|067|20270301",
  ]
  expect nut_line.status == :accepted
}

test statuses {
  // The figures decide, and not the supplier's code.
  "AC", "PO1*1*1000*EA*0.125~ACK*IP~"     => [:accepted, :unanswered]
  "AC", "PO1*1*1000*EA*0.135~ACK*IA~"     => [:repriced, :unanswered]
  "AC", "PO1*1*10*BX*12.5~PO4*80~ACK*IA~" => [:repriced, :unanswered]
  "AC", "PO1*1*1000*BX*12.5~ACK*IA~"      => [:excess, :unanswered]
  "AC", "PO1*1*10*EA~ACK*IA~"             => [:unanswered, :unanswered]
  "AC", "PO1*2*****VP*NUT-M8-ZN~ACK*IA~"  => [:unanswered, :substituted]

  // BAK answers for the lines that have no ACK.
  "AK", ""                                => [:unanswered, :unanswered]
  "AC", "PO1*1*10*BX~"                    => [:unanswered, :unanswered]
  "AT", ""                                => [:accepted, :accepted]
  "AT", "DTM*067*20270210~"               => [:delayed, :accepted]
  "AT", "PO1*1*10*BX*13~"                 => [:repriced, :accepted]
  "AE", "PO1*2~ACK*IR~"                   => [:accepted, :rejected]
  "RJ", ""                                => [:rejected, :rejected]
}

test "a line may be answered by several PO1s, each with its own price" {
  line = read_set("AC", "PO1*1*6*BX*12.5~ACK*IA~PO1*2~ACK*IA~PO1*1*400*EA*0.15~ACK*IA~")[0]
  expect line.findings == [:repriced]
  expect line.portions.map(portion => portion.delivery?.price_change) == [:same, :higher]
  expect line.segments.map(segment => segment.position) == [5, 6, 9, 10]
}

test "a line that the heading answers for is supported by the heading" {
  expect evidence(read_set("AT", "DTM*067*20270210~")[0])
    == ["BAK*00*AT*PO-1001", "DTM*067*20270210"]
}

// Gives line 1's findings, and then each portion with the segment that it points at. BAK is 4.
fn account(kind: Str, body: Str) -> Text {
  line = read_set(kind, body)[0]
  portions =
    line.portions.map(portion => "{portion.pieces} {portion.outcome.name} at {portion.segment}")
  "{line.findings.map(finding => finding.name).join(" ")}: {portions.join(", ")}"
}

test "a rejection for 0 rejects the line" {
  body = each(
    "PO1*1*10*BX*12.5~ACK*IR*0*BX~",
    "PO1*1*0*BX~ACK*IR~",
    "PO1*1*10*BX*12.5~ACK*IR*0*BX~ACK*IR*0*BX~",
  )
  expect account("AC", body) == "rejected: 1000 rejected at 6"
  expect statuses("AC", body) == [:rejected, :unanswered]
}

test "a rejection for 0 leaves the other answers their pieces" {
  body = "PO1*1*9*BX*12.5~ACK*ID*0*EA~ACK*IA*500*EA~PO1*1*1*BX~ACK*IB*1*BX*067*20270301~"
  expect account("AC", body)
    == "rejected delayed: 500 confirmed at 7, 100 delayed at 9, 400 rejected at 6"
  expect read_set("AC", body)[0].is_split
  expect account("AE", "PO1*1*0*BX~ACK*IR~PO1*1*3*BX~")
    == "rejected: 300 confirmed at 7, 700 rejected at 6"
}

test "a rejection for 0 adds nothing to a line that's answered in full" {
  expect account("AC", "PO1*1*10*BX*12.5~ACK*IA*10*BX~ACK*IR*0*BX~") == ": 1000 confirmed at 6"

  over = "PO1*1*10*BX*12.5~ACK*IA*12*BX~ACK*IR*0*BX~"
  expect account("AC", over) == "excess: 1200 confirmed at 6"
  expect read_set("AC", over)[0].quantities.excess == 200
}

test "other ACKs answer for just their own quantity" {
  expect account("AC", "PO1*1*10*BX*12.5~ACK*IR*4*BX~") == "rejected unanswered: 400 rejected at 6"
  expect account("AC", "PO1*1*10*BX*12.5~ACK*IA*0*BX~") == "unanswered: "
}

test "an ACK that accepts the whole line counts the ordered boxes at the size that the reply gives" {
  expect account("AC", "PO1*1**BX~PO4*80~ACK*IA~") == "unanswered: 800 confirmed at 7"
}

test "a changed quantity has to be given, on the ACK or its PO1" {
  expect read_set("AC", each("PO1*1~ACK*IQ~", "PO1*1**BX~ACK*IQ**BX~")) fails Refusal {
    reason: :invalid_value,
    segment: 6,
    ..,
  }

  expect account("AC", "PO1*1*6*BX~ACK*IQ~") == "unanswered: 600 confirmed at 6"
}

test "a rejection with no quantity rejects the ordered pieces, whatever the supplier's box holds" {
  expect account(each("AC", "RJ"), "PO1*1**BX~PO4*{each(80, 120)}~ACK*IR~")
    == "rejected: 1000 rejected at 7"
}

test "a PO1's box may be the substitute's" {
  priced = "PO1*1*10*BX*12.5~ACK*IS*10*BX****VP*BOLT-M8-ZN~"
  expect account("AC", priced) == "substituted repriced unanswered: 500 confirmed at 6"
  expect account("AC", priced.replace("IS*10*BX", "IS*500*EA"))
    == "substituted unanswered: 500 confirmed at 6"
}

test "a PO1 that's only rejected counts the ordered part's packs, whatever part it names" {
  part = each("VP*BOLT-M8*SR*BOLT-M8-ZN", "SR*NEW")
  expect account("AC", "PO1*1*10*BX***{part}~ACK*IR~") == "rejected: 1000 rejected at 6"
  expect account("RJ", "PO1*1*10*BX***{part}~") == "rejected: 1000 rejected at 4"
}

test "a rejection still counts its PO4's packs, or those of a substitute that's sent beside it" {
  expect account("AC", "PO1*1*10*BX***SR*BOLT-M8-ZN~PO4*80~ACK*IR~")
    == "rejected unanswered: 800 rejected at 7"

  body = "PO1*1*20*BX*6.25**SR*BOLT-M8-ZN~ACK*IS*12*BX~ACK*IR*8*BX~"
  expect account("AC", body) == "rejected substituted: 600 confirmed at 6, 400 rejected at 7"
  sent = read_set("AC", body)[0].portions[0].delivery else panic("it's sent")
  expect sent.part == "BOLT-M8-ZN" and sent.price_change == :same
}

test "a rejected order has just its ordered pieces rejected, whatever its PO1s count" {
  body = each("PO1*1*0*BX~", "PO1*1*4*BX~", "PO1*1*10*BX~", "PO1*1*12*BX~", "PO1*1~PO1*1~", "")
  expect account(each("RD", "RJ"), body) == "rejected: 1000 rejected at 4"
}

test "a rejected order's BAK rejects what its ACKs leave, and then supports the line" {
  (body, expected, supporting) = each(
    ("PO1*1*10*BX~ACK*IR*4*BX~", "rejected: 400 rejected at 6, 600 rejected at 4", "[4, 5, 6]"),
    ("PO1*1~ACK*IR*4*BX~PO1*1~", "rejected: 400 rejected at 6, 600 rejected at 4", "[4, 5, 6, 7]"),
    ("PO1*1*10*BX~ACK*IR*0*BX~", "rejected: 1000 rejected at 6", "[5, 6]"),
    ("PO1*1*10*BX~ACK*IR*10*BX~", "rejected: 1000 rejected at 6", "[5, 6]"),
  )
  expect account("RD", body) == expected
  expect "{read_set("RD", body)[0].segments.map(segment => segment.position)}" == supporting
}

test "a rejection doesn't excuse a quantity that can't be counted" {
  expect read_set("RJ", each("PO1*1*1*PL~", "PO1*1~ACK*IR*0*PL~")) fails Refusal {
    reason: :unknown_pack,
    ..,
  }

  // Together these are more pieces than fit in 64 bits.
  huge = "PO1*1*999999999999*PL~PO4*999999~ACK*IR~".repeat(10)
  expect read_set("RJ", huge) fails Refusal { reason: :invalid_value, segment: 10, .. }
}

// Gives a line's status, and its price as it's reported, when the supplier accepts it with this
// PO1.
fn pricing(line: OrderLine, po1: Str) -> Text {
  sizes = pack_sizes + [PackSize { part: "PIN", unit: "BX", pieces: 11 }]
  report = read_acknowledgment(order_of([line]), sizes, reply_with("{po1}~ACK*IA~"))[0]
  delivery = report.portions[0].delivery else panic("it's accepted")
  "{report.status.name}, {delivery.price_change.name} at {per(delivery.price)}"
}

fn pins() -> OrderLine { OrderLine { ..bolts(), part: "PIN", price: 6.00 } }

test pricing {
  studs(), "PO1*1*120*EA*0.6666"                                   => "accepted, rounded at 0.6666/1"
  studs(), "PO1*1*120*EA*0.666"                                    => "accepted, rounded at 0.666/1"
  studs(), "PO1*1*120*EA*0.6667"                                   => "accepted, rounded at 0.6667/1"
  studs(), "PO1*1*120*EA*0.666666666"                              => "accepted, rounded at 0.666666666/1"
  studs(), "PO1*1*10*DZ*66.66*HP"                                  => "accepted, rounded at 66.66/100"
  studs(), "PO1*1*10*DZ*667*TP"                                    => "accepted, rounded at 667/1000"
  studs(), "PO1*1*120*EA*0.6665"                                   => "repriced, lower at 0.6665/1"
  studs(), "PO1*1*120*EA*0.6668"                                   => "repriced, higher at 0.6668/1"

  // The first is just 1% less, and the others are beyond that.
  studs(), "PO1*1*120*EA*0.66"                                     => "accepted, rounded at 0.66/1"
  OrderLine { ..studs(), price: 8.000000001 }, "PO1*1*120*EA*0.66" => "repriced, lower at 0.66/1"
  bolts(), "PO1*1*1000*EA*0.12"                                    => "repriced, lower at 0.12/1"

  // A whole cent is more than cutting off could lose, and so is anything if the box is the same.
  OrderLine { ..studs(), price: 24.00 }, "PO1*1*120*EA*1.99"       => "repriced, lower at 1.99/1"
  OrderLine { ..bolts(), price: 12.509 }, "PO1*1*10*BX*12.50"      => "repriced, lower at 12.5/100"

  // A longer price is first rounded to nine places.
  studs(), "PO1*1*120*EA*0.6666666667"                             => "accepted, rounded at 0.666666667/1"
  studs(), "PO1*1*120*EA*0.6666666666666666"                       => "accepted, rounded at 0.666666667/1"
  studs(), "PO1*1*120*EA*0.6766666667"                             => "repriced, higher at 0.676666667/1"
  pins(), "PO1*1*110*EA*0.5454545455"                              => "accepted, rounded at 0.545454545/1"
  bolts(), "PO1*1*10*BX*12.499999999999998"                        => "accepted, same at 12.5/100"
  bolts(), "PO1*1*10*BX*12.5000000005"                             => "accepted, same at 12.5/100"
  bolts(), "PO1*1*10*BX*12.50000000051"                            => "repriced, higher at 12.500000001/100"
  bolts(), "PO1*1*1000*EA*0.0000000001"                            => "repriced, lower at 0/1"
}

test "a rounded price for a piece is still rounded when it's given for 100 or 1,000" {
  line = OrderLine { ..studs(), price: 10.00 }
  expect pricing(line, "PO1*1*120*EA*833.30*TP") == "accepted, rounded at 833.3/1000"
  expect pricing(line, "PO1*1*120*EA*833*TP") == "accepted, rounded at 833/1000"
  expect pricing(line, "PO1*1*120*EA*830*TP") == "accepted, rounded at 830/1000"
  expect pricing(line, "PO1*1*120*EA*83.3*HP") == "accepted, rounded at 83.3/100"
  expect pricing(line, "PO1*1*120*EA*834*TP") == "repriced, higher at 834/1000"
  expect pricing(line, "PO1*1*120*EA*820*TP") == "repriced, lower at 820/1000"
}

test "that doesn't hold between packs of one size, or if the order is by the piece" {
  expect pricing(OrderLine { ..bolts(), price: 12.55 }, "PO1*1*1000*EA*12.50*HP")
    == "repriced, lower at 12.5/100"

  by_the_piece = OrderLine { ..bolts(), unit: "EA", price: 0.1255 }
  expect pricing(by_the_piece, "PO1*1*10*EA*0.125") == "repriced, lower at 0.125/1"
  expect pricing(by_the_piece, "PO1*1*10*EA*12.50*HP") == "repriced, lower at 12.5/100"
  expect pricing(by_the_piece, "PO1*1*10*EA*125*TP") == "repriced, lower at 125/1000"
}

test "a conversion that nine places would move by over 1% is refused, and not called repriced" {
  tiny = OrderLine { ..bolts(), price: 0.00000014 }
  expect pricing(tiny, "PO1*1*1000*EA*0.0000000014") fails Refusal {
    reason: :invalid_value,
    segment: 5,
    ..,
  }

  // Here the supplier has done the shortening, or changed the price, or it's within 1%.
  expect pricing(tiny, "PO1*1*1000*EA*0.000000001") == "repriced, lower at 0.000000001/1"
  expect pricing(tiny, "PO1*1*1000*EA*0.0000000018") == "repriced, higher at 0.000000002/1"
  expect pricing(OrderLine { ..tiny, price: 0.000000101 }, "PO1*1*1000*EA*0.00000000101")
    == "accepted, rounded at 0.000000001/1"
}

test "another currency, or a line that wasn't ordered, is refused" {
  expect read_set("AT", each("CUR*SE*EUR~", "PO1*3*1*EA~")) fails Refusal {
    reason: :wrong_order,
    segment: 5,
    ..,
  }
}

test "a reply with a wrong count gives no lines and no order numbers" {
  (right, wrong) =
    each(("CTT|2", "CTT|1"), ("SE|12", "SE|11"), ("GE|1", "GE|2"), ("IEA|1", "IEA|0"))
  expect read(full_reply.replace(right, wrong)) fails Refusal { reason: :wrong_count, .. }
  expect acknowledged_orders(full_reply.replace(right, wrong)) fails Refusal {
    reason: :wrong_count,
    ..,
  }
}

test "the caller's own mistake isn't blamed on the reply" {
  reply = reply_with("", "00*AT")
  expect read_acknowledgment(order_of([bolts()]), [], reply) fails InvalidOrder { .. }
  expect read_acknowledgment(order_of([nuts(), nuts()]), [], reply) fails InvalidOrder { .. }
}

test "a value that has slipped into the next element, or the one before, refuses the reply" {
  body = each(
    "PO1*1*10*BX~ACK*IA*10*BX*20270301~",
    "PO1*1*10*BX~ACK*IA*10*BX*067**20270301~",
    "PO1*1*10*BX~ACK*IQ**400*EA~",
    "PO1*1*10*BX~ACK*IQ**400~",
    "PO1*1*10*BX**15.00~ACK*IA~",
    "PO1*1*10*15.00~ACK*IA*10*BX~",
    "PO1*1*10*BX*12.5**VP*BOLT-M8**SR*BOLT-M8-ZN~ACK*IA~",
  )
  expect read_set("AC", body) fails Refusal { .. }
}

test "a unit of two digits refuses the reply, even with a PO4" {
  (body, at) = each(
    ("PO1*1*10*15~ACK*IA*10*BX~", 5),
    ("PO1*1*10*15~PO4*100~ACK*IA~", 5),
    ("PO1*1*10*BX~ACK*IQ**40~", 6),
  )
  expect read_set("AC", body) fails Refusal { reason: :invalid_value, segment: some(segment), .. }
    and segment == at
}

test "a unit that's in our pack sizes may be two digits, and any other needs no size if it's unused" {
  listed = pack_sizes + [PackSize { part: "BOLT-M8", unit: "15", pieces: 100 }]
  reply = reply_with("PO1*1*10*15~ACK*IA~")
  expect read_acknowledgment(order_of([bolts()]), listed, reply)[0].status == :accepted
  expect statuses("AC", "PO1*1*1*PL~ACK*IA*1000*EA~")[0] == :accepted
}

test "a unit of two digits in another order's acknowledgment doesn't refuse this one" {
  reply = interchange([("855", "BAK*00*AT*PO-1002~PO1*1*10*15~"), ("855", "BAK*00*AT*PO-1001~")])
  expect read(reply)[0].status == :accepted
}

test "two different numbers for the part that will be sent refuse the reply" {
  body = each(
    "PO1*1*10*BX*12.5**VP*BOLT-M8*VP*BOLT-M8-ZN~ACK*IA~",
    "PO1*1~ACK*IA*10*BX****SR*BOLT-M8*SR*BOLT-M8-ZN~",
  )
  expect read_set("AC", body) fails Refusal { reason: :invalid_value, .. }
}

test "a long BAK isn't copied into every line's report" {
  order = order_of(List.filled_by(100, at => OrderLine { ..bolts(), number: at + 1 }))
  reply = reply_with("", "00*AT").replace("PO-1001", "PO-1001**{"X".repeat(100_000)}")
  expect read_acknowledgment(order, pack_sizes, reply) fails Refusal { segment: 4, .. }
}
