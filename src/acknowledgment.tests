import ./reply { Reply }
import ./samples { bolts, date, order_of, reply_with }

fn read_set(body: Str, codes: Str = "00*AC") -> Acknowledgment {
  read(Reply(reply_with(body, codes)).acknowledgment_of(order_of([bolts()])))
}

fn read_items(body: Str) -> List<Item> { read_set(body).items }

test "each PO1 gathers the segments that follow it" {
  items = read_items(
    "N1*SU*Acme~PO1*1*10*BX*12.5*HP*VP*BOLT~PO4*50~ACK*IA*6*BX~MSG*Sorry~ACK*IR~PO1*2~CTT*2~"
  )
  expect items.map(item => item.segments.map(segment => segment.position))
    == [[6, 7, 8, 9, 10], [11]]
  expect items[0].quote == Quote { price: 12.5, per: :pieces(100), was_long: false }
  expect items[0].pack_size == 50
  expect items[0].answers.map(answer => answer.code) == [:accept, :reject]
  expect items[0].answers[0].amount == Amount { count: 6, unit: "BX" }
}

test "a date belongs to the nearest ACK, PO1 or BAK above it, and the latest is kept" {
  acknowledgment = read_set(
    "DTM*067*20270301~PO1*1~DTM*002*20270302~ACK*IA***068*20270303~DTM*017*20270305~DTM*011*20270304~"
  )
  item = acknowledgment.items[0]
  expect acknowledgment.dates.promised?.date == date("2027-03-01")
  expect item.dates.promised is none
  expect item.dates.requested?.date == date("2027-03-02")
  expect item.answers[0].dates.promised?.date == date("2027-03-05")
  expect item.answers[0].dates.delivery == date("2027-03-05") and item.dates.delivery is none
}

test "what's outside the dialect is refused, and not skipped" {
  body = each(
    "SAC*C*D240***500~",
    "SCH*5*BX~",
    "ACK*IH~",
    "DTM*999*20270301~",
    "PO4*10*12*EA~",
    "PO1*2*1*BX*5*QT~",
  )
  expect read_items("PO1*1*10*BX~{body}") fails Refusal { reason: :unsupported, segment: 6, .. }
  expect read_set("", each("01*AC", "00*ZZ")) fails Refusal { reason: :unsupported, segment: 4, .. }
}

test "a number or a date is refused without what gives it meaning" {
  body = each(
    "PO1**10*BX~",
    "PO1*1*10~",
    "PO1*1***12.5~",
    "PO1*1~PO4*50~",
    "PO1*1~ACK*IA*10~",
    "PO1*1~ACK*IA****20270301~",
    "DTM*067~",
  )
  expect read_items(body) fails Refusal { reason: :invalid_value, .. }
}

test "a unit needs no quantity, and a basis needs no price" {
  item = read_items("PO1*1**BX**HP~ACK*IA**EA~")[0]
  expect item.count is none and item.quote is none and item.answers[0].amount is none
}

test "a pack size comes once, before the ACKs that use it" {
  expect read_items("PO1*1*10*BX~{each("PO4*50~", "ACK*IA~")}PO4*20~") fails Refusal {
    reason: :invalid_value,
    segment: 7,
    ..,
  }
}

test "a DTM may have 1,000 bytes, and no more" {
  expect read_items("{"DTM*067*20270301".pad_end(1000)}~") succeeds
  expect read_items("{"DTM*067*20270301".pad_end(1001)}~") fails Refusal {
    message: "DTM is longer than 1000 bytes",
    ..,
  }
}

test "an ACK needs a PO1" {
  expect read_items("ACK*IA*10*BX~") fails Refusal { reason: :malformed, .. }
}

test "a rejected order can't have accepted lines" {
  expect read_set("PO1*1~ACK*IA~", "00*RD") fails Refusal { reason: :invalid_value, .. }
}
