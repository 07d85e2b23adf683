import ./samples { bolts, interchange, order_of }

const ours = ("855", "BAK*00*AC*PO-1001~PO1*1~CTT*1~")
const another = ("855", "BAK*00*AT*PO-2002~")

fn tags_for_our_order(text: Str) -> List<Text> {
  Reply(text).acknowledgment_of(order_of([bolts()])).map(record => Text(record.tag()))
}

test "an order's acknowledgment is found among other sets" {
  text = interchange([another, ("997", "AK1*PO*42~"), ours])
  expect Reply(text).order_numbers() == ["PO-2002", "PO-1001"]
  expect tags_for_our_order(text) == ["BAK", "PO1", "CTT"]
}

test "a reply for another order, or between other parties, is refused" {
  text = each(
    interchange([]),
    interchange([another]),
    interchange([ours]).replace("ACME", "ZENITH"),
    interchange([ours]).replace("PARTSCO", "OTHERCO"),
  )
  expect tags_for_our_order(text) fails Refusal { reason: :wrong_order, .. }
}

test "an order can't be acknowledged twice in one reply" {
  expect tags_for_our_order(interchange([ours, ours])) fails Refusal {
    reason: :invalid_value,
    segment: 9,
    ..,
  }
}

test "a wrong count in another order's set refuses ours too" {
  text = each(
    interchange([ours, another]).replace("SE*3*1", "SE*4*1"),
    interchange([ours, ("855", "BAK*00*AC*PO-2002~PO1*1~CTT*2~")]),
  )
  expect tags_for_our_order(text) fails Refusal { reason: :wrong_count, .. }
}

test "an 855 begins by naming its order" {
  expect Reply(interchange([("855", each("", "PO1*1~"))])) fails Refusal { reason: :malformed, .. }
  expect Reply(interchange([("855", "BAK*00*AC~")])) fails Refusal {
    message: "BAK03 is missing",
    ..,
  }
}

test "a test interchange is refused" {
  expect Reply(interchange([ours]).replace("*P*>", "*T*>")) fails Refusal {
    reason: :unsupported,
    ..,
  }
}

fn stamp(text: Str) -> Text {
  Stamp { date, time, control_number } = Reply(text).stamp_of(order_of([bolts()]))
  "{date} {time} {control_number else -1}"
}

fn stamp_at(date_and_time: Str) -> Text {
  stamp(interchange([ours]).replace("20270108*1015", date_and_time))
}

test stamp_at {
  "20270108*1015"     => "2027-01-08 10:15:00 7"
  "20280229*000059"   => "2028-02-29 00:00:59 7"
  "20270108*1015305"  => "2027-01-08 10:15:30.500 7"
  "99991231*23595999" => "9999-12-31 23:59:59.990 7"
}

test "a date or a time that can't be read is an invalid value at the GS" {
  bad = each(
    "20270230*1015",
    "270108*1015",
    "*1015",
    "20270108*",
    "20270108*2460",
    "20270108*2400",
    "20270108*1060",
    "20270108*101560",
    "20270108*235960",
    "20270108*915",
    "20270108*10153",
    "20270108*101530000",
    "20270108*10:15",
    "20270108*+915",
    "20270108*1é1",
  )
  expect stamp_at(bad) fails Refusal { reason: :invalid_value, segment: 2, .. }
}

test "the stamp is from the group that holds the order's 855" {
  text = interchange([ours])
    .replace("GS*PR", "GS*FA*ACME*PARTSCO*x*y*6~ST*997*1~SE*2*1~GE*1*6~GS*PR")
    .replace("IEA*1", "GS*PR*ACME*PARTSCO*20270109*0800*8~GE*0*8~IEA*3")
  expect stamp(text) == "2027-01-08 10:15:00 7"
}

test "a control number that isn't a number is left out of the stamp" {
  text = interchange([ours]).replace("000000007", "A7")
  expect Reply(text).stamp_of(order_of([bolts()])).control_number is none
}
