import ./samples { bolts, interchange, order_of }

const ours = ("855", "BAK*00*AC*PO-1001~PO1*1~CTT*1~")
const another = ("855", "BAK*00*AT*PO-2002~")

fn tags_for_our_order(text: Str) -> List<Text> {
  Reply(text).acknowledgment_of(order_of([bolts()])).map(record => Text(record.tag()))
}

test "an order's acknowledgment is found among other sets" {
  text = interchange([another, ("997", "AK1*PO*42~"), ours])
  expect Reply(text).order_numbers() == ["PO-2002", "PO-1001"]
  expect tags_for_our_order(text) == ["BAK", "PO1", "CTT"]
}

test "a reply for another order, or between other parties, is refused" {
  text = each(
    interchange([]),
    interchange([another]),
    interchange([ours]).replace("ACME", "ZENITH"),
    interchange([ours]).replace("PARTSCO", "OTHERCO"),
  )
  expect tags_for_our_order(text) fails Refusal { reason: :wrong_order, .. }
}

test "an order can't be acknowledged twice in one reply" {
  expect tags_for_our_order(interchange([ours, ours])) fails Refusal {
    reason: :invalid_value,
    segment: 9,
    ..,
  }
}

test "a wrong count in another order's set refuses ours too" {
  text = each(
    interchange([ours, another]).replace("SE*3*1", "SE*4*1"),
    interchange([ours, ("855", "BAK*00*AC*PO-2002~PO1*1~CTT*2~")]),
  )
  expect tags_for_our_order(text) fails Refusal { reason: :wrong_count, .. }
}

test "an 855 begins by naming its order" {
  expect Reply(interchange([("855", each("", "PO1*1~"))])) fails Refusal { reason: :malformed, .. }
  expect Reply(interchange([("855", "BAK*00*AC~")])) fails Refusal {
    message: "BAK03 is missing",
    ..,
  }
}

test "a test interchange is refused" {
  expect Reply(interchange([ours]).replace("*P*>", "*T*>")) fails Refusal {
    reason: :unsupported,
    ..,
  }
}
