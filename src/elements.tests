import ./samples { date }

fn record(text: Str) -> Record {
  Record {
    source: Segment { position: 5, text },
    elements: text.split('*').map(element => Text(element)),
  }
}

test "an empty element has no value" {
  expect record("ACK*IA**EA").count(2) is none
  expect record("ACK*IA").date(5) is none
  expect record("ACK*IA").part(7) is none
  expect record("ACK").required(1) fails Refusal { message: "ACK01 is missing", .. }
}

test "numbers and dates are read" {
  expect record("X*2.5").count(1) == 2.5
  expect record("X*.125").price(1) == 0.125
  expect record("X*007").line_number(1) == 7
  expect record("X*100").pack_size(1) == 100
  expect record("X*20280229").date(1) == date("2028-02-29")
}

test "a number that's out of range is refused, and never rounded" {
  text = each("-1", "1,5", "ten", "1000000000000", "-0.0000000001", "99999999999999999999")
  expect record("X*{text}").count(1) fails Refusal { reason: :invalid_value, segment: 5, .. }
  expect record("X*{text}").price(1) fails Refusal { reason: :invalid_value, .. }
  expect record("X*{text}").pack_size(1) fails Refusal { reason: :invalid_value, .. }
}

test "only a price is rounded" {
  expect record("X*0.0000000001").price(1) == 0
  expect record("X*0.0000000001").count(1) fails Refusal { reason: :invalid_value, segment: 5, .. }
  expect record("X*0.0000000001").pack_size(1) fails Refusal { reason: :invalid_value, .. }
}

test "a date has to be real, and have its century" {
  text = each("20270229", "20271301", "270201", "2027-2-1", "202é011")
  expect record("X*{text}").date(1) fails Refusal { reason: :invalid_value, .. }
}

test "a part is the substitute's number, or else the supplier's" {
  expect record("X*BP*OURS*VP*THEIRS").part(1) == "THEIRS"
  expect record("X*VP*OLD*SR*NEW").part(1) == "NEW"
  expect record("X*VP*THEIRS*VP*THEIRS").part(1) == "THEIRS"
  expect record("X*BP*VP").part(1) fails Refusal { reason: :unsupported, .. }
  expect record("X*VP").part(1) fails Refusal { reason: :invalid_value, .. }
}
