import ./samples { date }

fn record(text: Str) -> Record {
  Record {
    source: Segment { position: 5, text },
    elements: text.split('*').map(element => Text(element)),
  }
}

test "an empty element has no value" {
  expect record("ACK*IA**EA").count(2) is none
  expect record("ACK*IA").date(5) is none
  expect record("ACK*IA").part(7) is none
  expect record("ACK").required(1) fails Refusal { message: "ACK01 is missing", .. }
}

test "numbers and dates are read" {
  expect record("X*2.5").count(1) == 2.5
  expect record("X*.125").price(1) == 0.125
  expect record("X*007").line_number(1) == 7
  expect record("X*100").pack_size(1) == 100
  expect record("X*20280229").date(1) == date("2028-02-29")
}

test "a number that's out of range is refused, and never rounded" {
  text = each("-1", "1,5", "ten", "1000000000000", "-0.0000000001", "99999999999999999999")
  expect record("X*{text}").count(1) fails Refusal { reason: :invalid_value, segment: 5, .. }
  expect record("X*{text}").price(1) fails Refusal { reason: :invalid_value, .. }
  expect record("X*{text}").pack_size(1) fails Refusal { reason: :invalid_value, .. }
}

test "only a price is rounded" {
  expect record("X*0.0000000001").price(1) == 0
  expect record("X*0.0000000001").count(1) fails Refusal { reason: :invalid_value, segment: 5, .. }
  expect record("X*0.0000000001").pack_size(1) fails Refusal { reason: :invalid_value, .. }
}

type Zeros = Int where 0 <= it <= 40
type Shift = Int where -30 <= it <= 30

// `rest` is what follows the ninth place. The point may be anywhere, if an exponent puts it back.
test "a price is rounded to nine places, with an exact half going down" (
  cut: Price,
  zeros: Zeros,
  shift: Shift,
) {
  gap = "0".repeat(zeros)
  for (rest, step) in [
    ("{gap}", 0),
    ("0{gap}9", 0),
    ("4{"9".repeat(zeros)}", 0),
    ("5{gap}", 0),
    ("5{gap}1", 1),
    ("6{gap}", 1),
  ] {
    digits = cut.units.zero_pad(50) + rest.pad_end(30, '0')
    point = 41 - shift
    for text in [cut.text() + rest, "+{digits[..point]}.{digits[point..]}E{shift}"] {
      if Price.of(Money.units(cut.units + step)) is some(rounded) {
        expect record("X*{text}").price(1) == rounded
      } else {
        expect record("X*{text}").price(1) fails Refusal { reason: :invalid_value, .. }
      }
    }
  }
}

test "a long price still has to be a number that's in range" {
  text = each(
    "1.0000000000x",
    "1.00000000001.5",
    "1.0000000000é",
    "1.00000000001e",
    "e-20",
    "++1.00000000001",
    "999999999.9999999996",
    "99999999999999999999.0000000001",
    "1e-9223372036854775808",
    "1e9223372036854775807",
  )
  expect record("X*{text}").price(1) fails Refusal { reason: :invalid_value, .. }
  expect record("X*9e-11").price(1) == 0 and record("X*9e-10").price(1) == 0.000000001
}

test "a date has to be real, and have its century" {
  text = each("20270229", "20271301", "270201", "2027-2-1", "202é011")
  expect record("X*{text}").date(1) fails Refusal { reason: :invalid_value, .. }
}

test "a part is the substitute's number, or else the supplier's" {
  expect record("X*BP*OURS*VP*THEIRS").part(1) == "THEIRS"
  expect record("X*VP*OLD*SR*NEW").part(1) == "NEW"
  expect record("X*VP*THEIRS*VP*THEIRS").part(1) == "THEIRS"
  expect record("X*BP*VP").part(1) fails Refusal { reason: :unsupported, .. }
  expect record("X*VP").part(1) fails Refusal { reason: :invalid_value, .. }
}
