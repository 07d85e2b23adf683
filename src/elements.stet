// Reads the values in a reply's elements. Each function returns none for an empty element, and
// refuses one that it can't read.

part of segments

import time
import ./order { Money, Part, PiecesPerUnit, Price, Unit }

// A supplier may confirm part of a unit, such as 2.5 boxes.
pub type Fraction = Decimal(6)
pub type Count = Fraction where 0 <= it < 1_000_000_000_000

pub fn Record.missing(self, number: Int) -> Refusal {
  @refusal(:invalid_value, "{@name_of(number)} is missing")
}

pub fn Record.unsupported(self, number: Int) -> Refusal {
  @refusal(:unsupported, "{@name_of(number)} is \"{@element(number)}\", which isn't in the dialect")
}

pub fn Record.invalid(self, number: Int, expected: Str) -> Refusal {
  @refusal(:invalid_value, "{@name_of(number)} is \"{@element(number)}\", which isn't {expected}")
}

fn Record.name_of(self, number: Int) -> Text { "{@tag()}{number.zero_pad(2)}" }

pub fn Record.required(self, number: Int) -> Str {
  if @element(number).is_empty() { fail @missing(number) }
  @element(number)
}

fn Record.value<T: Owned>(self, number: Int, expected: Str, read: fn(Str) -> T?) -> T? {
  if @element(number).is_empty() { return none }
  value = read(@element(number)) else fail @invalid(number, expected)
  value
}

pub fn Record.line_number(self, number: Int) -> Int? {
  @value(number, "a line number", text => text.to_int())
}

pub fn Record.count(self, number: Int) -> Count? {
  @value(number, "a quantity", text => Count.of(try Fraction.read(text)))
}

pub fn Record.unit(self, number: Int) -> Unit? { @value(number, "a unit", text => Unit.of(text)) }

pub fn Record.price(self, number: Int) -> Price? {
  @value(number, "a price", text => Price.of(try (Money.read(text) else round_long_price(text))))
}

// Reads a number that has more than nine places. An exact half goes down, since the supplier may
// have rounded up to it, and rounding up twice would make a conversion look like a price change.
fn round_long_price(text: Str) -> Money? {
  lowered = text.trim_prefix("+").lower_ascii()
  (number, exponent) = lowered.cut('e')
  (whole, fraction) = number.cut('.')
  digits = whole + (fraction else "")
  if digits.is_empty() or not digits.bytes.all(byte => byte.is_digit()) { return none }

  // This many of the digits come no later than the ninth place.
  kept = whole.size + Money.places + try Exponent.of(try (exponent else "0").to_int())
  if kept < 0 { return Money.units(0) }
  if kept >= digits.size { return none }

  is_over_half = digits[kept..] > "5".pad_end(digits.size - kept, '0')
  cut = try "0{digits[..kept]}".to_int()
  Money.units(try cut.checked_add(if is_over_half { 1 } else { 0 }))
}

// Money.read allows three digits after an E.
type Exponent = Int where -999 <= it <= 999

pub fn Record.pack_size(self, number: Int) -> PiecesPerUnit? {
  @value(number, "a pack size", text => PiecesPerUnit.of(try text.to_int()))
}

pub fn Record.date(self, number: Int) -> time.Date? {
  @value(number, "a date as CCYYMMDD", text => {
    if text.size != 8 or not text.bytes.all(byte => byte.is_digit()) { return none }
    time.Date.parse("{text[..4]}-{text[4..6]}-{text[6..]}")
  })
}

// The seconds may be left out, or be followed by tenths or hundredths.
pub fn Record.time_of_day(self, number: Int) -> time.TimeOfDay? {
  @value(number, "a time as HHMM, HHMMSS or HHMMSSDD", text => {
    if text.size is not (4 | 6 | 7 | 8) or not text.bytes.all(byte => byte.is_digit()) {
      return none
    }

    digits = text.pad_end(8, '0')
    time.TimeOfDay.parse("{digits[..2]}:{digits[2..4]}:{digits[4..6]}.{digits[6..]}")
  })
}

// From `first` on, the elements are pairs of a qualifier and a part's number. A substitute's number
// (SR) outranks the supplier's number (VP). Other numbers can't be compared with the order's, so if
// there are only those, they might be hiding a substitution.
pub fn Record.part(self, first: Int) -> Part? {
  // No substitute goes unreported, nor any other part unless a substitute replaces it.
  claim if succeeds { names_only(self, first, "SR", result) }
  claim if succeeds and names_only(self, first, "SR", none) {
    names_only(self, first, "VP", result)
  }

  // Half of a pair may be a substitute that has slipped out of its place.
  for at in first..@elements.size by 2 {
    if not @element(at).is_empty() or not @element(at + 1).is_empty() {
      _ = @required(at)
      _ = @required(at + 1)
    }
  }

  if @part_after(first, "SR") is some(substitute) { return substitute }
  if @part_after(first, "VP") is some(part) { return part }

  for at in first..@elements.size {
    if not @element(at).is_empty() { fail @unsupported(at) }
  }

  none
}

// Nothing would say which of two different numbers is the part that's sent.
fn Record.part_after(self, first: Int, qualifier: Str) -> Part? {
  claim if succeeds { names_only(self, first, qualifier, result) }
  claim if succeeds and names_only(self, first, qualifier, none) { result is none }

  var found: Part? = none
  for at in first..@elements.size {
    if (at - first) % 2 != 0 or @element(at) != qualifier { continue }
    part = Part.of(@element(at + 1)) else fail @invalid(at + 1, "a part's number")
    if found is some(earlier) and earlier != part {
      fail @refusal(:invalid_value, "{@tag()} names both {earlier} and {part} as {qualifier}")
    }

    found = part
  }

  found
}

// Whether each number that has this qualifier is `part`. So if that's none, there's no such number.
spec fn names_only(record: Record, first: Int, qualifier: Str, part: Part?) -> Bool {
  every at in first..record.elements.size {
    if (at - first) % 2 == 0 and record.element(at) == qualifier {
      part is some(named) and named == record.element(at + 1)
    }
  }
}
