// A purchase order, and the pack sizes that turn its units into pieces.

import time

// The lengths are those of the X12 elements that hold each one.
pub type PartyId = Text where it.size <= 15 and is_identifier(it)
pub type OrderNumber = Text where it.size <= 22 and is_identifier(it)
pub type Part = Text where it.size <= 48 and is_identifier(it)
pub type Unit = Text where it.size == 2 and is_code(it)
pub type Currency = Text where it.size == 3 and is_code(it)
pub type PiecesPerUnit = Int where 1 <= it <= 999_999

// The largest quantity of the largest pack is a number of pieces that fits in 64 bits.
pub type Quantity = Int where 1 <= it <= 999_999_999_999
pub type Pieces = Int where 0 <= it <= 1_000_000_000_000_000_000

pub type Money = Decimal(9)
pub type Price = Money where 0 <= it < 1_000_000_000

pub type LineNumber = Int where it >= 1

pub data Order {
  number: OrderNumber,
  date: time.Date,
  buyer: PartyId,
  supplier: PartyId,
  currency: Currency,
  lines: List<OrderLine>,
}

pub data OrderLine {
  number: LineNumber,
  // The supplier's number for the part.
  part: Part,
  quantity: Quantity,
  unit: Unit,
  // The price of one unit.
  price: Price,
  due: time.Date,
}

// How many pieces of a part are in one unit, such as BX. EA, PC and DZ needn't be listed.
pub data PackSize { part: Part, unit: Unit, pieces: PiecesPerUnit }

// A mistake in the caller's own order or pack sizes.
pub data InvalidOrder { message: Text }

InvalidOrder is Shown {
  fn text(self) -> Text { @message }
}

// Printable ASCII. A space at either end wouldn't survive the trip, since X12 pads with spaces.
fn is_identifier(text: Str) -> Bool {
  not text.is_empty() and text == text.trim() and text.bytes.all(byte => byte is ' '..='~')
}

fn is_code(text: Str) -> Bool { text.bytes.all(byte => byte is 'A'..='Z' | '0'..='9') }

pub fn Order.check(self, packs: Packs) {
  if @lines.is_empty() {
    fail InvalidOrder { message: "order {@number} has no lines" }
  }

  var numbers = Set<Int>()
  for line in @lines {
    if numbers.has(line.number) {
      fail InvalidOrder { message: "order {@number} has line {line.number} twice" }
    }

    numbers.add(line.number)
    _ = packs.ordered_size(line)
  }
}

// Our own pack sizes, by their part and unit.
pub type Packs {
  sizes: Map<(Text, Text), PiecesPerUnit>,
  // The units that they're for, whatever the part.
  units: Set<Text>,
}

pub table fixed_size(unit: Str) -> PiecesPerUnit? {
  "EA" or "PC" => 1
  "DZ"         => 12
  else         => none
}

pub fn Packs.new(sizes: [PackSize]) -> Packs {
  // Each size that the caller lists is the one that's used, and none is made up or borrowed from
  // another part or unit.
  claim if succeeds {
    every size in sizes { result.size_of(size.part, size.unit) == size.pieces }
  }

  claim if succeeds {
    every part: Text, unit: Text {
      if not is_listed(sizes, part, unit) { result.size_of(part, unit) == standard_size(unit) }
    }
  }

  claim if succeeds {
    every unit: Text {
      result.lists_unit(unit) == any size in sizes { size.unit == unit }
    }
  }

  claim succeeds == sizes_agree(sizes)

  var packs = Packs { sizes: Map(), units: Set() }
  for at, size in sizes {
    invariant every done in sizes[..at] { packs.size_of(done.part, done.unit) == done.pieces }
    invariant every key, _ in packs.sizes { is_listed(sizes[..at], key.0, key.1) }

    if packs.size_of(size.part, size.unit) is some(known) and known != size.pieces {
      fail InvalidOrder {
        message: "one {size.unit} of {size.part} can't be both {known} and {size.pieces} pieces",
      }
    }

    packs.sizes[(size.part, size.unit)] = size.pieces
    packs.units.add(size.unit)
  }

  packs
}

pub fn Packs.size_of(self, part: Str, unit: Str) -> PiecesPerUnit? {
  claim if standard_size(unit) is some(size) { result == size }

  fixed_size(unit) else @sizes.get((Text(part), Text(unit)))
}

pub fn Packs.lists_unit(self, unit: Str) -> Bool { @units.has(unit) }

pub fn Packs.ordered_size(self, line: OrderLine) -> PiecesPerUnit {
  @size_of(line.part, line.unit) else fail InvalidOrder {
    message: "line {line.number} needs a pack size for {line.unit} of {line.part}",
  }
}

// These units hold the same number of pieces for every part and supplier.
pub spec fn standard_size(unit: Str) -> PiecesPerUnit? {
  if unit == "DZ" { 12 } else if unit == "EA" or unit == "PC" { 1 } else { none }
}

spec fn is_listed(sizes: [PackSize], part: Str, unit: Str) -> Bool {
  any size in sizes { size.part == part and size.unit == unit }
}

spec fn sizes_agree(sizes: [PackSize]) -> Bool {
  every size in sizes {
    (standard_size(size.unit) is none or standard_size(size.unit) == size.pieces)
      and every other in sizes {
        if other.part == size.part and other.unit == size.unit { other.pieces == size.pieces }
      }
  }
}
