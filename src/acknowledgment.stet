// What a supplier said about one order, in the supplier's own units.

import time
import ./order { Money, Packs, Part, PiecesPerUnit, Price, Unit }
import ./refusal { Refusal }
import ./rules { has_number_for_unit }
import ./segments { Count, Record, Segment }

pub data Acknowledgment {
  // The BAK.
  source: Segment,
  purpose: Purpose,
  // What holds for a line that has no ACK.
  blanket: Code?,
  dates: Dates = Dates {},
  currencies: List<Record> = [],
  items: List<Item> = [],
} where blanket is none or blanket == :accept or blanket == :reject

// What a reply is to the older ones for its order.
pub type Purpose = update | replacement | duplicate

// A PO1 and the segments that follow it. A line may have several, each with its own price.
pub data Item {
  source: Segment,
  line_number: Int,
  count: Count?,
  unit: Unit?,
  quote: Quote?,
  part: Part?,
  // What the supplier says is in one `unit` of `part`.
  pack_size: PiecesPerUnit? = none,
  dates: Dates = Dates {},
  answers: List<Answer> = [],
  segments: List<Segment> = [],
}

// An ACK, with the dates that follow it.
pub data Answer { source: Segment, code: Code, amount: Amount?, part: Part?, dates: Dates }

pub data Amount { count: Count, unit: Unit }

// If `was_long`, the supplier gave more than nine places, and `price` is rounded.
pub data Quote { price: Price, per: Basis, was_long: Bool }
pub type Basis = unit(Unit) | pieces(PiecesPerUnit)

pub type Code = accept | recount | reprice | substitute | backorder | reschedule | reject

// The latest date of each kind. A requested date is usually just an echo of the order's.
pub data Dates {
  // To ship or to deliver.
  promised: Dated? = none,
  // Of those promises, just the ones to deliver.
  delivery: time.Date? = none,
  requested: Dated? = none,
}
  where delivery is none
    or (promised is some(dated) and delivery is some(date) and date <= dated.date)

pub data Dated { date: time.Date, source: Segment }

table code_named(name: Str) -> Code? {
  "IA" or "AC" or "AR" or "IC" => :accept
  "IQ"                         => :recount
  "IP"                         => :reprice
  "IS"                         => :substitute
  "IB"                         => :backorder
  "DR"                         => :reschedule
  "IR" or "ID"                 => :reject
  else                         => none
}

type DateKind = shipping | delivery | requested

table date_kind_named(qualifier: Str) -> DateKind? {
  "011" or "068"          => :shipping
  "017" or "067" or "069" => :delivery
  "002"                   => :requested
  else                    => none
}

pub fn Answer.is_put_off(self) -> Bool { @code is :backorder | :reschedule }

pub fn Dates.has_one_after(self, day: time.Date) -> Bool {
  (@promised is some(promised) and promised.date > day)
    or (@requested is some(requested) and requested.date > day)
}

// `records` runs from BAK to the segment before SE.
pub fn read(records: [Record]) -> Acknowledgment {
  var acknowledgment = read_heading(records[0])
  for record in records[1..] {
    if record.tag() == "PO1" { acknowledgment.items.push(read_item(record)) }
    match record.tag() {
      "CTT" | "AMT" => continue
      "CUR" => acknowledgment.currencies.push(record)
      "DTM" => {
        check_is_short(record)
        acknowledgment.current_dates().add(record, 1)
      }
      "PO4" => acknowledgment.current_item(record).set_pack_size(record)
      "ACK" => acknowledgment.add_answer(record)
      "PO1" | "REF" | "PER" | "N1" | "N2" | "N3" | "N4" | "N9" | "MSG" | "PID" | "TD5" => {}

      // Skipping a surcharge (SAC) or a schedule (SCH) would report a changed line as accepted.
      else => fail record.refusal(:unsupported, "{record.tag()} isn't in the dialect")
    }

    if edit acknowledgment.items.last() is some(item) { item.segments.push(record.source) }
  }

  acknowledgment
}

// A unit of two digits is likely to be a price or a quantity that has slipped out of its place. A
// PO4 doesn't vouch for it, since that would be there anyway.
pub fn check_units(records: [Record], packs: Packs) {
  claim succeeds == every record in records {
    if has_number_for_unit(record) { packs.lists_unit(record.element(3)) }
  }

  for record in records {
    if record.tag() is not ("PO1" | "ACK") { continue }
    unit = record.element(3)
    if unit.size == 2 and unit[0].is_digit() and unit[1].is_digit() and not packs.lists_unit(unit) {
      fail record.invalid(3, "a unit in our pack sizes")
    }
  }
}

// X12's longest BAK or DTM is under 200 bytes, so this leaves room for padding.
const max_shared_size = 1000

// A BAK or a DTM is copied for each line or ACK that rests on it, so a long one could fill memory.
fn check_is_short(record: Record) {
  if record.source.text.size > max_shared_size {
    fail record.refusal(:unsupported, "{record.tag()} is longer than {max_shared_size} bytes")
  }
}

fn read_heading(record: Record) -> Acknowledgment {
  check_is_short(record)

  // 00 is an original and 06 a confirmation. A cancellation would mean the opposite.
  purpose: Purpose = match record.required(1) {
    "00" | "06" => :update
    "05" => :replacement
    "07" => :duplicate
    else => fail record.unsupported(1)
  }

  blanket: Code? = match record.required(2) {
    "AC" | "AD" | "AK" => none
    "AE" | "AT" => :accept
    "RD" | "RJ" => :reject
    else => fail record.unsupported(2)
  }

  Acknowledgment { source: record.source, purpose, blanket }
}

fn read_item(record: Record) -> Item {
  line_number = record.line_number(1) else fail record.missing(1)
  Item {
    source: record.source,
    line_number,
    count: read_amount(record)?.count,
    unit: record.unit(3),
    quote: read_quote(record),
    part: record.part(6),
  }
}

// Reads a PO1's or an ACK's. The unit is checked even with no quantity, which may have slipped
// there.
fn read_amount(record: Record) -> Amount? {
  (count, unit) = (record.count(2), record.unit(3))
  Amount { count: try count, unit: unit else fail record.missing(3) }
}

// The basis is checked even with no price, which may have slipped there.
fn read_quote(record: Record) -> Quote? {
  pieces: PiecesPerUnit? = match record.element(5) {
    "" | "UM" => none
    "PE" => 1
    "HP" => 100
    "TP" => 1000
    else => fail record.unsupported(5)
  }

  price = try record.price(4)
  was_long = Money.read(record.element(4)) is none
  if pieces is some(count) { return Quote { price, per: :pieces(count), was_long } }
  Quote { price, per: :unit(record.unit(3) else fail record.missing(3)), was_long }
}

fn Acknowledgment.current_item(self, record: Record) -> edit Item fails Refusal {
  @items.last() else fail record.refusal(:malformed, "{record.tag()} comes before any PO1")
}

// A DTM belongs to the nearest ACK, PO1 or BAK above it.
fn Acknowledgment.current_dates(self) -> edit Dates {
  edit item = @items.last() else return @dates
  edit answer = item.answers.last() else return item.dates
  answer.dates
}

fn Acknowledgment.add_answer(edit self, record: Record) {
  code = code_named(record.required(1)) else fail record.unsupported(1)
  if @blanket == :reject and code != :reject {
    fail record.refusal(:invalid_value, "BAK rejects the order, but this ACK doesn't")
  }

  amount = read_amount(record)
  var dates = Dates {}
  if not record.element(4).is_empty() or not record.element(5).is_empty() { dates.add(record, 4) }
  @current_item(record).answers
    .push(Answer { source: record.source, code, amount, part: record.part(7), dates })
}

fn Item.set_pack_size(edit self, record: Record) {
  if @unit is none or @pack_size is not none or not @answers.is_empty() {
    fail record.refusal(
      :invalid_value,
      "a PO1 may have one PO4, before its ACKs, if it gives a unit",
    )
  }

  // The other elements describe inner packs, and would change what the first one counts.
  for number in 2..record.elements.size {
    if not record.element(number).is_empty() { fail record.unsupported(number) }
  }

  @pack_size = record.pack_size(1) else fail record.missing(1)
}

// Reads a qualifier, and the date in the element after it.
fn Dates.add(edit self, record: Record, qualifier: Int) {
  kind = date_kind_named(record.required(qualifier)) else fail record.unsupported(qualifier)
  date = record.date(qualifier + 1) else fail record.missing(qualifier + 1)
  dated = Dated { date, source: record.source }
  if kind == :requested {
    @requested = later(@requested, dated)
  } else {
    @promised = later(@promised, dated)
  }

  if kind == :delivery { @delivery = max(@delivery else date, date) }
}

fn later(kept: Dated?, dated: Dated) -> Dated {
  if kept is some(earlier) and earlier.date >= dated.date { earlier } else { dated }
}
