// Writes an order as an interchange with one 850 in it.

part proofs/writer

import time
import ./order { Order, OrderLine, Packs, PartyId, Price, fixed_size }
import ./segments { Delimiters }
import ./wire { declared_in, is_read_as, item_for, items_in, names_order, split_by }

pub type ControlNumber = Int where 1 <= it <= 999_999_999

// What differs each time that an order is sent.
pub data Transmission {
  control_number: ControlNumber,
  date: time.Date,
  hour: time.Hour,
  minute: time.MinuteOrSecond,
}

// A segment's tag and elements.
type Row = List<Text>

pub fn write(order: Order, packs: Packs, transmission: Transmission) -> Text {
  claim if succeeds { is_read_as(result, order) }

  // Split by the delimiters that it declares, the text has just the elements that were put in it.
  claim if succeeds {
    declared_in(result) is some(declared)
      and split_by(result, declared) == interchange(order, packs, transmission, declared)
  }

  delimiters = choose_delimiters(order)
  rows = interchange(order, packs, transmission, delimiters)
  proof interchange_splits_back(rows, order, delimiters)
  join_rows(rows, delimiters)
}

fn interchange(
  order: Order,
  packs: Packs,
  transmission: Transmission,
  delimiters: Delimiters,
) -> List<Row> {
  proved require suit(delimiters, order)
  claim if succeeds {
    result.size > 0
      and is_header(result[0], order, delimiters)
      and are_clean(result[1..], delimiters)
  }

  claim if succeeds {
    names_order(result, order) and items_in(result) == order.lines.map(item_for)
  }

  control = "{transmission.control_number}"
  date = compact(transmission.date)
  var rows: List<Row> = [
    header(order, transmission, delimiters),
    ["GS", "PO", order.buyer, order.supplier, date, clock(transmission), control, "X", "004010"],
  ]

  rows.append(transaction_set(order, packs))
  rows.push(["GE", "1", control])
  rows.push(["IEA", "1", padded_control(transmission)])
  rows
}

fn header(order: Order, transmission: Transmission, delimiters: Delimiters) -> Row {
  proved require suit(delimiters, order)
  claim is_header(result, order, delimiters)

  unused = " ".repeat(10)
  [
    "ISA",
    "00",
    unused,
    "00",
    unused,
    "ZZ",
    padded_id(order.buyer),
    "ZZ",
    padded_id(order.supplier),
    compact(transmission.date)[2..],
    clock(transmission),
    "U",
    "00401",
    padded_control(transmission),
    "0",
    "P",
    "{Char(delimiters.component)}",
  ]
}

fn join_rows(rows: [Row], delimiters: Delimiters) -> Text {
  proved require delimiters.element < 0x80 and delimiters.terminator < 0x80
  claim result == joined(rows, delimiters)

  separator = "{Char(delimiters.element)}"
  rows.map(row => "{row.join(separator)}{Char(delimiters.terminator)}\n").join("")
}

fn transaction_set(order: Order, packs: Packs) -> List<Row> {
  claim if succeeds { are_made_from(result, order) }
  claim if succeeds { items_in(result) == order.lines.map(item_for) }
  claim if succeeds { begins_set(result, order) }

  var rows: List<Row> = [
    ["ST", "850", "0001"],
    ["BEG", "00", "SA", order.number, "", compact(order.date)],
    ["CUR", "BY", order.currency],
  ]

  for line in order.lines {
    invariant are_made_from(rows, order)

    rows.append(line_rows(line, packs))
  }

  rows.push(["CTT", "{order.lines.size}"])
  rows.push(["SE", "{rows.size + 1}", "0001"])
  rows
}

fn line_rows(line: OrderLine, packs: Packs) -> List<Row> {
  claim if succeeds {
    every row in result {
      row.size > 0 and every element in row { is_plain(element) or element == line.part }
    }
  }

  claim if succeeds { items_in(result) == [item_for(line)] }

  price = price_text(line.price)
  var rows: List<Row> = [
    ["PO1", "{line.number}", "{line.quantity}", line.unit, price, "", "VP", line.part],
  ]

  // The supplier is told what we take a box to hold.
  if fixed_size(line.unit) is none { rows.push(["PO4", "{packs.ordered_size(line)}"]) }
  rows.push(["DTM", "002", compact(line.due)])
  rows
}

fn padded_id(id: PartyId) -> Text {
  claim result == id.bytes.pad_end(15, ' ') and result.size == 15
  claim every byte in result.bytes { byte == ' ' or id.bytes.has(byte) }

  id.pad_end(15)
}

fn padded_control(transmission: Transmission) -> Text {
  claim is_plain(result) and result.size == 9

  transmission.control_number.zero_pad(9)
}

fn price_text(price: Price) -> Text {
  claim is_plain(result)

  price.text().without_trailing_zeros()
}

fn compact(date: time.Date) -> Text {
  claim is_plain(result) and result.size == 8

  date.text().replace("-", "")
}

fn clock(transmission: Transmission) -> Text {
  claim is_plain(result) and result.size == 4

  transmission.hour.zero_pad(2) + transmission.minute.zero_pad(2)
}

// X12 has no escapes, and a part such as M8*40 is common. So a delimiter that's in the order's text
// gives way to another. The last choices are control characters, which that text can't have.
fn choose_delimiters(order: Order) -> Delimiters {
  claim suit(result, order)

  prove not is_in_text(order, 0x1C) and not is_in_text(order, 0x1D) and not is_in_text(order, 0x1F)
  Delimiters {
    element: first_unused(order, ['*', '|', 0x1D]),
    component: first_unused(order, ['>', ':', 0x1F]),
    terminator: first_unused(order, ['~', '!', 0x1C]),
  }
}

fn first_unused(order: Order, choices: [u8]) -> u8 {
  proved require any byte in choices { not is_in_text(order, byte) }
  claim never panics
  claim choices.has(result)
  claim not order.number.bytes.has(result)
  claim not order.buyer.bytes.has(result) and not order.supplier.bytes.has(result)
  claim every line in order.lines { not line.part.bytes.has(result) }

  choices.first_where(byte => not is_in_text(order, byte))
    else panic("an order's text is printable")
}

fn is_in_text(order: Order, byte: u8) -> Bool {
  order.number.bytes.has(byte)
    or order.buyer.bytes.has(byte)
    or order.supplier.bytes.has(byte)
    or order.lines.any(line => line.part.bytes.has(byte))
}
