// Writes an order as an interchange with one 850 in it.

part proofs/writer

import time
import ./order { Order, OrderLine, Packs, fixed_size }
import ./segments { Delimiters }
import ./wire { split_by }

pub type ControlNumber = Int where 1 <= it <= 999_999_999

// What differs each time that an order is sent.
pub data Transmission {
  control_number: ControlNumber,
  date: time.Date,
  hour: time.Hour,
  minute: time.MinuteOrSecond,
}

// A segment's tag and elements.
type Row = List<Text>

pub fn write(order: Order, packs: Packs, transmission: Transmission) -> Text {
  delimiters = choose_delimiters(order)
  control = "{transmission.control_number}"
  padded_control = transmission.control_number.zero_pad(9)
  date = compact(transmission.date)
  clock = transmission.hour.zero_pad(2) + transmission.minute.zero_pad(2)
  unused = " ".repeat(10)

  var rows: List<Row> = [
    [
      "ISA",
      "00",
      unused,
      "00",
      unused,
      "ZZ",
      order.buyer.pad_end(15),
      "ZZ",
      order.supplier.pad_end(15),
      date[2..],
      clock,
      "U",
      "00401",
      padded_control,
      "0",
      "P",
      "{Char(delimiters.component)}",
    ],
    ["GS", "PO", order.buyer, order.supplier, date, clock, control, "X", "004010"],
  ]

  rows.append(transaction_set(order, packs))
  rows.push(["GE", "1", control])
  rows.push(["IEA", "1", padded_control])
  join_rows(rows, delimiters)
}

fn join_rows(rows: [Row], delimiters: Delimiters) -> Text {
  proved require delimiters.element < 0x80 and delimiters.terminator < 0x80
  claim result == joined(rows, delimiters)
  claim if are_distinct(delimiters) and (every row in rows { can_be_joined(row, delimiters) }) {
    split_by(result, delimiters) == rows
  } by {
    rows_split_back(rows, delimiters)
  }

  separator = "{Char(delimiters.element)}"
  rows.map(row => "{row.join(separator)}{Char(delimiters.terminator)}\n").join("")
}

fn transaction_set(order: Order, packs: Packs) -> List<Row> {
  var rows: List<Row> = [
    ["ST", "850", "0001"],
    ["BEG", "00", "SA", order.number, "", compact(order.date)],
    ["CUR", "BY", order.currency],
  ]

  for line in order.lines { rows.append(line_rows(line, packs)) }
  rows.push(["CTT", "{order.lines.size}"])
  rows.push(["SE", "{rows.size + 1}", "0001"])
  rows
}

fn line_rows(line: OrderLine, packs: Packs) -> List<Row> {
  price = line.price.text().without_trailing_zeros()
  var rows: List<Row> = [
    ["PO1", "{line.number}", "{line.quantity}", line.unit, price, "", "VP", line.part],
  ]

  // The supplier is told what we take a box to hold.
  if fixed_size(line.unit) is none { rows.push(["PO4", "{packs.ordered_size(line)}"]) }
  rows.push(["DTM", "002", compact(line.due)])
  rows
}

fn compact(date: time.Date) -> Text { date.text().replace("-", "") }

// X12 has no escapes, and a part such as M8*40 is common. So a delimiter that's in the order's text
// gives way to another. The last choices are control characters, which that text can't have.
fn choose_delimiters(order: Order) -> Delimiters {
  Delimiters {
    element: first_unused(order, ['*', '|', 0x1D]),
    component: first_unused(order, ['>', ':', 0x1F]),
    terminator: first_unused(order, ['~', '!', 0x1C]),
  }
}

fn first_unused(order: Order, choices: [u8]) -> u8 {
  claim not order.number.bytes.has(result)
  claim not order.buyer.bytes.has(result) and not order.supplier.bytes.has(result)
  claim every line in order.lines { not line.part.bytes.has(result) }

  choices.first_where(byte => not is_in_text(order, byte))
    else panic("an order's text is printable")
}

fn is_in_text(order: Order, byte: u8) -> Bool {
  order.number.bytes.has(byte)
    or order.buyer.bytes.has(byte)
    or order.supplier.bytes.has(byte)
    or order.lines.any(line => line.part.bytes.has(byte))
}
