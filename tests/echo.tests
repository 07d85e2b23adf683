// A made-up supplier sends an order's own segments back as its acknowledgment. Every line has to
// come back just as it was ordered, which checks the prices, pack sizes and dates that are written.

import time
import ../poack { read_acknowledgment, write_order }
import ../src/order { InvalidOrder, OrderLine, PackSize, Part, PiecesPerUnit, Price, Quantity }
import ../src/samples { bolts, date, order_of }
import ../src/writer { Transmission }

// `box` is the pieces in a box, or none to order by the dozen.
data Wanted { part: Part, quantity: Quantity, box: PiecesPerUnit?, price: Price, due: time.Date }
type Lines = List<Wanted> where 1 <= it.size <= 4

// It turns the envelopes around, and promises each line for its requested date.
fn echo(written: Str) -> Text {
  (separator, terminator) = (written[3..4], written[105..106])
  written.lines()
    .map(line => {
      var elements =
        line.trim_suffix(terminator).split_text(separator).map(element => Text(element))
      match elements[0] {
        "ISA" => elements.swap(6, 8)
        "ST" => elements[1] = "855"
        "BEG" => elements = ["BAK", "00", "AT", elements[3]]
        "DTM" => elements[1] = "067"
        else => {}
      }

      elements.join(separator) + terminator
    })
    .join("")
}

test "an order that's sent back is accepted, with its own quantities, prices and dates" (
  wanted: Lines,
  transmission: Transmission,
) {
  // Each line has a unit of its own, so that two boxes of one part can't disagree.
  var lines = List<OrderLine>(), pack_sizes = List<PackSize>()
  for at, Wanted { part, quantity, box, price, due } in wanted {
    unit = if box is none { "DZ" } else { "B{at}" }
    lines.push(OrderLine { number: at + 1, part, quantity, unit, price, due })
    pack_sizes.push(PackSize { part, unit, pieces: box else 12 })
  }

  order = order_of(lines)
  written = write_order(order, pack_sizes, transmission)
  expect written.count("\nPO4") == wanted.count(line => line.box is not none)

  reports = read_acknowledgment(order, pack_sizes, echo(written))
  for at, line in wanted {
    [portion] = reports[at].portions else panic("a line has one PO1")
    expect reports[at].status == :accepted
    expect portion.pieces == line.quantity * (line.box else 12)
    expect portion.delivery?.price_change == :same and portion.delivery?.date == line.due
  }
}

test "an order that has a mistake isn't written" {
  transmission = Transmission { control_number: 1, date: date("2027-01-08"), hour: 9, minute: 5 }
  box = PackSize { part: "BOLT-M8", unit: "BX", pieces: 100 }
  expect write_order(order_of([bolts()]), [box], transmission) succeeds
  expect write_order(order_of([]), [box], transmission) fails InvalidOrder { .. }
  expect write_order(order_of([bolts(), bolts()]), [box], transmission) fails InvalidOrder { .. }
  expect write_order(order_of([bolts()]), [], transmission) fails InvalidOrder { .. }
}
