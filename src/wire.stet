// How a supplier reads the text of an order. Only claims use this, and it calls nothing in the
// writer.

import ./order { Order, OrderLine }
import ./segments { Delimiters }

// The supplier finds each of the order's texts whole and in its own element, with no component
// separator in it, and finds no lines but the order's.
pub spec fn is_read_as(text: [u8], order: Order) -> Bool {
  delimiters = declared_in(text) else return false
  segments = split_by(text, delimiters)
  names_order(segments, order)
    and items_in(segments) == order.lines.map(item_for)
    and every segment in segments[1..] {
      every element in segment { not element.has(delimiters.component) }
    }
}

pub spec fn names_order(segments: [[[u8]]], order: Order) -> Bool {
  [isa, gs, _, beg, cur, ..] = segments else return false
  isa.size == 17
    and isa[6] == order.buyer.bytes.pad_end(15, ' ')
    and isa[8] == order.supplier.bytes.pad_end(15, ' ')
    and gs.size == 9
    and gs[0] == "GS"
    and gs[2] == order.buyer
    and gs[3] == order.supplier
    and beg.size == 6
    and beg[0] == "BEG"
    and beg[3] == order.number
    and cur.size == 3
    and cur[0] == "CUR"
    and cur[2] == order.currency
}

// Each PO1, without its price, whose digits are only tested.
pub spec fn items_in(segments: [[[u8]]]) -> [[[u8]]] {
  segments.flat_map(segment => if segment.size > 0 and segment[0] == "PO1" {
    [if segment.size > 4 { segment.without(4) } else { segment }]
  } else {
    []
  })
}

pub spec fn item_for(line: OrderLine) -> [[u8]] {
  [
    "PO1",
    signed_decimal(line.number),
    signed_decimal(line.quantity),
    line.unit,
    "",
    "VP",
    line.part,
  ]
}

// ISA has a fixed width, so the delimiters that it declares are always in the same places.
pub spec fn declared_in(text: [u8]) -> Delimiters? {
  if text.size < 106 or text[..3] != "ISA" { return none }
  Delimiters { element: text[3], component: text[104], terminator: text[105] }
}

// Returns each segment's tag and elements. Line breaks are skipped.
pub spec fn split_by(text: [u8], delimiters: Delimiters) -> [[[u8]]] {
  opaque
  segments = text.filter(byte => byte != '\n').parts(delimiters.terminator)
  ended = if segments[segments.size - 1].size == 0 {
    segments[..segments.size - 1]
  } else {
    segments
  }

  ended.map(segment => segment.parts(delimiters.element))
}
