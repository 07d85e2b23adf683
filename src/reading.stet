// What a reply's answers for one line are read against.

import time
import ./acknowledgment { Acknowledgment, Item }
import ./order { OrderLine, Packs, PiecesPerUnit }

// One of an order's lines, beside one reply. It only borrows, so it costs nothing to make.
pub data Reading {
  line: read OrderLine,
  order_date: time.Date,
  packs: read Packs,
  acknowledgment: read Acknowledgment,
  // The reply's PO1s for the line. There may be none.
  po1s: [Item],
  // The PO4s of older replies, if this one relies on them. A reply that's read alone has none.
  older_packs: read SupplierPacks? = none,
}

// What a supplier's PO4s said is in a pack, by its part and unit.
pub type SupplierPacks = Map<(Text, Text), PiecesPerUnit>

// The pieces in the unit that was ordered, by our own pack sizes.
pub fn Reading.ordered_size(self) -> PiecesPerUnit { @packs.ordered_size(@line) }
