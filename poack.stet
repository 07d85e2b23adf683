// Writes X12-style purchase orders, and reads suppliers' acknowledgments against them.

import ./src/order { InvalidOrder, Order, PackSize, Packs }
import ./src/refusal { Refusal }
import ./src/reply { Reply }
import ./src/writer { Transmission }

// Returns the interchange to send to the supplier.
export fn write_order(order: Order, pack_sizes: [PackSize], transmission: Transmission) -> Text
    fails InvalidOrder {
  order.check()
  writer.write(order, Packs(pack_sizes), transmission)
}

// Returns the numbers of the orders that a reply acknowledges, so that the caller can fetch them.
export fn acknowledged_orders(reply: [u8]) -> List<Text> fails Refusal {
  Reply(reply).order_numbers()
}
