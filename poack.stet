// Writes X12-style purchase orders, and reads suppliers' acknowledgments against them.

import ./src/order { InvalidOrder, Order, PackSize, Packs }
import ./src/writer { Transmission }

// Returns the interchange to send to the supplier.
export fn write_order(order: Order, pack_sizes: [PackSize], transmission: Transmission) -> Text
    fails InvalidOrder {
  order.check()
  writer.write(order, Packs(pack_sizes), transmission)
}
