// An order that the tests share.

import time
import ./order { Order, OrderLine, PackSize }

pub fn date(text: Str) -> time.Date { time.Date.parse(text) else panic("that's a date") }

pub fn bolts() -> OrderLine {
  OrderLine {
    number: 1,
    part: "BOLT-M8",
    quantity: 10,
    unit: "BX",
    price: 12.50,
    due: date("2027-02-01"),
  }
}

pub fn nuts() -> OrderLine {
  OrderLine {
    number: 2,
    part: "NUT-M8",
    quantity: 500,
    unit: "EA",
    price: 0.04,
    due: date("2027-02-15"),
  }
}

pub fn order_of(take lines: List<OrderLine>) -> Order {
  Order {
    number: "PO-1001",
    date: date("2027-01-07"),
    buyer: "PARTSCO",
    supplier: "ACME",
    currency: "USD",
    lines,
  }
}

pub const pack_sizes: List<PackSize> = [
  PackSize { part: "BOLT-M8", unit: "BX", pieces: 100 },
  PackSize { part: "BOLT-M8", unit: "CA", pieces: 1000 },
  PackSize { part: "BOLT-M8-ZN", unit: "BX", pieces: 50 },
]
