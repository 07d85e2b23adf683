// Marks the entries of a line's history at which its price moved.

import ./history { Standing }
import ./price { UnitPrice, compare }

// Each price is as it stands in its entry, or in the order.
pub data PriceMove { direction: Direction, old_price: UnitPrice, new_price: UnitPrice }

pub type Direction = rise | fall

// Is shown a line's entries, oldest first, and remembers what the next is compared with.
pub type Marker {
  // The price of the newest entry that has one, or else the order's.
  last: UnitPrice,
}

pub fn Marker.new(ordered: UnitPrice) -> Marker { Marker { last: ordered } }

pub fn Marker.mark(edit self, standing: Standing) -> PriceMove? {
  new_price = try dearest_price(standing)
  old_price = replace(edit @last, new_price)
  direction: Direction = match compare(old_price, new_price) {
    :same | :rounded => return none
    :higher => :rise
    :lower => :fall
  }

  PriceMove { direction, old_price, new_price }
}

// Of several portions that tie, the first counts.
fn dearest_price(standing: Standing) -> UnitPrice? {
  var dearest: UnitPrice? = none
  for traced in standing.portions {
    sent = traced.portion.delivery else continue
    if dearest is some(price) and sent.price.gap_above(price) <= 0 { continue }
    dearest = sent.price
  }

  dearest
}
