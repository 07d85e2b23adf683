// Marks the entries of a line's history at which its price moved.

import ./history { Standing }
import ./order { Price }
import ./price { UnitPrice, compare }

// Each price is as it stands in its entry, or in the order.
pub data PriceMove { direction: Direction, old_price: UnitPrice, new_price: UnitPrice }

pub type Direction = rise | fall

// Is shown a line's entries, oldest first, and remembers what the next is compared with.
pub type Marker {
  ordered: UnitPrice,
  // The price of the newest entry that has one, or else the order's.
  last: UnitPrice,
  // The same, of the entries that have a mark.
  last_marked: UnitPrice,
  // What we made of the line's prices that had more than nine places.
  rounded_amounts: Set<Price> = Set(),
}

pub fn Marker.new(ordered: UnitPrice) -> Marker {
  Marker { ordered, last: ordered, last_marked: ordered }
}

pub fn Marker.note_rounded(edit self, amount: Price) { @rounded_amounts.add(amount) }

pub fn Marker.mark(edit self, standing: Standing) -> PriceMove? {
  new_price = try dearest_price(standing)
  has_moved = @is_move_to(new_price)
  old_price = replace(edit @last, new_price)
  if not has_moved { return none }

  @last_marked = new_price
  direction: Direction = if new_price.gap_above(old_price) > 0 { :rise } else { :fall }
  PriceMove { direction, old_price, new_price }
}

fn Marker.is_move_to(self, price: UnitPrice) -> Bool {
  if not compare(@last, price).is_repricing() { return false }
  if price.pieces == @last.pieces { return true }

  // Our own rounding moves an amount by up to half a billionth, which a larger pack multiplies.
  var leeway = 0
  if @rounded_amounts.has(@last.amount) { leeway += price.pieces }
  if @rounded_amounts.has(price.amount) { leeway += @last.pieces }
  if -leeway <= 2 * price.gap_above(@last) <= leeway { return false }

  // The last price may be a rounded one itself, as 0.83 a piece is of 10.00 a dozen. Then going
  // back to the dozen, or on to a third pack, is a change of unit alone.
  not [@ordered, @last_marked].any(
    source => not compare(source, @last).is_repricing()
      and not compare(source, price).is_repricing()
  )
}

// Of several portions that tie, the first counts.
fn dearest_price(standing: Standing) -> UnitPrice? {
  var dearest: UnitPrice? = none
  for traced in standing.portions {
    sent = traced.portion.delivery else continue
    if dearest is some(price) and sent.price.gap_above(price) <= 0 { continue }
    dearest = sent.price
  }

  dearest
}
