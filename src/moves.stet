// Marks the entries of a line's history at which its price moved.

import ./history { Standing }
import ./move_rules { are_both_from, are_within_ninth_place, is_marked_rightly, price_of }
import ./order { Price }
import ./price { UnitPrice, compare }

// Each price is as it stands in its entry, or in the order.
pub data PriceMove { direction: Direction, old_price: UnitPrice, new_price: UnitPrice }

pub type Direction = rise | fall

// Is shown a line's entries, oldest first, and remembers what the next is compared with.
pub type Marker {
  pub readonly ordered: UnitPrice,
  // The price of the newest entry that has one, or else the order's.
  pub readonly last: UnitPrice,
  // The same, of the entries that have a mark.
  pub readonly last_marked: UnitPrice,
  // What we made of the line's prices that had more than nine places.
  rounded_amounts: Set<Price> = Set(),
}

pub fn Marker.new(ordered: UnitPrice) -> Marker {
  Marker { ordered, last: ordered, last_marked: ordered }
}

pub fn Marker.note_rounded(edit self, amount: Price) { @rounded_amounts.add(amount) }

pub fn Marker.mark(edit self, standing: Standing) -> PriceMove? {
  spec price = price_of(standing.portions)
  claim is_marked_rightly(result, price, @ordered, old @last, old @last_marked)
  claim @last == (price else old @last)
  claim @last_marked == (result?.new_price else old @last_marked)

  new_price = try dearest_price(standing)
  has_moved = @is_move_to(new_price)
  old_price = replace(edit @last, new_price)
  if not has_moved { return none }

  @last_marked = new_price
  direction: Direction = if new_price.gap_above(old_price) > 0 { :rise } else { :fall }
  PriceMove { direction, old_price, new_price }
}

fn Marker.is_move_to(self, price: UnitPrice) -> Bool {
  // What the same number of pieces costs at each price.
  spec before = @last.amount.units * price.pieces
  spec after = price.amount.units * @last.pieces

  // A change of unit alone is never a move. Nor does a bill move unmarked if the pack is the same,
  // or by more than from 1% under a price to 1% over it, unless that's in the ninth place.
  claim if after == before { not result }
  claim if price.pieces == @last.pieces { result == (price.amount != @last.amount) }
  claim if 99 * after > 101 * before or 99 * before > 101 * after {
    result or are_within_ninth_place(@last, price)
  }

  if not compare(@last, price).is_repricing() { return false }
  if price.pieces == @last.pieces { return true }

  // Our own rounding moves an amount by up to half a billionth, which a larger pack multiplies.
  var leeway = 0
  if @rounded_amounts.has(@last.amount) { leeway += price.pieces }
  if @rounded_amounts.has(price.amount) { leeway += @last.pieces }
  if -leeway <= 2 * price.gap_above(@last) <= leeway { return false }

  // The last price may be a rounded one itself, as 0.83 a piece is of 10.00 a dozen. Then going
  // back to the dozen, or on to a third pack, is a change of unit alone.
  not [@ordered, @last_marked].any(
    source => not compare(source, @last).is_repricing()
      and not compare(source, price).is_repricing()
  )
}

// Of several portions that tie, the first counts.
fn dearest_price(standing: Standing) -> UnitPrice? {
  claim result == price_of(standing.portions)

  var dearest: UnitPrice? = none
  for at, traced in standing.portions {
    invariant dearest == price_of(standing.portions[..at])

    sent = traced.portion.delivery else continue
    if dearest is some(price) and sent.price.gap_above(price) <= 0 { continue }
    dearest = sent.price
  }

  dearest
}
