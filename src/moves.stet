// Marks the entries of a line's history at which its price moved.

import ./acknowledgment { Item }
import ./history { Standing }
import ./move_rules {
  are_both_from, are_within_ninth_place, is_marked_rightly, price_of, with_entry,
}
import ./order { Price }
import ./price { UnitPrice, compare }

// The old price is the last mark's new one, or else the order's. Each is as it stands there.
pub data PriceMove { direction: Direction, old_price: UnitPrice, new_price: UnitPrice }

pub type Direction = rise | fall

// Is shown a line's entries, oldest first, and remembers what the next is compared with.
pub type Marker {
  pub readonly ordered: UnitPrice,
  // The new price of the newest mark, if there is one.
  pub readonly last_marked: UnitPrice? = none,
  // The prices of the entries after that mark.
  pub readonly since_mark: Set<UnitPrice> = Set(),
  // The nine places that we kept of each of the line's prices that had more.
  long_amounts: Set<Price> = Set(),
}
  claim @last_marked is not none or @since_mark.is_empty()

pub fn Marker.new(ordered: UnitPrice) -> Marker { Marker { ordered } }

pub fn Marker.note_long_prices(edit self, po1s: [Item]) {
  for item in po1s {
    if item.quote is some(quote) and quote.was_long { @long_amounts.add(quote.price) }
  }
}

pub fn Marker.mark(edit self, standing: Standing) -> PriceMove? {
  spec price = price_of(standing.portions)
  spec since = (old @since_mark).keys()
  claim is_marked_rightly(result, price, @ordered, old @last_marked, since)
  claim @last_marked == (result?.new_price else old @last_marked)
  claim @since_mark.keys() == with_entry(since, result, price, old @last_marked)

  new_price = try dearest_price(standing)
  if not @is_move_to(new_price) {
    if @last_marked is not none { @since_mark.add(new_price) }
    return none
  }

  old_price = @last_marked else @ordered
  @last_marked = new_price
  @since_mark = Set()
  direction: Direction = if new_price.gap_above(old_price) > 0 { :rise } else { :fall }
  PriceMove { direction, old_price, new_price }
}

fn Marker.is_move_to(self, price: UnitPrice) -> Bool {
  // What the same number of pieces costs at each price.
  spec old_price = @last_marked else @ordered
  spec before = old_price.amount.units * price.pieces
  spec after = price.amount.units * old_price.pieces

  // A change of unit alone is never a move. Nor does a bill move unmarked by more than from 1%
  // under a price to 1% over it, unless that's in the ninth place.
  claim if after == before { not result }
  claim if 99 * after > 101 * before or 99 * before > 101 * after {
    result or are_within_ninth_place(old_price, price)
  }

  spec is_explained = are_both_from(@ordered, old_price, price)
    or are_both_from(old_price, old_price, price)
    or (@last_marked is not none
      and any source in @since_mark.keys() { are_both_from(source, old_price, price) })
  claim if result {
    not is_explained
  } else {
    is_explained or (@last_marked is not none and are_within_ninth_place(old_price, price))
  }

  if @last_marked is some(marked) {
    not (@is_gap_from_long_prices(marked, price) or @have_one_source(marked, price))
  } else {
    // The order's price is exact, so the first mark comes just when a report would be repriced.
    compare(@ordered, price).is_repricing()
  }
}

// Whether the gap may only come from our keeping nine places of a longer price. That moves an
// amount by up to half a billionth, which the other price's pack multiplies.
fn Marker.is_gap_from_long_prices(self, marked: UnitPrice, price: UnitPrice) -> Bool {
  var leeway = 0
  if @long_amounts.has(marked.amount) { leeway += price.pieces }
  if @long_amounts.has(price.amount) { leeway += marked.pieces }
  price.pieces != marked.pieces and -leeway <= 2 * price.gap_above(marked) <= leeway
}

// The marked price may be one that the supplier rounded, as 0.83 a piece is of 10.00 a dozen. Then
// going back to the dozen, or rounding that in another way, is a change of unit alone.
fn Marker.have_one_source(self, marked: UnitPrice, price: UnitPrice) -> Bool {
  explains(marked, marked, price)
    or explains(@ordered, marked, price)
    or @since_mark.any(source => explains(source, marked, price))
}

// Whether both prices are `source`, only converted.
fn explains(source: UnitPrice, one: UnitPrice, other: UnitPrice) -> Bool {
  claim result == are_both_from(source, one, other)

  not compare(source, one).is_repricing() and not compare(source, other).is_repricing()
}

// Of several portions that tie, the first counts.
fn dearest_price(standing: Standing) -> UnitPrice? {
  claim result == price_of(standing.portions)

  var dearest: UnitPrice? = none
  for at, traced in standing.portions {
    invariant dearest == price_of(standing.portions[..at])

    sent = traced.portion.delivery else continue
    if dearest is some(price) and sent.price.gap_above(price) <= 0 { continue }
    dearest = sent.price
  }

  dearest
}
