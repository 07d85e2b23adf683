// Compares prices that may be for different units.

part proofs/price

import ./order { Money, PiecesPerUnit, Price }
import ./rules { is_only_converted, is_shortened }

// `amount` buys `pieces` pieces. Dividing would lose a third of a cent, so it's never done.
pub data UnitPrice { amount: Price, pieces: PiecesPerUnit }

// What it costs, in billionths, for as many pieces as the product of the two packs. That's a whole
// number of either pack, so both prices can be put that way exactly.
fn UnitPrice.cost_beside(self, other: UnitPrice) -> i128 { i128(@amount.units) * other.pieces }

// How much more than `other` it costs, for that many pieces.
pub fn UnitPrice.gap_above(self, other: UnitPrice) -> i128 {
  @cost_beside(other) - other.cost_beside(self)
}

pub type PriceChange =
  // A piece costs exactly what it did.
  | same
  // The supplier converted the ordered price to a pack of another size, and rounded it or cut it
  // off after two or more places, which moved it by at most 1%. For 100 or 1,000 pieces, those may
  // be the places of one piece's price.
  | rounded
  | higher
  | lower

// Rounding or cutting off may move a price by at most one part in this many.
const rounding_parts = 100

// A Price's units in the last place of a number with 2, 3 and so on up to 9 places.
const rounding_steps = [10_000_000, 1_000_000, 100_000, 10_000, 1000, 100, 10, ninth_place]
const ninth_place = 1

pub fn PriceChange.is_repricing(self) -> Bool { self is :higher | :lower }

pub fn compare(ordered: UnitPrice, quoted: UnitPrice) -> PriceChange {
  // What the same number of pieces costs at each price.
  spec before = ordered.amount.units * quoted.pieces
  spec after = quoted.amount.units * ordered.pieces

  claim (result == :same) == (after == before)
  claim if result == :higher { after > before }
  claim if result == :lower { after < before }
  claim result.is_repricing() == not is_only_converted(ordered, quoted)

  // A conversion that's right to four places is no change, for a unit worth at least half a cent.
  spec is_right_to_four_places = quoted.amount.units % 100_000 == 0
    and 2 * max(after - before, before - after) <= 100_000 * ordered.pieces
  claim if quoted.pieces != ordered.pieces
      and is_right_to_four_places
      and before >= 5_000_000 * ordered.pieces {
    not result.is_repricing()
  }

  // A bill never moves by more than 1% unreported, nor at all if the unit is the same.
  claim if not result.is_repricing() { 99 * before <= 100 * after <= 101 * before }
  claim if quoted.pieces == ordered.pieces {
    result.is_repricing() == (quoted.amount != ordered.amount)
  }

  rise = quoted.gap_above(ordered)
  if rise == 0 { return :same }

  // Nothing has to be converted between packs of one size, so nothing excuses a gap there.
  if quoted.pieces != ordered.pieces
      and max(rise, -rise) * rounding_parts <= ordered.cost_beside(quoted)
      and (is_rounding_of(ordered, quoted) or is_rounding_by_the_piece(ordered, quoted)) {
    return :rounded
  }

  if rise > 0 { :higher } else { :lower }
}

// Whether `quoted` is the ordered price converted, and rounded or cut off after two to nine places.
fn is_rounding_of(ordered: UnitPrice, quoted: UnitPrice) -> Bool {
  claim result == any places in 2..=9 { is_shortened(10.power(9 - places), ordered, quoted) }

  proof near_is_shortened(ordered, quoted)
  rise = quoted.gap_above(ordered)
  rounding_steps.any(
    step => quoted.amount.units % step == 0 and can_rounding_make(rise, step, ordered)
  )
}

// Whether a conversion of `ordered` may be off by `rise` if its last place is worth `step`. Cutting
// digits off loses less than one step, and rounding up adds at most half of one.
fn can_rounding_make(rise: i128, step: Int, ordered: UnitPrice) -> Bool {
  step_cost = step * ordered.pieces
  -step_cost < rise and rise <= step_cost / 2
}

// A price for 100 or 1,000 pieces may be one piece's rounded price, with its point moved.
fn is_rounding_by_the_piece(ordered: UnitPrice, quoted: UnitPrice) -> Bool {
  // If we ordered by the piece, one piece's price needed no converting. Going from our 0.1255 to
  // 0.125 is a price change, and so it has to be when that's written as 12.50 a hundred.
  if ordered.pieces == 1 { return false }
  if quoted.pieces is not (100 | 1000) or quoted.amount.units % quoted.pieces != 0 { return false }

  one_piece = UnitPrice { amount: Money.units(quoted.amount.units / quoted.pieces), pieces: 1 }
  is_rounding_of(ordered, one_piece)
}

// Whether `quoted` is the ordered price converted to nine places, and those are too few to come
// within 1% of it.
pub fn needs_more_places(ordered: UnitPrice, quoted: UnitPrice) -> Bool {
  claim result == (is_shortened(1, ordered, quoted) and not is_only_converted(ordered, quoted))

  can_rounding_make(quoted.gap_above(ordered), ninth_place, ordered)
    and compare(ordered, quoted).is_repricing()
}
