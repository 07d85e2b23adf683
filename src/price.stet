// Compares prices that may be for different units.

import ./order { Money, PiecesPerUnit, Price }
import ./rules { is_only_converted, is_shortened }

// `amount` buys `pieces` pieces. Dividing would lose a third of a cent, so it's never done.
pub data UnitPrice { amount: Price, pieces: PiecesPerUnit }

// How much more it costs than `other`, in billionths, for as many pieces as the product of their
// packs.
pub fn UnitPrice.gap_above(self, other: UnitPrice) -> i128 {
  i128(@amount.units) * other.pieces - i128(other.amount.units) * @pieces
}

pub type PriceChange =
  // A piece costs exactly what it did.
  | same
  // The supplier converted the ordered price to a pack of another size, and rounded it or cut it
  // off after two or more places, which moved it by at most 1%. For 100 or 1,000 pieces, those may
  // be the places of one piece's price.
  | rounded
  | higher
  | lower

// Rounding or cutting off may move a price by at most one part in this many.
const rounding_parts = 100

// A Price's units in the last place of a number with 2, 3 and so on up to 9 places.
const rounding_steps = [10_000_000, 1_000_000, 100_000, 10_000, 1000, 100, 10, 1]

pub fn PriceChange.is_repricing(self) -> Bool { self is :higher | :lower }

pub fn compare(ordered: UnitPrice, quoted: UnitPrice) -> PriceChange {
  // What the same number of pieces costs at each price.
  spec before = ordered.amount.units * quoted.pieces
  spec after = quoted.amount.units * ordered.pieces

  claim (result == :same) == (after == before)
  claim if result == :higher { after > before }
  claim if result == :lower { after < before }
  claim result.is_repricing() == not is_only_converted(ordered, quoted)

  // A conversion that's right to four places is no change, for a unit worth at least half a cent.
  spec is_right_to_four_places = quoted.amount.units % 100_000 == 0
    and 2 * max(after - before, before - after) <= 100_000 * ordered.pieces
  claim if quoted.pieces != ordered.pieces
      and is_right_to_four_places
      and before >= 5_000_000 * ordered.pieces {
    not result.is_repricing()
  }

  // A bill never moves by more than 1% unreported, nor at all if the unit is the same.
  claim if not result.is_repricing() { 99 * before <= 100 * after <= 101 * before }
  claim if quoted.pieces == ordered.pieces {
    result.is_repricing() == (quoted.amount != ordered.amount)
  }

  ordered_cost = i128(ordered.amount.units) * quoted.pieces
  quoted_cost = i128(quoted.amount.units) * ordered.pieces
  if quoted_cost == ordered_cost { return :same }

  gap = max(quoted_cost - ordered_cost, ordered_cost - quoted_cost)
  is_rounded = is_rounding_of(ordered, quoted)
    or (ordered.pieces != 1
      and quoted.for_one_piece() is some(piece)
      and is_rounding_of(ordered, piece))
  if quoted.pieces != ordered.pieces and is_rounded and gap * rounding_parts <= ordered_cost {
    return :rounded
  }

  if quoted_cost > ordered_cost { :higher } else { :lower }
}

// Whether `quoted` is the ordered price converted, and rounded or cut off after two to nine places.
fn is_rounding_of(ordered: UnitPrice, quoted: UnitPrice) -> Bool {
  claim result == any places in 2..=9 { is_shortened(10.power(9 - places), ordered, quoted) }

  proof near_is_shortened(ordered, quoted)
  rise = quoted.gap_above(ordered)

  // Cutting digits off loses less than one step, and rounding up adds at most half of one.
  rounding_steps.any(step => {
    step_cost = i128(step) * ordered.pieces
    quoted.amount.units % step == 0 and -step_cost < rise and 2 * rise <= step_cost
  })
}

// A price for 100 or 1,000 pieces may be a piece's price with its point moved.
fn UnitPrice.for_one_piece(self) -> UnitPrice? {
  if @pieces is not (100 | 1000) or @amount.units % @pieces != 0 { return none }
  UnitPrice { amount: Money.units(@amount.units / @pieces), pieces: 1 }
}

// Whether `quoted` is the ordered price converted to nine places, and those are too few to come
// within 1% of it.
pub fn needs_more_places(ordered: UnitPrice, quoted: UnitPrice) -> Bool {
  claim result == (is_shortened(1, ordered, quoted) and not is_only_converted(ordered, quoted))

  rise = i128(quoted.amount.units) * ordered.pieces - i128(ordered.amount.units) * quoted.pieces
  -ordered.pieces < rise and 2 * rise <= ordered.pieces and compare(ordered, quoted).is_repricing()
}

// Measuring the gap gives the same answer as the rule's long division.
proof fn near_is_shortened(ordered: UnitPrice, quoted: UnitPrice) {
  spec rise = quoted.amount.units * ordered.pieces - ordered.amount.units * quoted.pieces
  claim every step in rounding_steps {
    is_shortened(step, ordered, quoted)
      == (quoted.amount.units % step == 0
        and -2 * step * ordered.pieces < 2 * rise <= step * ordered.pieces)
  }
}
