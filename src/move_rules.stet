// What must be true of the marks in a line's history. These call none of the code that makes one.

part proofs/move_rules

import ./history { Revision, TracedPortion }
import ./moves { PriceMove }
import ./price { UnitPrice }
import ./rules { is_only_converted }

pub spec fn are_marked_rightly(history: [Revision], ordered: UnitPrice) -> Bool {
  every at, entry in history {
    is_marked_rightly(
      entry.price_move,
      price_of(entry.standing.portions),
      ordered,
      last_marked_price(history[..at]),
      prices_since_mark(history[..at]),
    )
  }
}

pub spec fn is_marked_rightly(
  mark: PriceMove?,
  price: UnitPrice?,
  ordered: UnitPrice,
  last_marked: UnitPrice?,
  since_mark: [UnitPrice],
) -> Bool {
  opaque
  now = price else return mark is none
  last = last_marked else ordered
  is_conversion = are_both_from(ordered, last, now)
    or are_both_from(last, last, now)
    or any source in since_mark { are_both_from(source, last, now) }
  move = mark
    else return is_conversion or (last_marked is not none and are_within_ninth_place(last, now))

  not is_conversion
    and move.old_price == last
    and move.new_price == now
    and if move.direction == :rise { costs_more(now, last) } else { costs_more(last, now) }
}

// They're the same price, only converted, even if that's to packs of one size.
pub spec fn are_both_from(source: UnitPrice, one: UnitPrice, other: UnitPrice) -> Bool {
  is_only_converted(source, one) and is_only_converted(source, other)
}

// They're for packs of two sizes, and half a billionth on each amount would close the gap.
pub spec fn are_within_ninth_place(one: UnitPrice, other: UnitPrice) -> Bool {
  one.pieces != other.pieces
    and (2 * one.amount.units - 1) * other.pieces <= (2 * other.amount.units + 1) * one.pieces
    and (2 * other.amount.units - 1) * one.pieces <= (2 * one.amount.units + 1) * other.pieces
}

pub spec fn costs_more(one: UnitPrice, other: UnitPrice) -> Bool {
  one.amount.units * other.pieces > other.amount.units * one.pieces
}

// The price of the first of the dearest portions that will be sent.
pub spec fn price_of(portions: [TracedPortion]) -> UnitPrice? {
  claim (result is none) == every traced in portions { traced.portion.delivery is none }
  claim if result is some(price) {
    (any traced in portions { traced.portion.delivery?.price == price })
      and every traced in portions {
        if traced.portion.delivery is some(sent) { not costs_more(sent.price, price) }
      }
  }

  last = portions.last() else return none
  earlier = price_of(portions[..portions.size - 1])
  sent = last.portion.delivery else return earlier
  if earlier is some(price) and not costs_more(sent.price, price) { price } else { sent.price }
}

// The new price of the newest mark, if there is one.
pub spec fn last_marked_price(history: [Revision]) -> UnitPrice? {
  claim (result is not none) == has_mark(history)
  claim if result is some(price) {
    any entry in history { entry.price_move?.new_price == price }
  }

  newest = history.last() else return none
  newest.price_move?.new_price else last_marked_price(history[..history.size - 1])
}

// The prices of the entries after the newest mark, once each. With no mark, there are none.
pub spec fn prices_since_mark(history: [Revision]) -> [UnitPrice] {
  claim has_mark(history) or result.is_empty()

  newest = history.last() else return []
  older = history[..history.size - 1]
  price = price_of(newest.standing.portions)
  with_entry(prices_since_mark(older), newest.price_move, price, last_marked_price(older))
}

pub spec fn with_entry(
  since_mark: [UnitPrice],
  mark: PriceMove?,
  price: UnitPrice?,
  last_marked: UnitPrice?,
) -> [UnitPrice] {
  if mark is not none { return [] }
  if last_marked is not none and price is some(now) and not since_mark.has(now) {
    since_mark + [now]
  } else {
    since_mark
  }
}

// The buyer hears of it as soon as the price is no longer the order's, and not before.
pub spec fn has_right_first_mark(history: [Revision], ordered: UnitPrice) -> Bool {
  every at, entry in history {
    if not has_mark(history[..at]) {
      (entry.price_move is not none)
        == (price_of(entry.standing.portions) is some(price)
          and not is_only_converted(ordered, price))
    }
  }
}

pub spec fn has_mark(history: [Revision]) -> Bool {
  any entry in history { entry.price_move is not none }
}

// No mark shows a price that isn't in the history or the order.
pub spec fn show_known_prices(history: [Revision], ordered: UnitPrice) -> Bool {
  every entry in history {
    if entry.price_move is some(move) {
      is_known(move.old_price, history, ordered) and is_known(move.new_price, history, ordered)
    }
  }
}

spec fn is_known(price: UnitPrice, history: [Revision], ordered: UnitPrice) -> Bool {
  price == ordered or any entry in history {
    any traced in entry.standing.portions { traced.portion.delivery?.price == price }
  }
}
