// What must be true of a line that's followed through several replies. These call none of the code
// that revises one.

import ./history { FollowedLine, Standing }
import ./line { LineReport }
import ./lots { Lot }
import ./move_rules { are_marked_rightly, has_right_first_mark, show_known_prices }
import ./order { Order, OrderLine, Packs }
import ./rules { follows_rules }

// Each line obeys the rules of a report, both now and at each point in its history, whose marks
// are right.
pub spec fn are_followed(lines: [FollowedLine], order: Order, packs: Packs) -> Bool {
  lines.size == order.lines.size
    and every at, followed in lines { is_followed(followed, order.lines[at], packs) }
}

pub spec fn is_followed(followed: FollowedLine, line: OrderLine, packs: Packs) -> Bool {
  followed.number == line.number
    and packs.size_of(line.part, line.unit) is some(pack_size)
    and stands_by_rules(followed.standing, line, pack_size)
    and (every entry in followed.history { stands_by_rules(entry.standing, line, pack_size) })
    and are_marked_rightly(followed.history, followed.standing.ordered_price)
    and has_right_first_mark(followed.history, followed.standing.ordered_price)
    and show_known_prices(followed.history, followed.standing.ordered_price)
}

pub spec fn stands_by_rules(standing: Standing, line: OrderLine, pack_size: Int) -> Bool {
  opaque
  follows_rules(as_report(standing, line), line) and standing.ordered_price.pieces == pack_size
}

pub spec fn as_report(standing: Standing, line: OrderLine) -> LineReport {
  Standing { status, findings, is_split, quantities, ordered_price, .. } = standing
  LineReport {
    number: line.number,
    status,
    findings,
    is_split,
    quantities,
    ordered_price,
    portions: standing.portions.map(traced => traced.portion),
    segments: [],
  }
}

// Each answer keeps its pieces, part and price. None is taken back, gets a date or comes sooner.
pub spec fn clears_nothing(before: [Lot], after: [Lot]) -> Bool {
  before.is_empty()
    or (after.size == before.size and every at, lot in before { is_no_better(lot, after[at]) })
}

pub spec fn is_no_better(before: Lot, after: Lot) -> Bool {
  after == before
    or (after.offer.pieces == before.offer.pieces
      and before.offer.terms is some(was)
      and after.offer.terms is some(now)
      and now.part == was.part
      and now.price == was.price
      and was.date is some(expected)
      and now.date is some(date)
      and date > expected)
}

pub spec fn total_of(lots: [Lot]) -> Int { lots.sum(lot => lot.offer.pieces) }

pub spec fn rejected_in(lots: [Lot]) -> Int {
  lots.sum(lot => if lot.offer.terms is none { lot.offer.pieces } else { 0 })
}

// It's some or all of the other's pieces, on the same terms and by the same reply and segment.
pub spec fn is_part_of(lot: Lot, other: Lot) -> Bool {
  lot.reply == other.reply
    and lot.offer.segment == other.offer.segment
    and lot.offer.terms == other.offer.terms
    and lot.offer.pieces <= other.offer.pieces
}
