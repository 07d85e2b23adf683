// What must be true of a line that's followed through several replies. These call none of the code
// that revises one.

import ./history { FollowedLine, Standing }
import ./line { LineReport }
import ./order { Order, OrderLine, Packs }
import ./rules { follows_rules }

// Each line obeys the rules of a report, both now and at each point in its history.
pub spec fn are_followed(lines: [FollowedLine], order: Order, packs: Packs) -> Bool {
  lines.size == order.lines.size
    and every at, followed in lines { is_followed(followed, order.lines[at], packs) }
}

pub spec fn is_followed(followed: FollowedLine, line: OrderLine, packs: Packs) -> Bool {
  followed.number == line.number
    and packs.size_of(line.part, line.unit) is some(pack_size)
    and stands_by_rules(followed.standing, line, pack_size)
    and every entry in followed.history { stands_by_rules(entry.standing, line, pack_size) }
}

pub spec fn stands_by_rules(standing: Standing, line: OrderLine, pack_size: Int) -> Bool {
  opaque
  follows_rules(as_report(standing, line), line) and standing.ordered_price.pieces == pack_size
}

pub spec fn as_report(standing: Standing, line: OrderLine) -> LineReport {
  Standing { status, findings, is_split, quantities, ordered_price, .. } = standing
  LineReport {
    number: line.number,
    status,
    findings,
    is_split,
    quantities,
    ordered_price,
    portions: standing.portions.map(traced => traced.portion),
    segments: [],
  }
}
