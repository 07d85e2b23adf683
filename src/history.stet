// Follows each of an order's lines through its replies, from the oldest to the newest.

import time
import ./acknowledgment { Acknowledgment, Item }
import ./line { LineReport, Offer, Portion, Quantities, Status, report }
import ./lots { Lot, left_standing }
import ./order { Order, OrderLine, Packs, PiecesPerUnit }
import ./price { UnitPrice }
import ./reconcile { bare_item, statement_on, supporting_segments }
import ./reply { Stamp }
import ./segments { Segment }
import ./sequence { Received }

pub data FollowedLine {
  number: Int,
  // Where it stands after all of the replies.
  standing: Standing,
  // An entry for each reply that revised it, oldest first.
  history: List<Revision>,
}

// Each field means what it does in a LineReport.
pub data Standing {
  status: Status,
  findings: List<Status>,
  is_split: Bool,
  quantities: Quantities,
  ordered_price: UnitPrice,
  portions: List<TracedPortion>,
}

// A portion, and the reply that its segment is in.
pub data TracedPortion { portion: Portion, reply: Stamp }

pub data Revision {
  reply: Stamp,
  // That reply's supporting segments for the line.
  segments: List<Segment>,
  // The line as it then stood.
  standing: Standing,
}

// What the replies so far have made of one line.
type Ledger {
  line: OrderLine,
  pack_size: PiecesPerUnit,
  lots: List<Lot> = [],
  // The last price that a reply gave for sent pieces of each part.
  prices: Map<Text, UnitPrice> = Map(),
  history: List<Revision> = [],
}

pub fn follow(order: Order, packs: Packs, sequence: [Received]) -> List<FollowedLine> {
  var ledgers = order.lines.map(line => Ledger { line, pack_size: packs.ordered_size(line) })
  for received in sequence {
    items_by_line = received.acknowledgment.items.group_by(item => item.line_number)
    for edit ledger in ledgers {
      ledger.apply(received, items_by_line.get(ledger.line.number) else [], order.date, packs)
    }
  }

  var lines = List<FollowedLine>()
  for ledger in take ledgers {
    standing = ledger.standing()
    lines.push(FollowedLine { number: ledger.line.number, standing, history: ledger.history })
  }

  lines
}

// `items` are the reply's PO1s for this line.
fn Ledger.apply(edit self, received: Received, items: [Item], order_date: time.Date, packs: Packs) {
  acknowledgment = received.acknowledgment
  if acknowledgment.purpose == :replacement {
    @lots.clear()
    @prices.clear()
  }

  if not items.is_empty() {
    @revise(received, items, order_date, packs)
  } else if @is_revised_with_no_po1(acknowledgment) {
    @revise(received, [bare_item(@line, acknowledgment)], order_date, packs)
  } else if acknowledgment.blanket == :accept {
    @postpone(acknowledgment, received.stamp)
  }
}

fn Ledger.is_revised_with_no_po1(self, acknowledgment: Acknowledgment) -> Bool {
  acknowledgment.purpose == :replacement
    or acknowledgment.blanket == :reject
    or (acknowledgment.blanket == :accept and @lots.is_empty())
}

fn Ledger.revise(
  edit self,
  received: Received,
  items: [Item],
  order_date: time.Date,
  packs: Packs,
) {
  statement = statement_on(@line, order_date, packs, received.acknowledgment, items) catch _ {
    panic("the reply wasn't refused when it was read alone")
  }

  offers = statement.offers.filter(offer => offer.pieces > 0)
  own = offers.map(offer => Lot { offer: at_last_price(offer, @prices), reply: received.stamp })
  for offer in offers {
    if offer.terms is some(terms) and terms.is_quoted { @prices[terms.part] = terms.price }
  }

  has_new_quantity = items.any(item => item.answers.any(answer => answer.code == :recount))
  ordered = @line.quantity * @pack_size
  @lots = left_standing(@lots, own, has_new_quantity, ordered, @line.due) + own
  @record(received.stamp, statement.segments)
}

fn Ledger.postpone(edit self, acknowledgment: Acknowledgment, reply: Stamp) {
  due = @line.due
  if not acknowledgment.dates.has_one_after(due)
      or @lots.all(lot => lot.postponed(acknowledgment, reply, due) is none) {
    return
  }

  @lots = @lots.map(lot => lot.postponed(acknowledgment, reply, due) else lot)
  @record(reply, supporting_segments(acknowledgment, [bare_item(@line, acknowledgment)], []))
}

// A supplier that has changed a price needn't repeat it.
fn at_last_price(take offer: Offer, prices: Map<Text, UnitPrice>) -> Offer {
  if edit offer.terms is some(terms)
      and not terms.is_quoted
      and prices.get(terms.part) is some(price) {
    terms.price = price
  }

  offer
}

fn Ledger.record(edit self, reply: Stamp, take segments: List<Segment>) {
  @history.push(Revision { reply, segments, standing: @standing() })
}

fn Ledger.standing(self) -> Standing {
  made = report(@line, @pack_size, @lots.map(lot => lot.offer), []) catch _ {
    panic("a line has no more pieces than were ordered, or than one reply gave it")
  }

  LineReport { status, findings, is_split, quantities, ordered_price, .. } = made
  portions = List.filled_by(@lots.size, at => TracedPortion {
    portion: made.portions[at],
    reply: @lots[at].reply,
  })

  Standing { status, findings, is_split, quantities, ordered_price, portions }
}
