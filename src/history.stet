// Follows each of an order's lines through its replies, from the oldest to the newest.

import ./acknowledgment { Acknowledgment }
import ./history_rules { are_followed, clears_nothing, is_followed, stands_by_rules }
import ./line { LineReport, Offer, Portion, Quantities, Status, check_total, report }
import ./lots { LastRevision, Lot, left_standing }
import ./meaning { po1s_for }
import ./move_rules {
  are_marked_rightly, last_marked_price, prices_since_mark, right_marks_begin_rightly,
  right_marks_show_known_prices,
}
import ./moves { Marker, PriceMove }
import ./offers { Context }
import ./order { Order, OrderLine, Packs, PiecesPerUnit }
import ./price { UnitPrice }
import ./reading { Reading, SupplierPacks }
import ./reconcile { statement_on, supporting_segments }
import ./refusal { Refusal, RefusedReply }
import ./reply { Stamp }
import ./rules { as_shown, offer_shown_by }
import ./segments { Segment }
import ./sequence { Received }

pub data FollowedLine {
  number: Int,
  // Where it stands after all of the replies.
  standing: Standing,
  // An entry for each reply that revised it, oldest first.
  history: List<Revision>,
}

// Each field means what it does in a LineReport.
pub data Standing {
  status: Status,
  findings: List<Status>,
  is_split: Bool,
  quantities: Quantities,
  ordered_price: UnitPrice,
  portions: List<TracedPortion>,
}

// A portion, and the reply that its segment is in.
pub data TracedPortion { portion: Portion, reply: Stamp }

pub data Revision {
  reply: Stamp,
  // That reply's supporting segments for the line.
  segments: List<Segment>,
  // The line as it then stood.
  standing: Standing,
  // How the line's price moved with this reply, or none if it didn't.
  price_move: PriceMove?,
}

// What the replies so far have made of one line.
type Ledger {
  line: OrderLine,
  pack_size: PiecesPerUnit,
  lots: List<Lot> = [],
  // It's none if the last revision only moved pieces to its heading's date.
  last_revision: LastRevision? = none,
  // The last price that a reply gave for sent pieces of each part.
  prices: Map<Text, UnitPrice> = Map(),
  // The last PO4 that a reply gave for each part and unit.
  supplier_packs: SupplierPacks = Map(),
  history: List<Revision> = [],
  marker: Marker,
}
  claim every lot in @lots { lot.offer.pieces > 0 }
  claim every entry in @history { stands_by_rules(entry.standing, @line, @pack_size) }
  claim @marker.ordered == UnitPrice { amount: @line.price, pieces: @pack_size }
  claim @marker.last_marked == last_marked_price(@history)
  claim @marker.since_mark.keys() == prices_since_mark(@history)
  claim are_marked_rightly(@history, @marker.ordered)

pub fn follow(order: Order, packs: Packs, sequence: [Received]) -> List<FollowedLine> {
  claim if succeeds { are_followed(result, order, packs) }

  var ledgers = order.lines.map(line => Ledger(line, packs.ordered_size(line)))
  for received in sequence {
    invariant are_for(ledgers, order, packs)

    acknowledgment = received.acknowledgment
    items_by_line = acknowledgment.items.group_by(item => item.line_number)
    for at, edit ledger in ledgers {
      invariant are_for(ledgers, order, packs)

      line = order.lines[at]
      po1s = items_by_line.get(line.number) else []
      alone = Reading { line, order_date: order.date, packs, acknowledgment, po1s }
      ledger.apply(alone, received.stamp) catch Refusal(refusal) {
        fail RefusedReply { place: received.place, refusal }
      }
    }
  }

  var lines = List<FollowedLine>()
  for at, ledger in take ledgers {
    invariant lines.size == at
    invariant every done, followed in lines { is_followed(followed, order.lines[done], packs) }

    standing = ledger.standing()
    proof right_marks_begin_rightly(ledger.history, standing.ordered_price)
    proof right_marks_show_known_prices(ledger.history, standing.ordered_price)
    lines.push(FollowedLine { number: ledger.line.number, standing, history: ledger.history })
  }

  lines
}

spec fn are_for(ledgers: [Ledger], order: Order, packs: Packs) -> Bool {
  ledgers.size == order.lines.size and every at, line in order.lines {
    ledgers[at].line == line and packs.size_of(line.part, line.unit) == ledgers[at].pack_size
  }
}

fn Ledger.new(take line: OrderLine, pack_size: PiecesPerUnit) -> Ledger {
  marker = Marker(UnitPrice { amount: line.price, pieces: pack_size })
  Ledger { line, pack_size, marker }
}

// A reply is refused if an older PO4 leaves its PO1s with no meaning.
fn Ledger.apply(edit self, alone: Reading, reply: Stamp) {
  proved require alone.line == @line and alone.po1s == po1s_for(@line, alone.acknowledgment)

  claim if alone.po1s.is_empty()
      and alone.acknowledgment.purpose != :replacement
      and alone.acknowledgment.blanket != :reject {
    clears_nothing(old @lots, @lots)
  }

  claim if alone.acknowledgment.purpose != :replacement
      and (every item in alone.po1s { item.pack_size is none }) {
    identical(@supplier_packs, old @supplier_packs)
  }

  acknowledgment = alone.acknowledgment
  if acknowledgment.purpose == :replacement {
    @lots.clear()
    @prices.clear()
    @supplier_packs.clear()
  }

  if not alone.po1s.is_empty() or @is_revised_with_no_po1(acknowledgment) {
    @revise(alone, reply)
    @note_packs(alone)
  } else if acknowledgment.blanket == :accept {
    @postpone(alone, reply)
  }
}

fn Ledger.is_revised_with_no_po1(self, acknowledgment: Acknowledgment) -> Bool {
  acknowledgment.purpose == :replacement
    or acknowledgment.blanket == :reject
    or (acknowledgment.blanket == :accept and @lots.is_empty())
}

fn Ledger.revise(edit self, alone: Reading, reply: Stamp) {
  proved require alone.line == @line and alone.po1s == po1s_for(@line, alone.acknowledgment)

  // A reply with a PO4 of its own may mean our packs where it gives none.
  items = alone.po1s
  has_po4 = items.any(item => item.pack_size is not none)
  statement =
    statement_on(if has_po4 { alone } else { Reading { ..alone, older_packs: @supplier_packs } })

  // The line's total was only checked in our packs, which may be smaller.
  check_total(statement.offers)

  offers = statement.offers.filter(offer => offer.pieces > 0)
  own = offers.map(offer => Lot { offer: at_last_price(offer, @prices), reply })
  for offer in offers {
    if offer.terms is some(terms) and terms.is_quoted { @prices[terms.part] = terms.price }
  }

  for item in items {
    if item.quote is some(quote) and quote.was_long { @marker.note_rounded(quote.price) }
  }

  has_new_quantity = items.any(item => item.answers.any(answer => answer.code == :recount))
  ordered = @line.quantity * @pack_size
  @lots = left_standing(@lots, own, has_new_quantity, ordered, @line.due, @last_revision) + own
  bak_position = alone.acknowledgment.source.position
  @last_revision = LastRevision { reply, bak_position, has_new_quantity }
  @record(reply, statement.segments)
}

fn Ledger.note_packs(edit self, reading: Reading) {
  for item in reading.po1s {
    if item.pack_size is some(size) and item.unit is some(unit) {
      part = Context(item, reading).part()
      @supplier_packs[(Text(part), unit)] = size
    }
  }
}

fn Ledger.postpone(edit self, reading: Reading, reply: Stamp) {
  (acknowledgment, due) = (reading.acknowledgment, @line.due)
  if not acknowledgment.dates.has_one_after(due)
      or @lots.all(lot => lot.postponed(acknowledgment, reply, due) is none) {
    return
  }

  @lots = @lots.map(lot => lot.postponed(acknowledgment, reply, due) else lot)
  @last_revision = none
  @record(reply, supporting_segments(reading, []))
}

// A supplier that has changed a price needn't repeat it.
fn at_last_price(take offer: Offer, prices: Map<Text, UnitPrice>) -> Offer {
  if edit offer.terms is some(terms)
      and not terms.is_quoted
      and prices.get(terms.part) is some(price) {
    terms.price = price
  }

  offer
}

fn Ledger.record(edit self, reply: Stamp, take segments: List<Segment>) {
  standing = @standing()
  price_move = @marker.mark(standing)
  @history.push(Revision { reply, segments, standing, price_move })
}

fn Ledger.standing(self) -> Standing {
  claim stands_by_rules(result, @line, @pack_size) and result.ordered_price == @marker.ordered

  // Each portion is its lot's answer, and names the reply that gave it.
  claim result.portions.size == @lots.size and every at, lot in @lots {
    result.portions[at].reply == lot.reply
      and offer_shown_by(result.portions[at].portion) == as_shown(lot.offer)
  }

  made = report(@line, @pack_size, @lots.map(lot => lot.offer), []) catch _ {
    panic("a line has no more pieces than were ordered, or than one reply gave it")
  }

  LineReport { status, findings, is_split, quantities, ordered_price, .. } = made
  portions = List.filled_by(@lots.size, at => TracedPortion {
    portion: made.portions[at],
    reply: @lots[at].reply,
  })

  Standing { status, findings, is_split, quantities, ordered_price, portions }
}
