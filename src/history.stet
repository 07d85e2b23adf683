// Follows each of an order's lines through its replies, from the oldest to the newest.

import ./carryover { Carryover }
import ./history_rules { are_followed, clears_nothing, is_followed, stands_by_rules }
import ./line { LineReport, Portion, Quantities, Status, report }
import ./meaning { po1s_for }
import ./move_rules {
  are_marked_rightly, last_marked_price, prices_since_mark, right_marks_begin_rightly,
  right_marks_show_known_prices,
}
import ./moves { Marker, PriceMove }
import ./order { Order, OrderLine, Packs, PiecesPerUnit }
import ./price { UnitPrice }
import ./reading { Reading }
import ./reconcile { Statement, supporting_segments }
import ./refusal { Refusal, RefusedReply }
import ./reply { Stamp }
import ./rules { as_shown, offer_shown_by }
import ./segments { Segment }
import ./sequence { Received }

pub data FollowedLine {
  number: Int,
  // Where it stands after all of the replies.
  standing: Standing,
  // An entry for each reply that revised it, oldest first.
  history: List<Revision>,
}

// Each field means what it does in a LineReport.
pub data Standing {
  status: Status,
  findings: List<Status>,
  is_split: Bool,
  quantities: Quantities,
  ordered_price: UnitPrice,
  portions: List<TracedPortion>,
}

// A portion, and the reply that its segment is in.
pub data TracedPortion { portion: Portion, reply: Stamp }

pub data Revision {
  reply: Stamp,
  // That reply's supporting segments for the line.
  segments: List<Segment>,
  // The line as it then stood.
  standing: Standing,
  // How the line's price moved with this reply, or none if it didn't.
  price_move: PriceMove?,
}

// What the replies so far have made of one line.
type Ledger {
  line: OrderLine,
  pack_size: PiecesPerUnit,
  // A replacement withdraws this.
  carryover: Carryover = Carryover(),
  // These outlast a replacement, so that its price is compared with the last mark's.
  history: List<Revision> = [],
  marker: Marker,
}
  claim every entry in @history { stands_by_rules(entry.standing, @line, @pack_size) }
  claim @marker.ordered == UnitPrice { amount: @line.price, pieces: @pack_size }
  claim @marker.last_marked == last_marked_price(@history)
  claim @marker.since_mark.keys() == prices_since_mark(@history)
  claim are_marked_rightly(@history, @marker.ordered)

pub fn follow(order: Order, packs: Packs, sequence: [Received]) -> List<FollowedLine> {
  claim if succeeds { are_followed(result, order, packs) }

  var ledgers = order.lines.map(line => Ledger(line, packs.ordered_size(line)))
  for received in sequence {
    invariant are_for(ledgers, order, packs)

    acknowledgment = received.acknowledgment
    items_by_line = acknowledgment.items.group_by(item => item.line_number)
    for at, edit ledger in ledgers {
      invariant are_for(ledgers, order, packs)

      line = order.lines[at]
      po1s = items_by_line.get(line.number) else []
      alone = Reading { line, order_date: order.date, packs, acknowledgment, po1s }
      ledger.apply(alone, received.stamp) catch Refusal(refusal) {
        fail RefusedReply { place: received.place, refusal }
      }
    }
  }

  var lines = List<FollowedLine>()
  for at, ledger in take ledgers {
    invariant lines.size == at
    invariant every done, followed in lines { is_followed(followed, order.lines[done], packs) }

    standing = ledger.standing()
    proof right_marks_begin_rightly(ledger.history, standing.ordered_price)
    proof right_marks_show_known_prices(ledger.history, standing.ordered_price)
    lines.push(FollowedLine { number: ledger.line.number, standing, history: ledger.history })
  }

  lines
}

spec fn are_for(ledgers: [Ledger], order: Order, packs: Packs) -> Bool {
  ledgers.size == order.lines.size and every at, line in order.lines {
    ledgers[at].line == line and packs.size_of(line.part, line.unit) == ledgers[at].pack_size
  }
}

fn Ledger.new(take line: OrderLine, pack_size: PiecesPerUnit) -> Ledger {
  marker = Marker(UnitPrice { amount: line.price, pieces: pack_size })
  Ledger { line, pack_size, marker }
}

// A reply is refused if an older PO4 leaves its PO1s with no meaning.
fn Ledger.apply(edit self, alone: Reading, reply: Stamp) {
  proved require alone.line == @line and alone.po1s == po1s_for(@line, alone.acknowledgment)

  claim if alone.po1s.is_empty()
      and alone.acknowledgment.purpose != :replacement
      and alone.acknowledgment.blanket != :reject {
    clears_nothing(old @carryover.lots, @carryover.lots)
  }

  claim if alone.acknowledgment.purpose != :replacement
      and (every item in alone.po1s { item.pack_size is none }) {
    identical(@carryover.supplier_packs, old @carryover.supplier_packs)
  }

  if alone.acknowledgment.purpose == :replacement { @carryover = Carryover() }

  if @is_answered_by(alone) {
    @revise(alone, reply)
  } else if alone.acknowledgment.blanket == :accept and @carryover.postpone(alone, reply) {
    @record(reply, supporting_segments(alone, []))
  }
}

// Whether the reply answers for the line, by its PO1s or else by its BAK.
fn Ledger.is_answered_by(self, reading: Reading) -> Bool {
  acknowledgment = reading.acknowledgment
  not reading.po1s.is_empty()
    or acknowledgment.purpose == :replacement
    or acknowledgment.blanket == :reject
    or (acknowledgment.blanket == :accept and @carryover.lots.is_empty())
}

fn Ledger.revise(edit self, alone: Reading, reply: Stamp) {
  proved require alone.line == @line and alone.po1s == po1s_for(@line, alone.acknowledgment)

  Statement { offers, segments } = @carryover.read(alone)
  @carryover.revise(alone, offers, reply)
  @marker.note_long_prices(alone.po1s)
  @record(reply, segments)
}

fn Ledger.record(edit self, reply: Stamp, take segments: List<Segment>) {
  standing = @standing()
  price_move = @marker.mark(standing)
  @history.push(Revision { reply, segments, standing, price_move })
}

fn Ledger.standing(self) -> Standing {
  claim stands_by_rules(result, @line, @pack_size) and result.ordered_price == @marker.ordered

  // Each portion is its lot's answer, and names the reply that gave it.
  claim result.portions.size == @carryover.lots.size and every at, lot in @carryover.lots {
    result.portions[at].reply == lot.reply
      and offer_shown_by(result.portions[at].portion) == as_shown(lot.offer)
  }

  lots = @carryover.lots
  made = report(@line, @pack_size, lots.map(lot => lot.offer), []) catch _ {
    panic("a line has no more pieces than were ordered, or than one reply gave it")
  }

  LineReport { status, findings, is_split, quantities, ordered_price, .. } = made
  portions = List.filled_by(lots.size, at => TracedPortion {
    portion: made.portions[at],
    reply: lots[at].reply,
  })

  Standing { status, findings, is_split, quantities, ordered_price, portions }
}
