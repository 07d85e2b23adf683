// Decides which of a line's pieces a newer reply is about, since a reply doesn't say.

part proofs/lots

import time
import ./acknowledgment { Acknowledgment }
import ./history_rules { is_no_better, is_part_of, rejected_in, total_of }
import ./line { Offer, Outcome, Terms }
import ./order { Pieces }
import ./reply { Stamp }

// An answer that stands, and the reply that gave it.
pub data Lot { offer: Offer, reply: Stamp }

// Returns what's left of a line's `older` lots once a revision has given its `own`.
pub fn left_standing(
  older: [Lot],
  own: [Lot],
  has_new_quantity: Bool,
  ordered: Pieces,
  due: time.Date,
  last: LastRevision?,
) -> List<Lot> {
  claim if (every lot in older { lot.offer.pieces > 0 }) {
    every lot in result { lot.offer.pieces > 0 }
  }

  // No answer is made up or altered, and none stands beside a revision of the whole line.
  claim every lot in result {
    any other in older { is_part_of(lot, other) }
  }

  claim if total_of(own) >= ordered { result.is_empty() }

  // Putting two replies together never makes an excess, or adds to one.
  claim total_of(result) + total_of(own) <= max(ordered, max(total_of(older), total_of(own)))

  // Rejected pieces only give way to the revision's own, so they never turn into unanswered ones.
  claim rejected_in(result) + total_of(own) >= min(rejected_in(older), ordered)

  // Saying the same thing again changes none of the line's quantities.
  claim if last is some(revision)
      and 0 < total_of(own) < ordered
      and (revision.has_new_quantity or not has_new_quantity)
      and older.filter(lot => revision.gave(lot)).map(gist) == own.map(gist) {
    every outcome: Outcome {
      pieces_with(outcome, result, due) + pieces_with(outcome, own, due)
        == pieces_with(outcome, older, due)
    }
  }

  answered = pieces_in(own)
  match subject_of(older, own, has_new_quantity, ordered, due, last) {
    :whole_line => []
    :repeat(revision) => {
      proof repeat_takes_the_place(revision, older, own, due)
      older.filter(lot => not revision.gave(lot))
    }
    :share(share) => {
      proof share_is_taken_out(share, older, due)
      older.filter(lot => share != :answered(lot.offer.outcome(due)))
    }
    :part_of_only_lot => [older[0].cut_to(older[0].offer.pieces - answered)]
    :unknown => oldest_rejections(older, ordered - answered)
  }
}

// The pieces that a revision is taken to be about.
type Subject =
  | whole_line
  // Those that the last revision's PO1s gave, since it says the same.
  | repeat(LastRevision)
  | share(Share)
  // Some of a line that stood wholly in one lot.
  | part_of_only_lot
  | unknown

// The guesses go from the surest to the least sure, and the first that fits counts.
fn subject_of(
  older: [Lot],
  own: [Lot],
  has_new_quantity: Bool,
  ordered: Pieces,
  due: time.Date,
  last: LastRevision?,
) -> Subject {
  answered = pieces_in(own)
  if answered >= ordered { return :whole_line }
  if answered == 0 { return :unknown }
  if last is some(revision) and revision.is_repeated_by(own, has_new_quantity, older) {
    return :repeat(revision)
  }

  // A new quantity is the line's new size, so it doesn't point to any pieces of that number.
  if has_new_quantity { return :unknown }
  if share_replaced(older, own, ordered, due) is some(share) { return :share(share) }

  // Confirming some of what was all confirmed would be no news, so it may be a cut.
  if older is [whole]
      and whole.offer.pieces >= ordered
      and not (are_all(:confirmed, older, due) and are_all(:confirmed, own, due)) {
    return :part_of_only_lot
  }

  :unknown
}

// Enough of a revision to tell whether the next one repeats it.
pub data LastRevision { reply: Stamp, bak_position: Int, has_new_quantity: Bool }

// An IQ that only the newer reply has is news, even if the lots are the same.
fn LastRevision.is_repeated_by(self, own: [Lot], has_new_quantity: Bool, older: [Lot]) -> Bool {
  (@has_new_quantity or not has_new_quantity)
    and older.filter(lot => @gave(lot)).map(gist) == own.map(gist)
}

// Whether one of its PO1s gave the lot. Such a lot points at its ACK, or at a PO1 that has none.
// The only other lots of a reply point at its BAK, which answered for a line with no PO1, or
// rejected what the PO1s left. A repeat of the PO1s leaves those standing.
fn LastRevision.gave(self, lot: Lot) -> Bool {
  lot.reply == @reply and lot.offer.segment != @bak_position
}

// What a repeat has to match. The outcome follows from it, and the price may differ.
data Gist { pieces: Pieces, part: Text?, date: time.Date? }

fn gist(lot: Lot) -> Gist {
  Gist { pieces: lot.offer.pieces, part: lot.offer.terms?.part, date: lot.offer.terms?.date }
}

// One of the four kinds of pieces that a line's quantities count.
type Share = answered(Outcome) | unanswered

const shares: List<Share> = [
  :answered(:confirmed),
  :answered(:delayed),
  :answered(:rejected),
  :unanswered,
]

// A revision for just as many pieces as one of the line's shares is taken to be about that share.
fn share_replaced(older: [Lot], own: [Lot], ordered: Pieces, due: time.Date) -> Share? {
  claim if result is :answered(outcome) { pieces_with(outcome, older, due) == total_of(own) }
  claim if result == :unanswered { max(ordered - total_of(older), 0) == total_of(own) }

  matching = shares.filter(share => size_of(share, older, ordered, due) == pieces_in(own))
  if matching is [only] { return only }
  matching.first_where(share => share is :answered(outcome) and are_all(outcome, own, due))
}

fn size_of(share: Share, lots: [Lot], ordered: Pieces, due: time.Date) -> Int {
  match share {
    :answered(outcome) =>
      lots.sum(lot => if lot.offer.outcome(due) == outcome { lot.offer.pieces } else { 0 })
    :unanswered => max(ordered - pieces_in(lots), 0)
  }
}

fn oldest_rejections(lots: [Lot], room: Pieces) -> List<Lot> {
  claim every lot in result {
    any other in lots {
      is_part_of(lot, other) and (lot.offer.pieces > 0 or other.offer.pieces == 0)
    }
  }

  claim total_of(result) == rejected_in(result) == min(rejected_in(lots), room)

  var kept = List<Lot>(), left = room
  for lot in lots {
    if lot.offer.terms is not none or left == 0 { continue }
    pieces = min(lot.offer.pieces, left)
    kept.push(lot.cut_to(pieces))
    left -= pieces
  }

  kept
}

// Returns the lot at the late date in a reply's heading, or none if it doesn't move.
pub fn Lot.postponed(self, acknowledgment: Acknowledgment, reply: Stamp, due: time.Date) -> Lot? {
  claim if result is some(moved) {
    is_no_better(self, moved)
      and moved.reply == reply
      and moved.offer.segment == acknowledgment.source.position
  }

  // A date that's only requested never overrides an ACK's promise.
  claim if @offer.terms is some(terms) and terms.is_promised and result is some(moved) {
    acknowledgment.dates.promised is some(promised) and moved.offer.terms?.date == promised.date
  }

  // No pieces are still expected before a late date that the heading promises.
  claim if acknowledgment.dates.promised is some(promised)
      and promised.date > due
      and (result else self).offer.terms?.date is some(date) {
    date >= promised.date
  }

  terms = try @offer.terms
  expected = try terms.date
  var date = acknowledgment.dates.promised?.date else due
  if not terms.is_promised and acknowledgment.dates.requested is some(requested) {
    date = max(date, requested.date)
  }

  if date <= due or date <= expected { return none }
  offer = Offer {
    pieces: @offer.pieces,
    terms: Terms { part: terms.part, date, price: terms.price },
    segment: acknowledgment.source.position,
  }

  Lot { offer, reply }
}

fn Lot.cut_to(self, pieces: Pieces) -> Lot { Lot { ..self, offer: Offer { ..@offer, pieces } } }

fn pieces_in(lots: [Lot]) -> Int { lots.sum(lot => lot.offer.pieces) }

fn are_all(outcome: Outcome, lots: [Lot], due: time.Date) -> Bool {
  lots.all(lot => lot.offer.outcome(due) == outcome)
}

spec fn pieces_with(outcome: Outcome, lots: [Lot], due: time.Date) -> Int {
  lots.sum(lot => if lot.offer.outcome(due) == outcome { lot.offer.pieces } else { 0 })
}
