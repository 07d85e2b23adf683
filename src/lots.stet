// Decides which of a line's pieces a newer reply is about, since a reply doesn't say.

import time
import ./acknowledgment { Acknowledgment }
import ./line { Offer, Outcome, Terms }
import ./order { Pieces }
import ./reply { Stamp }

// An answer that stands, and the reply that gave it.
pub data Lot { offer: Offer, reply: Stamp }

// Returns what's left of a line's `older` lots once a revision has given its `own`.
pub fn left_standing(
  older: [Lot],
  own: [Lot],
  has_new_quantity: Bool,
  ordered: Pieces,
  due: time.Date,
) -> List<Lot> {
  claim if (every lot in older { lot.offer.pieces > 0 }) {
    every lot in result { lot.offer.pieces > 0 }
  }

  answered = pieces_in(own)
  if answered >= ordered { return [] }
  if has_new_quantity or answered == 0 { return oldest_rejections(older, ordered - answered) }

  if share_replaced(older, own, ordered, due) is some(share) {
    return older.filter(lot => share != :answered(lot.offer.outcome(due)))
  }

  // Confirming some of what was all confirmed would be no news, so it may be a cut.
  if older is [whole]
      and whole.offer.pieces >= ordered
      and not (are_all(:confirmed, older, due) and are_all(:confirmed, own, due)) {
    return [whole.cut_to(whole.offer.pieces - answered)]
  }

  oldest_rejections(older, ordered - answered)
}

// One of the four kinds of pieces that a line's quantities count.
type Share = answered(Outcome) | unanswered

const shares: List<Share> = [
  :answered(:confirmed),
  :answered(:delayed),
  :answered(:rejected),
  :unanswered,
]

// A revision for just as many pieces as one of the line's shares is taken to be about that share.
fn share_replaced(older: [Lot], own: [Lot], ordered: Pieces, due: time.Date) -> Share? {
  matching = shares.filter(share => size_of(share, older, ordered, due) == pieces_in(own))
  if matching is [only] { return only }
  matching.first_where(share => share is :answered(outcome) and are_all(outcome, own, due))
}

fn size_of(share: Share, lots: [Lot], ordered: Pieces, due: time.Date) -> Int {
  match share {
    :answered(outcome) =>
      lots.sum(lot => if lot.offer.outcome(due) == outcome { lot.offer.pieces } else { 0 })
    :unanswered => max(ordered - pieces_in(lots), 0)
  }
}

fn oldest_rejections(lots: [Lot], room: Pieces) -> List<Lot> {
  var kept = List<Lot>(), left = room
  for lot in lots {
    if lot.offer.terms is not none or left == 0 { continue }
    pieces = min(lot.offer.pieces, left)
    kept.push(lot.cut_to(pieces))
    left -= pieces
  }

  kept
}

// Returns the lot at the late date in a reply's heading, or none if it doesn't move.
pub fn Lot.postponed(self, acknowledgment: Acknowledgment, reply: Stamp, due: time.Date) -> Lot? {
  terms = try @offer.terms
  expected = try terms.date
  var date = acknowledgment.dates.promised?.date else due

  // A date that's only requested never overrides an ACK's promise.
  if not terms.is_promised and acknowledgment.dates.requested is some(requested) {
    date = max(date, requested.date)
  }

  if date <= due or date <= expected { return none }
  offer = Offer {
    pieces: @offer.pieces,
    terms: Terms { part: terms.part, date, price: terms.price },
    segment: acknowledgment.source.position,
  }

  Lot { offer, reply }
}

fn Lot.cut_to(self, pieces: Pieces) -> Lot { Lot { ..self, offer: Offer { ..@offer, pieces } } }

fn pieces_in(lots: [Lot]) -> Int { lots.sum(lot => lot.offer.pieces) }

fn are_all(outcome: Outcome, lots: [Lot], due: time.Date) -> Bool {
  lots.all(lot => lot.offer.outcome(due) == outcome)
}
