// Decides what became of an order's line, once the supplier's answers are in pieces.

part proofs/line

import time
import ./order { OrderLine, Pieces, PiecesPerUnit }
import ./price { PriceChange, UnitPrice }
import ./refusal { Refusal }
import ./rules {
  adds_up, as_shown, comes_on_several_dates, follows_rules, has_right_findings, is_accepted_rightly,
  is_in_rank_order, is_judged_rightly, is_priced_fairly, is_repriced_rightly, offer_shown_by,
  pieces_sent, pieces_that_are, rank,
}
import ./segments { Segment }

pub type Status =
  // Just what was ordered is confirmed, on time and at its price.
  | accepted
  | rejected
  | substituted
  | repriced
  | delayed
  // The reply says nothing about some of the pieces.
  | unanswered
  // The reply answers for more pieces than were ordered.
  | excess

pub data LineReport {
  number: Int,
  // The first of the findings, or accepted if there are none.
  status: Status,
  // Each status but accepted that holds for any of the pieces, in the order that they're declared.
  findings: List<Status>,
  // Whether the pieces come on more than one date.
  is_split: Bool,
  quantities: Quantities,
  ordered_price: UnitPrice,
  portions: List<Portion>,
  // The segments that this report rests on, in the reply's order.
  segments: List<Segment>,
}

// All in pieces. confirmed + delayed + rejected + unanswered = ordered + excess.
pub data Quantities {
  ordered: Pieces,
  confirmed: Pieces,
  delayed: Pieces,
  rejected: Pieces,
  unanswered: Pieces,
  excess: Pieces,
}

// Pieces that the supplier answered for together.
pub data Portion {
  pieces: Pieces,
  outcome: Outcome,
  // What the supplier will send, or none if it rejects them.
  delivery: Delivery?,
  // The position of the segment that gives the answer.
  segment: Int,
}

pub type Outcome = confirmed | delayed | rejected

pub data Delivery {
  part: Text,
  // None if it's put off with no new date.
  date: time.Date?,
  price: UnitPrice,
  price_change: PriceChange,
}

// An answer in pieces, before it's compared with the order. A rejection has no terms.
pub data Offer { pieces: Pieces, terms: Terms?, segment: Int }

pub data Terms {
  part: Text,
  date: time.Date?,
  price: UnitPrice,
  // Whether the answer's own reply gave the price.
  is_quoted: Bool = false,
  // Whether the answer is an ACK with a promised date of its own.
  is_promised: Bool = false,
}

pub fn Offer.is_rejection_for_zero(self) -> Bool { @terms is none and @pieces == 0 }

pub fn Offer.outcome(self, due: time.Date) -> Outcome {
  terms = @terms else return :rejected
  if terms.date is some(date) and date <= due { :confirmed } else { :delayed }
}

pub fn report(
  line: OrderLine,
  pack_size: PiecesPerUnit,
  offers: [Offer],
  take segments: List<Segment>,
) -> LineReport {
  claim succeeds == (offers.sum(offer => offer.pieces) <= 1_000_000_000_000_000_000)
  claim if succeeds {
    follows_rules(result, line)
      and result.ordered_price.pieces == pack_size
      and result.segments == segments
  }

  // No answer is dropped, changed or counted twice.
  claim if succeeds {
    result.portions.map(offer_shown_by) == offers.filter(offer => offer.pieces > 0).map(as_shown)
  }

  claim if succeeds {
    result.portions.sum(portion => portion.pieces) == offers.sum(offer => offer.pieces)
  }

  // Only pieces that the supplier will send are confirmed or delayed.
  claim if succeeds {
    result.quantities.confirmed + result.quantities.delayed == offers.sum(pieces_sent)
  }

  claim if succeeds {
    result.findings.has(:unanswered) == (result.quantities.unanswered > 0)
  }

  check_total(offers)
  ordered_price = UnitPrice { amount: line.price, pieces: pack_size }
  portions =
    offers.filter(offer => offer.pieces > 0).map(offer => judge(offer, line.due, ordered_price))
  prove portions.sum(portion => portion.pieces) == offers.sum(offer => offer.pieces)
  quantities = tally(line.quantity * pack_size, portions)
  findings = list_findings(line, quantities, portions)

  made = LineReport {
    number: line.number,
    status: findings.first() else :accepted,
    findings,
    is_split: is_split(portions),
    quantities,
    ordered_price,
    portions,
    segments,
  }

  proof sent_pieces_are_counted(made.portions, offers)
  proof findings_are_right(made, line)
  proof prices_are_right(made, line)
  proof acceptance_is_right(made, line)
  made
}

// Refuses the first answer that takes a line past what its quantities can hold.
pub fn check_total(offers: [Offer]) {
  claim succeeds == (offers.sum(offer => offer.pieces) <= 1_000_000_000_000_000_000)

  var total: Pieces = 0
  for offer in offers {
    total = Pieces.of(total + offer.pieces) else fail Refusal {
      reason: :invalid_value,
      segment: offer.segment,
      message: "the line adds up to more than 10^18 pieces",
    }
  }
}

// The supplier's figures decide, whatever code it gave them.
fn judge(offer: Offer, due: time.Date, ordered_price: UnitPrice) -> Portion {
  claim is_judged_rightly(result, due, ordered_price) and result.pieces == offer.pieces
  claim offer_shown_by(result) == as_shown(offer)

  Offer { pieces, segment, .. } = offer
  outcome = offer.outcome(due)
  terms = offer.terms else return Portion { pieces, outcome, delivery: none, segment }
  price_change = price.compare(ordered_price, terms.price)
  delivery = Delivery { part: terms.part, date: terms.date, price: terms.price, price_change }
  Portion { pieces, outcome, delivery, segment }
}

fn tally(ordered: Pieces, portions: [Portion]) -> Quantities {
  proved require portions.sum(portion => portion.pieces) <= 1_000_000_000_000_000_000
  claim result.ordered == ordered and adds_up(result, portions)
  claim result.confirmed + result.delayed + result.rejected
    == portions.sum(portion => portion.pieces)

  var confirmed = 0, delayed = 0, rejected = 0
  for portion in portions {
    match portion.outcome {
      :confirmed => confirmed += portion.pieces
      :delayed => delayed += portion.pieces
      :rejected => rejected += portion.pieces
    }
  }

  answered = confirmed + delayed + rejected
  Quantities {
    ordered,
    confirmed,
    delayed,
    rejected,
    unanswered: max(ordered - answered, 0),
    excess: max(answered - ordered, 0),
  }
}

fn list_findings(line: OrderLine, quantities: Quantities, portions: [Portion]) -> List<Status> {
  claim every status: Status {
    result.has(status) == is_found(status, line, quantities, portions)
  }

  claim is_in_rank_order(result)

  proof filter_keeps_rank_order(Status.all, status => is_found(status, line, quantities, portions))
  Status.all.filter(status => is_found(status, line, quantities, portions))
}

fn is_found(status: Status, line: OrderLine, quantities: Quantities, portions: [Portion]) -> Bool {
  match status {
    :accepted => false
    :rejected => quantities.rejected > 0
    :substituted =>
      portions.any(portion => portion.delivery is some(delivery) and delivery.part != line.part)
    :repriced => portions.any(
      portion => portion.delivery is some(delivery) and delivery.price_change.is_repricing()
    )
    :delayed => quantities.delayed > 0
    :unanswered => quantities.unanswered > 0
    :excess => quantities.excess > 0
  }
}

fn is_split(portions: [Portion]) -> Bool {
  claim result == comes_on_several_dates(portions)

  deliveries = portions.filter_map(portion => portion.delivery)
  deliveries.any(delivery => delivery.date != deliveries[0].date)
}
