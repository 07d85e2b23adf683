// Sets an acknowledgment beside its order, line by line.

part proofs/reconcile

import ./acknowledgment { Acknowledgment, Item }
import ./line { LineReport, Offer, report }
import ./meaning { is_readable, items_for, lone_reading, offers_for, po1s_for, rest_rejected }
import ./offers { Context }
import ./order { Order, Packs, Pieces }
import ./reading { Reading }
import ./refusal { Refusal }
import ./rules {
  can_be_counted, can_be_reconciled, comes_late, covers_line, is_about, is_reconciled,
  is_rejection_for_zero, is_rejection_with_no_quantity, is_reported, warns_of_delay,
}
import ./segments { Segment }

// All that one reply says of one line, and the segments that say it.
pub data Statement { offers: List<Offer>, segments: List<Segment> }

pub fn reconcile(order: Order, packs: Packs, acknowledgment: Acknowledgment) -> List<LineReport> {
  claim succeeds == can_be_reconciled(order, packs, acknowledgment)
  claim if succeeds { is_reconciled(result, order, packs, acknowledgment) }

  check_is_for(order, acknowledgment)
  items_by_line = acknowledgment.items.group_by(item => item.line_number)
  order.lines.map(line => {
    po1s = items_by_line.get(line.number) else []
    reading = Reading { line, order_date: order.date, packs, acknowledgment, po1s }

    // The rules about the whole order are stated of this same reading.
    prove identical(reading, lone_reading(line, order, packs, acknowledgment))
    reconcile_line(reading)
  })
}

// Refuses what `reconcile` would. It skips the lines that have no PO1, which can't be at fault in a
// valid order, since an order may have many lines and many replies that name only a few.
pub fn check_can_reconcile(order: Order, packs: Packs, acknowledgment: Acknowledgment) {
  claim if (every ordered in order.lines {
    packs.size_of(ordered.part, ordered.unit) is not none
  }) {
    succeeds == can_be_reconciled(order, packs, acknowledgment)
  }

  check_is_for(order, acknowledgment)
  items_by_line = acknowledgment.items.group_by(item => item.line_number)
  for line in order.lines {
    proof silence_can_be_counted(lone_reading(line, order, packs, acknowledgment))
    po1s = items_by_line.get(line.number) else continue
    _ = reconcile_line(Reading { line, order_date: order.date, packs, acknowledgment, po1s })
  }
}

fn reconcile_line(reading: Reading) -> LineReport {
  proved require reading.po1s == po1s_for(reading.line, reading.acknowledgment)
  claim succeeds == can_be_counted(reading)
  claim if succeeds { is_reported(result, reading) }

  Statement { offers, segments } = statement_on(reading)
  report(reading.line, reading.ordered_size(), offers, segments)
}

pub fn statement_on(reading: Reading) -> Statement {
  proved require reading.po1s == po1s_for(reading.line, reading.acknowledgment)
  claim if succeeds
      and (any item in reading.po1s { warns_of_delay(item, reading.line, reading.order_date) }) {
    any offer in result.offers { comes_late(offer, reading.line) }
  }

  claim if succeeds
      and (reading.acknowledgment.blanket == :reject or any item in reading.po1s {
        any answer in item.answers {
          is_rejection_for_zero(answer, item) or is_rejection_with_no_quantity(answer, item)
        }
      }) {
    result.offers.sum(offer => offer.pieces) >= reading.line.quantity * reading.ordered_size()
  }

  ordered = reading.line.quantity * reading.ordered_size()
  var offers = gather_offers(reading)
  reject_the_rest(edit offers, ordered, reading.acknowledgment)
  segments = supporting_segments(reading, offers)
  Statement { offers, segments }
}

fn check_is_for(order: Order, acknowledgment: Acknowledgment) {
  claim succeeds == is_about(order, acknowledgment)

  for record in acknowledgment.currencies {
    currency = record.required(2)
    if currency != order.currency {
      fail record.refusal(
        :wrong_order,
        "the reply is in {currency}, and the order in {order.currency}",
      )
    }
  }

  // A line that the supplier added would be billed, yet be in no line's report.
  numbers = Set.of(order.lines.map(ordered => Int(ordered.number)))
  if acknowledgment.items.first_where(item => not numbers.has(item.line_number)) is some(item) {
    fail Refusal {
      reason: :wrong_order,
      segment: item.source.position,
      message: "the order has no line {item.line_number}",
    }
  }
}

fn gather_offers(reading: Reading) -> List<Offer> {
  claim succeeds == is_readable(reading)
  claim if succeeds { result == offers_for(reading) }
  claim if succeeds
      and (any item in reading.po1s {
        any answer in item.answers { is_rejection_for_zero(answer, item) }
      }) {
    any offer in result { offer.is_rejection_for_zero() }
  }

  claim if succeeds
      and (any item in reading.po1s {
        any answer in item.answers { is_rejection_with_no_quantity(answer, item) }
      }) {
    any offer in result { covers_line(offer, reading.line, reading.packs) }
  }

  claim if succeeds
      and (any item in reading.po1s { warns_of_delay(item, reading.line, reading.order_date) }) {
    any offer in result { comes_late(offer, reading.line) }
  }

  items = if reading.po1s.is_empty() { [bare_item(reading)] } else { reading.po1s }
  prove items == items_for(reading)
  items.flat_map(item => Context(item, reading).offers())
}

// Stands for a line that the reply doesn't mention, so that only the BAK answers for it.
fn bare_item(reading: Reading) -> Item {
  Item {
    source: reading.acknowledgment.source,
    line_number: reading.line.number,
    count: none,
    unit: none,
    quote: none,
    part: none,
  }
}

// A rejection for 0, or of the whole order, is for the ordered pieces that no other answer covers.
fn reject_the_rest(edit offers: List<Offer>, ordered: Pieces, acknowledgment: Acknowledgment) {
  claim offers == old offers + rest_rejected(old offers, ordered, acknowledgment)

  // It takes nothing from another answer, and never makes an excess or adds to one.
  spec answered = (old offers).sum(offer => offer.pieces)
  claim offers.size >= (old offers).size and offers[..(old offers).size] == old offers
  claim offers.sum(offer => offer.pieces) <= max(answered, ordered)

  // It leaves no piece unanswered.
  claim if acknowledgment.blanket == :reject
      or (any offer in old offers { offer.is_rejection_for_zero() }) {
    offers.sum(offer => offer.pieces) >= ordered
  }

  segment = if offers.first_where(offer => offer.is_rejection_for_zero()) is some(first) {
    first.segment
  } else if acknowledgment.blanket == :reject {
    acknowledgment.source.position
  } else {
    return
  }

  left = ordered - offers.sum(offer => i128(offer.pieces))
  if left > 0 {
    offers.push(Offer { pieces: Int(left), terms: none, segment })
  }
}

pub fn supporting_segments(reading: Reading, offers: [Offer]) -> List<Segment> {
  Reading { acknowledgment, po1s, .. } = reading
  var segments = po1s.flat_map(item => item.segments)
  if po1s.is_empty()
      or po1s.any(item => item.answers.is_empty())
      or offers.any(offer => offer.segment == acknowledgment.source.position) {
    segments.push(acknowledgment.source)
  }

  if acknowledgment.dates.promised is some(dated) { segments.push(dated.source) }
  if acknowledgment.dates.requested is some(dated) { segments.push(dated.source) }
  segments.sort_by(segment => segment.position)
  segments
}
