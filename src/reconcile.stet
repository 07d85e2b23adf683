// Sets an acknowledgment beside its order, line by line.

import time
import ./acknowledgment { Acknowledgment, Item }
import ./line { LineReport, Offer }
import ./meaning { is_readable, items_for, offers_for, rest_rejected }
import ./offers { Context, SupplierPacks, only_rejects }
import ./order { Order, OrderLine, Packs, Pieces }
import ./refusal { Refusal }
import ./rules {
  can_be_counted, can_be_reconciled, comes_late, covers_line, follows_rules, gives_every_answer,
  heeds_delays, heeds_rejections, is_about, is_reconciled, is_rejection_for_zero,
  is_rejection_with_no_quantity, rejects_only_the_rest, warns_of_delay,
}
import ./segments { Segment }

// All that one reply says of one line, and the segments that say it.
pub data Statement { offers: List<Offer>, segments: List<Segment> }

pub fn reconcile(order: Order, packs: Packs, acknowledgment: Acknowledgment) -> List<LineReport> {
  claim succeeds == can_be_reconciled(order, packs, acknowledgment)
  claim if succeeds { is_reconciled(result, order, packs, acknowledgment) }

  check_is_for(order, acknowledgment)
  items_by_line = acknowledgment.items.group_by(item => item.line_number)
  order.lines.map(ordered => {
    items = items_by_line.get(ordered.number) else [bare_item(ordered, acknowledgment)]
    reconcile_line(ordered, order.date, packs, acknowledgment, items)
  })
}

// Refuses what `reconcile` would. It skips the lines that have no PO1, which can't be at fault in a
// valid order, since an order may have many lines and many replies that name only a few.
pub fn check_can_reconcile(order: Order, packs: Packs, acknowledgment: Acknowledgment) {
  claim if (every ordered in order.lines {
    packs.size_of(ordered.part, ordered.unit) is not none
  }) {
    succeeds == can_be_reconciled(order, packs, acknowledgment)
  }

  check_is_for(order, acknowledgment)
  items_by_line = acknowledgment.items.group_by(item => item.line_number)
  for ordered in order.lines {
    proof silence_can_be_counted(ordered, order.date, packs, acknowledgment)
    items = items_by_line.get(ordered.number) else continue
    _ = reconcile_line(ordered, order.date, packs, acknowledgment, items)
  }
}

fn reconcile_line(
  ordered: OrderLine,
  order_date: time.Date,
  packs: Packs,
  acknowledgment: Acknowledgment,
  items: [Item],
) -> LineReport {
  proved require items == items_for(ordered, acknowledgment)
  claim succeeds == can_be_counted(ordered, order_date, packs, acknowledgment)
  claim if succeeds { follows_rules(result, ordered) }
  claim if succeeds {
    gives_every_answer(result, ordered, order_date, packs, acknowledgment)
  }

  claim if succeeds { heeds_rejections(result, acknowledgment) }
  claim if succeeds { heeds_delays(result, ordered, order_date, acknowledgment) }
  claim if succeeds {
    rejects_only_the_rest(result, offers_for(ordered, order_date, packs, acknowledgment, Map()))
  }

  Statement { offers, segments } =
    statement_on(ordered, order_date, packs, acknowledgment, items, Map())
  line.report(ordered, packs.ordered_size(ordered), offers, segments)
}

pub fn statement_on(
  ordered: OrderLine,
  order_date: time.Date,
  packs: Packs,
  acknowledgment: Acknowledgment,
  items: [Item],
  older_packs: SupplierPacks,
) -> Statement {
  proved require items == items_for(ordered, acknowledgment)
  claim if succeeds and (any item in items { warns_of_delay(item, ordered, order_date) }) {
    any offer in result.offers { comes_late(offer, ordered) }
  }

  claim if succeeds
      and (acknowledgment.blanket == :reject or any item in items {
        any answer in item.answers {
          is_rejection_for_zero(answer, item) or is_rejection_with_no_quantity(answer, item)
        }
      }) {
    result.offers.sum(offer => offer.pieces) >= ordered.quantity * packs.ordered_size(ordered)
  }

  pack_size = packs.ordered_size(ordered)
  var offers = gather_offers(ordered, order_date, packs, acknowledgment, items, older_packs)
  reject_the_rest(edit offers, ordered.quantity * pack_size, acknowledgment)
  segments = supporting_segments(acknowledgment, items, offers)
  Statement { offers, segments }
}

fn check_is_for(order: Order, acknowledgment: Acknowledgment) {
  claim succeeds == is_about(order, acknowledgment)

  for record in acknowledgment.currencies {
    currency = record.required(2)
    if currency != order.currency {
      fail record.refusal(
        :wrong_order,
        "the reply is in {currency}, and the order in {order.currency}",
      )
    }
  }

  // A line that the supplier added would be billed, yet be in no line's report.
  numbers = Set.of(order.lines.map(ordered => Int(ordered.number)))
  if acknowledgment.items.first_where(item => not numbers.has(item.line_number)) is some(item) {
    fail Refusal {
      reason: :wrong_order,
      segment: item.source.position,
      message: "the order has no line {item.line_number}",
    }
  }
}

// Stands for a line that the reply doesn't mention, so that only the BAK answers for it.
pub fn bare_item(ordered: OrderLine, acknowledgment: Acknowledgment) -> Item {
  Item {
    source: acknowledgment.source,
    line_number: ordered.number,
    count: none,
    unit: none,
    quote: none,
    part: none,
  }
}

fn gather_offers(
  ordered: OrderLine,
  order_date: time.Date,
  packs: Packs,
  acknowledgment: Acknowledgment,
  items: [Item],
  older_packs: SupplierPacks,
) -> List<Offer> {
  proved require items == items_for(ordered, acknowledgment)
  claim succeeds == is_readable(ordered, order_date, packs, acknowledgment, older_packs)
  claim if succeeds {
    result == offers_for(ordered, order_date, packs, acknowledgment, older_packs)
  }

  claim if succeeds
      and (any item in items {
        any answer in item.answers { is_rejection_for_zero(answer, item) }
      }) {
    any offer in result { offer.is_rejection_for_zero() }
  }

  claim if succeeds
      and (any item in items {
        any answer in item.answers { is_rejection_with_no_quantity(answer, item) }
      }) {
    any offer in result { covers_line(offer, ordered, packs) }
  }

  claim if succeeds and (any item in items { warns_of_delay(item, ordered, order_date) }) {
    any offer in result { comes_late(offer, ordered) }
  }

  items.flat_map(item => {
    context = Context {
      item,
      line: ordered,
      order_date,
      packs,
      older_packs,
      heading_dates: acknowledgment.dates,
      only_rejects: only_rejects(item, acknowledgment.blanket),
    }

    context.offers(acknowledgment.blanket)
  })
}

// A rejection for 0, or of the whole order, is for the ordered pieces that no other answer covers.
fn reject_the_rest(edit offers: List<Offer>, ordered: Pieces, acknowledgment: Acknowledgment) {
  claim offers == old offers + rest_rejected(old offers, ordered, acknowledgment)

  // It takes nothing from another answer, and never makes an excess or adds to one.
  spec answered = (old offers).sum(offer => offer.pieces)
  claim offers.size >= (old offers).size and offers[..(old offers).size] == old offers
  claim offers.sum(offer => offer.pieces) <= max(answered, ordered)

  // It leaves no piece unanswered.
  claim if acknowledgment.blanket == :reject
      or (any offer in old offers { offer.is_rejection_for_zero() }) {
    offers.sum(offer => offer.pieces) >= ordered
  }

  segment = if offers.first_where(offer => offer.is_rejection_for_zero()) is some(first) {
    first.segment
  } else if acknowledgment.blanket == :reject {
    acknowledgment.source.position
  } else {
    return
  }

  left = ordered - offers.sum(offer => i128(offer.pieces))
  if left > 0 {
    offers.push(Offer { pieces: Int(left), terms: none, segment })
  }
}

pub fn supporting_segments(
  acknowledgment: Acknowledgment,
  items: [Item],
  offers: [Offer],
) -> List<Segment> {
  var segments = items.flat_map(item => item.segments)
  if items.any(item => item.answers.is_empty())
      or offers.any(offer => offer.segment == acknowledgment.source.position) {
    segments.push(acknowledgment.source)
  }

  if acknowledgment.dates.promised is some(dated) { segments.push(dated.source) }
  if acknowledgment.dates.requested is some(dated) { segments.push(dated.source) }
  segments.sort_by(segment => segment.position)
  segments
}

proof fn silence_can_be_counted(
  ordered: OrderLine,
  order_date: time.Date,
  packs: Packs,
  acknowledgment: Acknowledgment,
) {
  claim if packs.size_of(ordered.part, ordered.unit) is not none
      and every item in acknowledgment.items { item.line_number != ordered.number } {
    can_be_counted(ordered, order_date, packs, acknowledgment)
  }
}
