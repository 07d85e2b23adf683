// What must be true of every line's report. These are written from the buyer's side, and call none
// of the code that makes a report.

import time
import ./acknowledgment { Acknowledgment, Answer, Item }
import ./line { Delivery, LineReport, Offer, Outcome, Portion, Quantities, Status, Terms }
import ./meaning { is_readable, lone_reading, offers_for, rest_rejected }
import ./order { Money, Order, OrderLine, PackSize, Packs }
import ./price { UnitPrice }
import ./reading { Reading }
import ./segments { Record }

// All that's claimed of an order's reports.
pub spec fn is_reconciled(
  reports: [LineReport],
  order: Order,
  packs: Packs,
  acknowledgment: Acknowledgment,
) -> Bool {
  reports.size == order.lines.size and every at, report in reports {
    is_reported(report, lone_reading(order.lines[at], order, packs, acknowledgment))
  }
}

pub spec fn is_reported(report: LineReport, reading: Reading) -> Bool {
  follows_rules(report, reading.line)
    and gives_every_answer(report, reading)
    and heeds_rejections(report, reading.acknowledgment)
    and heeds_delays(report, reading)
    and rejects_only_the_rest(report, offers_for(reading))
}

// An acknowledgment has to be reported on if this holds, and refused if it doesn't.
pub spec fn can_be_reconciled(order: Order, packs: Packs, acknowledgment: Acknowledgment) -> Bool {
  is_about(order, acknowledgment) and every line in order.lines {
    can_be_counted(lone_reading(line, order, packs, acknowledgment))
  }
}

pub spec fn is_about(order: Order, acknowledgment: Acknowledgment) -> Bool {
  (every record in acknowledgment.currencies { record.element(2) == order.currency })
    and every item in acknowledgment.items {
      any line in order.lines { line.number == item.line_number }
    }
}

pub spec fn can_be_counted(reading: Reading) -> Bool {
  opaque
  reading.packs.size_of(reading.line.part, reading.line.unit) is not none
    and is_readable(reading)
    and offers_for(reading).sum(offer => offer.pieces) <= 1_000_000_000_000_000_000
}

pub spec fn follows_rules(report: LineReport, line: OrderLine) -> Bool {
  opaque
  is_for(report, line)
    and adds_up(report.quantities, report.portions)
    and is_priced_fairly(report)
    and is_repriced_rightly(report)
    and is_accepted_rightly(report, line)
    and (every portion in report.portions {
      is_judged_rightly(portion, line.due, report.ordered_price)
    })
    and has_right_findings(report, line)
    and is_in_rank_order(report.findings)
    and report.status == (report.findings.first() else :accepted)
    and report.is_split == comes_on_several_dates(report.portions)
}

spec fn is_for(report: LineReport, line: OrderLine) -> Bool {
  report.number == line.number
    and report.ordered_price.amount == line.price
    and report.quantities.ordered == line.quantity * report.ordered_price.pieces
}

pub spec fn adds_up(total: Quantities, portions: [Portion]) -> Bool {
  total.confirmed + total.delayed + total.rejected + total.unanswered
      == total.ordered + total.excess
    // The sum would also hold if both of these were inflated, or if portions were left out of it.
    and (total.unanswered == 0 or total.excess == 0)
    and total.confirmed == pieces_that_are(:confirmed, portions)
    and total.delayed == pieces_that_are(:delayed, portions)
    and total.rejected == pieces_that_are(:rejected, portions)
}

pub spec fn pieces_that_are(outcome: Outcome, portions: [Portion]) -> Int {
  portions.sum(portion => if portion.outcome == outcome { portion.pieces } else { 0 })
}

// It's only repriced if some piece's cost has changed, and always is if one has by over 1%. That
// follows from is_repriced_rightly only as long as is_only_converted is right. This says the harm
// in plain costs, so it would catch a rule of rounding that the code and that spec both got wrong.
pub spec fn is_priced_fairly(report: LineReport) -> Bool {
  if report.status == :repriced or report.findings.has(:repriced) {
    report.findings.has(:repriced)
      and any portion in report.portions { not costs_within(0, portion, report.ordered_price) }
  } else {
    every portion in report.portions { costs_within(1, portion, report.ordered_price) }
  }
}

// It's repriced just if some price is more than a conversion of the ordered one.
pub spec fn is_repriced_rightly(report: LineReport) -> Bool {
  report.findings.has(:repriced) == any portion in report.portions {
    portion.delivery is some(delivery)
      and not is_only_converted(report.ordered_price, delivery.price)
  }
}

// The price is exactly what was ordered, or it was converted to a pack of another size, and then
// shortened in a way that moved it by at most 1%.
pub spec fn is_only_converted(ordered: UnitPrice, quoted: UnitPrice) -> Bool {
  opaque
  before = ordered.amount.units * quoted.pieces
  after = quoted.amount.units * ordered.pieces
  after == before
    or (quoted.pieces != ordered.pieces
      and 99 * before <= 100 * after <= 101 * before
      and any places in 2..=9 {
        is_shortened(10.power(9 - places), ordered, quoted)
          or is_shortened_by_the_piece(10.power(9 - places), ordered, quoted)
      })
}

// It was converted to one piece, shortened there, and then given for 100 or 1,000 pieces.
pub spec fn is_shortened_by_the_piece(
  last_place: Int,
  ordered: UnitPrice,
  quoted: UnitPrice,
) -> Bool {
  ordered.pieces != 1
    and quoted.pieces is 100 | 1000
    and quoted.amount.units % quoted.pieces == 0
    and is_shortened(last_place, ordered, UnitPrice {
      amount: Money.units(quoted.amount.units / quoted.pieces),
      pieces: 1,
    })
}

// Does the long division, and either drops the other digits or rounds. A tie may go either way.
// `last_place` is what the last digit that's kept is worth, in a Price's units.
pub spec fn is_shortened(last_place: Int, ordered: UnitPrice, quoted: UnitPrice) -> Bool {
  (dividend, divisor) = (ordered.amount.units * quoted.pieces, ordered.pieces * last_place)
  (digits, remainder) = (dividend / divisor, dividend % divisor)
  quoted.amount.units == digits * last_place
    or (2 * remainder >= divisor and quoted.amount.units == (digits + 1) * last_place)
}

// It's only accepted if it's as ordered, give or take rounding, and always is if it's exactly so.
pub spec fn is_accepted_rightly(report: LineReport, line: OrderLine) -> Bool {
  if report.status == :accepted {
    is_as_ordered(1, report, line)
  } else {
    not is_as_ordered(0, report, line)
  }
}

spec fn is_as_ordered(percent: Int, report: LineReport, line: OrderLine) -> Bool {
  report.quantities.confirmed == report.quantities.ordered and every portion in report.portions {
    is_right_part_on_time(portion, line) and costs_within(percent, portion, report.ordered_price)
  }
}

spec fn is_right_part_on_time(portion: Portion, line: OrderLine) -> Bool {
  portion.delivery is some(delivery)
    and delivery.part == line.part
    and delivery.date is some(date)
    and date <= line.due
}

// Rejected pieces aren't billed.
pub spec fn costs_within(percent: Int, portion: Portion, ordered: UnitPrice) -> Bool {
  delivery = portion.delivery else return true
  before = ordered.amount.units * delivery.price.pieces
  after = delivery.price.amount.units * ordered.pieces
  (100 - percent) * before <= 100 * after <= (100 + percent) * before
}

// A portion's outcome and price change follow from its own date and price.
pub spec fn is_judged_rightly(portion: Portion, due: time.Date, ordered: UnitPrice) -> Bool {
  delivery = portion.delivery else return portion.outcome == :rejected
  is_on_time = delivery.date is some(date) and date <= due
  before = ordered.amount.units * delivery.price.pieces
  after = delivery.price.amount.units * ordered.pieces
  portion.outcome == (if is_on_time { :confirmed } else { :delayed })
    and match delivery.price_change {
      :same => after == before
      :rounded => after != before and is_only_converted(ordered, delivery.price)
      :higher => after > before and not is_only_converted(ordered, delivery.price)
      :lower => after < before and not is_only_converted(ordered, delivery.price)
    }
}

// Each finding is listed just if it holds for some piece, whatever else is found. Repriced has its
// own rules above.
pub spec fn has_right_findings(report: LineReport, line: OrderLine) -> Bool {
  LineReport { findings, portions, .. } = report
  answered = portions.sum(portion => portion.pieces)
  (every portion in portions { portion.pieces > 0 })
    and findings.has(:rejected) == (any portion in portions { portion.delivery is none })
    and findings.has(:substituted) == (any portion in portions { is_other_part(portion, line) })
    and findings.has(:delayed) == (any portion in portions { is_late(portion, line) })
    and findings.has(:unanswered) == (answered < report.quantities.ordered)
    and findings.has(:excess) == (answered > report.quantities.ordered)
}

spec fn is_other_part(portion: Portion, line: OrderLine) -> Bool {
  portion.delivery is some(delivery) and delivery.part != line.part
}

// Pieces with no date are late too.
spec fn is_late(portion: Portion, line: OrderLine) -> Bool {
  portion.delivery is some(delivery) and not (delivery.date is some(date) and date <= line.due)
}

// The findings come once each, the gravest first.
pub spec fn is_in_rank_order(findings: [Status]) -> Bool {
  not findings.has(:accepted)
    and every at in 1..findings.size { rank(findings[at - 1]) < rank(findings[at]) }
}

// This is README.md's order, so it doesn't move with the order that Status is declared in.
pub spec fn rank(status: Status) -> Int {
  match status {
    :accepted => 0
    :rejected => 1
    :substituted => 2
    :repriced => 3
    :delayed => 4
    :unanswered => 5
    :excess => 6
  }
}

// Pieces with no date don't come with those that have one.
pub spec fn comes_on_several_dates(portions: [Portion]) -> Bool {
  any one in portions {
    any other in portions {
      one.delivery is some(first) and other.delivery is some(second) and first.date != second.date
    }
  }
}

// The portions are the supplier's answers for the line, each with its own pieces, part, date, price
// and segment, and then the rest of the line if that's rejected.
pub spec fn gives_every_answer(report: LineReport, reading: Reading) -> Bool {
  opaque
  Reading { line, packs, acknowledgment, .. } = reading
  offers = offers_for(reading)
  packs.size_of(line.part, line.unit) == report.ordered_price.pieces
    and report.portions.map(offer_shown_by)
      == offers.filter(offer => offer.pieces > 0).map(as_shown)
        + rest_rejected(offers, report.quantities.ordered, acknowledgment)
}

pub spec fn offer_shown_by(portion: Portion) -> Offer {
  Portion { pieces, segment, .. } = portion
  Delivery { part, date, price, .. } = portion.delivery
    else return Offer { pieces, terms: none, segment }
  Offer { pieces, terms: Terms { part, date, price }, segment }
}

// A portion doesn't say where its terms came from.
pub spec fn as_shown(offer: Offer) -> Offer {
  Terms { part, date, price, .. } = offer.terms else return offer
  Offer { ..offer, terms: Terms { part, date, price } }
}

// The buyer is never left waiting for pieces that the supplier has turned down.
pub spec fn heeds_rejections(report: LineReport, acknowledgment: Acknowledgment) -> Bool {
  is_turned_down = acknowledgment.blanket == :reject or any item in acknowledgment.items {
    item.line_number == report.number and any answer in item.answers {
      is_rejection_for_zero(answer, item) or is_rejection_with_no_quantity(answer, item)
    }
  }

  not is_turned_down or (report.quantities.unanswered == 0 and not report.findings.has(:unanswered))
}

// The buyer is told to expect just as many pieces as the supplier will send, so rejecting the rest
// neither takes from those nor adds to them. And any excess is in the supplier's own quantities.
pub spec fn rejects_only_the_rest(report: LineReport, offers: [Offer]) -> Bool {
  opaque
  total = report.quantities
  total.confirmed + total.delayed == offers.sum(pieces_sent)
    and total.rejected >= offers.sum(offer => offer.pieces) - offers.sum(pieces_sent)
    and total.excess == max(offers.sum(offer => offer.pieces) - total.ordered, 0)
}

pub spec fn pieces_sent(offer: Offer) -> Int {
  if offer.terms is none { 0 } else { offer.pieces }
}

pub spec fn is_rejection_for_zero(answer: Answer, item: Item) -> Bool {
  answer.code == :reject and is_for_zero(answer, item)
}

spec fn is_for_zero(answer: Answer, item: Item) -> Bool {
  if answer.amount is some(amount) {
    amount.count.units == 0
  } else {
    item.unit is not none and item.count is some(count) and count.units == 0
  }
}

pub spec fn is_rejection_with_no_quantity(answer: Answer, item: Item) -> Bool {
  answer.code == :reject and answer.amount is none and item.count is none
}

pub spec fn covers_line(offer: Offer, line: OrderLine, packs: Packs) -> Bool {
  packs.size_of(line.part, line.unit) is some(size) and offer.pieces == line.quantity * size
}

// The buyer is never told that a line is accepted while the reply warns that pieces will be late.
pub spec fn heeds_delays(report: LineReport, reading: Reading) -> Bool {
  Reading { line, order_date, acknowledgment, .. } = reading
  is_warned = any item in acknowledgment.items {
    item.line_number == line.number and warns_of_delay(item, line, order_date)
  }

  not is_warned or (report.status != :accepted and report.findings.has(:delayed))
}

pub spec fn warns_of_delay(item: Item, line: OrderLine, order_date: time.Date) -> Bool {
  only_ships_before_late_delivery(item, line)
    or any answer in item.answers { is_put_off_with_no_real_date(answer, item, order_date) }
}

// The PO1 sends pieces and promises late delivery, and no ACK that sends any promises delivery.
spec fn only_ships_before_late_delivery(item: Item, line: OrderLine) -> Bool {
  item.dates.delivery is some(date)
    and date > line.due
    and (any answer in item.answers { sends_pieces(answer, item) })
    and every answer in item.answers {
      if sends_pieces(answer, item) { answer.dates.delivery is none }
    }
}

spec fn is_put_off_with_no_real_date(answer: Answer, item: Item, order_date: time.Date) -> Bool {
  answer.code is :backorder | :reschedule
    and sends_pieces(answer, item)
    and not (answer.dates.promised is some(own) and own.date >= order_date)
}

pub spec fn sends_pieces(answer: Answer, item: Item) -> Bool {
  answer.code != :reject and not is_for_zero(answer, item)
}

pub spec fn comes_late(offer: Offer, line: OrderLine) -> Bool {
  offer.pieces > 0
    and offer.terms is some(terms)
    and not (terms.date is some(date) and date <= line.due)
}

// A PO1's or an ACK's unit is only two digits if one of the buyer's pack sizes is for it.
pub spec fn has_real_units(records: [Record], pack_sizes: [PackSize]) -> Bool {
  every record in records {
    if has_number_for_unit(record) {
      any size in pack_sizes { size.unit == record.element(3) }
    }
  }
}

pub spec fn has_number_for_unit(record: Record) -> Bool {
  unit = record.element(3)
  record.tag() is "PO1" | "ACK" and unit.size == 2 and unit[0] is '0'..='9' and unit[1] is '0'..='9'
}
