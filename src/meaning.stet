// What a supplier's answers mean, by the rules in NOTES.md. Only claims use this. It calls nothing
// in offers.stet, which it checks, so don't merge the two.

import time
import ./acknowledgment { Acknowledgment, Amount, Answer, Code, Dated, Dates, Item }
import ./line { Offer, Terms }
import ./offers { Context }
import ./order { Order, OrderLine, Packs, Pieces, PiecesPerUnit, standard_size }
import ./price { UnitPrice }
import ./reading { Reading }
import ./rules { is_only_converted, is_rejection_with_no_quantity, is_shortened }
import ./segments { Fraction }

// A line and a reply, with no older reply's PO4s.
pub spec fn lone_reading(
  line: OrderLine,
  order: Order,
  packs: Packs,
  acknowledgment: Acknowledgment,
) -> Reading {
  Reading {
    line,
    order_date: order.date,
    packs,
    acknowledgment,
    po1s: po1s_for(line, acknowledgment),
  }
}

pub spec fn po1s_for(line: OrderLine, acknowledgment: Acknowledgment) -> [Item] {
  acknowledgment.items.filter(item => item.line_number == line.number)
}

// All of a line's answers, in the reply's order. Those with no meaning are left out.
pub spec fn offers_for(reading: Reading) -> [Offer] {
  items_for(reading).flat_map(item => offers_in(context_of(item, reading)))
}

// The ordered pieces that `offers` leave, if there are any and the supplier has turned them down.
pub spec fn rest_rejected(
  offers: [Offer],
  ordered: Pieces,
  acknowledgment: Acknowledgment,
) -> [Offer] {
  pieces = ordered - offers.sum(offer => offer.pieces)
  if pieces <= 0 { return [] }
  if offers.find_where(offer => offer.terms is none and offer.pieces == 0) is some(first) {
    [Offer { pieces, terms: none, segment: offers[first].segment }]
  } else if acknowledgment.blanket == :reject {
    [Offer { pieces, terms: none, segment: acknowledgment.source.position }]
  } else {
    []
  }
}

// Whether each of a line's answers has a meaning.
pub spec fn is_readable(reading: Reading) -> Bool {
  every item in items_for(reading) { has_meanings(context_of(item, reading)) }
}

// A line's PO1s. If it has none, the BAK stands for one that gives nothing but the line's number.
pub spec fn items_for(reading: Reading) -> [Item] {
  if reading.po1s.size > 0 { return reading.po1s }
  [
    Item {
      source: reading.acknowledgment.source,
      line_number: reading.line.number,
      count: none,
      unit: none,
      quote: none,
      part: none,
    },
  ]
}

pub spec fn context_of(item: Item, reading: Reading) -> Context {
  answers = answers_in(item, reading.acknowledgment.blanket)
  only_rejects = answers.size > 0 and every answer in answers { answer.code == :reject }
  Context { item, reading, only_rejects }
}

// A BAK that rejects is for the line as a whole, so it gives no PO1 an answer of its own.
pub spec fn offers_in(context: Context) -> [Offer] {
  blanket = context.reading.acknowledgment.blanket
  if context.item.answers.is_empty() and blanket == :reject { return [] }
  answers_in(context.item, blanket).filter_map(answer => offer_meant(answer, context))
}

pub spec fn has_meanings(context: Context) -> Bool {
  every answer in answers_in(context.item, context.reading.acknowledgment.blanket) {
    offer_meant(answer, context) is not none
  }
}

// A PO1 with no ACK has the BAK's answer, if that gives one.
spec fn answers_in(item: Item, blanket: Code?) -> [Answer] {
  if item.answers.size > 0 { return item.answers }
  code = blanket else return []
  [Answer { source: item.source, code, amount: none, part: none, dates: Dates {} }]
}

// Returns none for an answer that has no sure meaning, and so has to refuse the reply.
pub spec fn offer_meant(answer: Answer, context: Context) -> Offer? {
  opaque
  amount = try amount_meant(answer, context)
  part = part_meant(answer, context)
  pieces = try if is_rejection_with_no_quantity(answer, context.item) {
    pieces_ordered(context)
  } else {
    pieces_meant(answer, amount, part, context)
  }

  segment = answer.source.position
  match answer.code {
    :reject => return Offer { pieces, terms: none, segment }
    :substitute => if part == context.reading.line.part { return none }
    :reprice => if context.item.quote is none { return none }
    :accept | :recount | :backorder | :reschedule => {}
  }

  price = try price_meant(amount, part, context)
  date = date_meant(answer, context)
  is_quoted = context.item.quote is not none
  is_promised = own_promise(answer, context) is not none
  Offer { pieces, terms: Terms { part, date, price, is_quoted, is_promised }, segment }
}

// A lone ACK with no quantity answers for its PO1's, or else for the order's, unless it says
// that the quantity has changed.
spec fn amount_meant(answer: Answer, context: Context) -> Amount? {
  (item, line) = (context.item, context.reading.line)
  match (answer.amount, item.count, item.unit) {
    (some(own), _, _) => own
    (none, _, _) if item.answers.size > 1 => none
    (none, some(count), some(unit)) => Amount { count, unit }
    _ if answer.code == :recount => none
    else => Amount { count: Fraction.units(line.quantity * 1_000_000), unit: line.unit }
  }
}

// A rejection counts the part that it rejects, even if it suggests another.
spec fn part_meant(answer: Answer, context: Context) -> Text {
  if answer.code != :reject and answer.part is some(part) { part } else { part_of_item(context) }
}

// If all of a PO1's answers reject, they count the ordered part, whatever part the PO1 names.
spec fn part_of_item(context: Context) -> Text {
  if not context.only_rejects and context.item.part is some(part) {
    part
  } else {
    context.reading.line.part
  }
}

spec fn pieces_ordered(context: Context) -> Pieces? {
  Reading { line, packs, .. } = context.reading
  line.quantity * (try packs.size_of(line.part, line.unit))
}

// A quantity has to come to whole pieces.
pub spec fn pieces_meant(answer: Answer, amount: Amount, part: Str, context: Context) -> Pieces? {
  size = try if answer.amount is not none or context.item.count is not none {
    written_size_meant(part, amount.unit, context)
  } else {
    unwritten_size_meant(part, amount.unit, context)
  }

  millionths = amount.count.units * size
  if millionths % 1_000_000 == 0 { millionths / 1_000_000 } else { none }
}

// A PO4 outranks our pack sizes, but not for EA, PC or DZ.
pub spec fn unwritten_size_meant(part: Str, unit: Str, context: Context) -> PiecesPerUnit? {
  standard_size(unit)
    else po4_for(part, unit, context)
    else context.reading.packs.size_of(part, unit)
}

// So does an older reply's, for a quantity or a price that's written in this one.
pub spec fn written_size_meant(part: Str, unit: Str, context: Context) -> PiecesPerUnit? {
  Reading { packs, older_packs, .. } = context.reading
  older = older_packs?.get((Text(part), Text(unit)))
  standard_size(unit) else po4_for(part, unit, context) else older else packs.size_of(part, unit)
}

// A PO4 is only for its PO1's part and unit.
spec fn po4_for(part: Str, unit: Str, context: Context) -> PiecesPerUnit? {
  if part == part_of_item(context) and context.item.unit == unit {
    context.item.pack_size
  } else {
    none
  }
}

spec fn price_meant(amount: Amount, part: Str, context: Context) -> UnitPrice? {
  quote = context.item.quote else return price_ordered(context)
  pieces = match quote.per {
    :pieces(count) => count
    :unit(unit) if unit == amount.unit => try written_size_meant(part, unit, context)
    :unit(unit) => try written_size_meant(part_of_item(context), unit, context)
  }

  // A long price may have been just a conversion, which only its lost places would show.
  quoted = UnitPrice { amount: quote.price, pieces }
  if quote.was_long {
    ordered = try price_ordered(context)
    if is_shortened(1, ordered, quoted) and not is_only_converted(ordered, quoted) { return none }
  }

  quoted
}

spec fn price_ordered(context: Context) -> UnitPrice? {
  Reading { line, packs, .. } = context.reading
  UnitPrice { amount: line.price, pieces: try packs.size_of(line.part, line.unit) }
}

// Returns none for pieces that are put off with no new date.
pub spec fn date_meant(answer: Answer, context: Context) -> time.Date? {
  (item, line) = (context.item, context.reading.line)
  heading_dates = context.reading.acknowledgment.dates
  of_ack = promise_for_ack(answer, context)
  of_po1 = promise_meant(item.dates.promised?.date, answer, context)
  promised = of_ack else of_po1 else promise_meant(heading_dates.promised?.date, answer, context)

  // A requested date doesn't count if a promise stands nearer to the pieces.
  requested = if of_ack is not none {
    answer.dates.requested?.date
  } else if of_po1 is not none {
    nearest(answer.dates.requested, item.dates.requested, none)
  } else {
    nearest(answer.dates.requested, item.dates.requested, heading_dates.requested)
  }

  if requested is some(moved)
      and moved > line.due
      and not (promised is some(date) and date >= moved) {
    return moved
  }

  match answer.code {
    :backorder | :reschedule => if promised is some(date)
        and (date > line.due or of_ack is not none) {
      date
    } else {
      none
    }
    :accept | :recount | :reprice | :substitute | :reject => promised else line.due
  }
}

// An ACK that promises only to ship takes its PO1's delivery date, if it's the last shipment.
spec fn promise_for_ack(answer: Answer, context: Context) -> time.Date? {
  own = try own_promise(answer, context)
  if promise_meant(answer.dates.delivery, answer, context) is none
      and is_last_promise(own, context.item.answers, context)
      and context.item.dates.delivery is some(delivery)
      and delivery > own {
    delivery
  } else {
    own
  }
}

// Some ACK that sends pieces has this promise, and no other has a later promise, or no promise. If
// it's none, there's an ACK that sends pieces with no promise, or there's none that sends any.
pub spec fn is_last_promise(promise: time.Date?, answers: [Answer], context: Context) -> Bool {
  is_made = any answer in answers {
    is_shipment(answer) and own_promise(answer, context) == promise
  }

  date = promise else return is_made or every answer in answers { not is_shipment(answer) }
  is_made and every other in answers {
    if is_shipment(other) {
      own_promise(other, context) is some(promised) and promised <= date
    }
  }
}

pub spec fn own_promise(answer: Answer, context: Context) -> time.Date? {
  promise_meant(answer.dates.promised?.date, answer, context)
}

pub spec fn is_shipment(answer: Answer) -> Bool {
  answer.code != :reject and answer.amount?.count.units != 0
}

// For pieces that are put off, a promise earlier than the order's own date counts as no promise.
spec fn promise_meant(promised: time.Date?, answer: Answer, context: Context) -> time.Date? {
  date = try promised
  if answer.code is :backorder | :reschedule and date < context.reading.order_date {
    none
  } else {
    date
  }
}

spec fn nearest(of_ack: Dated?, of_po1: Dated?, of_heading: Dated?) -> time.Date? {
  match (of_ack, of_po1, of_heading) {
    (some(dated), _, _) | (none, some(dated), _) | (none, none, some(dated)) => dated.date
    (none, none, none) => none
  }
}
