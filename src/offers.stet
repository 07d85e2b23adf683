// Turns a supplier's answers into pieces, and fills in what each one leaves to its PO1 or the
// order.

part proofs/offers

import time
import ./acknowledgment { Amount, Answer, Code, Dates, Item }
import ./line { Offer, Terms }
import ./meaning {
  date_meant, has_meanings, is_last_promise, is_shipment, offer_meant, offers_in, own_promise,
  pieces_meant, unwritten_size_meant, written_size_meant,
}
import ./order { Pieces, PiecesPerUnit, fixed_size }
import ./price { UnitPrice, needs_more_places }
import ./reading { Reading }
import ./refusal { Reason, Refusal }
import ./rules {
  comes_late, covers_line, is_rejection_for_zero, is_rejection_with_no_quantity, sends_pieces,
  warns_of_delay,
}
import ./segments { Fraction, Segment }

// One PO1, and all that its answers are read against.
pub data Context {
  item: read Item,
  reading: Reading,
  // Whether all of the PO1's answers reject. It's found once, since a PO1 may have many.
  only_rejects: Bool,
}

pub fn Context.new(item: Item, reading: Reading) -> Context {
  Context { item, reading, only_rejects: only_rejects(item, reading.acknowledgment.blanket) }
}

fn only_rejects(item: Item, blanket: Code?) -> Bool {
  if item.answers.is_empty() { return blanket == :reject }
  item.answers.all(answer => answer.code == :reject)
}

pub fn Context.offers(self) -> List<Offer> {
  claim succeeds == has_meanings(self)
  claim if succeeds { result == offers_in(self) }
  claim if succeeds and (any answer in @item.answers { is_rejection_for_zero(answer, @item) }) {
    any offer in result { offer.is_rejection_for_zero() }
  }

  claim if succeeds
      and (any answer in @item.answers { is_rejection_with_no_quantity(answer, @item) }) {
    any offer in result { covers_line(offer, @reading.line, @reading.packs) }
  }

  claim if succeeds and warns_of_delay(@item, @reading.line, @reading.order_date) {
    any offer in result { comes_late(offer, @reading.line) }
  }

  // This is found once, since a PO1 may have any number of ACKs.
  last_promise = @last_promise()
  if @item.answers.is_empty() and @reading.acknowledgment.blanket is some(code) {
    answer = Answer { source: @item.source, code, amount: none, part: none, dates: Dates {} }
    offer = @offer(answer, last_promise)

    // The PO1's quantity has to be valid, but a BAK that rejects is for the line as a whole.
    return if code == :reject { [] } else { [offer] }
  }

  proof warning_makes_an_answer_late(self, last_promise)
  @item.answers.map(answer => @offer(answer, last_promise))
}

fn Context.offer(self, answer: Answer, last_promise: time.Date?) -> Offer {
  proved require is_last_promise(last_promise, @item.answers, self)
  claim succeeds == (offer_meant(answer, self) is not none)
  claim if succeeds { offer_meant(answer, self) == result }
  claim if succeeds and sends_pieces(answer, @item) {
    result.pieces > 0 and result.terms is some(terms) and terms.date == date_meant(answer, self)
  }

  claim if succeeds and @item.answers.size > 1 { answer.amount is not none }

  // If the PO1 gives a price for the ACK's own unit, the pieces cost just what the supplier will
  // bill: that price, times the ACK's quantity.
  claim if succeeds
      and result.terms is some(terms)
      and answer.amount is some(amount)
      and @item.quote is some(quote)
      and quote.per == :unit(amount.unit) {
    terms.price.amount == quote.price
      and result.pieces * 1_000_000 == amount.count.units * terms.price.pieces
  }

  amount = @amount_of(answer)
  segment = answer.source.position

  // A rejection that counts nothing is for what was ordered, whatever is in the supplier's packs.
  if answer.code == :reject and answer.amount is none and @item.count is none {
    return Offer { pieces: @reading.line.quantity * @reading.ordered_size(), terms: none, segment }
  }

  // A rejection may suggest another part, but it counts the one that it rejects.
  if answer.code == :reject {
    return Offer { pieces: @pieces_in(answer, amount, @part()), terms: none, segment }
  }

  part = answer.part else @part()
  if answer.code == :substitute and part == @reading.line.part {
    fail refusal(:invalid_value, answer.source, "the substitute isn't named")
  }

  pieces = @pieces_in(answer, amount, part)
  date = @date_of(answer, last_promise)
  terms = Terms {
    part,
    date,
    price: @price_of(answer, amount, part),
    is_quoted: @item.quote is not none,
    is_promised: @heeded(answer.dates, answer).promised is not none,
  }

  Offer { pieces, terms, segment }
}

// The part whose packs a PO1 counts, and its PO4 describes. If nothing is sent, any other part that
// it names is only a suggestion.
pub fn Context.part(self) -> Str {
  if @only_rejects { @reading.line.part } else { @item.part else @reading.line.part }
}

fn Context.amount_of(self, answer: Answer) -> Amount {
  if answer.amount is some(amount) { return amount }
  if @item.answers.size > 1 {
    fail refusal(:invalid_value, answer.source, "each of several ACKs needs its quantity")
  }

  if @item.count is some(count) and @item.unit is some(unit) { return Amount { count, unit } }
  if answer.code == :recount {
    fail refusal(:invalid_value, answer.source, "the new quantity isn't given")
  }

  Amount { count: Fraction(@reading.line.quantity), unit: @reading.line.unit }
}

fn Context.pieces_in(self, answer: Answer, amount: Amount, part: Str) -> Pieces {
  claim if succeeds {
    pieces_meant(answer, amount, part, self) == result
  } else {
    pieces_meant(answer, amount, part, self) is none
  }

  size = if answer.amount is none and @item.count is none {
    @size_left_to_order(part, amount.unit, answer.source)
  } else {
    @size_as_written(part, amount.unit, answer.source)
  }

  millionths = i128(amount.count.units) * size
  if millionths % 1_000_000 != 0 {
    count = amount.count.text().without_trailing_zeros()
    fail refusal(
      :invalid_value,
      answer.source,
      "{count} {amount.unit} of {part} isn't a whole number of pieces",
    )
  }

  Int(millionths / 1_000_000)
}

// The pack for a quantity or a price that this reply writes. The supplier knows best what's in its
// own box, even if it only said so in an older reply.
fn Context.size_as_written(self, part: Str, unit: Str, source: Segment) -> PiecesPerUnit {
  claim if succeeds {
    written_size_meant(part, unit, self) == result
  } else {
    written_size_meant(part, unit, self) is none
  }

  if @declared_size(part, unit) is some(size) { return size }
  if @reading.older_packs?.get((Text(part), Text(unit))) is some(size) { return size }
  @our_size(part, unit, source)
}

// The pack for a quantity that the reply leaves to the order, which an older PO4 says nothing of.
fn Context.size_left_to_order(self, part: Str, unit: Str, source: Segment) -> PiecesPerUnit {
  claim if succeeds {
    unwritten_size_meant(part, unit, self) == result
  } else {
    unwritten_size_meant(part, unit, self) is none
  }

  @declared_size(part, unit) else @our_size(part, unit, source)
}

// The size that a unit always has, or else that this PO1's PO4 gives it.
fn Context.declared_size(self, part: Str, unit: Str) -> PiecesPerUnit? {
  if fixed_size(unit) is some(size) { return size }
  if @item.pack_size is some(size) and @item.unit == unit and part == @part() { return size }
  none
}

fn Context.our_size(self, part: Str, unit: Str, source: Segment) -> PiecesPerUnit {
  @reading.packs.size_of(part, unit)
    else fail refusal(:unknown_pack, source, "there's no pack size for {unit} of {part}")
}

fn Context.price_of(self, answer: Answer, amount: Amount, part: Str) -> UnitPrice {
  quote = @item.quote else {
    if answer.code == :reprice {
      fail refusal(:invalid_value, answer.source, "the new price isn't given")
    }

    return @ordered_price()
  }

  pieces = match quote.per {
    :pieces(count) => count

    // If boxes of a substitute are sent at a price for each box, those are the boxes that it buys.
    :unit(unit) => {
      priced_part = if unit == amount.unit { part } else { @part() }
      @size_as_written(priced_part, unit, @item.source)
    }
  }

  // Our own rounding mustn't turn a change of unit into a price change.
  quoted = UnitPrice { amount: quote.price, pieces }
  if quote.was_long and needs_more_places(@ordered_price(), quoted) {
    fail refusal(:invalid_value, @item.source, "the price is too small to compare at nine places")
  }

  quoted
}

fn Context.ordered_price(self) -> UnitPrice {
  UnitPrice { amount: @reading.line.price, pieces: @reading.ordered_size() }
}

// Returns the latest promise of the ACKs that send pieces, or none if one of them has no promise.
fn Context.last_promise(self) -> time.Date? {
  claim is_last_promise(result, @item.answers, self)

  var last: time.Date? = none
  for at, answer in @item.answers {
    // It's the answer for the ACKs so far, which is none only until one of them sends pieces.
    invariant is_last_promise(last, @item.answers[..at], self)
    invariant if last is none {
      every done in @item.answers[..at] { not is_shipment(done) }
    }

    if answer.code == :reject or (answer.amount is some(amount) and amount.count == 0) { continue }
    promised = try @heeded(answer.dates, answer).promised?.date
    last = max(last else promised, promised)
  }

  last
}

// Returns none if the pieces are put off with no new date.
fn Context.date_of(self, answer: Answer, last_promise: time.Date?) -> time.Date? {
  proved require is_last_promise(last_promise, @item.answers, self)
  claim result == date_meant(answer, self)

  // The buyer never expects pieces sooner than their ACK promises. Nor, if they're put off, on time
  // without such a promise, for the order's day or later.
  spec promise = own_promise(answer, self)
  claim if promise is some(promised) { result is some(date) and date >= promised }
  claim if answer.code is :backorder | :reschedule
      and result is some(date)
      and date <= @reading.line.due {
    answer.dates.promised is some(dated) and @reading.order_date <= dated.date <= date
  }

  // A date that's only requested, on the PO1 or the heading, never overrides the ACK's promise.
  claim if promise is some(promised) {
    result is some(date)
      and (date == promised or @item.dates.delivery == date or answer.dates.requested?.date == date)
  }

  own = @heeded(answer.dates, answer)
  dates = inherit(
    own,
    inherit(@heeded(@item.dates, answer), @heeded(@reading.acknowledgment.dates, answer)),
  )
  var date = dates.promised?.date else @reading.line.due

  // A PO1's promise of delivery is for its last shipment.
  only_ships = own.promised is not none and own.delivery is none
  if only_ships and last_promise == date and @item.dates.delivery is some(delivery) {
    date = max(date, delivery)
  }

  // A supplier may move the requested date, in place of saying that it's late.
  if dates.requested?.date is some(moved) and moved > @reading.line.due and moved > date {
    date = moved
  }

  // A date that's meant for other pieces, or just echoes the order, doesn't put a backorder on
  // time.
  if answer.is_put_off() and own.promised is none and date <= @reading.line.due { return none }
  date
}

// For pieces that are put off, a promise from before the order is a dummy. Other pieces may really
// have shipped before their order was written.
fn Context.heeded(self, dates: Dates, answer: Answer) -> Dates {
  var kept = copy dates
  if answer.is_put_off() {
    if kept.delivery is some(date) and date < @reading.order_date { kept.delivery = none }
    if kept.promised is some(dated) and dated.date < @reading.order_date { kept.promised = none }
  }

  kept
}

// A promise outranks every date that stands further from the pieces, even a requested one.
fn inherit(nearer: Dates, further: Dates) -> Dates {
  if nearer.promised is not none { return nearer }
  Dates { ..further, requested: nearer.requested else further.requested }
}

fn refusal(reason: Reason, source: Segment, message: Str) -> Refusal {
  Refusal { reason, segment: source.position, message }
}
