// What one line carries from each of its replies to the next.

import ./line { Offer, check_total }
import ./lots { LastRevision, Lot, left_standing }
import ./meaning { po1s_for }
import ./offers { Context }
import ./price { UnitPrice }
import ./reading { Reading, SupplierPacks }
import ./reconcile { Statement, statement_on }
import ./reply { Stamp }

// All that older replies can add to a newer one's meaning. A replacement starts with a new one.
pub type Carryover {
  // The answers that stand.
  pub readonly lots: List<Lot> = [],
  // It's none if the last revision only moved pieces to its heading's date.
  last_revision: LastRevision? = none,
  // The last price that a reply gave for sent pieces of each part.
  prices: Map<Text, UnitPrice> = Map(),
  // The last PO4 that a reply gave for each part and unit.
  pub readonly supplier_packs: SupplierPacks = Map(),
}
  claim every lot in @lots { lot.offer.pieces > 0 }

pub fn Carryover.new() -> Carryover { Carryover {} }

// Reads a reply again, in the packs that older ones gave. It was already read alone, so it's only
// refused here if those leave it with no meaning, or take the line past its largest total.
pub fn Carryover.read(self, alone: Reading) -> Statement {
  proved require alone.po1s == po1s_for(alone.line, alone.acknowledgment)

  // A reply with a PO4 of its own may mean our packs where it gives none.
  has_po4 = alone.po1s.any(item => item.pack_size is not none)
  reading = if has_po4 { alone } else { Reading { ..alone, older_packs: @supplier_packs } }
  statement = statement_on(reading)
  check_total(statement.offers)
  statement
}

// Takes in a reply's answers. Its own prices and PO4s are only for newer replies, so they come
// last.
pub fn Carryover.revise(edit self, reading: Reading, offers: [Offer], reply: Stamp) {
  answers = offers.filter(offer => offer.pieces > 0)
  own = answers.map(offer => Lot { offer: at_last_price(offer, @prices), reply })
  @settle_lots(own, reading, reply)
  @note_prices(answers)
  @note_packs(reading)
}

// A supplier that has changed a price needn't give it again.
fn at_last_price(take offer: Offer, prices: Map<Text, UnitPrice>) -> Offer {
  if edit offer.terms is some(terms)
      and not terms.is_quoted
      and prices.get(terms.part) is some(price) {
    terms.price = price
  }

  offer
}

fn Carryover.settle_lots(edit self, take own: List<Lot>, reading: Reading, reply: Stamp) {
  proved require every lot in own { lot.offer.pieces > 0 }

  Reading { line, acknowledgment, po1s, .. } = reading
  ordered = line.quantity * reading.ordered_size()
  has_new_quantity = po1s.any(item => item.answers.any(answer => answer.code == :recount))
  @lots = left_standing(@lots, own, has_new_quantity, ordered, line.due, @last_revision) + own
  @last_revision = LastRevision {
    reply,
    bak_position: acknowledgment.source.position,
    has_new_quantity,
  }
}

fn Carryover.note_prices(edit self, answers: [Offer]) {
  for offer in answers {
    if offer.terms is some(terms) and terms.is_quoted { @prices[terms.part] = terms.price }
  }
}

fn Carryover.note_packs(edit self, reading: Reading) {
  for item in reading.po1s {
    if item.pack_size is some(size) and item.unit is some(unit) {
      @supplier_packs[(Text(Context(item, reading).part()), unit)] = size
    }
  }
}

// Moves pieces to a late date in the reply's heading, and returns whether any moved.
pub fn Carryover.postpone(edit self, reading: Reading, reply: Stamp) -> Bool {
  (acknowledgment, due) = (reading.acknowledgment, reading.line.due)
  if not acknowledgment.dates.has_one_after(due)
      or @lots.all(lot => lot.postponed(acknowledgment, reply, due) is none) {
    return false
  }

  @lots = @lots.map(lot => lot.postponed(acknowledgment, reply, due) else lot)
  @last_revision = none
  true
}
