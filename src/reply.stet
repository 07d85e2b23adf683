// A reply whose envelopes have been checked. It may acknowledge several orders.

import time
import ./acknowledgment { Acknowledgment }
import ./envelope { TransactionSet, check_count, counts_are_right }
import ./order { Order, Packs }
import ./refusal { Refusal }
import ./segments { Record }

// Each of the acknowledgments is an 855 whose second segment is a BAK.
pub type Reply { records: List<Record>, acknowledgments: List<TransactionSet> }
  claim counts_are_right(@records)

// When a reply was sent. No two replies that count have the same stamp, so it also names one.
pub data Stamp {
  // From the GS around the order's 855.
  date: time.Date,
  time: time.TimeOfDay,
  // From the ISA, or none if that one isn't a number.
  control_number: Int?,
}

// Sets of other kinds, such as a 997 receipt, only have their envelopes checked.
pub fn Reply.new(bytes: [u8]) -> Reply {
  claim if succeeds { result.records == segments.split(bytes) }

  records = segments.split(bytes)
  acknowledgments = envelope.open(records).filter(set => records[set.start].element(1) == "855")

  // A supplier's trial run mustn't pass for a promise.
  if records[0].element(15) != "P" { fail records[0].unsupported(15) }

  for set in acknowledgments { check_outline(records[set.start..set.end]) }
  Reply { records, acknowledgments }
}

fn check_outline(set: [Record]) {
  if set[1].tag() != "BAK" {
    fail set[1].refusal(:malformed, "an 855 has to begin with BAK")
  }

  _ = set[1].required(3)

  lines = set.count(record => record.tag() == "PO1")
  for record in set {
    if record.tag() == "CTT" { check_count(record, lines, "lines") }
  }
}

fn Reply.order_number(self, set: TransactionSet) -> Str { @records[set.start + 1].element(3) }

pub fn Reply.order_numbers(self) -> List<Text> {
  @acknowledgments.map(set => Text(@order_number(set)))
}

// Returns the segments of the order's acknowledgment, from BAK to the one before SE.
pub fn Reply.acknowledgment_of(self, order: Order) -> [Record] {
  set = @set_for(order)
  @records[set.start + 1..set.end - 1]
}

// Returns what the supplier said about the order. A reply is read this way whether it stands alone
// or is followed, so one with several faults is refused for the same one.
pub fn Reply.read(self, order: Order, packs: Packs) -> Acknowledgment {
  records = @acknowledgment_of(order)
  said = acknowledgment.read(records)
  acknowledgment.check_units(records, packs)
  said
}

pub fn Reply.stamp_of(self, order: Order) -> Stamp {
  group = @records[@set_for(order).group_start]
  Stamp {
    date: group.date(4) else fail group.missing(4),
    time: group.time_of_day(5) else fail group.missing(5),
    control_number: @records[0].element(13).to_int(),
  }
}

fn Reply.set_for(self, order: Order) -> TransactionSet {
  header = @records[0]
  (sender, receiver) = (header.element(6), header.element(8))
  if sender != order.supplier or receiver != order.buyer {
    fail header.refusal(
      :wrong_order,
      "the reply is from {sender} to {receiver}, and not from {order.supplier} to {order.buyer}",
    )
  }

  matching = @acknowledgments.filter(set => @order_number(set) == order.number)
  set = matching.first() else fail Refusal {
    reason: :wrong_order,
    segment: none,
    message: "the reply doesn't acknowledge order {order.number}",
  }

  // Nothing says whether a second one adds to the first or replaces it.
  if matching.get(1) is some(second) {
    fail @records[second.start + 1].refusal(
      :invalid_value,
      "order {order.number} is acknowledged twice",
    )
  }

  set
}
