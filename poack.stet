// Writes X12-style purchase orders, and reads suppliers' acknowledgments against them.

import ./src/acknowledgment
import ./src/history { FollowedLine }
import ./src/history_rules { are_followed }
import ./src/line { LineReport }
import ./src/order { InvalidOrder, Order, PackSize, Packs }
import ./src/reconcile { reconcile }
import ./src/refusal { Refusal, RefusedReply }
import ./src/reply { Reply }
import ./src/rules { can_be_reconciled, has_real_units, is_reconciled }
import ./src/sequence
import ./src/wire { is_read_as }
import ./src/writer { Transmission }

// Returns the interchange to send to the supplier.
export fn write_order(order: Order, pack_sizes: [PackSize], transmission: Transmission) -> Text
    fails InvalidOrder {
  claim if succeeds { is_read_as(result, order) }

  // The writer's own claims hold of this text too.
  claim if succeeds {
    result == writer.write(order, Packs(pack_sizes), transmission)
  }

  packs = Packs(pack_sizes)
  order.check(packs)
  writer.write(order, packs, transmission)
}

// Returns the numbers of the orders that a reply acknowledges, so that the caller can fetch them.
export fn acknowledged_orders(reply: [u8]) -> List<Text> fails Refusal {
  claim if succeeds { Reply.new(reply) returned _ }

  Reply(reply).order_numbers()
}

// Returns a report for each of the order's lines, in the order's sequence.
export fn read_acknowledgment(order: Order, pack_sizes: [PackSize], reply: [u8]) -> List<LineReport>
    fails InvalidOrder | Refusal {
  claim if succeeds {
    is_reconciled(
      result,
      order,
      Packs(pack_sizes),
      acknowledgment.read(Reply(reply).acknowledgment_of(order)),
    )
  }

  // Once its segments are read, a reply is refused just if it can't be set beside the order.
  claim if Packs(pack_sizes) returns known
      and order.check(known) succeeds
      and Reply(reply) returns opened
      and opened.acknowledgment_of(order) returns records
      and acknowledgment.read(records) returns read {
    succeeds == (has_real_units(records, pack_sizes) and can_be_reconciled(order, known, read))
  }

  // No number that has slipped into a unit's place passes for a unit.
  claim if succeeds {
    has_real_units(Reply(reply).acknowledgment_of(order), pack_sizes)
  }

  // A Reply's counts are right.
  claim if succeeds { Reply.new(reply) returned _ }

  packs = Packs(pack_sizes)
  order.check(packs)
  reconcile(order, packs, Reply(reply).read(order, packs))
}

// Returns where each of the order's lines stands after all of its replies, and how it got there.
// The replies may be listed in any order.
export fn follow_order(
  order: Order,
  pack_sizes: [PackSize],
  replies: [List<u8>],
) -> List<FollowedLine> fails InvalidOrder | RefusedReply {
  claim if succeeds { are_followed(result, order, Packs(pack_sizes)) }

  // Every reply's counts are right, even if it's passed over or withdrawn.
  claim if succeeds {
    every reply in replies { Reply(reply) succeeds }
  }

  packs = Packs(pack_sizes)
  order.check(packs)
  history.follow(order, packs, sequence.read_all(order, packs, replies))
}
