// Reads each of an order's replies alone, and puts those that count in sequence.

import time
import ./acknowledgment { Acknowledgment }
import ./order { Order, PackSize, Packs }
import ./reconcile { reconcile }
import ./refusal { Refusal, RefusedReply }
import ./reply { Reply, Stamp }

// A reply that isn't refused when it's read alone.
pub data Received { stamp: Stamp, acknowledgment: Acknowledgment }

// Returns the replies from oldest to newest, and each only once.
pub fn read_all(
  order: Order,
  pack_sizes: [PackSize],
  packs: Packs,
  replies: [List<u8>],
) -> List<Received> {
  var listed = List<Received>()
  for at, reply in replies {
    received = read_alone(order, pack_sizes, packs, reply) catch Refusal(refusal) {
      fail RefusedReply { place: at + 1, refusal }
    }

    listed.push(received)
  }

  var sequence = without_repeats(listed, replies)
  sequence.sort_by(received => sort_key(received.stamp))
  sequence
}

fn read_alone(order: Order, pack_sizes: [PackSize], packs: Packs, reply: [u8]) -> Received {
  whole = Reply(reply)
  own = whole.acknowledgment_of(order)
  answers = acknowledgment.read(own)
  acknowledgment.check_units(own, pack_sizes)
  _ = reconcile(order, packs, answers)
  Received { stamp: whole.stamp_of(order), acknowledgment: answers }
}

// A reply with no control number is the only one of its date and time, so any number will do.
fn sort_key(stamp: Stamp) -> (time.Date, time.TimeOfDay, Int) {
  (stamp.date, stamp.time, stamp.control_number else 0)
}

// Nothing says which of two replies that tie is the newer, so they have to be the same one.
fn without_repeats(take listed: List<Received>, replies: [List<u8>]) -> List<Received> {
  stamps = listed.map(received => received.stamp)
  var first_at_time = Map<(time.Date, time.TimeOfDay), Int>(), first_with_stamp = Map<Stamp, Int>()
  var kept = List<Received>()
  for at, received in take listed {
    stamp = stamps[at]
    var first = copy first_at_time.get_or_insert((stamp.date, stamp.time), at)
    if stamp.control_number is not none and stamps[first].control_number is not none {
      first = first_with_stamp.get_or_insert(stamp, at)
    }

    if first == at {
      kept.push(received)
    } else if replies[first] != replies[at] {
      message = "it differs from reply {first + 1}, and nothing says which is newer"
      fail RefusedReply {
        place: at + 1,
        refusal: Refusal { reason: :invalid_value, segment: 1, message },
      }
    }
  }

  kept
}
