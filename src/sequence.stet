// Reads each of an order's replies alone, and puts those that count in sequence.

import time
import ./acknowledgment { Acknowledgment }
import ./order { Order, Packs }
import ./reconcile { check_can_reconcile }
import ./refusal { Refusal, RefusedReply }
import ./reply { Reply, Stamp }
import ./segments { delimiters_of }
import ./wording { Wording, Wordings, separators_in }

// A reply that isn't refused when it's read alone.
pub data Received {
  // Where it comes in the caller's list. The first is 1.
  place: Int,
  stamp: Stamp,
  acknowledgment: Acknowledgment,
  wording: Wording,
}

// Returns the replies from oldest to newest, once each and without duplicates.
pub fn read_all(order: Order, packs: Packs, replies: [List<u8>]) -> List<Received> {
  claim if succeeds {
    every reply in replies { Reply(reply) succeeds }
  }

  separators = separators_in(replies)
  var listed = List<Received>()
  for at, reply in replies {
    place = at + 1
    received = read_alone(order, packs, reply, place, separators) catch Refusal(refusal) {
      fail RefusedReply { place, refusal }
    }

    listed.push(received)
  }

  var sequence = without_ties(listed, replies)
  sequence.sort_by(received => sort_key(received.stamp))
  without_duplicates(sequence)
}

fn read_alone(order: Order, packs: Packs, reply: [u8], place: Int, separators: [u8]) -> Received {
  claim if succeeds { Reply(reply) succeeds }

  whole = Reply(reply)
  acknowledgment = whole.read(order, packs)
  check_can_reconcile(order, packs, acknowledgment)
  wording = Wording(whole.acknowledgment_of(order), delimiters_of(reply).component, separators)
  Received { place, stamp: whole.stamp_of(order), acknowledgment, wording }
}

// A reply with no control number is the only one of its date and time, so any number will do.
fn sort_key(stamp: Stamp) -> (time.Date, time.TimeOfDay, Int) {
  (stamp.date, stamp.time, stamp.control_number else 0)
}

// Nothing says which of two replies that tie is the newer, so they have to be one reply that was
// listed twice. Only its first listing is kept.
fn without_ties(take listed: List<Received>, replies: [List<u8>]) -> List<Received> {
  stamps = listed.map(received => received.stamp)
  var first_at_time = Map<(time.Date, time.TimeOfDay), Int>(), first_with_stamp = Map<Stamp, Int>()
  var kept = List<Received>()
  for at, received in take listed {
    stamp = stamps[at]
    var first = copy first_at_time.get_or_insert((stamp.date, stamp.time), at)
    if stamp.control_number is not none and stamps[first].control_number is not none {
      first = first_with_stamp.get_or_insert(stamp, at)
    }

    if first == at {
      kept.push(received)
    } else if replies[first] != replies[at] {
      message = "it differs from reply {first + 1}, and nothing says which is newer"
      fail RefusedReply {
        place: at + 1,
        refusal: Refusal { reason: :invalid_value, segment: 1, message },
      }
    }
  }

  kept
}

// A duplicate of a reply that never came is the only word of it, so that one counts.
fn without_duplicates(take sequence: List<Received>) -> List<Received> {
  var seen = Wordings(), kept = List<Received>()
  for received in take sequence {
    is_passed_over = received.acknowledgment.purpose == :duplicate and seen.has(received.wording)
    seen.add(received.wording)
    if not is_passed_over { kept.push(received) }
  }

  kept
}
