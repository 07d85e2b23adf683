// Checks a reply's envelopes, and takes out the transaction sets. An interchange (ISA to IEA) holds
// groups (GS to GE), which hold sets (ST to SE).

import ./refusal { Refusal }
import ./segments { Record }

// A set's segments from ST to SE are `records[start..end]`, and its GS is `records[group_start]`.
pub data TransactionSet { start: Size, end: Size, group_start: Size }

type Role =
  | open_interchange
  | open_group
  | open_set
  | content
  | close_set
  | close_group
  | close_interchange

type Place = before_interchange | in_interchange | in_group | in_set | after_interchange

table role_of(tag: Str) -> Role {
  "ISA" => :open_interchange
  "GS"  => :open_group
  "ST"  => :open_set
  "SE"  => :close_set
  "GE"  => :close_group
  "IEA" => :close_interchange
  else  => :content
}

table place_after(place: Place, role: Role) -> Place? {
  :before_interchange | :open_interchange  => :in_interchange
  :in_interchange     | :open_group        => :in_group
  :in_group           | :open_set          => :in_set
  :in_set             | :content           => :in_set
  :in_set             | :close_set         => :in_group
  :in_group           | :close_group       => :in_interchange
  :in_interchange     | :close_interchange => :after_interchange
  _                   | _                  => none
}

// Every envelope is checked, even around a set that the caller has no use for.
pub fn open(records: [Record]) -> List<TransactionSet> {
  claim if succeeds { counts_are_right(records) }

  sets = find_sets(records)
  check_counts(records)
  sets
}

// Fails unless the envelopes nest, and each trailer has its own header's control number.
fn find_sets(records: [Record]) -> List<TransactionSet> {
  var sets = List<TransactionSet>(), place = Place.before_interchange
  var group_start = 0, set_start = 0
  for at, record in records {
    role = role_of(record.tag())
    place = place_after(place, role)
      else fail record.refusal(:malformed, "{record.tag()} is out of place")
    match role {
      :open_interchange | :content => {}
      :open_group => group_start = at
      :open_set => set_start = at
      :close_set => {
        check_control_number(record, records[set_start].element(2))
        sets.push(TransactionSet { start: set_start, end: at + 1, group_start })
      }
      :close_group => check_control_number(record, records[group_start].element(6))
      :close_interchange => check_control_number(record, records[0].element(13))
    }
  }

  if place is not :after_interchange {
    fail Refusal { reason: :malformed, segment: none, message: "the reply ends before its IEA" }
  }

  sets
}

// Suppliers differ on whether to pad a control number with zeros.
fn check_control_number(trailer: Record, opened: Str) {
  closed = trailer.element(2)
  is_same_number = opened.to_u64() is some(number) and closed.to_u64() == number
  if opened.is_empty() or not (closed == opened or is_same_number) {
    fail trailer.refusal(
      :malformed,
      "{trailer.tag()} has control number \"{closed}\", and its header has \"{opened}\"",
    )
  }
}

fn check_counts(records: [Record]) {
  claim succeeds == counts_are_right(records)

  var groups = 0, sets = 0, segments = 0
  for at, record in records {
    invariant groups == count_since(records[..at], "ISA", "GS")
    invariant sets == count_since(records[..at], "GS", "ST")
    invariant segments == segments_since_set_opened(records[..at])
    invariant every done in 0..at { has_right_count(records[..done], records[done]) }

    segments += 1
    match role_of(record.tag()) {
      :open_interchange => groups = 0
      :open_group => {
        groups += 1
        sets = 0
      }
      :open_set => {
        sets += 1
        segments = 1
      }
      :content => {}
      :close_set => check_count(record, segments, "segments")
      :close_group => check_count(record, sets, "sets")
      :close_interchange => check_count(record, groups, "groups")
    }
  }
}

// A trailer, and CTT, give their count in their first element.
pub fn check_count(record: Record, actual: Int, things: Str) {
  claim succeeds == declares(record, actual)

  if record.element(1).to_int() != actual {
    fail record.refusal(
      :wrong_count,
      "{record.tag()} counts \"{record.element(1)}\" {things}, but the reply has {actual}",
    )
  }
}

pub spec fn counts_are_right(records: [Record]) -> Bool {
  every at in 0..records.size { has_right_count(records[..at], records[at]) }
}

spec fn has_right_count(before: [Record], record: Record) -> Bool {
  match record.tag() {
    "SE" => declares(record, segments_since_set_opened(before) + 1)
    "GE" => declares(record, count_since(before, "GS", "ST"))
    "IEA" => declares(record, count_since(before, "ISA", "GS"))
    else => true
  }
}

spec fn declares(record: Record, count: Int) -> Bool {
  record.element(1).to_int() is some(declared) and declared == count
}

// Includes the ST itself.
spec fn segments_since_set_opened(records: [Record]) -> Int {
  last = records.last() else return 0
  if last.tag() == "ST" { 1 } else { segments_since_set_opened(records[..records.size - 1]) + 1 }
}

spec fn count_since(records: [Record], start: Str, counted: Str) -> Int {
  last = records.last() else return 0
  if last.tag() == start { return 0 }
  count_since(records[..records.size - 1], start, counted)
    + if last.tag() == counted { 1 } else { 0 }
}
