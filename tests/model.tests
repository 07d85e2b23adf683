// A made-up supplier decides what to do in pieces and cents, and then says so in whichever units
// and delimiters it likes. The report has to give back what it decided.

import ../poack { read_acknowledgment }
import ../src/line { Quantities, Status }
import ../src/samples { bolts, order_of_two, pack_sizes, reply_with }

type Hundreds = Int where 0 <= it <= 12
type Fate = early | on_the_day | late | undated | refused
type Unit = piece | box | case | own_bag
type Basis = per_unit | per_piece | per_hundred | per_thousand
type Cost = cheaper | unchanged | dearer

data Decision {
  is_second_line: Bool,
  hundreds: Hundreds,
  fate: Fate,
  is_substitute: Bool,
  cost: Cost,
  counted_in: Unit,
  priced_in: Unit,
  basis: Basis,
}

type Decisions = List<Decision> where it.size <= 5

fn unit_of(unit: Unit, is_substitute: Bool) -> (Str, Int) {
  match unit {
    :piece => ("EA", 1)
    :box => ("BX", if is_substitute { 50 } else { 100 })
    :case => if is_substitute { ("PC", 1) } else { ("CA", 1000) }
    :own_bag => ("BG", 40)
  }
}

fn thousandths(amount: Int) -> Text { "{amount / 1000}.{(amount % 1000).zero_pad(3)}" }

fn spoken(decision: Decision) -> Text {
  // The size of the supplier's own bag is only given for the PO1's unit.
  priced_in: Unit = if decision.counted_in == :own_bag { :own_bag } else { decision.priced_in }
  (price_unit, price_unit_size) = unit_of(priced_in, decision.is_substitute)

  // A PO1 that's only rejected counts the ordered part's packs, even if it names a substitute.
  (count_unit, count_unit_size) =
    unit_of(decision.counted_in, decision.is_substitute and decision.fate != :refused)
  (basis, priced_pieces) = match decision.basis {
    :per_unit => ("", price_unit_size)
    :per_piece => ("PE", 1)
    :per_hundred => ("HP", 100)
    :per_thousand => ("TP", 1000)
  }

  piece_price = match decision.cost {
    :cheaper => 124
    :unchanged => 125
    :dearer => 126
  }

  (code, date) = match decision.fate {
    :early => ("DR", "067*20270131")
    :on_the_day => ("IA", "")
    :late => ("IA", "067*20270202")
    :undated => ("IB", "")
    :refused => ("IR", "")
  }

  line = if decision.is_second_line { 2 } else { 1 }
  part = if decision.is_substitute { "BOLT-M8-ZN" } else { "BOLT-M8" }
  pack = if priced_in == :own_bag { "PO4*40~" } else { "" }
  count = thousandths(decision.hundreds * 100_000 / count_unit_size)
  "PO1*{line}**{price_unit}*{thousandths(piece_price * priced_pieces)}*{basis}*VP*{part}~{pack}"
    + "ACK*{code}*{count}*{count_unit}*{date}~"
}

fn expected_quantities(decisions: [Decision]) -> Quantities {
  answered = decisions.sum(decision => decision.hundreds * 100)
  left = if answered < 1000 { 1000 - answered } else { 0 }
  refuses_the_rest = decisions.any(decision => decision.fate == :refused and decision.hundreds == 0)
  Quantities {
    ordered: 1000,
    confirmed: pieces_fated(decisions, [:early, :on_the_day]),
    delayed: pieces_fated(decisions, [:late, :undated]),
    rejected: pieces_fated(decisions, [:refused]) + if refuses_the_rest { left } else { 0 },
    unanswered: if refuses_the_rest { 0 } else { left },
    excess: if answered > 1000 { answered - 1000 } else { 0 },
  }
}

fn pieces_fated(decisions: [Decision], fates: [Fate]) -> Int {
  decisions.filter(decision => fates.has(decision.fate)).sum(decision => decision.hundreds * 100)
}

fn expected_findings(decisions: [Decision]) -> List<Status> {
  total = expected_quantities(decisions)
  sent = decisions.filter(decision => decision.hundreds > 0 and decision.fate != :refused)
  var findings = List<Status>()
  if total.rejected > 0 { findings.push(:rejected) }
  if sent.any(decision => decision.is_substitute) { findings.push(:substituted) }
  if sent.any(decision => decision.cost != :unchanged) { findings.push(:repriced) }
  if total.delayed > 0 { findings.push(:delayed) }
  if total.unanswered > 0 { findings.push(:unanswered) }
  if total.excess > 0 { findings.push(:excess) }
  findings
}

test "a report gives what the supplier decided, whatever units it used" (
  decisions: Decisions,
  has_other_delimiters: Bool,
) {
  var reply = reply_with(decisions.map(spoken).join(""))
  if has_other_delimiters { reply = reply.replace("*", "+").replace("~", "\r\n") }

  reports = read_acknowledgment(order_of_two(bolts()), pack_sizes, reply)
  expect reports.size == 2
  for report in reports {
    own = decisions.filter(decision => decision.is_second_line == (report.number == 2))
    expect report.quantities == expected_quantities(own)
    expect report.findings == expected_findings(own)
    expect report.status == (expected_findings(own).first() else :accepted)

    sent = own.filter(decision => decision.hundreds > 0 and decision.fate != :refused)
    expect report.is_split == (Set.of(sent.map(decision => decision.fate)).size > 1)
  }
}
