// Every code in README.md's table of the dialect means what the table says, and any other one
// refuses the reply.

import ../poack { read_acknowledgment }
import ../src/line { LineReport }
import ../src/refusal { Refusal }
import ../src/samples { bolts, order_of, pack_sizes, reply_with }

fn read(reply: Str) -> LineReport {
  read_acknowledgment(order_of([bolts()]), pack_sizes, reply)[0]
}

// Puts each pair of letters or digits in place of `??`, and lists those that aren't refused as
// unsupported, with the line's status or the reason for its refusal.
fn known_codes(reply: Str) -> List<Text> {
  symbols = "0123456789ABCDEFGHIJKLMNOPQRSTUVWXYZ"
  codes =
    symbols.char_list().flat_map(first => symbols.char_list().map(second => "{first}{second}"))
  var known = List<Text>()
  for code in codes {
    report = read(reply.replace("??", code)) catch Refusal(refusal) {
      if refusal.reason != :unsupported { known.push("{code} {refusal.reason.name}") }
      continue
    }

    known.push("{code} {report.status.name}")
  }

  known
}

test "BAK's purposes" {
  expect known_codes(reply_with("", "??*AT"))
    == ["00 accepted", "05 accepted", "06 accepted", "07 accepted"]
}

test "BAK's answers for a line with no ACK" {
  expect known_codes(reply_with("", "00*??")) == [
    "AC unanswered", "AD unanswered", "AE accepted", "AK unanswered", "AT accepted", "RD rejected",
    "RJ rejected",
  ]
}

// With no price, quantity or part given, IP, IQ and IS can't be read.
test "ACK's answers" {
  expect known_codes(reply_with("PO1*1~ACK*??~")) == [
    "AC accepted", "AR accepted", "DR delayed", "IA accepted", "IB delayed", "IC accepted",
    "ID rejected", "IP invalid_value", "IQ invalid_value", "IR rejected", "IS invalid_value",
  ]
}

// The price of a box of 100 is only right for one unit, or for 100 pieces.
test "the bases of a price" {
  expect known_codes(reply_with("PO1*1*10*BX*12.5*??~", "00*AT"))
    == ["HP accepted", "PE repriced", "TP repriced", "UM accepted"]
}

// An early date puts a backorder on time if it's promised, but not if it's requested.
test "the kinds of date" {
  expect known_codes(reply_with("PO1*1~ACK*IB~DTM*0??*20270120~"))
    == ["02 delayed", "11 accepted", "17 accepted", "67 accepted", "68 accepted", "69 accepted"]
}

test "segments that aren't read change nothing, wherever they are" {
  tag = each("AMT", "MSG", "N1", "N2", "N3", "N4", "N9", "PER", "PID", "REF", "TD5")
  remark = "{tag}*1*2~"
  body = remark + "PO1*1*10*BX~ACK*IA*10*BX~CTT*1~".replace("~", "~{remark}")
  expect read(reply_with(body)).status == :accepted
}

test "every CUR has to be the order's currency" {
  body = each("CUR*SE*EUR~CUR*SE*USD~", "CUR*SE*USD~CUR*SE*EUR~", "PO1*1~CUR*SE*EUR~")
  expect read(reply_with(body, "00*AT")) fails Refusal { reason: :wrong_order, .. }
}

test "a PO4 has to give a size" {
  expect read(reply_with("PO1*1*10*BX~PO4~", "00*AT")) fails Refusal {
    message: "PO401 is missing",
    ..,
  }
}

// Otherwise the order's own figure would stand in for the one that the supplier has changed.
test "a code that announces a change is refused just if the new figure is missing" {
  code = each("IA", "IP", "IQ", "IS")
  (of_po1, of_ack) = (each("*", "*BX", "0*BX", "6*BX"), each("*", "*BX", "0*BX", "600*EA"))
  (price, part) = (each("*", "13*HP"), each("", "SR*BOLT-M8-ZN"))
  body = "PO1*1*{of_po1}*{price}~ACK*{code}*{of_ack}****{part}~"
  reply = reply_with(body, each("00*AC", "00*AT"))

  is_missing = match code {
    "IP" => price == "*"
    "IQ" => of_po1.starts_with("*") and of_ack.starts_with("*")
    "IS" => part.is_empty()
    else => false
  }

  if is_missing {
    expect read(reply) fails Refusal { reason: :invalid_value, segment: 6, .. }
  } else {
    expect read(reply) succeeds
  }
}
