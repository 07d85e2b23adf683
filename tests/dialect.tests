// Every code in README.md's table of the dialect means what the table says, and any other one
// refuses the reply.

import ../poack { read_acknowledgment }
import ../src/line { LineReport }
import ../src/refusal { Refusal }
import ../src/samples { bolts, interchange, order_of, pack_sizes }

fn read(body: Str) -> LineReport {
  read_acknowledgment(order_of([bolts()]), pack_sizes, interchange([("855", body)]))[0]
}

// Puts each pair of letters or digits in place of `??`, and lists those that aren't refused as
// unsupported, with the line's status or the reason for its refusal.
fn known_codes(body: Str) -> List<Text> {
  symbols = "0123456789ABCDEFGHIJKLMNOPQRSTUVWXYZ"
  codes =
    symbols.char_list().flat_map(first => symbols.char_list().map(second => "{first}{second}"))
  var known = List<Text>()
  for code in codes {
    report = read(body.replace("??", code)) catch Refusal(refusal) {
      if refusal.reason != :unsupported { known.push("{code} {refusal.reason.name}") }
      continue
    }

    known.push("{code} {report.status.name}")
  }

  known
}

test "BAK's purposes" {
  expect known_codes("BAK*??*AT*PO-1001~")
    == ["00 accepted", "05 accepted", "06 accepted", "07 accepted"]
}

test "BAK's answers for a line with no ACK" {
  expect known_codes("BAK*00*??*PO-1001~") == [
    "AC unanswered", "AD unanswered", "AE accepted", "AK unanswered", "AT accepted", "RD rejected",
    "RJ rejected",
  ]
}

// With no price, quantity or part given, IP, IQ and IS can't be read.
test "ACK's answers" {
  expect known_codes("BAK*00*AC*PO-1001~PO1*1~ACK*??~") == [
    "AC accepted", "AR accepted", "DR delayed", "IA accepted", "IB delayed", "IC accepted",
    "ID rejected", "IP invalid_value", "IQ invalid_value", "IR rejected", "IS invalid_value",
  ]
}

// The price of a box of 100 is only right for one unit, or for 100 pieces.
test "the bases of a price" {
  expect known_codes("BAK*00*AT*PO-1001~PO1*1*10*BX*12.5*??~")
    == ["HP accepted", "PE repriced", "TP repriced", "UM accepted"]
}

// An early date puts a backorder on time if it's promised, but not if it's requested.
test "the kinds of date" {
  expect known_codes("BAK*00*AC*PO-1001~PO1*1~ACK*IB~DTM*0??*20270120~")
    == ["02 delayed", "11 accepted", "17 accepted", "67 accepted", "68 accepted", "69 accepted"]
}

test "segments that aren't read change nothing, wherever they are" {
  tag = each("AMT", "MSG", "N1", "N2", "N3", "N4", "N9", "PER", "PID", "REF", "TD5")
  body = "BAK*00*AC*PO-1001~PO1*1*10*BX~ACK*IA*10*BX~CTT*1~".replace("~", "~{tag}*1*2~")
  expect read(body).status == :accepted
}

test "every CUR has to be the order's currency" {
  body = each("CUR*SE*EUR~CUR*SE*USD~", "CUR*SE*USD~CUR*SE*EUR~", "PO1*1~CUR*SE*EUR~")
  expect read("BAK*00*AT*PO-1001~{body}") fails Refusal { reason: :wrong_order, .. }
}

test "a PO4 has to give a size" {
  expect read("BAK*00*AT*PO-1001~PO1*1*10*BX~PO4~") fails Refusal {
    message: "PO401 is missing",
    ..,
  }
}

// Otherwise the order's own figure would stand in for the one that the supplier has changed.
test "a code that announces a change is refused just if the new figure is missing" {
  code = each("IA", "IP", "IQ", "IS")
  (of_po1, of_ack) = (each("*", "*BX", "0*BX", "6*BX"), each("*", "*BX", "0*BX", "600*EA"))
  (price, part) = (each("*", "13*HP"), each("", "SR*BOLT-M8-ZN"))
  body = "BAK*00*{each("AC", "AT")}*PO-1001~PO1*1*{of_po1}*{price}~ACK*{code}*{of_ack}****{part}~"

  is_missing = match code {
    "IP" => price == "*"
    "IQ" => of_po1.starts_with("*") and of_ack.starts_with("*")
    "IS" => part.is_empty()
    else => false
  }

  if is_missing {
    expect read(body) fails Refusal { reason: :invalid_value, segment: 6, .. }
  } else {
    expect read(body) succeeds
  }
}
