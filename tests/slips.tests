// A made-up supplier writes its segments carelessly. Whatever it leaves out or misplaces, the buyer
// mustn't be told that a line is accepted while the reply says something else.

import ../poack { read_acknowledgment }
import ../src/order { PackSize }
import ../src/refusal { Refusal }
import ../src/samples { bolts, order_of, pack_sizes, reply_with }

// Reads `segment` between the others, under a BAK that accepts what has no ACK.
fn is_accepted(before: Str, segment: [Str], after: Str) -> Bool {
  reply = reply_with("{before}{segment.join("*")}~{after}", "00*AE")
  reports = read_acknowledgment(order_of([bolts()]), pack_sizes, reply) catch Refusal(_) {
    return false
  }

  reports[0].status == :accepted
}

// Each segment accepts the line, and has a value in just the elements that the dialect reads.
test "no element that's read is passed over, whichever others are left empty" {
  (before, segment, after) = each(
    ("", "PO1*1*10*BX*12.5*UM*VP*BOLT-M8", ""),
    ("", "PO1*1*10*BX*12.5*UM*VP*BOLT-M8", "ACK*IA*10*BX~"),
    ("PO1*1~", "ACK*IA*10*BX*067*20270201**VP*BOLT-M8", ""),
    ("PO1*1*10*BX~", "PO4*100", ""),
    ("PO1*1~", "DTM*067*20270201", ""),
  )
  elements = segment.split('*').list()
  expect is_accepted(before, elements, after)

  var passed_over = List<Text>()
  for spoiled in 1..elements.size {
    if elements[spoiled].is_empty() { continue }
    for emptied in 0..1 << (elements.size - 1) {
      var written = copy elements

      // Each bit of `emptied` stands for one element after the tag.
      for at in 1..elements.size {
        if (emptied >> (at - 1)) % 2 == 1 { written[at] = "" }
      }

      written[spoiled] = "?"
      if is_accepted(before, written, after) { passed_over.push(written.join("*")) }
    }
  }

  expect passed_over == []
}

// Each segment changes the line, by the value that's given last.
test "a change isn't lost to an element too many or too few" {
  (before, segment, after, change) = each(
    ("", "PO1*1*400*EA", "", "400"),
    ("", "PO1*1*10*BX*15.00", "ACK*IA*10*BX~", "15.00"),
    ("", "PO1*1*10*BX*15", "ACK*IA*10*BX~", "15"),
    ("", "PO1*1*10*BX*15.00*UM*VP*BOLT-M8", "ACK*IA*10*BX~", "15.00"),
    ("", "PO1*1*10*BX*12.5**VP*BOLT-M8-ZN", "", "BOLT-M8-ZN"),
    ("", "PO1*1*10*BX*12.5**VP*BOLT-M8*SR*BOLT-M8-ZN", "", "BOLT-M8-ZN"),
    ("", "PO1*1*10*BX*12.5**SR*BOLT-M8-ZN*VP*BOLT-M8", "", "BOLT-M8-ZN"),
    ("PO1*1~", "ACK*IA*400*EA", "", "400"),
    ("PO1*1~", "ACK*IA*10*BX*067*20270301", "", "20270301"),
    ("PO1*1~", "ACK*IA***067*20270301", "", "20270301"),
    ("PO1*1~", "ACK*IA*10*BX****VP*BOLT-M8*SR*BOLT-M8-ZN", "", "BOLT-M8-ZN"),
    ("PO1*1~", "ACK*IA*10*BX****SR*BOLT-M8-ZN*VP*BOLT-M8", "", "BOLT-M8-ZN"),
    ("PO1*1*10*BX~", "PO4*80", "", "80"),
    ("PO1*1~", "DTM*067*20270301", "", "20270301"),
  )
  var elements = segment.split('*').list()
  at = each(1..elements.size)
  if each(true, false) {
    elements.insert(at, "")
  } else if elements[at] != change {
    elements.remove(at)
  }

  expect not is_accepted(before, elements, after)
}

// None of these needs the unit's size, so nothing else refuses them.
test "a unit is refused just if it's a number that none of our pack sizes is for" {
  body = each(
    "PO1*1*10*??~ACK*IA*10*BX~",
    "PO1*1**??~",
    "PO1*1*10*??~PO4*100~ACK*IR~",
    "PO1*1~ACK*IA**??~",
    "PO1*1~ACK*IR**??~",
  )
  listed = pack_sizes + [PackSize { part: "WASHER", unit: "15", pieces: 500 }]
  symbols = "0123456789AZ".char_list()
  for unit in symbols.flat_map(first => symbols.map(second => "{first}{second}")) {
    reply = reply_with(body.replace("??", unit), "00*AE")
    if unit.to_int() is none or unit == "15" {
      expect read_acknowledgment(order_of([bolts()]), listed, reply) succeeds
    } else {
      expect read_acknowledgment(order_of([bolts()]), listed, reply) fails Refusal {
        reason: :invalid_value,
        ..,
      }
    }
  }
}
