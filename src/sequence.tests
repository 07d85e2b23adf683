import ./samples { bolts, nth_reply, order_of, pack_sizes, reply_at }

// Gives the control numbers of the replies that count, or else what's refused.
fn counted(replies: [List<u8>]) -> Text {
  sequence = read_all(order_of([bolts()]), Packs(pack_sizes), replies) catch RefusedReply(refused) {
    RefusedReply { place, refusal } = refused
    return "reply {place}: {refusal.reason.name} at {refusal.segment else 0}"
  }

  "{sequence.map(received => received.stamp.control_number else -1)}"
}

fn sent(at: Str, control_number: Str, body: Str = "") -> List<u8> {
  reply_at(at, control_number, "00*AC", body)
}

fn on_the_8th(time: Str, control_number: Str, body: Str = "") -> List<u8> {
  sent("20270108*{time}", control_number, body)
}

test "replies count by their date, then their time, and then their control number" {
  (older, newer) = each(
    (sent("20261231*2359", "9"), sent("20270101*0000", "010")),
    (on_the_8th("1015", "9"), on_the_8th("101500", "010")),
    (on_the_8th("10150000", "000000009"), on_the_8th("1015", "10")),
  )
  expect counted(each([older, newer], [newer, older])) == "[9, 10]"

  later = on_the_8th(each("101530", "1015001", "10150001", "1016"), "1")
  expect counted([later, on_the_8th("1015", "2")]) == "[2, 1]"
}

test "a reply that's listed twice counts once" {
  (a, b) = (nth_reply(1, ""), nth_reply(2, ""))
  expect counted([b, a, b, a, b]) == "[1, 2]"
  expect counted([]) == "[]"
}

test "of two replies that tie and differ, the one that's listed later is refused" {
  first = on_the_8th("1015", "1")
  tied = each(
    on_the_8th("1015", "1", "MSG*Again~"),
    on_the_8th("101500", "1"),
    on_the_8th("1015", "01"),
    first + ['\n'],
  )
  expect counted([first, tied]) == "reply 2: invalid_value at 1"
  expect counted([tied, on_the_8th("1015", "2"), tied, first]) == "reply 4: invalid_value at 1"
}

test "a control number that isn't a number ties with any other of its date and time" {
  odd = on_the_8th("1015", "A7")
  expect counted([on_the_8th("1016", "1"), odd, odd]) == "[-1, 1]"

  other = on_the_8th("1015", each("A8", "0", "1"))
  expect counted(each([odd, other], [other, odd])) == "reply 2: invalid_value at 1"
}

test "the first in the list that's refused alone refuses the call, however new it is" {
  (body, fault) = each(
    ("CTT*1~", "wrong_count at 5"),
    ("SAC~", "unsupported at 5"),
    ("CUR*SE*EUR~", "wrong_order at 5"),
    ("PO1*2~", "wrong_order at 5"),
    ("PO1*1*10*15~", "invalid_value at 5"),
    ("PO1*1~ACK*IA*1*PL~", "unknown_pack at 6"),
    ("PO1*1*999999999999*PL~PO4*999999~ACK*IR~".repeat(2), "invalid_value at 10"),
  )
  expect counted([nth_reply(2, ""), nth_reply(3, body), nth_reply(1, "SCH~")]) == "reply 2: {fault}"
}

test "an unreadable date comes after a reply's other faults, and ties come after all of those" {
  expect counted([sent("20270230*1015", "1"), nth_reply(2, "SAC~")])
    == "reply 1: invalid_value at 2"
  expect counted([sent("20270230*1015", "1", "SAC~")]) == "reply 1: unsupported at 5"
  expect counted([nth_reply(1, ""), nth_reply(1, "PO1*1~"), nth_reply(2, "SAC~")])
    == "reply 3: unsupported at 5"
}

const answer = "PO1*1~ACK*IA*6*BX~REF*ZZ*1**A>B~"

// Reply 1 has `answer`, and reply 2 has something else.
fn counted_with_third(codes: Str, body: Str) -> Text {
  counted([nth_reply(3, body, codes), nth_reply(2, "PO1*1~"), nth_reply(1, answer)])
}

test counted_with_third {
  "07*AC", answer                                    => "[1, 2]"
  "07*AC", "PO1*1~"                                  => "[1, 2]"
  "07*AC", "PO1*1**~\nACK* IA*6*BX *~REF*ZZ*1**A>B~" => "[1, 2]"
  "07*AD", answer                                    => "[1, 2, 3]"
  "07*AC", "PO1*1~ACK*IA*6.0*BX~REF*ZZ*1**A>B~"      => "[1, 2, 3]"
  "07*AC", "PO1*1~ACK*IA*6*BX~REF*ZZ*1*A>B~"         => "[1, 2, 3]"
  "07*AC", "PO1*1~ACK*IA*6*BX~REF*ZZ1***A>B~"        => "[1, 2, 3]"
  "07*AC", answer + "CTT*1~"                         => "[1, 2, 3]"
  "00*AC", answer                                    => "[1, 2, 3]"
  "05*AC", answer                                    => "[1, 2, 3]"
  "06*AC", answer                                    => "[1, 2, 3]"
}

test "a duplicate may have other delimiters, and other elements in its BAK" {
  (right, other) =
    each(("*", "|"), ("~", "\n"), (">", "^"), ("*>~", "*^~"), ("1001", "1001*20270110"))
  duplicate = nth_reply(3, answer, "07*AC").replace(right, other)
  expect counted([nth_reply(1, answer, each("00*AC", "05*AC", "07*AC")), duplicate]) == "[1]"
}

test "a duplicate counts if the same reply is only newer" {
  expect counted([nth_reply(2, answer), nth_reply(1, answer, "07*AC")]) == "[1, 2]"
}
