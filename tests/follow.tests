// How an order's replies revise its lines, in the cases that its owner gave. Those about marks,
// packs, duplicates and repeats are in files of their own.

import ../poack { follow_order, read_acknowledgment }
import ../src/history { FollowedLine }
import ../src/order { InvalidOrder }
import ../src/refusal { Reason, Refusal, RefusedReply }
import ../src/samples { reply_at }
import ./lettered {
  a, account, b, bolts_and_nuts, boxes, c, follow, histories, line_1, line_2, pricing, revised,
  usual,
}

fn supporting(line: FollowedLine) -> Text {
  "{line.history.map(entry => entry.segments.map(segment => segment.position))}"
}

test "a backorder's new date leaves the rest of the order as it stood" {
  news = b("PO1*1~ACK*IB*400*EA*067*20270315~", "00*AE")
  replies = [a(usual), news]
  expect line_1(replies) == "delayed and split: 600 confirmed 01-25 A6, 400 delayed 03-15 B6"
  expect line_2(replies) == "rejected: 500 rejected A9"
  expect histories(replies) == ["AB", "A"]
  expect follow([news, a(usual), news]) == follow(replies)

  line = follow(replies)[0]
  expect account(line.history[0].standing)
    == "delayed and split: 600 confirmed 01-25 A6, 400 delayed A7"
  expect line.history[1].standing == line.standing
  expect "{line.history[1].reply.date} {line.history[1].reply.time}" == "2027-01-09 10:15:00"
  expect supporting(line) == "[[5, 6, 7], [5, 6]]"

  expect line_1([a(usual), news, c("PO1*1~ACK*IA*4*BX*067*20270129~")])
    == "accepted and split: 600 confirmed 01-25 A6, 400 confirmed 01-29 C6"
}

test "with no replies, each line is unanswered and has no history" {
  expect line_1([]) == "unanswered: 1000 unanswered"
  expect line_2([]) == "unanswered: 500 unanswered"
  expect histories([]) == ["", ""]
}

test "an order that was accepted whole is revised in part, or rejected" {
  accepted = a("", "00*AT")
  put_off = b("PO1*1~ACK*IB*3*BX*067*20270301~")
  cut = b("PO1*1~ACK*IA*6*BX~")
  expect line_1([accepted, put_off])
    == "delayed and split: 700 confirmed 02-01 A4, 300 delayed 03-01 B6"
  expect line_1([accepted, cut]) == "unanswered: 600 confirmed 02-01 B6, 400 unanswered"
  expect line_2([accepted, each(put_off, cut)]) == "accepted: 500 confirmed 02-01 A4"
  expect line_1([accepted, b("", "00*RJ")]) == "rejected: 1000 rejected B4"
  expect line_2([accepted, b("", "00*RJ")]) == "rejected: 500 rejected B4"
}

const halves = "PO1*1~ACK*IA*5*BX~ACK*IB*5*BX~"

test revised {
  halves, "PO1*1~ACK*DR*5*BX*067*20270301~"              => "delayed and split: 500 confirmed 02-01 A6, 500 delayed 03-01 B6"
  halves, "PO1*1~ACK*IR*5*BX~"                           => "rejected: 500 rejected B6, 500 unanswered"
  usual, "PO1*1~ACK*IQ*4*BX~"                            => "unanswered: 400 confirmed 02-01 B6, 600 unanswered"
  usual, "PO1*1~ACK*IR*0*BX~"                            => "rejected: 1000 rejected B6"
  "PO1*1~ACK*IA*2*BX~ACK*IR*8*BX~", "PO1*1~ACK*IB*3*BX~" => "rejected: 700 rejected A7, 300 delayed B6"

  // An IQ counts even if it's for 0, but not if it's for another line.
  usual, "PO1*1~ACK*IA*4*BX~ACK*IQ*0*BX~"                => "unanswered: 400 confirmed 02-01 B6, 600 unanswered"
  usual, "PO1*1~ACK*IA*4*BX~PO1*2~ACK*IQ*1*EA~"          => "accepted and split: 600 confirmed 01-25 A6, 400 confirmed 02-01 B6"
  usual, "PO1*1~"                                        => "unanswered: 1000 unanswered"
}

const dearer = "PO1*1*10*BX*14~ACK*IB***067*20270301~"
const sooner = "ACK*DR*1000*EA*067*20270128~"

test "pieces with no price keep the last one for their part, until a replacement" {
  expect line_1([a(dearer), b("PO1*1~{sooner}")]) == "repriced: 1000 confirmed 01-28 B6"
  expect pricing([a(dearer), b("PO1*1~{sooner}")]) == "repriced: 14/100 higher"
  expect pricing([a(dearer), b("PO1*1*1000*EA*0.125~{sooner}")]) == "accepted: 0.125/1 same"
  expect pricing([a(dearer), b("PO1*1~{sooner}", "05*AC")]) == "accepted: 12.5/100 same"

  substitute = b("PO1*1~ACK*IS*1000*EA****SR*BOLT-ZN~")
  expect follow([a(dearer), substitute])[0].standing.findings == [:substituted]
  expect follow([a(dearer), b("PO1*2~ACK*IA~")])[1].standing.status == :accepted
}

test "a price outlasts the pieces that it was given for" {
  between = b(each("PO1*1~ACK*IR~", "PO1*1~", "PO1*1**EA*0.2~ACK*IS*1000*EA****SR*BOLT-ZN~"))
  expect pricing([a(dearer), between, c("PO1*1~ACK*IA~")]) == "repriced: 14/100 higher"
  expect pricing([a(dearer), b("PO1*1~"), c("", "00*AT")]) == "repriced: 14/100 higher"
}

test "a price is only kept if it was for pieces that are sent" {
  unsent = a("PO1*1*10*BX*14~{each("", "ACK*IR~", "ACK*IA*0*BX~")}")
  expect pricing([unsent, b("PO1*1~ACK*IA~")]) == "accepted: 12.5/100 same"
}

test "a reply's last price is kept for newer replies, and isn't lent within its own" {
  mixed = a("PO1*1*3*BX*15~ACK*IA~PO1*1*3*BX*14~ACK*IA~PO1*1*4*BX~ACK*IA~")
  expect pricing([mixed]) == "repriced: 15/100 higher, 14/100 higher, 12.5/100 same"
  expect pricing([mixed, b("PO1*1~ACK*IA~")]) == "repriced: 14/100 higher"
  expect pricing([a("PO1*1*10*BX*14~ACK*IA~"), b("PO1*1*4*BX*12.5~ACK*IB~")])
    == "repriced: 14/100 higher, 12.5/100 same"
}

test "a BAK that accepts only answers for lines with no portion" {
  replies = [a("PO1*1~ACK*IA*6*BX~PO1*2~"), b("", "00*AT")]
  expect line_1(replies) == "unanswered: 600 confirmed 02-01 A6, 400 unanswered"
  expect line_2(replies) == "accepted: 500 confirmed 02-01 B4"
  expect histories(replies) == ["A", "AB"]
}

test "a late date in the heading of a BAK that accepts moves the pieces that were expected sooner" {
  replies = [a(usual), b("DTM*067*20270210~", "00*AT")]
  expect line_1(replies) == "delayed and split: 600 delayed 02-10 B4, 400 delayed A7"
  expect line_2(replies) == "rejected: 500 rejected A9"
  expect histories(replies) == ["AB", "A"]
  expect supporting(follow(replies)[0]) == "[[5, 6, 7], [4, 5]]"
}

test "pieces that move keep their place, part and price" {
  older = a("PO1*1**EA*0.2~ACK*IB*1*EA*067*20270205~ACK*IB*2*EA*067*20270210~ACK*IS*3*EA****SR*ZN~")
  replies = [older, b("DTM*068*20270210~", "00*AE")]
  expect line_1(replies)
    == "substituted: 1 delayed 02-10 B4, 2 delayed 02-10 A7, 3 delayed 02-10 B4, 994 unanswered"
  expect pricing(replies) == "substituted: 0.2/1 higher, 0.2/1 higher, 0.2/1 higher"
}

test "a heading's date moves nothing if it's on time, or if its BAK doesn't accept" {
  news = each(b("DTM*067*20270201~", "00*AT"), b("DTM*067*20270210~", "00*AC"))
  expect follow([a(usual), news]) == follow([a(usual)])
}

fn moved(older: Str, heading: Str) -> Text { line_1([a("PO1*1~{older}"), b(heading, "00*AT")]) }

const requested = "DTM*002*20270220~"
const promised = "DTM*067*20270210~"

// A date that's only requested moves any pieces but those that an ACK promised.
test moved {
  "ACK*IA~", requested                                 => "delayed: 1000 delayed 02-20 B4"
  "ACK*IA~", promised + requested                      => "delayed: 1000 delayed 02-20 B4"
  "DTM*067*20270125~ACK*IA~", requested                => "delayed: 1000 delayed 02-20 B4"
  "DTM*067*20270205~ACK*IB***067*19000101~", requested => "delayed: 1000 delayed 02-20 B4"
  "ACK*IA***067*20270125~", requested                  => "accepted: 1000 confirmed 01-25 A6"
  "ACK*IA***067*20270125~", promised + requested       => "delayed: 1000 delayed 02-10 B4"
  "ACK*IB~DTM*068*20270215~", promised + requested     => "delayed: 1000 delayed 02-15 A6"
}

test "a replacement withdraws every older answer, and revises every line" {
  replies = [a(usual), b("PO1*1~ACK*IA~", "05*AC")]
  expect line_1(replies) == "accepted: 1000 confirmed 02-01 B6"
  expect line_2(replies) == "unanswered: 500 unanswered"
  expect histories(replies) == ["AB", "AB"]
  expect supporting(follow(replies)[1]) == "[[8, 9], [4]]"
  expect line_2([a(usual), b("PO1*2~ACK*IA*1*EA~", "05*AC")])
    == "unanswered: 1 confirmed 02-01 B6, 499 unanswered"
}

// A rejects line 1, and B accepts it at 1015 on the same day.
fn on_one_day(time_of_a: Str, number_of_b: Str) -> Text {
  line_1([
    reply_at("20270108*{time_of_a}", "1", "00*AC", "PO1*1~ACK*IR~"),
    reply_at("20270108*1015", number_of_b, "00*AC", "PO1*1~ACK*IA~"),
  ])
}

test "replies of one day count by their time, and then by their control number" {
  expect on_one_day("1015", "2") == "accepted: 1000 confirmed 02-01 B6"
  expect on_one_day("101530", "2") == "rejected: 1000 rejected A6"
  expect on_one_day("1015", "1") fails RefusedReply {
    place: 2,
    refusal: Refusal { reason: :invalid_value, segment: 1, .. },
  }
}

test "the first reply that's refused refuses the call" {
  replies = [a(usual), b("").replace("SE*3", "SE*4"), c("").replace("PO-1001", "PO-2002")]
  expect follow(replies) fails RefusedReply {
    place: 2,
    refusal: Refusal { reason: :wrong_count, segment: 5, .. },
  }
}

test "a reply with two faults gets the same refusal whether it's read or followed" {
  (body, reason, at) = each(
    ("PO1*1*10*15~SAC*C~", Reason.unsupported, 6),
    ("CUR*SE*EUR~PO1*1*10*15~", Reason.invalid_value, 6),
    ("PO1*1~ACK*IA*1*PL~PO1*3~", Reason.wrong_order, 7),
  )
  expect read_acknowledgment(bolts_and_nuts(), boxes, a(body)) fails Refusal(refusal)
    and refusal.reason == reason
    and refusal.segment == at
  expect follow([a(body)]) fails RefusedReply { place: 1, refusal }
    and refusal.reason == reason
    and refusal.segment == at
}

test "a date or a time that can't be read only matters when an order is followed" {
  lone = reply_at(each("20270230*1015", "20270108*2460"), "1", "00*AC", usual)
  expect follow([lone]) fails RefusedReply {
    place: 1,
    refusal: Refusal { reason: :invalid_value, segment: 2, .. },
  }

  expect read_acknowledgment(bolts_and_nuts(), boxes, lone)
    == read_acknowledgment(bolts_and_nuts(), boxes, a(usual))
}

test "the caller's own mistake isn't blamed on a reply, and is noticed with none" {
  expect follow_order(bolts_and_nuts(), [], each([], [a(usual)])) fails InvalidOrder { .. }
}
