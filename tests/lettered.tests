// The order and the replies of the owner's cases, and short ways to say what became of them. A is
// reply 1, B is 2, and so on.

import ../poack { follow_order }
import ../src/history { FollowedLine, Standing, TracedPortion }
import ../src/order { Order, OrderLine, PackSize }
import ../src/reply { Stamp }
import ../src/samples { bolts, nth_reply, nuts, order_of, per }

// Ten boxes of 100 bolts at 12.50, and 500 nuts at 0.04, are due on February 1.
pub fn bolts_and_nuts() -> Order {
  order_of([
    OrderLine { ..bolts(), part: "BOLT" },
    OrderLine { ..nuts(), part: "NUT", due: bolts().due },
  ])
}

pub const boxes: List<PackSize> = [PackSize { part: "BOLT", unit: "BX", pieces: 100 }]

pub fn follow(replies: [List<u8>]) -> List<FollowedLine> {
  follow_order(bolts_and_nuts(), boxes, replies)
}

pub fn a(body: Str, codes: Str = "00*AC") -> List<u8> { nth_reply(1, body, codes) }
pub fn b(body: Str, codes: Str = "00*AC") -> List<u8> { nth_reply(2, body, codes) }
pub fn c(body: Str, codes: Str = "00*AC") -> List<u8> { nth_reply(3, body, codes) }
pub fn d(body: Str, codes: Str = "00*AC") -> List<u8> { nth_reply(4, body, codes) }

pub const usual = "PO1*1~ACK*IA*6*BX*067*20270125~ACK*IB*4*BX~PO1*2~ACK*IR~"

fn letter(reply: Stamp) -> Str {
  ["A", "B", "C", "D"][(reply.control_number else panic("it has one")) - 1]
}

// Such as "600 confirmed 01-25 A6", which is segment 6 of A.
fn describe(traced: TracedPortion) -> Text {
  portion = traced.portion
  day = if portion.delivery?.date is some(date) { " {date.text()[5..]}" } else { "" }
  "{portion.pieces} {portion.outcome.name}{day} {letter(traced.reply)}{portion.segment}"
}

pub fn account(standing: Standing) -> Text {
  var parts = standing.portions.map(describe)
  if standing.quantities.unanswered > 0 {
    parts.push("{standing.quantities.unanswered} unanswered")
  }

  "{standing.status.name}{if standing.is_split { " and split" } else { "" }}: {parts.join(", ")}"
}

pub fn line_1(replies: [List<u8>]) -> Text { account(follow(replies)[0].standing) }

pub fn line_2(replies: [List<u8>]) -> Text { account(follow(replies)[1].standing) }

pub fn histories(replies: [List<u8>]) -> List<Text> {
  follow(replies).map(line => line.history.map(entry => letter(entry.reply)).join(""))
}

pub fn revised(older: Str, newer: Str) -> Text { line_1([a(older), b(newer)]) }

// Gives line 1's status, and the price of each portion that will be sent.
pub fn pricing(replies: [List<u8>]) -> Text {
  standing = follow(replies)[0].standing
  prices = standing.portions
    .filter_map(traced => traced.portion.delivery)
    .map(sent => "{per(sent.price)} {sent.price_change.name}")
  "{standing.status.name}: {prices.join(", ")}"
}

// Such as "A rise 12.5/100 to 14/100, B", where B's entry has no mark.
pub fn marks(replies: [List<u8>], line: Int = 1) -> Text {
  entries = follow(replies)[line - 1].history.map(entry => {
    mark = entry.price_move else return Text(letter(entry.reply))
    "{letter(entry.reply)} {mark.direction.name} {per(mark.old_price)} to {per(mark.new_price)}"
  })

  entries.join(", ")
}
