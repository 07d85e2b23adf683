// How a PO4 lasts from one reply to the next. After the owner's cases, a made-up supplier only says
// what its packs hold now and then. Its lines have to stand just as they would if it spelled that
// out in every reply.

import ../poack { follow_order }
import ../src/history { Standing }
import ../src/line { Quantities }
import ../src/order { Order, OrderLine, PackSize }
import ../src/refusal { Refusal, RefusedReply }
import ../src/samples { bolts, nth_reply, order_of, order_of_two }
import ./lettered {
  a, account, b, bolts_and_nuts, boxes, c, d, follow, histories, line_1, marks, pricing, revised,
}

const in_fifties = "PO1*1*20*BX*6.25~PO4*50~ACK*IA~"
const fifties_put_off = "PO1*1*20*BX*6.25~ACK*IB*20*BX*067*20270301~"

test "a reply with no PO4 counts and prices the boxes that an older one described" {
  news =
    each(fifties_put_off, "PO1*1~ACK*IB***067*20270301~", "PO1*1**BX*6.25~ACK*IB***067*20270301~")
  replies = [a(in_fifties), b(news)]
  expect line_1(replies) == "delayed: 1000 delayed 03-01 B6"
  expect pricing(replies) == "delayed: 6.25/50 same"
  expect marks(replies) == "A, B"
  expect line_1([a(in_fifties), b("PO1*1~ACK*IB*4*BX*067*20270301~")])
    == "delayed and split: 800 confirmed 02-01 A7, 200 delayed 03-01 B6"
}

test "short boxes stay short when their date changes" {
  replies = [a("PO1*1*10*BX*12.5~PO4*80~ACK*IA~"), b("PO1*1*10*BX*12.5~ACK*DR***067*20270125~")]
  expect line_1(replies) == "repriced: 800 confirmed 01-25 B6, 200 unanswered"
  expect pricing(replies) == "repriced: 12.5/80 higher"
  expect marks(replies) == "A rise 12.5/100 to 12.5/80, B"
}

test "a quantity that a reply leaves to the order is of our own boxes" {
  expect revised("PO1*1*10*BX~PO4*80~ACK*IA~", "PO1*1~ACK*IA~")
    == "accepted: 1000 confirmed 02-01 B6"
}

test "a replacement withdraws older PO4s" {
  replies = [a(in_fifties), b(fifties_put_off, "05*AC")]
  expect line_1(replies) == "repriced: 2000 delayed 03-01 B6"
  expect pricing(replies) == "repriced: 6.25/100 lower"
  expect follow(replies)[0].standing.quantities.excess == 1000
}

test "a pack and its price outlast a rejection of the order" {
  replies = [a("PO1*1*20*BX*7~PO4*50~ACK*IA~"), b("", "00*RJ"), c("PO1*1~ACK*IA*20*BX~")]
  expect line_1(replies) == "repriced: 1000 confirmed 02-01 C6"
  expect pricing(replies) == "repriced: 7/50 higher"
  expect marks(replies) == "A rise 12.5/100 to 7/50, B, C"
}

test "a duplicate that's passed over doesn't bring back its PO4" {
  replies = [
    a(in_fifties),
    b("PO1*1*10*BX*12.5~PO4*100~ACK*IA~"),
    c(in_fifties, "07*AC"),
    d("PO1*1~ACK*IB*4*BX~"),
  ]
  expect line_1(replies) == "delayed and split: 600 confirmed 02-01 B7, 400 delayed D6"
  expect pricing(replies) == "delayed: 12.5/100 same, 12.5/100 same"
  expect histories(replies) == ["ABD", ""]
}

test "a reply with a PO4 for the line uses no older one" {
  mixed = "PO1*1*8*BX*6.25~PO4*50~ACK*IA~PO1*1*6*BX*12.5~ACK*IA~"
  expect line_1([a(mixed)]) == "accepted: 400 confirmed 02-01 A7, 600 confirmed 02-01 A9"
  expect line_1([a(mixed), b(mixed)]) == "accepted: 400 confirmed 02-01 B7, 600 confirmed 02-01 B9"
}

test "a PO4 is for a part, whether a newer reply names that on its PO1 or its ACK" {
  older = a("PO1*1*20*BX***SR*BOLT~PO4*50~ACK*IA~PO1*1**BX***SR*ZN~PO4*25~")
  sizes = boxes + [PackSize { part: "ZN", unit: "BX", pieces: 100 }]
  news = b("PO1*1**BX*5~ACK*IA*10*BX~ACK*IS*20*BX****SR*ZN~")
  portions = follow_order(bolts_and_nuts(), sizes, [older, news])[0].standing.portions
  expect portions.map(traced => (traced.portion.pieces, traced.portion.delivery?.price.pieces))
    == [(500, 50), (500, 25)]
}

test "a PO4 is kept for the part that it counted, which is ours if its PO1 only rejects" {
  rejection = a("PO1*1*10*BX***SR*ZN~PO4*80~ACK*IR~")
  expect line_1([rejection, b("PO1*1*10*BX***SR*ZN~ACK*IR~")])
    == "rejected: 800 rejected B6, 200 unanswered"
}

test "a quantity that isn't whole pieces of the older pack refuses the call, at its place" {
  (older, news) = (a(in_fifties), b("PO1*1~ACK*IB*0.25*BX~"))
  (replies, place) = each(([older, news, c("", "05*AC")], 2), ([news, news, older], 1))
  expect follow(replies) fails RefusedReply {
    place: refused,
    refusal: Refusal { reason: :invalid_value, segment: 6, .. },
  } and refused == place
}

test "a line that the older pack takes past 10^18 pieces refuses the call" {
  news = b("PO1*1~" + "ACK*IA*999999999999*BX~".repeat(each(2, 10)))
  expect follow([a("PO1*1**BX~PO4*999999~"), news]) fails RefusedReply {
    place: 2,
    refusal: Refusal { reason: :invalid_value, segment: 7, .. },
  }
}

test "a price that the older pack makes too small to compare refuses the call" {
  tiny = order_of([OrderLine { ..bolts_and_nuts().lines[0], price: 0.00000014 }])
  (older, news) = (a("PO1*1*1000*BX~PO4*1~ACK*IA~"), b("PO1*1*1000*BX*0.0000000014~ACK*IA~"))
  expect follow_order(tiny, boxes, [older, news]) fails RefusedReply {
    place: 2,
    refusal: Refusal { reason: :invalid_value, segment: 5, .. },
  }

  alone = follow_order(tiny, boxes, [news])[0].standing
  expect account(alone) == "repriced: 100000 confirmed 02-01 B6"
  expect alone.portions[0].portion.delivery?.price_change == :lower
}

test "an older PO4 doesn't excuse a reply that's refused alone" {
  expect follow([a("PO1*1*1*PL~PO4*1000~ACK*IA~"), b("PO1*1*1*PL~ACK*IB~")]) fails RefusedReply {
    place: 2,
    refusal: Refusal { reason: :unknown_pack, segment: 6, .. },
  }
}

table Part | number: Str  | ours_in_a_box: Int {
  plain    | "BOLT-M8"    | 100
  plated   | "BOLT-M8-ZN" | 40
}

const pack_sizes: List<PackSize> = [
  PackSize { part: "BOLT-M8", unit: "BX", pieces: 100 },
  PackSize { part: "BOLT-M8", unit: "CA", pieces: 1000 },
  PackSize { part: "BOLT-M8-ZN", unit: "BX", pieces: 40 },
  PackSize { part: "BOLT-M8-ZN", unit: "CA", pieces: 400 },
]

// A quarter of each of our packs is whole pieces, but not of the smaller of these.
table Pack | pieces: Int {
  small    | 50
  large    | 80
}

table Code | text: Str {
  accept   | "IA"
  put_off  | "IB"
  reject   | "IR"
}

type Place = on_po1 | on_ack | nowhere
type Packages = Int where 0 <= it <= 12

// A PO1 and its one ACK.
data Said {
  is_second_line: Bool,
  part: Part,
  is_by_the_case: Bool,
  pack: Pack?,
  is_priced: Bool,
  code: Code,
  packages: Packages,
  has_quarter: Bool,
  quantity_place: Place,
}

type Sayings = List<Said> where it.size <= 3
type Purpose = original | confirmation | replacement
data Message { purpose: Purpose, said: Sayings }
type Messages = List<Message> where it.size <= 6

fn Said.line(self) -> Int {
  if @is_second_line { 2 } else { 1 }
}

fn Said.unit(self) -> Str {
  if @is_by_the_case { "CA" } else { "BX" }
}

// A rejection counts the ordered part.
fn Said.counted_part(self) -> Part {
  if @code == :reject { :plain } else { @part }
}

// A remark stands in for a PO4 that's left out, so that the segments keep their positions.
fn Said.text(self, spelled_out: Pack?) -> Text {
  count = "{@packages}{if @has_quarter and @pack is none { ".25" } else { "" }}"
  po1_count = if @quantity_place == :on_po1 { count } else { "" }
  price = if @is_priced { "6.25" } else { "" }
  po4 = if (@pack else spelled_out) is some(pack) { "PO4*{pack.pieces}" } else { "MSG*-" }
  amount = match @quantity_place {
    :on_ack => "*{count}*{@unit()}"

    // A quantity that isn't written is of our own boxes, whatever an older reply said.
    :nowhere if spelled_out is not none => "*{10 * @counted_part().ours_in_a_box}*EA"
    else => ""
  }

  "PO1*{@line()}*{po1_count}*{@unit()}*{price}**VP*{@part.number}~{po4}~ACK*{@code.text}{amount}~"
}

// Looks back from the newest of the messages, for a PO4 that's about the same packs as `said`.
fn older_pack(messages: [Message], said: Said) -> Pack? {
  for message in reverse messages {
    for other in reverse message.said {
      if other.pack is some(pack)
          and (other.line(), other.counted_part(), other.unit())
            == (said.line(), said.counted_part(), said.unit()) {
        return pack
      }
    }

    if message.purpose == :replacement { break }
  }

  none
}

fn spoken(messages: [Message], spells_out: Bool) -> List<List<u8>> {
  List.filled_by(messages.size, at => {
    message = messages[at]
    var body = ""
    for said in message.said {
      relies_on_older = message.purpose != :replacement
        and message.said.all(other => other.line() != said.line() or other.pack is none)
      pack = if spells_out and relies_on_older { older_pack(messages[..at], said) } else { none }
      body.add(said.text(pack))
    }

    nth_reply(at + 1, body, "{["00", "06", "05"][Int(message.purpose)]}*AC")
  })
}

fn order() -> Order { order_of_two(bolts()) }

type Ending = followed(List<Standing>) | refused(RefusedReply)

fn ending(replies: [List<u8>]) -> Ending {
  lines = follow_order(order(), pack_sizes, replies) catch RefusedReply(refused) {
    return :refused(refused)
  }

  :followed(lines.flat_map(line => line.history.map(entry => entry.standing)))
}

// Returns none if the call is refused.
fn quantities(messages: [Message]) -> List<Quantities>? {
  lines = follow_order(
    order(),
    pack_sizes,
    spoken(messages, spells_out: false),
  ) catch RefusedReply(_) {
    return none
  }

  lines.map(line => line.standing.quantities)
}

test "leaving out a PO4 that an older reply gave changes nothing" (messages: Messages) {
  expect ending(spoken(messages, spells_out: false)) == ending(spoken(messages, spells_out: true))
}

// Drawn replies are seldom about the same packs, so these all are.
test "that holds however many replies rely on it" (first: Said, pack: Pack, others: Sayings) {
  alike = others.map(said => Said {
    ..first,
    pack: none,
    is_priced: said.is_priced,
    packages: said.packages,
    has_quarter: said.has_quarter,
    quantity_place: said.quantity_place,
  })

  all: List<Said> = [Said { ..first, pack }] + alike
  messages = all.map(said => Message { purpose: :original, said: [said] })
  expect ending(spoken(messages, spells_out: false)) == ending(spoken(messages, spells_out: true))
}

test "sending the newest reply again changes no quantity, whatever packs it relies on" (
  older: Messages,
  newest: Message,
) {
  expect quantities(older + [newest, newest]) == quantities(older + [newest])
}
