// Which entries of a history are marked, and with what prices. After the owner's cases, a made-up
// supplier keeps changing the pack that it quotes for. Only the replies in which it also changes
// its price may be marked.

import ../poack { follow_order }
import ../src/history { Revision }
import ../src/order { OrderLine }
import ../src/price { UnitPrice }
import ../src/samples { bolts, nth_reply, order_of, pack_sizes, per, studs }
import ./lettered { a, b, c, d, follow, marks, pricing }

const at_14 = "PO1*1*10*BX*14~ACK*IP~"
const a_rose = "A rise 12.5/100 to 14/100"

test "a price is marked by how it compares with the last mark's, and not with the order's" {
  (cheaper, as_ordered) = (b("PO1*1*10*BX*13~ACK*IP~"), c("PO1*1*10*BX*12.5~ACK*IA~"))
  replies = [a(at_14), cheaper, as_ordered]
  expect marks(replies) == "{a_rose}, B fall 14/100 to 13/100, C fall 13/100 to 12.5/100"
  expect pricing(replies[..2]) == "repriced: 13/100 higher"
  expect pricing(replies) == "accepted: 12.5/100 same"
  expect follow([as_ordered, a(at_14), cheaper, a(at_14)]) == follow(replies)
}

test "a price that stays has no mark" {
  news = each(
    b("PO1*1~ACK*IB***067*20270301~"),
    b("PO1*1*10*BX*14.000~ACK*IA~"),
    b("DTM*067*20270210~", "00*AT"),
  )
  expect marks([a(at_14), news]) == "{a_rose}, B"
}

test "a price is compared across a replacement" {
  expect marks([a(at_14), b("PO1*1~ACK*IA~", "05*AC")]) == "{a_rose}, B fall 14/100 to 12.5/100"
  expect marks([a(at_14), b("", "05*AC"), c(at_14)]) == "{a_rose}, B, C"
}

test "our own rounding still explains a gap after a replacement" {
  replacement = b("PO1*1*10*BX*14.00000004~ACK*IP~", "05*AC")
  first = "A rise 12.5/100 to 0.14/1"
  expect marks([a("PO1*1*1000*EA*0.1400000004~ACK*IP~"), replacement]) == "{first}, B"
  expect marks([a("PO1*1*1000*EA*0.14~ACK*IP~"), replacement])
    == "{first}, B rise 0.14/1 to 14.00000004/100"
}

test "a price since the last mark is still a source after a replacement" {
  replies = [
    a("PO1*1*1000*EA*0.1412~ACK*IP~"),
    b("PO1*1*10*BX*14.12~ACK*IP~"),
    c("", "05*AC"),
    d("PO1*1*1000*EA*0.14~ACK*IP~"),
  ]
  expect marks(replies) == "A rise 12.5/100 to 0.1412/1, B, C, D"
}

test "an entry that sends nothing has no mark, and isn't compared with" {
  replies = [a(at_14), b("PO1*1~ACK*IR~"), c("PO1*1*10*BX*15~ACK*IP~")]
  expect marks(replies) == "{a_rose}, B, C rise 14/100 to 15/100"
  expect marks(replies[1..]) == "B, C rise 12.5/100 to 15/100"
}

test "only the dearest pieces count, so losing them is a fall" {
  older = [a("", "00*AT"), b("PO1*1*3*BX*14~ACK*IB***067*20270301~")]
  b_rose = "A, B rise 12.5/100 to 14/100"
  expect marks(older) == b_rose
  expect marks(older, 2) == "A"
  expect marks(older[..] + [c("PO1*1*7*BX*13~ACK*IP~")]) == "{b_rose}, C"
  expect marks(older[..] + [c("PO1*1~ACK*IR*3*BX~")]) == "{b_rose}, C fall 14/100 to 12.5/100"
}

test "a substitute's price counts as any other" {
  replies = [a("PO1*2*500*EA*0.05~ACK*IS*500*EA****SR*NUT-ZN~"), b("PO1*2~ACK*IA~")]
  expect marks(replies, 2) == "A rise 0.04/1 to 0.05/1, B fall 0.05/1 to 0.04/1"
  expect marks(replies) == ""
}

test "prices are compared by the piece, and shown as they stand" {
  by_the_piece = b("PO1*1*1000*EA*0.25~ACK*IP~")
  expect marks([a(at_14), by_the_piece]) == "{a_rose}, B rise 14/100 to 0.25/1"
  expect marks([a(at_14), b("PO1*1*1000*EA*0.14~ACK*IP~"), c("PO1*1*10*BX*13~ACK*IP~")])
    == "{a_rose}, B, C fall 14/100 to 13/100"
}

test "of several dearest portions, the first counts" {
  (by_the_box, by_the_piece) = ("PO1*1*5*BX*14~ACK*IP~", "PO1*1*500*EA*0.14~ACK*IP~")
  expect marks([a(by_the_box + by_the_piece)]) == a_rose
  expect marks([a(by_the_piece + by_the_box)]) == "A rise 12.5/100 to 0.14/1"

  // A price that was rounded up doesn't tie.
  expect marks([a("PO1*1*1*DZ*8~ACK*IP~PO1*1*1*EA*0.67~ACK*IP~")]) == "A rise 12.5/100 to 0.67/1"
}

// Each quote is a reply, as in "0.83/1" for 0.83 a piece. The marks have to be the same whether the
// supplier describes each pack in a PO4, or uses our units where it can.
fn history(line: OrderLine, quotes: Str) -> List<Revision> {
  described = history_by(line, quotes, in_a_bag)
  expect history_by(line, quotes, in_our_unit).map(entry => entry.price_move)
    == described.map(entry => entry.price_move)
  described
}

fn history_by(line: OrderLine, quotes: Str, po1_for: fn(Str, Str) -> Text) -> List<Revision> {
  words = quotes.words().list()
  replies = List.filled_by(words.size, at => {
    (amount, pieces) = words[at].cut('/')
    nth_reply(at + 1, po1_for(amount, pieces else panic("it has a pack")))
  })

  follow_order(order_of([line]), pack_sizes, replies)[0].history
}

fn in_a_bag(amount: Str, pieces: Str) -> Text { "PO1*1*1*BG*{amount}~PO4*{pieces}~ACK*IQ~" }

fn in_our_unit(amount: Str, pieces: Str) -> Text {
  unit = match pieces {
    "1" => "EA"
    "12" => "DZ"
    "100" => "BX"
    "1000" => "CA"
    else => return in_a_bag(amount, pieces)
  }

  "PO1*1**{unit}*{amount}~ACK*IA~"
}

fn dozen_at_10() -> OrderLine { OrderLine { ..bolts(), quantity: 1, unit: "DZ", price: 10 } }

fn moves(quotes: Str) -> Text {
  history(dozen_at_10(), quotes).map(entry => entry.price_move?.direction.name else "-").join(" ")
}

test moves {
  // A price is converted and rounded, and then comes back or goes on to a third pack.
  "0.8333/1"                                => "-"
  "0.83/1 10/12"                            => "- -"
  "0.83/1 83.33/100 0.833/1"                => "- - -"
  "14/12 1.17/1 14/12"                      => "rise - -"
  "14/12 1.16/1 116.67/100 1.17/1"          => "rise - - -"
  "833.3/1000 833/1000 830/1000 83.3/100"   => "- - - -"
  "14/12 1170/1000 14/12"                   => "rise - -"
  "0.8333/1 0.83/1"                         => "- -"
  "14/12 0.83/1 10/12"                      => "rise fall -"

  // Rounding doesn't explain these.
  "0.84/1"                                  => "rise"
  "0.83/1 10.01/12"                         => "- rise"
  "0.8333/1 9.99/12"                        => "- fall"
  "0.83/1 9.96/12"                          => "- fall"
  "14/12 1.17/1 14.01/12"                   => "rise - rise"
  "12.5/100 0.12/1 12.5/100"                => "fall fall rise"
  "0.14/1 14.04/100"                        => "fall rise"
  "0.14/1 14.000000001/100"                 => "fall rise"
  "0/1 0/12 0.000000001/100"                => "fall - rise"

  // Nine places aren't enough to show that these cost the same.
  "0.1400000004/1 14.00000004/100"          => "fall -"
  "1.1666666666667/1 116.6666666666667/100" => "rise -"
  "0.00000014/100 0.0000000014/1"           => "fall -"

  // But they're enough to show that these don't.
  "0.1400000004/1 14.00000006/100"          => "fall rise"
  "0.00000014/100 0.000000001/1"            => "fall fall"
  "0.1400000004/1 0.1400000006/1"           => "fall rise"

  // A reply doesn't say whether its price is rounded, which is one of README.md's limits.
  "1.1667/1 1.17/1"                         => "rise rise"
  "1.1667/1 14/12 1.17/1"                   => "rise - -"
  "14/12 1.1667/1 14.0004/12"               => "rise - -"
  "1.17/1 14/12"                            => "rise fall"

  // Between packs of the same size, any difference counts that no source explains.
  "10.000000001/12"                         => "rise"
}

fn moves_in_full(line: OrderLine, quotes: Str) -> Text {
  entries = history(line, quotes).map(entry => {
    mark = entry.price_move else return Text("-")
    "{mark.direction.name} {per(mark.old_price)} to {per(mark.new_price)}"
  })

  entries.join(", ")
}

test moves_in_full {
  studs(), "0.67/1 8.04/12"                       => "-, rise 8/12 to 8.04/12"
  studs(), "0.6667/1 0.6666/1 0.66/1 8/12"        => "-, -, -, -"
  studs(), "10/12 0.8333/1 0.83/1 9.96/12"        => "rise 8/12 to 10/12, -, -, fall 10/12 to 9.96/12"
  bolts(), "0.1412/1 14.12/100 0.14/1 14.12/100"  => "rise 12.5/100 to 0.1412/1, -, -, -"
  bolts(), "0.1412/1 0.14/1"                      => "rise 12.5/100 to 0.1412/1, fall 0.1412/1 to 0.14/1"
  bolts(), "14/100 0.14/1 15/100"                 => "rise 12.5/100 to 14/100, -, rise 14/100 to 15/100"

  // An entry from before the last mark isn't a source.
  bolts(), "14.12/100 15/100 0.1412/1 0.14/1"     => "rise 12.5/100 to 14.12/100, rise 14.12/100 to 15/100, fall 15/100 to 0.1412/1, fall 0.1412/1 to 0.14/1"

  // Before the first mark, neither an entry nor our own rounding explains a gap.
  studs(), "0.6667/1 8.0004/12"                   => "-, rise 8/12 to 8.0004/12"
  bolts(), "12.4999999999/100 125.000000004/1000" => "-, rise 12.5/100 to 125.000000004/1000"
}

table Pack | pieces: Int {
  piece    | 1
  carton   | 11
  dozen    | 12
  box      | 70
  hundred  | 100
  gross    | 144
}

// Two places are always within 1% of these, and any two are more than 2% apart.
table Level | cents_a_dozen: Int {
  low       | 1300
  middle    | 1400
  high      | 2000
}

type Places = Int where 2 <= it <= 9
data Quote { level: Level, pack: Pack, places: Places, rounds: Bool }
type Quotes = List<Quote> where it.size <= 8

fn Quote.text(self) -> Text {
  // This has one more digit than is kept.
  digits = @level.cents_a_dozen * @pack.pieces * 10.pow(@places - 1) / 12
  kept = (digits + if @rounds { 5 } else { 0 }) / 10
  "{kept / 10.pow(@places)}.{(kept % 10.pow(@places)).zero_pad(@places)}/{@pack.pieces}"
}

test "a new price is marked once, however it's converted afterward" (drawn: Quotes) {
  var quotes = List<Quote>(), expected = List<Str>(), cents = 1000
  for quote in drawn {
    if quote.level.cents_a_dozen != cents {
      // The supplier gives a new price by the dozen, where it's exact.
      quotes.push(Quote { ..quote, pack: :dozen })
      expected.push(if quote.level.cents_a_dozen > cents { "rise" } else { "fall" })
      cents = quote.level.cents_a_dozen
    }

    quotes.push(quote)
    expected.push("-")
  }

  expect moves(quotes.map(quote => quote.text()).join(" ")) == expected.join(" ")
}

type FewPlaces = Int where 2 <= it <= 4
data Conversion { pack: Pack, places: FewPlaces, rounds: Bool }
type Conversions = List<Conversion> where it.size <= 8

// Each quote is converted from the one before, and so the price drifts.
fn drifting(conversions: [Conversion]) -> Text {
  var ten_thousandths = 100_000, pieces = 12, quotes = List<Text>()
  for Conversion { pack, places, rounds } in conversions {
    step = 10.pow(4 - places)
    tenths = ten_thousandths * pack.pieces * 10 / (pieces * step)
    ten_thousandths = (tenths + if rounds { 5 } else { 0 }) / 10 * step
    pieces = pack.pieces
    quotes.push("{ten_thousandths / 10_000}.{(ten_thousandths % 10_000).zero_pad(4)}/{pieces}")
  }

  quotes.join(" ")
}

test "a drifting price is marked when it's first repriced, and each mark goes on from the last" (
  conversions: Conversions,
) {
  entries = history(dozen_at_10(), drifting(conversions))
  expect entries.find_where(entry => entry.price_move is not none)
    == entries.find_where(entry => entry.standing.findings.has(:repriced))

  var last = UnitPrice { amount: 10, pieces: 12 }
  for mark in entries.filter_map(entry => entry.price_move) {
    expect mark.old_price == last
    last = mark.new_price
  }
}

// What a piece costs, in trillionths. At such a price a pack's amount has up to twelve places.
type Trillionths = Int where 1 <= it <= 500_000_000_000

fn exact_quote(cost: Trillionths, pack: Pack) -> Text {
  amount = cost * pack.pieces
  "{amount / 10.pow(12)}.{(amount % 10.pow(12)).zero_pad(12)}/{pack.pieces}"
}

test "an exact conversion is never marked, however many places it has" (
  cost: Trillionths,
  first: Pack,
  second: Pack,
) {
  expect moves("{exact_quote(cost, first)} {exact_quote(cost, second)}") == "fall -"
}
