// A made-up supplier converts the ordered price to its own pack by long division, and then rounds
// it, cuts it off or slips in a change. The report has to tell those apart.

import ../poack { read_acknowledgment }
import ../src/line { Delivery }
import ../src/order { Money, OrderLine, PackSize }
import ../src/price { PriceChange }
import ../src/refusal { Refusal }
import ../src/samples { bolts, order_of, reply_with }

// Few of these divide a price evenly.
table OurPack | unit: Text | pieces: Int {
  piece       | "EA"       | 1
  dozen       | "DZ"       | 12
  carton      | "CT"       | 11
  box         | "BX"       | 70
  gross       | "GS"       | 144
}

// `pack` is the PO4 that gives the unit's size. Its box is as large as ours, but its gross isn't.
table TheirPack | unit: Str | basis: Str | pack: Str  | pieces: Int {
  piece         | "EA"      | ""         | ""         | 1
  dozen         | "DZ"      | "UM"       | ""         | 12
  box           | "BX"      | ""         | ""         | 70
  own_bag       | "BG"      | ""         | "PO4*70~"  | 70
  short_gross   | "GS"      | ""         | "PO4*140~" | 140
  per_piece     | "BX"      | "PE"       | ""         | 1
  per_hundred   | "DZ"      | "HP"       | ""         | 100
  per_thousand  | "EA"      | "TP"       | ""         | 1000
}

type Habit = rounds | cuts_off | adds_one | drops_one
type Cents = Int where 1 <= it <= 20_000
type Places = Int where 1 <= it <= 9

const pack_sizes: List<PackSize> = [
  PackSize { part: "BOLT-M8", unit: "CT", pieces: 11 },
  PackSize { part: "BOLT-M8", unit: "BX", pieces: 70 },
  PackSize { part: "BOLT-M8", unit: "GS", pieces: 144 },
]

data Conversion { cents: Cents, ordered: OurPack, quoted: TheirPack }

// Returns the price of the supplier's pack in billionths, with only `places` places kept.
fn Conversion.converted(self, places: Places, habit: Habit) -> Int {
  // This has one more digit than is kept.
  digits = @cents * @quoted.pieces * 10.pow(places - 1) / @ordered.pieces
  (cut, rounded) = (digits / 10, (digits + 5) / 10)
  kept = match habit {
    :rounds => rounded
    :cuts_off => cut
    :adds_one => rounded + 1
    :drops_one => max(cut - 1, 0)
  }

  kept * 10.pow(9 - places)
}

// A price for 100 or 1,000 pieces may be one piece's, with its point moved.
fn Conversion.by_the_piece(self) -> Conversion? {
  if @quoted.pieces is not (100 | 1000) or @ordered.pieces == 1 { return none }
  Conversion { ..self, quoted: :piece }
}

// A change can't be told from rounding if it gives what an honest supplier might have written.
fn Conversion.expected_change(self, billionths: Int) -> PriceChange {
  (before, after) = (@cents * 10_000_000 * @quoted.pieces, billionths * @ordered.pieces)
  if after == before { return :same }

  is_honest = [2, 3, 4, 5, 6, 7, 8, 9].any(
    places => [Habit.rounds, :cuts_off].any(
      habit => @converted(places, habit) == billionths
        or (@by_the_piece() is some(each_piece)
          and each_piece.converted(places, habit) * @quoted.pieces == billionths)
    )
  )
  if is_honest and @quoted.pieces != @ordered.pieces and 100 * (after - before).abs() <= before {
    return :rounded
  }

  if after > before { :higher } else { :lower }
}

// Returns what's reported of this price, once it has checked the rest of the report.
fn reported_delivery(conversion: Conversion, price: Str) -> Delivery {
  Conversion { cents, ordered, quoted } = conversion
  po1 = "PO1*1**{quoted.unit}*{price}*{quoted.basis}~{quoted.pack}"
  reply = reply_with("{po1}ACK*IA*{10 * ordered.pieces}*EA~")
  line = OrderLine { ..bolts(), unit: ordered.unit, price: Money.units(cents * 10_000_000) }

  report = read_acknowledgment(order_of([line]), pack_sizes, reply)[0]
  delivery = report.portions[0].delivery else panic("it's accepted")
  expect delivery.price.pieces == quoted.pieces
  expect report.status
    == if delivery.price_change is :same | :rounded { :accepted } else { :repriced }
  delivery
}

fn reported_change(conversion: Conversion, billionths: Int) -> PriceChange {
  price = "{billionths / 1_000_000_000}.{(billionths % 1_000_000_000).zero_pad(9)}"
  delivery = reported_delivery(conversion, price.without_trailing_zeros())
  expect delivery.price.amount.units == billionths
  delivery.price_change
}

test "a converted price is rounded or cut off, or else it's a price change" (
  conversion: Conversion,
  places: Places,
  habit: Habit,
) {
  billionths = conversion.converted(places, habit)
  expect reported_change(conversion, billionths) == conversion.expected_change(billionths)
}

test "that holds for every pair of packs, and every habit" {
  var seen = Set<PriceChange>()
  for ordered in OurPack.all {
    for quoted in TheirPack.all {
      for habit in Habit.all {
        for (cents, places) in [(800, 2), (1999, 4)] {
          conversion = Conversion { cents, ordered, quoted }
          billionths = conversion.converted(places, habit)
          change = reported_change(conversion, billionths)
          expect change == conversion.expected_change(billionths)
          seen.add(change)
        }
      }
    }
  }

  expect seen == Set.of(PriceChange.all)
}

test "giving a piece's price by the hundred or the thousand never makes it a price change" (
  cents: Cents,
  ordered: OurPack,
  places: Places,
  habit: Habit,
) {
  by_the_piece = Conversion { cents, ordered, quoted: :piece }
  billionths = by_the_piece.converted(places, habit)
  scaled = Conversion { ..by_the_piece, quoted: each(TheirPack.per_hundred, :per_thousand) }
  change = reported_change(scaled, billionths * scaled.quoted.pieces)
  expect change == scaled.expected_change(billionths * scaled.quoted.pieces)
  if change.is_repricing() { expect reported_change(by_the_piece, billionths) == change }
}

type ManyPlaces = Int where 10 <= it <= 28

// Rounding twice mustn't give a figure that rounding or cutting off once couldn't.
test "a converted price is never a price change for having many places" (
  conversion: Conversion,
  places: ManyPlaces,
  rounds: Bool,
) {
  expect_no_change(conversion, places, rounds)
}

// Some elevenths end in 4545, which ten places make an exact half.
test "that holds for every pair of packs, at ten places" {
  conversion = Conversion {
    cents: each(5, 6, 800),
    ordered: each(OurPack.all),
    quoted: each(TheirPack.all),
  }

  expect_no_change(conversion, 10, each(true, false))
}

fn expect_no_change(conversion: Conversion, places: ManyPlaces, rounds: Bool) {
  // This has one more digit than is kept.
  var digits = i128(conversion.cents * conversion.quoted.pieces)
  for _ in 1..places { digits *= 10 }
  digits /= conversion.ordered.pieces
  kept = "{(digits + if rounds { 5 } else { 0 }) / 10}".pad_start(places + 1, '0')

  point = kept.size - places
  delivery = reported_delivery(conversion, "{kept[..point]}.{kept[point..]}")
  expect delivery.price_change is :same | :rounded
  expect delivery.price_change == conversion.expected_change(delivery.price.amount.units)
}

type Billionths = Int where 1 <= it <= 10_000

test "however small it is, an exact conversion is never called a price change" (
  ordered: Billionths,
) {
  line = OrderLine { ..bolts(), price: Money.units(ordered) }
  sizes = [PackSize { part: "BOLT-M8", unit: "BX", pieces: 100 }]
  reply = reply_with("PO1*1*1000*EA*0.{ordered.zero_pad(11)}~", "00*AT")

  // This is how far nine places are from the price of a piece, in hundredths of a billionth.
  moved = min(ordered % 100, 100 - ordered % 100)
  if 100 * moved > ordered {
    expect read_acknowledgment(order_of([line]), sizes, reply) fails Refusal { segment: 5, .. }
  } else {
    expect read_acknowledgment(order_of([line]), sizes, reply)[0].status == :accepted
  }
}
