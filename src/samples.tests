// The orders and replies that the tests share.

import time
import ./order { Order, OrderLine, PackSize }
import ./price { UnitPrice }

pub fn date(text: Str) -> time.Date { time.Date.parse(text) else panic("that's a date") }

// Such as "12.5/100", for 12.50 a hundred.
pub fn per(price: UnitPrice) -> Text {
  "{price.amount.text().without_trailing_zeros()}/{price.pieces}"
}

pub fn bolts() -> OrderLine {
  OrderLine {
    number: 1,
    part: "BOLT-M8",
    quantity: 10,
    unit: "BX",
    price: 12.50,
    due: date("2027-02-01"),
  }
}

pub fn nuts() -> OrderLine {
  OrderLine {
    number: 2,
    part: "NUT-M8",
    quantity: 500,
    unit: "EA",
    price: 0.04,
    due: date("2027-02-15"),
  }
}

// A piece costs two thirds of 1.00, so its price has to be rounded.
pub fn studs() -> OrderLine {
  OrderLine { ..bolts(), part: "STUD", unit: "DZ", price: 8.00 }
}

pub fn order_of(take lines: List<OrderLine>) -> Order {
  Order {
    number: "PO-1001",
    date: date("2027-01-07"),
    buyer: "PARTSCO",
    supplier: "ACME",
    currency: "USD",
    lines,
  }
}

// Lines 1 and 2 are alike.
pub fn order_of_two(line: OrderLine) -> Order {
  order_of([OrderLine { ..line, number: 1 }, OrderLine { ..line, number: 2 }])
}

pub const pack_sizes: List<PackSize> = [
  PackSize { part: "BOLT-M8", unit: "BX", pieces: 100 },
  PackSize { part: "BOLT-M8", unit: "CA", pieces: 1000 },
  PackSize { part: "BOLT-M8-ZN", unit: "BX", pieces: 50 },
]

// Wraps sets, each of which is its type and its segments, in envelopes whose counts are right.
pub fn interchange(sets: [(Str, Str)]) -> Text {
  var text = "ISA*00**00**ZZ*ACME*ZZ*PARTSCO*270108*1015*U*00401*000000007*0*P*>~"
  text.add("GS*PR*ACME*PARTSCO*20270108*1015*7*X*004010~")
  for at, (kind, body) in sets {
    text.add("ST*{kind}*{at}~{body}SE*{body.count("~") + 2}*{at}~")
  }

  text + "GE*{sets.size}*7~IEA*1*000000007~"
}

// The position of the BAK in each of the replies below.
pub const bak = 4

// `codes` are BAK01 and BAK02.
pub fn bak_with(codes: Str) -> Text { "BAK*{codes}*PO-1001" }

// A reply to the order, in which `body` follows the BAK.
pub fn reply_with(body: Str, codes: Str = "00*AC") -> Text {
  interchange([("855", "{bak_with(codes)}~{body}")])
}

// `sent` is the date and time in its GS.
pub fn reply_at(sent: Str, control_number: Str, codes: Str, body: Str) -> List<u8> {
  reply_with(body, codes)
    .replace("*20270108*1015*", "*{sent}*")
    .replace("*000000007*0*", "*{control_number}*0*")
    .replace("IEA*1*000000007", "IEA*1*{control_number}")
    .into_bytes()
}

// Reply 1 is sent on January 8, reply 2 on January 9, and so on.
pub fn nth_reply(number: Int, body: Str, codes: Str = "00*AC") -> List<u8> {
  reply_at("202701{(number + 7).zero_pad(2)}*1015", number.zero_pad(9), codes, body)
}
