import ./acknowledgment
import ./order { Packs }
import ./reply { Reply }
import ./samples { bolts, order_of, pack_sizes, per, reply_with }

// Reads one PO1 against ten boxes of 100 bolts at 12.50, due on February 1.
fn offered(body: Str) -> Text {
  line = bolts()
  packs = Packs(pack_sizes)
  reply = Reply(reply_with(body))
  order = order_of([line])
  read = acknowledgment.read(reply.acknowledgment_of(order))
  reading = Reading { line, order_date: order.date, packs, acknowledgment: read, po1s: read.items }
  Context(read.items[0], reading).offers().map(describe).join(", ")
}

fn describe(offer: Offer) -> Text {
  terms = offer.terms else return "{offer.pieces} rejected"
  price = per(terms.price)
  "{offer.pieces} {terms.part} {price} {terms.date.map(date => date.text()) else "undated"}"
}

test "quantities are turned into pieces" {
  expect offered("PO1*1~ACK*IA*{each("10*BX", "1000*EA", "1*CA", "1000.00*PC")}~")
    == "1000 BOLT-M8 12.5/100 2027-02-01"
  expect offered("PO1*1~ACK*IR*2.5*BX~ACK*IR*2*DZ~") == "250 rejected, 24 rejected"
  expect offered("PO1*1~ACK*IA*2.505*BX~") fails Refusal { reason: :invalid_value, segment: 6, .. }
  expect offered("PO1*1~ACK*IA*1*PL~") fails Refusal { reason: :unknown_pack, segment: 6, .. }
}

test "a lone ACK with no quantity has its PO1's, or else the order's" {
  expect offered("PO1*1*300*EA~ACK*IR~") == "300 rejected"
  expect offered("PO1*1~ACK*IR~") == "1000 rejected"
  expect offered("PO1*1~ACK*IA*5*BX~ACK*IR~") fails Refusal {
    reason: :invalid_value,
    segment: 7,
    ..,
  }
}

test "a price is for its PO1's unit, unless it has a basis" {
  expect offered("PO1*1*1*CA*125~ACK*IA*10*BX~") == "1000 BOLT-M8 125/1000 2027-02-01"
  expect offered("PO1*1*10*BX*0.125*PE~ACK*IA~") == "1000 BOLT-M8 0.125/1 2027-02-01"
  expect offered("PO1*1*1000*EA*125*TP~ACK*IA~") == "1000 BOLT-M8 125/1000 2027-02-01"
  expect offered("PO1*1*10*BX~ACK*IP~") fails Refusal { message: "the new price isn't given", .. }
}

test "the supplier's pack size outranks ours, for its own unit" {
  expect offered("PO1*1*10*BX*12.5~PO4*50~ACK*IA~") == "500 BOLT-M8 12.5/50 2027-02-01"
  expect offered("PO1*1*1*PL~PO4*5000~ACK*IR*1*PL~ACK*IR*1*BX~") == "5000 rejected, 100 rejected"
  expect offered("PO1*1*1000*EA~PO4*50~ACK*IR~") == "1000 rejected"
}

test "a substitute comes in its own boxes" {
  expect offered("PO1*1*10*BX*12.5~ACK*IS*10*BX****VP*BOLT-M8-ZN~")
    == "500 BOLT-M8-ZN 12.5/50 2027-02-01"
  expect offered("PO1*1*20*BX*6.25**VP*BOLT-M8-ZN~ACK*IA~") == "1000 BOLT-M8-ZN 6.25/50 2027-02-01"
  expect offered("PO1*1*10*BX*12.5~ACK*IS*1000*EA****VP*NEW~") == "1000 NEW 12.5/100 2027-02-01"
  expect offered("PO1*1*10*BX~PO4*100~ACK*IS*10*BX****VP*NEW~") fails Refusal {
    reason: :unknown_pack,
    ..,
  }

  expect offered("PO1*1~ACK*IR*10*BX****SR*BOLT-M8-ZN~") == "1000 rejected"
  expect offered("PO1*1~ACK*IS~") fails Refusal { message: "the substitute isn't named", .. }
}

fn date_offered(body: Str) -> Text { offered(body).trim_prefix("1000 BOLT-M8 12.5/100 ") }

test date_offered {
  "DTM*067*20270301~PO1*1~ACK*IA~"                  => "2027-03-01"
  "DTM*067*20270301~PO1*1~DTM*067*20270120~ACK*IA~" => "2027-01-20"
  "DTM*067*20270301~PO1*1~DTM*002*20270201~ACK*IA~" => "2027-03-01"
  "PO1*1~DTM*067*20270120~ACK*IA***067*20270305~"   => "2027-03-05"
  "PO1*1~DTM*002*20270210~ACK*IA~"                  => "2027-02-10"
  "PO1*1~DTM*002*20270201~ACK*IB~"                  => "undated"
  "PO1*1~DTM*067*20270120~ACK*DR~"                  => "undated"
  "PO1*1~DTM*067*20270301~ACK*IB~"                  => "2027-03-01"
  "PO1*1~ACK*DR***067*20270125~"                    => "2027-01-25"
}
