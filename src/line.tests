import ./order { Price }
import ./samples { bolts, date }

fn offer(
  pieces: Pieces,
  day: Str? = "2027-02-01",
  part: Str = "BOLT-M8",
  each_piece: Price = 0.125,
) -> Offer {
  price = UnitPrice { amount: each_piece, pieces: 1 }
  Offer { pieces, terms: Terms { part, date: day.map(text => date(text)), price }, segment: 6 }
}

fn rejection(pieces: Pieces) -> Offer { Offer { pieces, terms: none, segment: 7 } }

// Ten boxes of 100 are due on February 1.
fn report_on(offers: [Offer]) -> LineReport { report(bolts(), 100, offers, []) }

fn findings(offers: [Offer]) -> List<Status> { report_on(offers).findings }

test findings {
  [offer(1000)]                     => []
  [offer(1000, "2027-01-20")]       => []
  [offer(1000, "2027-02-02")]       => [:delayed]
  [offer(1000, "9999-12-31")]       => [:delayed]
  [offer(1000, none)]               => [:delayed]
  [offer(1000, each_piece: 0.12)]   => [:repriced]
  [offer(1000, part: "BOLT-M8-ZN")] => [:substituted]
  [rejection(1000)]                 => [:rejected]
  []                                => [:unanswered]
  [offer(999)]                      => [:unanswered]
  [offer(1001)]                     => [:excess]
  [offer(1000), offer(0, none, "BOLT-M8-ZN", 5), rejection(0)] => []
}

test "a line that's several things lists them all, and its status is the first" {
  line = report_on([offer(100), offer(200, none, "BOLT-M8-ZN", 5), rejection(300)])
  expect line.findings == [:rejected, :substituted, :repriced, :delayed, :unanswered]
  expect line.status == :rejected
  expect line.quantities == Quantities {
    ordered: 1000,
    confirmed: 100,
    delayed: 200,
    rejected: 300,
    unanswered: 400,
    excess: 0,
  }
}

test "an excess is reported, and nothing is cut to fit" {
  expect report_on([offer(900), offer(300, none)]).quantities == Quantities {
    ordered: 1000,
    confirmed: 900,
    delayed: 300,
    rejected: 0,
    unanswered: 0,
    excess: 200,
  }
}

test "a delivery is split if it comes on several dates, even if all are on time" {
  early = report_on([offer(600, "2027-01-20"), offer(400)])
  expect early.is_split and early.status == :accepted
  expect report_on([offer(600), offer(400, none)]).is_split
  expect not report_on([offer(600), offer(300), rejection(100)]).is_split
}

test "a total that's too large is refused" {
  most = 1_000_000_000_000_000_000
  expect report_on([offer(most)]).quantities.excess == most - 1000
  expect report_on([offer(most), rejection(1)]) fails Refusal {
    reason: :invalid_value,
    segment: 7,
    ..,
  }
}
