import ./envelope
import ./order { Part }
import ./samples { bolts, date, nuts, order_of, pack_sizes }
import ./segments

fn written(order: Order) -> Text {
  write(order, Packs(pack_sizes), Transmission {
    control_number: 42,
    date: date("2027-01-08"),
    hour: 9,
    minute: 5,
  })
}

test "an order is written as an 850" {
  expect written(order_of([bolts(), nuts()])) == """
    ISA*00*          *00*          *ZZ*PARTSCO        *ZZ*ACME           *270108*0905*U*00401*000000042*0*P*>~
    GS*PO*PARTSCO*ACME*20270108*0905*42*X*004010~
    ST*850*0001~
    BEG*00*SA*PO-1001**20270107~
    CUR*BY*USD~
    PO1*1*10*BX*12.5**VP*BOLT-M8~
    PO4*100~
    DTM*002*20270201~
    PO1*2*500*EA*0.04**VP*NUT-M8~
    DTM*002*20270215~
    CTT*2~
    SE*10*0001~
    GE*1*42~
    IEA*1*000000042~

    """
}

test "a whole price keeps its zeros" {
  expect written(order_of([OrderLine { ..nuts(), price: 100 }])).contains("*EA*100**")
  expect written(order_of([OrderLine { ..nuts(), price: 0 }])).contains("*EA*0**")
}

test "a delimiter that's in a part's number gives way to another" {
  expect written(order_of([OrderLine { ..nuts(), part: "M8*40" }]))
    .contains("PO1|2|500|EA|0.04||VP|M8*40~")
}

fn expect_reads_back(order: Order) {
  records = segments.split(written(order))
  expect envelope.open(records).size == 1
  expect records[0].source.text.size == 105
  expect [records[1].element(2), records[1].element(3), records[3].element(3)]
    == [order.buyer[..], order.supplier[..], order.number[..]]
  expect records.filter(record => record.tag() == "PO1").map(record => record.elements[7])
    == order.lines.map(line => Text(line.part))
}

test "text with every usual delimiter in it reads back" {
  text = "A*|>:~!SE*1~"
  order = order_of([nuts()])
  expect_reads_back(
    each(
      Order { ..order, number: text },
      Order { ..order, buyer: text },
      Order { ..order, supplier: text },
      order_of([OrderLine { ..nuts(), part: text }]),
    )
  )
}

test "any parts read back, inside envelopes whose counts are right" (parts: List<Part>) {
  expect_reads_back(order_of(parts.map(part => OrderLine { ..nuts(), part })))
}
