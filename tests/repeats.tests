// A supplier that gives the same answer twice has only given it once. tests/revisions.tests tries
// that with a made-up supplier too.

import ./lettered { a, b, c, follow, histories, line_1, pricing }

const partial = "PO1*1~ACK*IA*6*BX~ACK*IR*2*BX~"

test "the same answer twice only takes the place of the first" {
  again = each(b(partial, "06*AC"), b("PO1*1~ACK*IA*600*EA~ACK*IR*200*EA~"))
  expect line_1([a(partial), again])
    == "rejected: 600 confirmed 02-01 B6, 200 rejected B7, 200 unanswered"
  expect histories([a(partial), again]) == ["AB", ""]
}

// A confirms 6 boxes and puts off 4, and B answers for those.
fn repeated(older: Str, newer: Str) -> List<List<u8>> {
  [a("PO1*1~ACK*IA*6*BX~ACK*IB*4*BX~"), b(older), c(newer)]
}

const four = "PO1*1~ACK*IA*4*BX~"

test "a repeat keeps the pieces that stood beside the first, even if it has a new price" {
  expect line_1(repeated(four, four)) == "accepted: 600 confirmed 02-01 A6, 400 confirmed 02-01 C6"

  repriced = repeated(four, "PO1*1*4*BX*14~ACK*IP~")
  expect line_1(repriced) == "repriced: 600 confirmed 02-01 A6, 400 confirmed 02-01 C6"
  expect pricing(repriced) == "repriced: 12.5/100 same, 14/100 higher"
}

test "a PO1 with no ACK can be repeated, though the BAK gives its answer" {
  (older, bare) = (a("PO1*1~ACK*IA*6*BX~ACK*IB*4*BX~"), "PO1*1*4*BX~")
  expect line_1([older, b(bare, "00*AE"), c(bare, "00*AE")])
    == "accepted: 600 confirmed 02-01 A6, 400 confirmed 02-01 C5"
}

test "nothing counts twice across a replacement, whether or not that has the same answer" {
  expect line_1([a(partial), b(each(partial, ""), "05*AC"), c(partial)])
    == "rejected: 600 confirmed 02-01 C6, 200 rejected C7, 200 unanswered"
}

test "a new IQ isn't a repeat" {
  expect line_1(repeated(four, "PO1*1~ACK*IQ*4*BX~"))
    == "unanswered: 400 confirmed 02-01 C6, 600 unanswered"
}

const recounted = "PO1*1~ACK*IQ*6*BX~ACK*IR*2*BX~"

fn rejected_after(older: Str, newer: Str) -> Int {
  follow([a(older), b(newer)])[0].standing.quantities.rejected
}

test rejected_after {
  recounted, recounted                                   => 200
  recounted, partial                                     => 200

  // These differ in an IQ, their order, their pieces, a part or a date, so the 200 are new ones.
  partial, recounted                                     => 400
  partial, "PO1*1~ACK*IR*2*BX~ACK*IA*6*BX~"              => 400
  partial, "PO1*1~ACK*IA*3*BX~ACK*IA*3*BX~ACK*IR*2*BX~"  => 400
  partial, "PO1*1~ACK*IS*600*EA****SR*ZN~ACK*IR*2*BX~"   => 400
  partial, "PO1*1~ACK*IA*6*BX*067*20270125~ACK*IR*2*BX~" => 400
}

test "only the PO1s of a line's last revision can be repeated" {
  rejection = "PO1*1~ACK*IR*4*BX~"
  expect line_1([a(rejection, "00*RJ"), b(rejection)])
    == "rejected: 600 rejected A4, 400 rejected B6"

  // A reply that doesn't revise the line changes nothing, but a heading that moves its pieces does.
  expect line_1([a(partial), b("PO1*2~ACK*IA~", "00*AE"), c(partial)])
    == "rejected: 600 confirmed 02-01 C6, 200 rejected C7, 200 unanswered"
  expect line_1([a(partial), b("DTM*067*20270210~", "00*AT"), c(partial)])
    == "rejected: 200 rejected A7, 600 confirmed 02-01 C6, 200 rejected C7"
}
