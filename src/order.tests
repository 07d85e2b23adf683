import ./samples { bolts, nuts, order_of, pack_sizes }

test "an order needs lines, each with a number of its own" {
  expect order_of([bolts(), nuts()]).check(Packs(pack_sizes)) succeeds
  expect order_of([]).check(Packs(pack_sizes)) fails InvalidOrder {
    message: "order PO-1001 has no lines",
  }

  expect order_of([bolts(), nuts(), bolts()]).check(Packs(pack_sizes)) fails InvalidOrder {
    message: "order PO-1001 has line 1 twice",
  }
}

test "a pack size belongs to one part, and pieces and dozens to all" {
  packs = Packs(pack_sizes)
  expect packs.size_of("BOLT-M8", "BX") == 100
  expect packs.size_of("BOLT-M8-ZN", "BX") == 50
  expect packs.size_of("NUT-M8", "BX") is none
  expect packs.size_of("NUT-M8", "PC") == 1
  expect packs.size_of("NUT-M8", "DZ") == 12
}

test "pack sizes may repeat, but not disagree" {
  expect Packs(pack_sizes + pack_sizes).size_of("BOLT-M8", "CA") == 1000
  other = PackSize { part: "BOLT-M8", unit: each("BX", "EA"), pieces: 2 }
  expect Packs(pack_sizes + [other]) fails InvalidOrder { .. }
}

test "an ordered unit needs a pack size" {
  expect Packs([]).ordered_size(bolts()) fails InvalidOrder {
    message: "line 1 needs a pack size for BX of BOLT-M8",
  }
}

test is_identifier {
  "M8*40 ZN" => true
  ""         => false
  " M8"      => false
  "M8\n40"   => false
  "Ø8"       => false
}
