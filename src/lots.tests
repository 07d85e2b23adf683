import ./line { Terms }
import ./price { UnitPrice }
import ./samples { bolts }

// Reads lots such as "6c 3d 1r", which is 6 confirmed, 3 delayed and 1 rejected.
fn lots(text: Str) -> List<Lot> {
  due = bolts().due
  reply = Stamp { date: due, time: time.TimeOfDay.from_ms_since_midnight(0), control_number: 1 }
  text.words().map(word => {
    pieces = word[..word.size - 1].to_int() else panic("that's a number")
    day: time.Date? = if word.ends_with("c") { due } else { none }
    sent = Terms { part: "BOLT-M8", date: day, price: UnitPrice { amount: 1, pieces: 1 } }
    terms: Terms? = if word.ends_with("r") { none } else { sent }
    Lot { offer: Offer { pieces, terms, segment: 6 }, reply }
  })
}

// Ten pieces were ordered.
fn left(older: Str, own: Str, has_new_quantity: Bool = false) -> Text {
  due = bolts().due
  left_standing(lots(older), lots(own), has_new_quantity, 10, due, none)
    .map(lot => "{lot.offer.pieces}{lot.offer.outcome(due).name[..1]}")
    .join(" ")
}

test left {
  // A revision for the whole line leaves nothing.
  "6c 4r", "10d"      => ""
  "6c 4r", "9c 3d"    => ""

  // It replaces the share that's just as large, whatever its own outcome.
  "6c 4d", "4c"       => "6c"
  "6c 4d", "1r 5d"    => "4d"
  "1r 6c 3r", "4d"    => "6c"
  "2d 5c 1r 2d", "4r" => "5c 1r"
  "6c", "4c"          => "6c"
  "10c 3d", "3c"      => "10c"

  // If several are as large, its own outcome has to pick one.
  "5c 5d", "5d"       => "5c"
  "5c 5d", "2c 3c"    => "5d"
  "5c 5d", "5r"       => ""
  "5c 5d", "2c 3d"    => ""
  "5c", "5d"          => ""
  "4c 4d 2r", "4r"    => "2r"

  // It comes out of a line that's all one portion, unless it may be a cut.
  "10c", "3d"         => "7c"
  "10c", "3c 1r"      => "6c"
  "10d", "3c"         => "7d"
  "10r", "3c"         => "7r"
  "12c", "3d"         => "9c"
  "10c", "6c"         => ""
  "9c", "3d"          => ""
  "5c 5c", "3d"       => ""

  // Otherwise only rejections stay, as far as there's room.
  "2c 8r", "3d"       => "7r"
  "3r 1c 4r 2r", "5d" => "3r 2r"
  "6c 4r", ""         => "4r"
  "12r", ""           => "10r"
  "", "3c"            => ""
}

test "after a new quantity, only rejections stay" {
  expect left("6c 4d", "4c", true) == ""
  expect left("10d", "4c", true) == ""
  expect left("6c 4r", "4c", true) == "4r"
}
