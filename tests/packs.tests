// A made-up supplier only says what its packs hold now and then. Its lines have to stand just as
// they would if it spelled that out in every reply.

import ../poack { follow_order }
import ../src/history { Standing }
import ../src/line { Quantities }
import ../src/order { Order, PackSize }
import ../src/refusal { RefusedReply }
import ../src/samples { bolts, nth_reply, order_of_two }

table Part | number: Str  | ours_in_a_box: Int {
  plain    | "BOLT-M8"    | 100
  plated   | "BOLT-M8-ZN" | 40
}

const pack_sizes: List<PackSize> = [
  PackSize { part: "BOLT-M8", unit: "BX", pieces: 100 },
  PackSize { part: "BOLT-M8", unit: "CA", pieces: 1000 },
  PackSize { part: "BOLT-M8-ZN", unit: "BX", pieces: 40 },
  PackSize { part: "BOLT-M8-ZN", unit: "CA", pieces: 400 },
]

// A quarter of each of our packs is whole pieces, but not of the smaller of these.
table Pack | pieces: Int {
  small    | 50
  large    | 80
}

table Code | text: Str {
  accept   | "IA"
  put_off  | "IB"
  reject   | "IR"
}

type Place = on_po1 | on_ack | nowhere
type Packages = Int where 0 <= it <= 12

// A PO1 and its one ACK.
data Said {
  is_second_line: Bool,
  part: Part,
  is_by_the_case: Bool,
  pack: Pack?,
  is_priced: Bool,
  code: Code,
  packages: Packages,
  has_quarter: Bool,
  quantity_place: Place,
}

type Sayings = List<Said> where it.size <= 3
type Purpose = original | confirmation | replacement
data Message { purpose: Purpose, said: Sayings }
type Messages = List<Message> where it.size <= 6

fn Said.line(self) -> Int {
  if @is_second_line { 2 } else { 1 }
}

fn Said.unit(self) -> Str {
  if @is_by_the_case { "CA" } else { "BX" }
}

// A rejection counts the ordered part.
fn Said.counted_part(self) -> Part {
  if @code == :reject { :plain } else { @part }
}

// A remark stands in for a PO4 that's left out, so that the segments keep their positions.
fn Said.text(self, spelled_out: Pack?) -> Text {
  count = "{@packages}{if @has_quarter and @pack is none { ".25" } else { "" }}"
  po1_count = if @quantity_place == :on_po1 { count } else { "" }
  price = if @is_priced { "6.25" } else { "" }
  po4 = if (@pack else spelled_out) is some(pack) { "PO4*{pack.pieces}" } else { "MSG*-" }
  amount = match @quantity_place {
    :on_ack => "*{count}*{@unit()}"

    // A quantity that isn't written is of our own boxes, whatever an older reply said.
    :nowhere if spelled_out is not none => "*{10 * @counted_part().ours_in_a_box}*EA"
    else => ""
  }

  "PO1*{@line()}*{po1_count}*{@unit()}*{price}**VP*{@part.number}~{po4}~ACK*{@code.text}{amount}~"
}

// Looks back from the newest of the messages, for a PO4 that's about the same packs as `said`.
fn older_pack(messages: [Message], said: Said) -> Pack? {
  for message in reverse messages {
    for other in reverse message.said {
      if other.pack is some(pack)
          and (other.line(), other.counted_part(), other.unit())
            == (said.line(), said.counted_part(), said.unit()) {
        return pack
      }
    }

    if message.purpose == :replacement { break }
  }

  none
}

fn spoken(messages: [Message], spells_out: Bool) -> List<List<u8>> {
  List.filled_by(messages.size, at => {
    message = messages[at]
    var body = ""
    for said in message.said {
      relies_on_older = message.purpose != :replacement
        and message.said.all(other => other.line() != said.line() or other.pack is none)
      pack = if spells_out and relies_on_older { older_pack(messages[..at], said) } else { none }
      body.add(said.text(pack))
    }

    nth_reply(at + 1, body, "{["00", "06", "05"][Int(message.purpose)]}*AC")
  })
}

fn order() -> Order { order_of_two(bolts()) }

type Ending = followed(List<Standing>) | refused(RefusedReply)

fn ending(replies: [List<u8>]) -> Ending {
  lines = follow_order(order(), pack_sizes, replies) catch RefusedReply(refused) {
    return :refused(refused)
  }

  :followed(lines.flat_map(line => line.history.map(entry => entry.standing)))
}

// Returns none if the call is refused.
fn quantities(messages: [Message]) -> List<Quantities>? {
  lines = follow_order(
    order(),
    pack_sizes,
    spoken(messages, spells_out: false),
  ) catch RefusedReply(_) {
    return none
  }

  lines.map(line => line.standing.quantities)
}

test "leaving out a PO4 that an older reply gave changes nothing" (messages: Messages) {
  expect ending(spoken(messages, spells_out: false)) == ending(spoken(messages, spells_out: true))
}

// Drawn replies are seldom about the same packs, so these all are.
test "that holds however many replies rely on it" (first: Said, pack: Pack, others: Sayings) {
  alike = others.map(said => Said {
    ..first,
    pack: none,
    is_priced: said.is_priced,
    packages: said.packages,
    has_quarter: said.has_quarter,
    quantity_place: said.quantity_place,
  })

  all: List<Said> = [Said { ..first, pack }] + alike
  messages = all.map(said => Message { purpose: :original, said: [said] })
  expect ending(spoken(messages, spells_out: false)) == ending(spoken(messages, spells_out: true))
}

test "sending the newest reply again changes no quantity, whatever packs it relies on" (
  older: Messages,
  newest: Message,
) {
  expect quantities(older + [newest, newest]) == quantities(older + [newest])
}
