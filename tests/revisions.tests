// A made-up supplier answers one order again and again. A slow model follows each box by itself,
// and the rules that must always hold are tried without it.

import random
import time
import ../poack { follow_order, read_acknowledgment }
import ../src/history { FollowedLine, Standing }
import ../src/line { Outcome }
import ../src/moves { PriceMove }
import ../src/order { Order, OrderLine }
import ../src/price { UnitPrice }
import ../src/samples { bak, bolts, date, nth_reply, order_of_two, pack_sizes }

// With so few boxes, shares are often the same size.
const ordered = 4

type Boxes = Int where 0 <= it <= 5
type Code = accept | recount | put_off | reject
type Day = early | late | later
type Cost = usual | dear | dearer
type Purpose = original | confirmation | duplicate | replacement
type Heading = detailed | accepting | rejecting

// A PO1 and its one ACK.
data Said {
  is_second_line: Bool,
  code: Code,
  boxes: Boxes,
  day: Day?,
  cost: Cost?,
  is_substitute: Bool,
}

type Sayings = List<Said> where it.size <= 3
data Message { purpose: Purpose, heading: Heading, promised: Day?, requested: Day?, said: Sayings }
type Messages = List<Message> where it.size <= 6

fn order() -> Order { order_of_two(OrderLine { ..bolts(), quantity: ordered }) }

fn Day.date(self) -> time.Date { date(["2027-01-25", "2027-02-10", "2027-03-01"][Int(self)]) }
fn Day.digits(self) -> Text { @date().text().replace("-", "") }
fn Cost.of_a_piece(self) -> Str { ["0.125", "0.14", "0.15"][Int(self)] }

fn Said.line(self) -> Int {
  if @is_second_line { 2 } else { 1 }
}

fn Said.part(self) -> Str {
  if @is_substitute { "BOLT-M8-ZN" } else { "BOLT-M8" }
}

// A reply that rejects the order is refused if it has any other kind of ACK.
fn Message.code_of(self, said: Said) -> Code {
  if @heading == :rejecting { :reject } else { said.code }
}

fn Message.body(self) -> Text {
  var text = ""
  if @promised is some(day) { text.add("DTM*067*{day.digits()}~") }
  if @requested is some(day) { text.add("DTM*002*{day.digits()}~") }
  for said in @said {
    code = ["IA", "IQ", "IB", "IR"][Int(@code_of(said))]
    price = if said.cost is some(cost) { cost.of_a_piece() } else { "" }
    promise = if said.day is some(day) { "*067*{day.digits()}" } else { "" }
    text.add("PO1*{said.line()}**EA*{price}**VP*{said.part()}~")
    text.add("ACK*{code}*{said.boxes * 100}*EA{promise}~")
  }

  text
}

// Generated messages are seldom alike, so every other duplicate is made a copy of the first, and
// every other confirmation repeats the PO1s before it.
fn with_copies(messages: [Message]) -> List<Message> {
  List.filled_by(messages.size, at => match messages[at].purpose {
    :duplicate if at % 2 == 0 => Message { ..messages[0], purpose: :duplicate }
    :confirmation if at % 2 == 1 => Message { ..messages[at], said: messages[at - 1].said }
    else => messages[at]
  })
}

fn spoken(messages: [Message]) -> List<List<u8>> {
  List.filled_by(messages.size, at => {
    Message { purpose, heading, .. } = messages[at]
    codes = "{["00", "06", "07", "05"][Int(purpose)]}*{["AC", "AE", "RJ"][Int(heading)]}"
    nth_reply(at + 1, messages[at].body(), codes)
  })
}

fn follow(replies: [List<u8>]) -> List<FollowedLine> { follow_order(order(), pack_sizes, replies) }

// One box. A rejected one has no part.
data Carton {
  part: Text? = none,
  date: time.Date? = none,
  cost: Cost = :usual,
  is_promised: Bool = false,
  reply: Int,
  segment: Int,
  // Boxes of one portion have the same.
  origin: (Int, Int),
}

fn Carton.outcome(self) -> Outcome {
  if @part is none { return :rejected }
  if @date is some(day) and day <= bolts().due { :confirmed } else { :delayed }
}

// The heading's latest date that counts, or else the due date.
fn Message.date(self, counts_request: Bool = true) -> time.Date {
  promised = @promised.map(day => day.date()) else bolts().due
  if counts_request and @requested is some(day) and day != :early {
    max(promised, day.date())
  } else {
    promised
  }
}

fn own_cartons(message: Message, reply: Int, line: Int, costs: Map<Text, Cost>) -> List<Carton> {
  var own = List<Carton>(), rejects_rest_at: Int? = none
  var segment = bak + [message.promised, message.requested].count(day => day is not none)
  for said in message.said {
    segment += 2
    if said.line() != line { continue }
    var carton = Carton { reply, segment, origin: (reply, segment) }
    if message.code_of(said) != :reject {
      carton.part = said.part()
      carton.cost = said.cost else costs.get(said.part()) else :usual
      carton.is_promised = said.day is not none
      carton.date = said.day.map(day => day.date()) else message.date()
      if said.code == :put_off and said.day is none and message.date() <= bolts().due {
        carton.date = none
      }
    } else if said.boxes == 0 and rejects_rest_at is none {
      rejects_rest_at = segment
    }

    own.grow_by(said.boxes, carton)
  }

  if message.heading == :rejecting or rejects_rest_at is not none {
    at = rejects_rest_at else bak
    own.grow_to(ordered, Carton { reply, segment: at, origin: (reply, at) })
  } else if message.heading == :accepting and not message.said.any(said => said.line() == line) {
    cost = costs.get("BOLT-M8") else :usual
    own.grow_to(ordered, Carton {
      part: "BOLT-M8",
      date: message.date(),
      cost,
      reply,
      segment: bak,
      origin: (reply, bak),
    })
  }

  own
}

fn staying(older: [Carton], own: [Carton], has_iq: Bool) -> List<Carton> {
  if own.size >= ordered { return [] }
  if not has_iq and not own.is_empty() {
    alike =
      Outcome.all.filter(outcome => older.count(carton => carton.outcome() == outcome) == own.size)
    is_the_unanswered = ordered - older.size == own.size
    if is_the_unanswered and alike.is_empty() { return copy older }
    for outcome in alike {
      if (alike.size == 1 and not is_the_unanswered)
          or own.all(carton => carton.outcome() == outcome) {
        return older.filter(carton => carton.outcome() != outcome)
      }
    }

    if older.size >= ordered and older.all(carton => carton.origin == older[0].origin) {
      rest = older[own.size..]
      if (rest + own).any(carton => carton.outcome() != :confirmed) { return copy rest }
    }
  }

  copy older.filter(carton => carton.part is none).first_items(ordered - own.size)
}

// What a reply's PO1s gave a line.
data Answered { cartons: List<Carton> = [], has_iq: Bool = false }

fn Answered.repeats(self, last: Answered) -> Bool {
  not @cartons.is_empty() and @portions() == last.portions() and (last.has_iq or not @has_iq)
}

fn Answered.portions(self) -> List<(Int, Outcome, Text?, time.Date?)> {
  @cartons
    .chunks_by(carton => carton.origin)
    .map(boxes => (boxes.size, boxes[0].outcome(), boxes[0].part, boxes[0].date))
}

// Gives each reply that revises the line, with the boxes after it.
fn model(messages: [Message], line: Int) -> List<(Int, List<Text>)> {
  var history = List<(Int, List<Text>)>(), cartons = List<Carton>(), costs = Map<Text, Cost>()
  var last = Answered {}
  for at, message in messages {
    is_old = messages[..at].any(
      older => older.heading == message.heading and older.body() == message.body()
    )
    if message.purpose == :duplicate and is_old { continue }
    if message.purpose == :replacement {
      cartons = []
      costs = Map()
    }

    said = message.said.filter(said => said.line() == line)
    if said.size > 0
        or message.purpose == :replacement
        or message.heading == :rejecting
        or (message.heading == :accepting and cartons.is_empty()) {
      own = own_cartons(message, at + 1, line, costs)
      has_iq = said.any(one => message.code_of(one) == :recount)
      answered = Answered { cartons: own.filter(carton => carton.segment != bak), has_iq }
      cartons = if own.size < ordered and answered.repeats(last) {
        cartons.filter(carton => not last.cartons.has(carton)) + own
      } else {
        staying(cartons, own, has_iq) + own
      }

      last = answered
      for one in said {
        if one.cost is some(cost) and one.boxes > 0 and message.code_of(one) != :reject {
          costs[one.part()] = cost
        }
      }
    } else if message.heading == :accepting and postpone(edit cartons, message, at + 1) {
      last = Answered {}
    } else {
      continue
    }

    history.push((at + 1, cartons.map(describe)))
  }

  history
}

fn postpone(edit cartons: List<Carton>, message: Message, reply: Int) -> Bool {
  var has_moved = false
  for edit carton in cartons {
    day = message.date(counts_request: not carton.is_promised)
    if day > bolts().due and carton.date is some(expected) and expected < day {
      carton = Carton { ..carton, date: day, is_promised: false, reply, segment: bak }
      has_moved = true
    }
  }

  has_moved
}

fn describe(carton: Carton) -> Text {
  source = "{carton.outcome().name} by {carton.reply}/{carton.segment}"
  part = carton.part else return source
  "{source}: {part} {carton.date.map(day => day.text()) else "undated"} {carton.cost.of_a_piece()}"
}

fn boxes_shown(standing: Standing) -> List<Text> {
  standing.portions.flat_map(traced => {
    portion = traced.portion
    var text = "{portion.outcome.name} by {traced.reply.control_number else 0}/{portion.segment}"
    if portion.delivery is some(sent) {
      thousandths = sent.price.amount.units / sent.price.pieces / 1_000_000
      price = "0.{thousandths}".trim_suffix("0")
      text.add(": {sent.part} {sent.date.map(day => day.text()) else "undated"} {price}")
    }

    List.filled(portion.pieces / 100, text)
  })
}

test "each line's history is what a model that follows every box gives" (drawn: Messages) {
  messages = with_copies(drawn)
  for line in follow(spoken(messages)) {
    shown =
      line.history.map(entry => (entry.reply.control_number else 0, boxes_shown(entry.standing)))
    expect shown == model(messages, line.number)
    expect line.standing
      == (line.history.last()?.standing else follow([])[line.number - 1].standing)
  }
}

fn cost_of_a_box(price: UnitPrice) -> Int { price.amount.units * 100 / price.pieces }

// No price here is rounded, so any change in the dearest box is a move.
test "each entry is marked just if its dearest box costs more or less than at the last mark" (
  messages: Messages,
) {
  for line in follow(spoken(with_copies(messages))) {
    var last = copy line.standing.ordered_price
    for entry in line.history {
      sent = entry.standing.portions.filter_map(traced => traced.portion.delivery?.price)
      new_price = sent.sorted_by(price => -cost_of_a_box(price)).first() else {
        expect entry.price_move is none
        continue
      }

      old_price = last
      if entry.price_move is not none { last = new_price }
      expect entry.price_move
        == match (cost_of_a_box(new_price) - cost_of_a_box(old_price)).sign() {
          0 => none
          1 => PriceMove { direction: :rise, old_price, new_price }
          else => PriceMove { direction: :fall, old_price, new_price }
        }
    }
  }
}

test "listing the replies in another order, or some twice, changes nothing" (
  messages: Messages,
  seed: Int,
) {
  replies = spoken(with_copies(messages))
  var rng = random.new(seed)
  var listed = replies + replies.filter(_ => rng.below(2) == 0)
  rng.shuffle(edit listed)
  expect follow(listed) == follow(replies)
}

test "sending the newest reply again never changes a line's quantities" (
  older: Messages,
  newest: Message,
) {
  once = with_copies(older) + [newest]
  again = Message { ..newest, purpose: each(newest.purpose, :confirmation) }

  // A duplicate that was passed over would be news as a confirmation.
  if newest.purpose == :duplicate and again.purpose != :duplicate { return }
  expect follow(spoken(once + [again])).map(line => line.standing.quantities)
    == follow(spoken(once)).map(line => line.standing.quantities)
}

test "a reply with no PO1 for a line never clears what's wrong with it" (
  older: Messages,
  newest: Message,
) {
  if newest.purpose == :replacement or newest.heading == :rejecting { return }
  silent = Message { ..newest, said: newest.said.filter(said => said.line() != 1) }
  before = follow(spoken(older))[0].standing
  after = follow(spoken(older + [silent]))[0].standing
  expect before.findings.all(finding => finding == :unanswered or after.findings.has(finding))
  expect after.quantities.rejected == before.quantities.rejected
  expect after.quantities.delayed >= before.quantities.delayed
}

test "following one reply gives the report that reading it does" (message: Message) {
  replies = spoken([message])
  followed = follow(replies)
  for at, report in read_acknowledgment(order(), pack_sizes, replies[0]) {
    FollowedLine { number, standing, history } = followed[at]
    expect (number, standing.status, standing.findings, standing.is_split)
      == (report.number, report.status, report.findings, report.is_split)
    expect standing.quantities == report.quantities
      and standing.ordered_price == report.ordered_price
    expect standing.portions.map(traced => traced.portion) == report.portions
    expect history.all(entry => entry.segments == report.segments)
  }
}
