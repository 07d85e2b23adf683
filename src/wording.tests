import ./reply { Reply }
import ./samples { bolts, nth_reply, order_of }

fn wording_of(declared: Str, body: Str) -> Wording {
  reply = Reply(nth_reply(1, body).replace("*P*>", "*P*{declared}"))
  Wording(reply.acknowledgment_of(order_of([bolts()])), declared[0], ">:")
}

test "the example at the top of wording.stet" {
  first = wording_of(">", "REF*A>B~MSG*Note: hi~")
  second = wording_of(":", "REF*A:B~MSG*Note: hi~")
  third = wording_of(">", "REF*A>B~MSG*Note> hi~")
  expect first.outline == second.outline == third.outline
  expect first.spelling.in_blanks == ">:".bytes and second.spelling.in_blanks == "::".bytes
  expect second.spelling.matches(first.spelling) and second.spelling.matches(third.spelling)
  expect not first.spelling.matches(third.spelling)
}
