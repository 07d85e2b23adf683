// Why a PO1 that warns of a delay has an answer that's late.

part of offers

// It's an ACK that's put off with no real date, or one with no promise, or else the last shipment.
proof fn warning_makes_an_answer_late(context: Context, last_promise: time.Date?) {
  require is_last_promise(last_promise, context.item.answers, context)

  spec item = context.item
  claim if warns_of_delay(item, context.reading.line, context.reading.order_date)
      and (item.answers.size == 1 or every answer in item.answers { answer.amount is not none }) {
    any answer in item.answers {
      sends_pieces(answer, item)
        and not (date_meant(answer, context) is some(date) and date <= context.reading.line.due)
    }
  }
}
