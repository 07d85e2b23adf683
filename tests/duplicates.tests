// Which duplicates are passed over. After the owner's cases, a made-up supplier sends a reply again
// with other delimiters. Its text may have any of the component separators in it, in any encoding.

import ../poack { follow_order }
import ../src/samples { bolts, nth_reply, order_of, pack_sizes }
import ./lettered { a, b, c, follow, histories, line_1, usual }

test "a duplicate doesn't undo newer news, and counts if its original is missing" {
  news = b("PO1*1~ACK*IB*4*BX*067*20270315~")
  duplicate = c(usual, "07*AC").replace("*", "|").replace("~", "!").replace(">", "^")
  expect follow([a(usual), news, duplicate]) == follow([a(usual), news])
  expect line_1([a(usual), news, duplicate])
    == "delayed and split: 600 confirmed 01-25 A6, 400 delayed 03-15 B6"
  expect line_1([news, duplicate]) == "delayed and split: 600 confirmed 01-25 C6, 400 delayed C7"
}

test "a duplicate in other delimiters doesn't clear a newer delay, whatever its remarks hold" {
  (remark, separator) = each(
    (concat(["MSG*Note: thanks"]), concat([":"])),
    (concat(["N1*SU*M", [0xFC], "ller"]), concat([[0xAC]])),
  )
  body = "REF*ZZ*1**A>B~REMARK~PO1*1~ACK*IA~"
  replies = [
    a(body).replace("REMARK", remark),
    b("PO1*1~ACK*IB***067*20270301~"),
    c(body, "07*AC").replace(">", separator).replace("REMARK", remark),
  ]
  expect line_1(replies) == "delayed: 1000 delayed 03-01 B6"
  expect histories(replies) == ["AB", ""]
}

table Separator | byte: u8 {
  angle         | '>'
  colon         | ':'
  not_sign      | 0xAC
  next_line     | 0x85
}

data Dialect { separator: Separator, has_other_delimiters: Bool, is_padded: Bool }

type Sign =
  // The reply's own component separator, as a delimiter.
  | delimiter
  // A byte of text that some reply may use as its separator.
  | lookalike(Separator)
  | letter
  // Each of these can begin a character in UTF-8, which a separator then seems to go on with.
  | latin_1_capital
  | latin_1_small
  // Its last byte is the not sign's.
  | utf_8_euro

type Element = List<Sign> where it.size <= 5
type Elements = List<Element> where it.size <= 3

fn Sign.bytes(self, dialect: Dialect) -> List<u8> {
  match self {
    :delimiter => [dialect.separator.byte]
    :lookalike(separator) => [separator.byte]
    :letter => ['A']
    :latin_1_capital => [0xC9]
    :latin_1_small => [0xE9]
    :utf_8_euro => [0xE2, 0x82, 0xAC]
  }
}

// The reply accepts the order, and has the elements in a REF.
fn written(number: Int, purpose: Str, elements: [Element], dialect: Dialect) -> List<u8> {
  padding = if dialect.is_padded { " " } else { "" }
  fields = elements.flat_map(element => {
    concat(["*", element.flat_map(sign => sign.bytes(dialect)), padding])
  })

  reply = nth_reply(number, "REF#{if dialect.is_padded { "*" } else { "" }}~", "{purpose}*AT")
    .replace(">", [dialect.separator.byte])
    .replace("#", fields)
  if dialect.has_other_delimiters { reply.replace("*", "|").replace("~", "!\n") } else { reply }
}

fn is_passed_over(original: List<u8>, duplicate: List<u8>) -> Bool {
  replies = [original, nth_reply(2, "PO1*1~"), duplicate]
  follow_order(order_of([bolts()]), pack_sizes, replies)[0].history.size == 2
}

test "a duplicate is passed over, whatever delimiters it and its original have" (
  elements: Elements,
  older: Dialect,
  newer: Dialect,
) {
  expect is_passed_over(written(1, "00", elements, older), written(3, "07", elements, newer))
}

test "that holds for every two signs beside a delimiter, and every two separators" {
  signs: List<Sign> = [:letter, :latin_1_capital, :latin_1_small, :utf_8_euro]
  all = signs + Separator.all.map(separator => Sign.lookalike(separator))
  older = Dialect { separator: each(Separator.all), has_other_delimiters: false, is_padded: false }
  newer = Dialect { ..older, separator: each(Separator.all) }
  for before in all {
    for after in all {
      elements: List<Element> = [[before, :delimiter, after]]
      expect is_passed_over(written(1, "00", elements, older), written(3, "07", elements, newer))
    }
  }
}

type AsciiSeparator = Separator where it.byte <= 0x7F

test "a duplicate counts if one byte differs, unless each has its own separator there" (
  others: Elements,
  was: AsciiSeparator,
  now: Separator,
  older: Dialect,
  newer: Dialect,
) {
  original = written(1, "00", others + [[:letter, :lookalike(was)]], older)
  duplicate = written(3, "07", others + [[:letter, :lookalike(now)]], newer)
  expect is_passed_over(original, duplicate)
    == (was == now or (was == older.separator and now == newer.separator))
}

test "other bytes that aren't UTF-8 are alike, as they are in a report" {
  older = Dialect { separator: :angle, has_other_delimiters: false, is_padded: false }
  newer = Dialect { ..older, separator: each(Separator.all) }
  expect is_passed_over(
    written(1, "00", [[:latin_1_small, :delimiter]], older),
    written(3, "07", [[:latin_1_capital, :delimiter]], newer),
  )
}
