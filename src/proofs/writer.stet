// Why the text that's written splits into just the rows that it was made from.

part of writer

spec fn joined(rows: [[[u8]]], delimiters: Delimiters) -> [u8] {
  rows.flat_map(row => row.join([delimiters.element]) + [delimiters.terminator, '\n'])
}

spec fn can_be_joined(row: [[u8]], delimiters: Delimiters) -> Bool {
  row.size > 0 and every element in row {
    not element.has(delimiters.element)
      and not element.has(delimiters.terminator)
      and not element.has('\n')
  }
}

spec fn are_distinct(delimiters: Delimiters) -> Bool {
  delimiters.element != delimiters.terminator
    and delimiters.element != '\n'
    and delimiters.terminator != '\n'
}

proof fn rows_split_back(rows: [[[u8]]], delimiters: Delimiters) {
  require are_distinct(delimiters), every row in rows { can_be_joined(row, delimiters) }
  claim split_by(joined(rows, delimiters), delimiters) == rows

  segments_split_back(rows, delimiters)
}

proof fn segments_split_back(rows: [[[u8]]], delimiters: Delimiters) {
  require are_distinct(delimiters), every row in rows { can_be_joined(row, delimiters) }
  decreases rows.size
  claim joined(rows, delimiters).filter(byte => byte != '\n').parts(delimiters.terminator)
    == rows.map(row => row.join([delimiters.element])) + [[]]

  if rows.size > 0 {
    segment = rows[0].join([delimiters.element])
    rest = joined(rows[1..], delimiters)
    segments_split_back(rows[1..], delimiters)
    row_splits_back(rows[0], delimiters)
    prove joined(rows, delimiters) == segment + [delimiters.terminator, '\n'] + rest
    prove segment.filter(byte => byte != '\n') == segment
    prove joined(rows, delimiters).filter(byte => byte != '\n')
      == segment + [delimiters.terminator] + rest.filter(byte => byte != '\n')
    parts_join(segment, delimiters.terminator, rest.filter(byte => byte != '\n'))
  }
}

proof fn row_splits_back(row: [[u8]], delimiters: Delimiters) {
  require are_distinct(delimiters), can_be_joined(row, delimiters)
  decreases row.size

  spec segment = row.join([delimiters.element])
  claim segment.parts(delimiters.element) == row
  claim not segment.has(delimiters.terminator) and not segment.has('\n')

  front = row[..row.size - 1]
  parts_join(front.join([delimiters.element]), delimiters.element, row[row.size - 1])
  if front.size > 0 { row_splits_back(front, delimiters) }
}

// What the writer makes up itself: tags, codes, numbers and dates.
spec fn is_plain(text: [u8]) -> Bool {
  every byte in text { is_plain_byte(byte) }
}

spec fn is_plain_byte(byte: u8) -> Bool { byte is 'A'..='Z' | '0'..='9' | '.' | '-' | ' ' }

spec fn are_usable(delimiters: Delimiters) -> Bool {
  Delimiters { element, component, terminator } = delimiters
  element is '*' | '|' | 0x1D and component is '>' | ':' | 0x1F and terminator is '~' | '!' | 0x1C
}

spec fn is_clean(text: [u8], delimiters: Delimiters) -> Bool {
  opaque
  not text.has(delimiters.element)
    and not text.has(delimiters.component)
    and not text.has(delimiters.terminator)
    and not text.has('\n')
}

spec fn are_clean(rows: [[[u8]]], delimiters: Delimiters) -> Bool {
  every row in rows {
    row.size > 0 and every element in row { is_clean(element, delimiters) }
  }
}

spec fn suit(delimiters: Delimiters, order: Order) -> Bool {
  are_usable(delimiters)
    and is_clean(order.number, delimiters)
    and is_clean(order.buyer, delimiters)
    and is_clean(order.supplier, delimiters)
    and every line in order.lines { is_clean(line.part, delimiters) }
}

spec fn are_made_from(rows: [[[u8]]], order: Order) -> Bool {
  every row in rows {
    row.size > 0 and every element in row {
      is_plain(element)
        or element == order.number
        or any line in order.lines { element == line.part }
    }
  }
}

spec fn begins_set(rows: [[[u8]]], order: Order) -> Bool {
  [_, beg, cur, ..] = rows else return false
  beg.size == 6
    and beg[0] == "BEG"
    and beg[3] == order.number
    and cur.size == 3
    and cur[0] == "CUR"
    and cur[2] == order.currency
}

const header_widths = [3, 2, 10, 2, 10, 2, 15, 2, 15, 6, 4, 1, 5, 9, 1, 1, 1]

spec fn is_header(row: [[u8]], order: Order, delimiters: Delimiters) -> Bool {
  row.size == 17
    and (every at in 0..17 { row[at].size == header_widths[at] })
    and (every at in 0..16 { is_clean(row[at], delimiters) })
    and row[0] == "ISA"
    and row[6] == order.buyer.bytes.pad_end(15, ' ')
    and row[8] == order.supplier.bytes.pad_end(15, ' ')
    and row[16] == [delimiters.component]
}

proof fn interchange_splits_back(rows: [[[u8]]], order: Order, delimiters: Delimiters) {
  require are_usable(delimiters), rows.size > 0
  require is_header(rows[0], order, delimiters), are_clean(rows[1..], delimiters)
  claim declared_in(joined(rows, delimiters)) == delimiters
  claim split_by(joined(rows, delimiters), delimiters) == rows

  rows_split_back(rows, delimiters)
  header_declares(rows[0], order, delimiters)
  prove joined(rows, delimiters)
    == rows[0].join([delimiters.element])
      + [delimiters.terminator, '\n']
      + joined(rows[1..], delimiters)
}

proof fn header_declares(row: [[u8]], order: Order, delimiters: Delimiters) {
  require is_header(row, order, delimiters)

  spec segment = row.join([delimiters.element])
  claim segment.size == 105
    and segment[..3] == "ISA"
    and segment[3] == delimiters.element
    and segment[104] == delimiters.component

  join_keeps_ends(row, delimiters.element)
  prove row.map(element => element.size) == header_widths
  prove row.sum(element => element.size) == header_widths.sum()
}

proof fn join_keeps_ends(row: [[u8]], separator: u8) {
  require row.size >= 2
  decreases row.size
  claim row.join([separator]).size == row.sum(element => element.size) + row.size - 1
  claim (row[0] + [separator]).is_prefix_of(row.join([separator]))

  if row.size > 2 { join_keeps_ends(row[..row.size - 1], separator) }
}

proof fn plain_is_clean(text: [u8], delimiters: Delimiters) {
  about is_clean(text, delimiters)
  claim if are_usable(delimiters) and is_plain(text) { is_clean(text, delimiters) }
}
