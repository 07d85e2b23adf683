// Why the text that's written splits into just the rows that it was made from.

part of writer

spec fn joined(rows: [[[u8]]], delimiters: Delimiters) -> [u8] {
  rows.flat_map(row => row.join([delimiters.element]) + [delimiters.terminator, '\n'])
}

spec fn can_be_joined(row: [[u8]], delimiters: Delimiters) -> Bool {
  row.size > 0 and every element in row {
    not element.has(delimiters.element)
      and not element.has(delimiters.terminator)
      and not element.has('\n')
  }
}

spec fn are_distinct(delimiters: Delimiters) -> Bool {
  delimiters.element != delimiters.terminator
    and delimiters.element != '\n'
    and delimiters.terminator != '\n'
}

proof fn rows_split_back(rows: [[[u8]]], delimiters: Delimiters) {
  require are_distinct(delimiters), every row in rows { can_be_joined(row, delimiters) }
  claim split_by(joined(rows, delimiters), delimiters) == rows

  segments_split_back(rows, delimiters)
  prove every row in rows {
    row.join([delimiters.element]).parts(delimiters.element) == row
  } by {
    row_splits_back(row, delimiters)
  }
}

proof fn segments_split_back(rows: [[[u8]]], delimiters: Delimiters) {
  require are_distinct(delimiters), every row in rows { can_be_joined(row, delimiters) }
  decreases rows.size
  claim joined(rows, delimiters).filter(byte => byte != '\n').parts(delimiters.terminator)
    == rows.map(row => row.join([delimiters.element])) + [[]]

  if rows.size > 0 {
    segment = rows[0].join([delimiters.element])
    rest = joined(rows[1..], delimiters)
    segments_split_back(rows[1..], delimiters)
    row_splits_back(rows[0], delimiters)
    prove joined(rows, delimiters) == segment + [delimiters.terminator, '\n'] + rest
    prove segment.filter(byte => byte != '\n') == segment
    prove joined(rows, delimiters).filter(byte => byte != '\n')
      == segment + [delimiters.terminator] + rest.filter(byte => byte != '\n')
    parts_join(segment, delimiters.terminator, rest.filter(byte => byte != '\n'))
  }
}

proof fn row_splits_back(row: [[u8]], delimiters: Delimiters) {
  require are_distinct(delimiters), can_be_joined(row, delimiters)
  decreases row.size

  spec segment = row.join([delimiters.element])
  claim segment.parts(delimiters.element) == row
  claim not segment.has(delimiters.terminator) and not segment.has('\n')

  front = row[..row.size - 1]
  parts_join(front.join([delimiters.element]), delimiters.element, row[row.size - 1])
  if front.size > 0 { row_splits_back(front, delimiters) }
}
