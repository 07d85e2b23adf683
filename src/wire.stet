// How a supplier reads the text of an order. Only claims use this, and it calls nothing in the
// writer.

import ./segments { Delimiters }

// ISA has a fixed width, so the delimiters that it declares are always in the same places.
pub spec fn declared_in(text: [u8]) -> Delimiters? {
  if text.size < 106 or text[..3] != "ISA" { return none }
  Delimiters { element: text[3], component: text[104], terminator: text[105] }
}

// Returns each segment's tag and elements. Line breaks are skipped.
pub spec fn split_by(text: [u8], delimiters: Delimiters) -> [[[u8]]] {
  opaque
  segments = text.filter(byte => byte != '\n').parts(delimiters.terminator)
  ended = if segments[segments.size - 1].size == 0 {
    segments[..segments.size - 1]
  } else {
    segments
  }

  ended.map(segment => segment.parts(delimiters.element))
}
