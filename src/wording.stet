// Tells whether two replies say the same thing, whatever delimiters they were written with.
//
// Only the component separator makes that hard, since it stays inside the elements. There it may be
// a delimiter, which changes with the reply's others, or just text, which doesn't. These are alike:
//
//     declares >    REF*A>B~MSG*Note: hi~
//     declares :    REF*A:B~MSG*Note: hi~
//
// So two bytes match if they're equal, or if each is its own reply's separator. No one key can
// stand for that, since the second reply also matches one with > in both places, and the first
// doesn't. But comparing every two replies would be slow, so a wording has two parts:
//
//     outline       REF*A_B~MSG*Note_ hi~    the same for both, and looked up in a Map
//     spelling      >: or ::                 what was in the blanks, compared byte by byte
//
// The first reply's colon has to be a blank too, though only the second declares it, or the
// outlines would differ. That's why a wording depends on the separators of all of an order's
// replies.

import ./segments { Record, delimiters_of }

// BAK02 and the elements between BAK and SE.
pub type Wording { outline: List<u8>, spelling: Spelling }

// The reply's own component separator, and the byte that it had in each of its outline's blanks.
type Spelling { declared: u8, in_blanks: List<u8> }

// These give an outline its shape. No text has them, since they aren't UTF-8.
const blank: u8 = 0xFD
const element_start: u8 = 0xFE
const segment_start: u8 = 0xFF

// Returns the component separators that the replies declare. One with no readable header has none.
pub fn separators_in(replies: [List<u8>]) -> List<u8> {
  var separators = List<u8>()
  for reply in replies {
    delimiters = delimiters_of(reply) catch _ { continue }
    separators.push_unique(delimiters.component)
  }

  separators
}

// `records` runs from the reply's BAK to the segment before SE. `declared` is its own component
// separator, and `separators` are those of all the replies that it may be compared with.
pub fn Wording.new(records: [Record], declared: u8, separators: [u8]) -> Wording {
  outline = copy records[0].element(2).bytes
  var wording = Wording { outline, spelling: Spelling { declared, in_blanks: [] } }
  for record in records[1..] {
    wording.outline.push(segment_start)

    // Empty elements at a segment's end may be left off.
    last = record.elements.find_last_where(element => not element.is_empty()) else 0
    for number in 0..=last {
      wording.add_element(record.element_bytes(number), separators)
    }
  }

  wording
}

// A separator that isn't ASCII can only be found in the bytes, so the rest is read as text
// afterward.
fn Wording.add_element(edit self, element: [u8], separators: [u8]) {
  @outline.push(element_start)
  var rest = element
  while rest.find_where(byte => separators.has(byte)) is some(at) {
    @outline.extend(rest[..at].utf8_lossy())
    @outline.push(blank)
    @spelling.in_blanks.push(rest[at])
    rest = rest[at + 1..]
  }

  @outline.extend(rest.utf8_lossy())
}

// The wordings that have been seen, as the spellings of each outline.
pub type Wordings { spellings: Map<List<u8>, Set<Spelling>> = Map() }

pub fn Wordings.new() -> Wordings { Wordings {} }

pub fn Wordings.add(edit self, wording: Wording) {
  @spellings.get_or_insert(wording.outline, Set()).add(wording.spelling)
}

pub fn Wordings.has(self, wording: Wording) -> Bool {
  @spellings.get(wording.outline) is some(spellings)
    and spellings.any(spelling => spelling.matches(wording.spelling))
}

// Both are of one outline, so they have as many blanks.
fn Spelling.matches(self, other: Spelling) -> Bool {
  for at, byte in @in_blanks {
    are_both_delimiters = byte == @declared and other.in_blanks[at] == other.declared
    if byte != other.in_blanks[at] and not are_both_delimiters { return false }
  }

  true
}
