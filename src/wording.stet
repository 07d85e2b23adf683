// Tells whether two replies say the same thing, whatever delimiters they were written with.
//
// A component separator in an element may be a delimiter, which changes with the reply's others, or
// just text, which doesn't. One reply may have it as both, so each is compared by itself.

import ./segments { Record, delimiters_of }

// BAK02 and the elements between BAK and SE.
pub type Wording {
  // All of that, but with a mark for each byte that any of the replies uses as its separator.
  outline: List<u8>,
  spelling: Spelling,
}

// The reply's own component separator, and the bytes that were taken out of its outline.
type Spelling { declared: u8, written: List<u8> }

// These stand for the delimiters in an outline. No text has them, since they aren't UTF-8.
const component_mark: u8 = 0xFD
const element_mark: u8 = 0xFE
const segment_mark: u8 = 0xFF

// A reply whose header can't be read declares none.
pub fn separators_in(replies: [List<u8>]) -> List<u8> {
  var separators = List<u8>()
  for reply in replies {
    delimiters = delimiters_of(reply) catch _ { continue }
    separators.push_unique(delimiters.component)
  }

  separators
}

// `records` runs from the reply's BAK to the segment before SE.
pub fn Wording.new(records: [Record], declared: u8, separators: [u8]) -> Wording {
  var outline = copy records[0].element(2).bytes, written = List<u8>()
  for record in records[1..] {
    outline.push(segment_mark)
    last = record.elements.find_last_where(element => not element.is_empty()) else 0
    for number in 0..=last {
      outline.push(element_mark)

      // A separator that isn't ASCII can only be found in the bytes, before they're read as text.
      var rest = record.element_bytes(number)
      while rest.find_where(byte => separators.has(byte)) is some(at) {
        outline.extend(rest[..at].utf8_lossy())
        outline.push(component_mark)
        written.push(rest[at])
        rest = rest[at + 1..]
      }

      outline.extend(rest.utf8_lossy())
    }
  }

  Wording { outline, spelling: Spelling { declared, written } }
}

pub type Wordings { spellings: Map<List<u8>, Set<Spelling>> = Map() }

pub fn Wordings.new() -> Wordings { Wordings {} }

pub fn Wordings.add(edit self, wording: Wording) {
  @spellings.get_or_insert(wording.outline, Set()).add(wording.spelling)
}

pub fn Wordings.has(self, wording: Wording) -> Bool {
  @spellings.get(wording.outline) is some(spellings)
    and spellings.any(spelling => spelling.matches(wording.spelling))
}

// Both are of one outline.
fn Spelling.matches(self, other: Spelling) -> Bool {
  for at, byte in @written {
    are_both_delimiters = byte == @declared and other.written[at] == other.declared
    if byte != other.written[at] and not are_both_delimiters { return false }
  }

  true
}
