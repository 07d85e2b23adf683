// Splits a reply into segments and elements, by the delimiters that its header declares.

part elements

import ./refusal { Reason, Refusal }

// One segment of a reply, as the supplier wrote it, without its terminator.
pub data Segment {
  // Where it comes in the reply. ISA is 1.
  position: Int,
  text: Text,
}

// A segment that has been split up. Its first element is its tag, so the others have the numbers
// that X12 gives them.
pub data Record {
  source: Segment,
  elements: List<Text>,
  // The bytes of each element that isn't UTF-8, at its number. The list ends with the last of
  // those, so it's nearly always empty.
  undecoded: List<List<u8>?> = [],
}

pub data Delimiters { element: u8, component: u8, terminator: u8 }

const header_elements = 16
const blank = ascii_set(" \t\r\n")

// X12 leaves off empty elements at the end of a segment, so one that isn't there is empty.
pub fn Record.element(self, number: Int) -> Str { @elements.get(number) else "" }

// An element as it was sent, even if reading it as text replaced some of its bytes.
pub fn Record.element_bytes(self, number: Size) -> [u8] {
  if @undecoded.get(number) is some(some(bytes)) { bytes } else { @element(number).bytes }
}

pub fn Record.tag(self) -> Str { @element(0) }

pub fn Record.refusal(self, reason: Reason, message: Str) -> Refusal {
  Refusal { reason, segment: @source.position, message }
}

// Line breaks and padding between segments are skipped.
pub fn split(reply: [u8]) -> List<Record> {
  delimiters = delimiters_of(reply)

  var records = List<Record>(), rest = reply[reply.skip(0, blank)..]
  while not rest.is_empty() {
    position = records.size + 1
    (bytes, after) = rest.cut(delimiters.terminator)
    next = after else fail Refusal {
      reason: :malformed,
      segment: position,
      message: "the reply ends in the middle of a segment",
    }

    records.push(split_segment(bytes, position, delimiters.element))
    rest = next[next.skip(0, blank)..]
  }

  records
}

// A name or a remark in Latin-1 is no reason to refuse a reply. An order is all ASCII, so a
// replaced byte can't make anything match it.
fn split_segment(bytes: [u8], position: Int, separator: u8) -> Record {
  var elements = List<Text>(), undecoded = List<List<u8>?>()
  elements.reserve(bytes.count(byte => byte == separator) + 1)
  for padded in bytes.split(separator) {
    element = padded.trim()
    if element.utf8() is some(text) {
      elements.push(text)
    } else {
      undecoded.grow_to(elements.size + 1, none)
      undecoded[elements.size] = copy element
      elements.push(element.utf8_lossy())
    }
  }

  Record { source: Segment { position, text: bytes.utf8_lossy() }, elements, undecoded }
}

pub fn delimiters_of(reply: [u8]) -> Delimiters {
  declared_delimiters(reply[reply.skip(0, blank)..])
}

// The element separator follows "ISA". The header's last element is the component separator, and
// the terminator follows that. Counting separators finds them even if the header isn't padded.
fn declared_delimiters(reply: [u8]) -> Delimiters {
  var rest = reply.strip_prefix("ISA") else fail bad_header("the reply doesn't begin with ISA")
  element = rest.first() else fail bad_header("ISA is cut short")
  for _ in 0..header_elements {
    at = rest.find(element) else fail bad_header("ISA is cut short")
    rest = rest[at + 1..]
  }

  [component, terminator, ..] = rest else fail bad_header("ISA is cut short")
  if element == component or element == terminator or component == terminator {
    fail bad_header("ISA declares the same delimiter twice")
  }

  if [element, component, terminator].any(
    byte => byte.is_letter() or byte.is_digit() or byte == ' '
  ) {
    fail bad_header("ISA declares a letter, a digit or a space as a delimiter")
  }

  if reply[..reply.size - rest.size].has(terminator) {
    fail bad_header("ISA doesn't have {header_elements} elements")
  }

  Delimiters { element, component, terminator }
}

fn bad_header(message: Str) -> Refusal { Refusal { reason: :malformed, segment: 1, message } }
