// Why a reply can't be read. A refusal covers the whole reply, so no lines come with one.

pub type Reason =
  // It isn't made of delimited segments inside matching envelopes.
  | malformed
  // An envelope's count, or the count of lines, differs from what's there.
  | wrong_count
  // An element is missing or unreadable, or contradicts another.
  | invalid_value
  // It has a segment or a code that's outside the dialect, and might change what a line means.
  | unsupported
  // It's about another order, other parties, another currency or a line that wasn't ordered.
  | wrong_order
  // It uses a unit whose size is unknown. It may be read again with more pack sizes.
  | unknown_pack

pub data Refusal {
  reason: Reason,
  // The position of the segment at fault, where ISA is 1, if any one segment is.
  segment: Int?,
  message: Text,
}

Refusal is Shown {
  fn text(self) -> Text {
    if @segment is some(position) { "segment {position}: {@message}" } else { @message }
  }
}

// One of several replies is refused, and so the call that it was given to is.
pub data RefusedReply {
  // Where it comes in the caller's list. The first is 1.
  place: Int,
  refusal: Refusal,
}

RefusedReply is Shown {
  fn text(self) -> Text { "reply {@place}: {@refusal.text()}" }
}
