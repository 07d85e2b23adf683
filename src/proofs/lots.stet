// Why a line's pieces still add up once a share or a repeated answer is taken out.

part of lots

proof fn share_is_taken_out(share: Share, lots: [Lot], due: time.Date) {
  spec kept = lots.filter(lot => share != :answered(lot.offer.outcome(due)))
  claim total_of(kept)
    == total_of(lots)
      - (if share is :answered(outcome) { pieces_with(outcome, lots, due) } else { 0 })
}

proof fn repeat_takes_the_place(last: LastRevision, older: [Lot], own: [Lot], due: time.Date) {
  spec given = older.filter(lot => last.gave(lot))
  spec kept = older.filter(lot => not last.gave(lot))

  require given.map(gist) == own.map(gist)

  claim total_of(kept) + total_of(own) == total_of(older)
  claim rejected_in(kept) + total_of(own) >= rejected_in(older)
  claim every outcome: Outcome {
    pieces_with(outcome, kept, due) + pieces_with(outcome, own, due)
      == pieces_with(outcome, older, due)
  }

  same_portions_count_alike(given, own, due)
  prove every outcome: Outcome {
    pieces_with(outcome, kept, due) + pieces_with(outcome, given, due)
      == pieces_with(outcome, older, due)
  } by {
    lots_are_given_or_kept(outcome, last, older, due)
  }
}

proof fn lots_are_given_or_kept(outcome: Outcome, last: LastRevision, lots: [Lot], due: time.Date) {
  claim pieces_with(outcome, lots.filter(lot => not last.gave(lot)), due)
      + pieces_with(outcome, lots.filter(lot => last.gave(lot)), due)
    == pieces_with(outcome, lots, due)
}

proof fn same_portions_count_alike(one: [Lot], other: [Lot], due: time.Date) {
  require one.size == other.size and every at, lot in one { gist(lot) == gist(other[at]) }
  claim rejected_in(one) <= total_of(one) == total_of(other)
  claim every outcome: Outcome {
    pieces_with(outcome, one, due) == pieces_with(outcome, other, due)
  }

  if one.size > 0 {
    same_portions_count_alike(one[..one.size - 1], other[..other.size - 1], due)
  }
}
