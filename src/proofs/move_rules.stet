// Why a history whose marks are each right also obeys the rules about all of them.

part of move_rules

pub proof fn right_marks_show_known_prices(history: [Revision], ordered: UnitPrice) {
  require are_marked_rightly(history, ordered)
  claim show_known_prices(history, ordered)
}

pub proof fn right_marks_begin_rightly(history: [Revision], ordered: UnitPrice) {
  require are_marked_rightly(history, ordered)
  claim has_right_first_mark(history, ordered)
}
