// Why the code's test for a rounded price agrees with the rule's.

part of price

// Measuring the gap gives the same answer as the rule's long division.
proof fn near_is_shortened(ordered: UnitPrice, quoted: UnitPrice) {
  spec rise = quoted.amount.units * ordered.pieces - ordered.amount.units * quoted.pieces
  claim every step in rounding_steps {
    is_shortened(step, ordered, quoted)
      == (quoted.amount.units % step == 0
        and -2 * step * ordered.pieces < 2 * rise <= step * ordered.pieces)
  }
}
