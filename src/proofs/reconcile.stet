// Why a line that a reply has no PO1 for can't get that reply refused.

part of reconcile

proof fn silence_can_be_counted(reading: Reading) {
  claim if reading.packs.size_of(reading.line.part, reading.line.unit) is not none
      and reading.po1s.is_empty() {
    can_be_counted(reading)
  }
}
