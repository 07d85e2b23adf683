const header = "ISA*00*          *00*          *ZZ*ACME           *ZZ*PARTSCO        *270108*1015*U*00401*000000007*0*P*>~"

fn elements_after_header(reply: [u8]) -> List<List<Text>> {
  split(reply)[1..].map(record => record.elements)
}

test "a segment keeps its position, its text and its empty elements" {
  records = split("{header}PO1*1**BX~CTT*1~")
  expect records.map(record => record.tag()) == ["ISA", "PO1", "CTT"]
  expect records[1].source == Segment { position: 2, text: "PO1*1**BX" }
  expect records[1].elements == ["PO1", "1", "", "BX"]
  expect records[1].element(9) == ""
}

test "the delimiters are the ones that the header declares" {
  declared = header.replace("*", "|").replace("~", "!")
  expect elements_after_header("{declared}PO1|M8*40~A!") == [["PO1", "M8*40~A"]]
}

test "segments may be on lines of their own" {
  ending = each("~\n", "~\r\n", "\n", "\r\n")
  expect elements_after_header("\n{header}A*1~B~".replace("~", ending)) == [["A", "1"], ["B"]]
}

test "a header needn't be padded" {
  expect elements_after_header("{header.replace(" ", "")}A*1~") == [["A", "1"]]
}

test "delimiters and text needn't be UTF-8" {
  reply = concat([header[..header.size - 1], [0x85], "N1*M", [0xFC], "ller", [0x85]])
  expect elements_after_header(reply) == [["N1", "M\u{FFFD}ller"]]
}

test "an element's bytes are kept as they were sent, without their padding" {
  record = split(concat([header, "N1* M", [0xFC], "ller **é*", [0xAC], "*1~"]))[1]
  expect List.filled_by(7, number => copy record.element_bytes(number))
    == [concat(["N1"]), concat(["M", [0xFC], "ller"]), [], concat(["é"]), [0xAC], concat(["1"]), []]
}

test "a header that's cut short anywhere is refused" {
  expect split(header[..each(0..header.size)]) fails Refusal { reason: :malformed, segment: 1, .. }
}

test "a header with unusable delimiters is refused" {
  reply = header.replace("*>~", each("*>>", "**~", "*>*", "*>G", "*7~", "*> ", "~GS*>~"))
  expect split(reply) fails Refusal { reason: :malformed, segment: 1, .. }
}

test "a segment with no terminator is refused" {
  expect split("{header}IEA*1*00000") fails Refusal { reason: :malformed, segment: 2, .. }
}
