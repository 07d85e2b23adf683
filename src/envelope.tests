import ./segments

const two_groups = """
  ISA*00**00**ZZ*ACME*ZZ*PARTSCO*270108*1015*U*00401*000000007*0*P*>~
  GS*PR*ACME*PARTSCO*20270108*1015*71*X*004010~
  ST*855*0001~BAK*00*AT*PO-1~SE*3*0001~
  ST*855*0002~BAK*00*AT*PO-2~MSG*Thanks~SE*4*0002~
  GE*2*71~
  GS*FA*ACME*PARTSCO*20270108*1015*72*X*004010~
  ST*997*0003~SE*2*0003~
  GE*1*72~
  IEA*2*000000007~
  """

fn open_text(reply: Str) -> List<TransactionSet> { open(segments.split(reply)) }

test "the sets of every group are found" {
  expect open_text(two_groups).map(set => (set.start, set.end)) == [(2, 5), (5, 9), (11, 13)]
}

test "any one wrong count refuses the whole reply" {
  (tag, count, position) =
    each(("SE", 3, 5), ("SE", 4, 9), ("GE", 2, 10), ("SE", 2, 13), ("GE", 1, 14), ("IEA", 2, 15))
  wrong = each("{count - 1}", "{count + 1}", "-{count}", "", "x", "99999999999999999999")
  reply = two_groups.replace("{tag}*{count}*", "{tag}*{wrong}*")
  expect open_text(reply) fails Refusal { reason: :wrong_count, .. }
  _ = open_text(reply) catch refusal { expect refusal.segment == position }
}

test "a lost segment or set is noticed" {
  reply = two_groups.replace(each("MSG*Thanks~", "ST*997*0003~SE*2*0003~"), "")
  expect open_text(reply) fails Refusal { reason: :wrong_count, .. }
}

test "a trailer needs its header's control number" {
  (right, wrong) =
    each(("SE*3*0001", "SE*3*0002"), ("GE*1*72", "GE*1*71"), ("IEA*2*000000007", "IEA*2"))
  expect open_text(two_groups.replace(right, wrong)) fails Refusal { reason: :malformed, .. }
}

test "counts and control numbers may be padded with zeros, or not" {
  expect open_text(two_groups.replace("IEA*2*000000007", "IEA*00002*7")).size == 3
}

test "a reply that's cut short anywhere is refused" {
  expect open_text(two_groups[..each(0..two_groups.size)]) fails Refusal { reason: :malformed, .. }
}

test "envelopes have to nest" {
  reply = each(
    two_groups.replace("SE*3*0001~", ""),
    two_groups.replace("GE*2*71~", ""),
    two_groups.replace("GE*2*71~", "MSG*Stray~GE*2*71~"),
    two_groups + two_groups,
  )
  expect open_text(reply) fails Refusal { reason: :malformed, .. }
}
