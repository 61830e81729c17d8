import ./input

test "a sample can be read back" (extra_members: u8, slot_count: u8, seed: Int) {
  member_count = Int(extra_members) + 1
  sample = make(member_count, slot_count, seed)
  market = input.read_market(sample.panel, sample.slots, sample.seen).market
  expect market.weights.size == member_count and market.slots.size == slot_count
}

test "the seed decides the sample" {
  expect make(50, 30, 1) == make(50, 30, 1)
  expect make(50, 30, 1) != make(50, 30, 2)
}
