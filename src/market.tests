import random
import ./fixtures { random_market, random_members }

fn expect_rest_unchanged(seed: Int, member_count: Size, share: F64) {
  var rng = random.new(~seed)
  market = random_market(seed, member_count, 4, :scattered)
  members = random_members(edit rng, member_count, share)
  (smaller, kept) = (market.only(members), Set.of(members))
  expect smaller.weights == members.map(member => market.weights[member])
  expect smaller.slots.size == market.slots.size
  for index, slot in market.slots {
    expect Slot { ..smaller.slots[index], viewers: slot.viewers } == slot
    expect smaller.slots[index].viewers.members().map(number => members[number])
      == slot.viewers.members().filter(member => kept.has(member))
  }
}

test "deleting members leaves the rest with their weights and their slots" (seed: u32) {
  expect_rest_unchanged(seed, 30, each(0.0, 0.4, 1.0))
}

test "members who move to other blocks when some are deleted keep their weights and slots" {
  expect_rest_unchanged(1, 30_000, each(0.001, 0.6))
}
