import ./fixtures { Weights, random_market }
import ./model

fn expect_plain_table(market: Market) {
  overlap = Overlap(market)
  for a in 0..market.slots.size {
    for b in 0..market.slots.size { expect overlap.between(a, b) == model.overlap(market, a, b) }
  }
}

test "every cell is a count of each member" (
  seed: u32,
  member_count: u8,
  slot_count: u8,
  weights: Weights,
) {
  expect_plain_table(random_market(seed, member_count, slot_count % 20, weights))
}

test "so is every cell of a table that takes several tiles" {
  expect_plain_table(random_market(2, 40, each(64, 65, 140), each(Weights.scattered, :huge)))
}
