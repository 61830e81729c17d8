import ./fixtures { Weights, random_market }
import ./model

fn expect_plain_table(market: Market) {
  var overlap = Overlap(market), rows = List<(Int, List<Int>)>()
  for _ in 0..overlap.batch_count() {
    var outputs = List.filled(batch_strips, List<(Int, List<Int>)>())
    overlap.add_batch(edit outputs, (edit output, slot, people) => output.push((slot, people)))
    rows.append(outputs.flatten())
  }

  count = market.slots.size
  expect rows
    == List.filled_by(count, a => (a, List.filled_by(count, b => model.overlap(market, a, b))))
}

test "every cell is a count of each member" (
  seed: u32,
  member_count: u8,
  slot_count: u8,
  weights: Weights,
) {
  expect_plain_table(random_market(seed, member_count, slot_count % 20, weights))
}

test "every cell is a count of each member in a table that takes several batches" {
  slot_count = each(batch_rows, batch_rows + 1, 2 * batch_rows + 12)
  expect_plain_table(random_market(2, 40, slot_count, each(Weights.scattered, :huge)))
}

test "a mirrored cell is whole on either side of 2^32 people" {
  var market = random_market(1, 2, batch_rows + 1, :equal)
  market.weights = [1 << 31, u32((1 << 31) + each(-1, 0, 1))]
  for slot in [0, batch_rows] { market.slots[slot].viewers = Audience([0, 1]) }
  expect_plain_table(market)
}
