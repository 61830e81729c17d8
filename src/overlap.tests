import ./fixtures { Weights, random_market }

fn plain_overlap(market: Market, a: Size, b: Size) -> Int {
  var people = 0
  others = market.slots[b].viewers.members()
  for member in market.slots[a].viewers.members() {
    if others.has(member) { people += market.weights[member] }
  }

  people
}

fn expect_plain_table(market: Market) {
  overlap = Overlap(market)
  for a in 0..market.slots.size {
    for b in 0..market.slots.size { expect overlap.between(a, b) == plain_overlap(market, a, b) }
  }
}

test "every cell is a count of each member" (
  seed: u32,
  member_count: u8,
  slot_count: u8,
  weights: Weights,
) {
  expect_plain_table(random_market(seed, member_count, slot_count % 20, weights))
}

test "so is every cell of a table that takes several tiles" {
  expect_plain_table(random_market(2, 40, each(64, 65, 140), each(Weights.scattered, :huge)))
}

test "the largest pairs are the first of all the pairs in order" (seed: u32, count: u8) {
  market = random_market(seed, 12, 14, :equal)
  var pairs = List<Pair>()
  for first in 0..14 {
    for second in first + 1..14 {
      people = plain_overlap(market, first, second)
      if people > 0 { pairs.push(Pair { first, second, people }) }
    }
  }

  pairs.sort_by(pair => -pair.people)
  expect Overlap(market).largest(count) == pairs.first_items(count)
}
