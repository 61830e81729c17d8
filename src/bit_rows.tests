import random
import ./audience { Audience }
import ./fixtures { Weights, random_market, random_members }

fn plain_people_in(market: Market, members: [Member]) -> List<Int> {
  market.slots.map(slot => {
    var people = 0
    for member in members {
      if slot.viewers.members().has(member) { people += market.weights[member] }
    }

    people
  })
}

fn expect_plain_answer(market: Market, members: [Member]) {
  expect BitRows(market).people_in(Mask(market.weights, members))
    == plain_people_in(market, members)
}

test "the vector code agrees with a count of each member" (
  seed: u32,
  member_count: u8,
  slot_count: u8,
  weights: Weights,
  share: u8,
) {
  var rng = random.stream(seed, 1)
  market = random_market(seed, member_count, slot_count, weights)
  expect_plain_answer(market, random_members(edit rng, member_count, F64(share) / 255.0))
}

test "it agrees at the edges of words, vectors and tiles" {
  member_count = each(0, 1, 31, 32, 33, 65)
  market = random_market(1, member_count, each(0, 1, 16, 17, 64, 65, 129), each(Weights.all))
  expect_plain_answer(market, List.filled_by(member_count, member => Member(member)))
}

test "a total of 2^32 people doesn't wrap" {
  var market = random_market(1, 3, 1, :equal)
  market.weights = [1 << 31, (1 << 31) - 1, 1]
  market.slots[0].viewers = Audience([0, 1, 2])
  expect BitRows(market).people_in(Mask(market.weights, [0, 1])) == [(1 << 32) - 1]
  expect BitRows(market).people_in(Mask(market.weights, [0, 1, 2])) == [1 << 32]
}
