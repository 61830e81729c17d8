import random
import ./audience { Audience }
import ./fixtures { Weights, random_market, random_members }

fn plain_people_in(market: Market, members: [Member]) -> List<Int> {
  market.slots.map(slot => {
    viewers = Set.of(slot.viewers.members())
    var people = 0
    for member in members {
      if viewers.has(member) { people += market.weights[member] }
    }

    people
  })
}

fn expect_plain_answer(market: Market, members: [Member]) {
  rows = BitRows(market)
  plain = plain_people_in(market, members)
  expect rows.people_in(members) == plain
  expect rows.audiences() == plain_people_in(market, market.everyone())

  // Adding to the later rows leaves the earlier ones alone.
  for first in [min(1, plain.size), plain.size / 2, max(plain.size - 1, 0), plain.size] {
    var people = List.filled(plain.size, 5)
    rows.add_people(members, first, edit people)
    expect people == List.filled_by(plain.size, row => if row < first { 5 } else { 5 + plain[row] })
  }
}

test "the vector code agrees with a count of each member" (
  seed: u32,
  member_count: u8,
  slot_count: u8,
  weights: Weights,
  share: u8,
) {
  var rng = random.stream(seed, 1)
  market = random_market(seed, member_count, slot_count, weights)
  expect_plain_answer(market, random_members(edit rng, member_count, F64(share) / 255.0))
}

test "the vector code agrees with a plain count at the edges of words and strings" {
  member_count = each(0, 1, 31, 32, 33, 65)
  market = random_market(1, member_count, each(0, 1, 16, 17, 64, 65, 129), each(Weights.all))
  expect_plain_answer(market, List.filled_by(member_count, member => Member(member)))
}

test "the vector code agrees with a plain count across tiles and blocks" {
  (member_count, slot_count) =
    each((5, tile_rows), (5, tile_rows + 17), (2 * block_members + 1, 18))
  market = random_market(1, member_count, slot_count, each(Weights.scattered, :huge))
  expect_plain_answer(market, market.everyone())
}

test "rows can be made for just some of the slots" {
  market = random_market(1, 50, 40, :scattered)
  plain = plain_people_in(market, market.everyone())
  expect BitRows.of(market, [39, 3, 20]).people_in(market.everyone())
    == [plain[39], plain[3], plain[20]]
}

test "a total of 2^32 people doesn't wrap" {
  var market = random_market(1, 3, 1, :equal)
  market.weights = [1 << 31, (1 << 31) - 1, 1]
  market.slots[0].viewers = Audience([0, 1, 2])
  expect BitRows(market).people_in([0, 1]) == [(1 << 32) - 1]
  expect BitRows(market).people_in([0, 1, 2]) == [1 << 32]
}
