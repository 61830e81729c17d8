import ./audience { Audience }
import ./fixtures { Weights, random_market }
import ./market { Member }
import ./model

fn plain_pairs(market: Market) -> List<Pair> {
  var pairs = List<Pair>()
  for first in 0..market.slots.size {
    for second in first + 1..market.slots.size {
      people = model.overlap(market, first, second)
      if people > 0 { pairs.push(Pair { first, second, people }) }
    }
  }

  pairs.sorted_by(pair => -pair.people)
}

fn expect_plain_pairs(market: Market, counts: [Int]) {
  pairs = plain_pairs(market)
  for count in counts {
    expect largest(market, market.audiences(), count) == pairs.first_items(count)
  }
}

test "the largest pairs are the first of all the pairs in order" (seed: u32, count: u8) {
  expect_plain_pairs(random_market(seed, 12, 14, :equal), [count])
}

test "the largest pairs are found when some slots are passed over, or only partly counted" {
  // Slots that everyone saw would leave nothing for the second round to find.
  var market = random_market(3, each(9, 260), 150, each(Weights.equal, :scattered, :huge))
  market.slots.retain(slot => slot.viewers.members().size < market.weights.size)
  expect_plain_pairs(market, [1, 20, 70, 1000, 1 << 56])
}

test "the largest pair may be of the smallest slots, which may tie with the floor" {
  var market = random_market(1, 3 * 600, 600, :equal)
  for index, edit slot in market.slots {
    first = Member(3 * index)
    slot.viewers = Audience([first, first + 1, first + 2])
  }

  market.slots[0].viewers = Audience([0])
  market.slots[1].viewers = Audience([0])
  expect largest(market, market.audiences(), 1) == [Pair { first: 0, second: 1, people: 7 }]
  market.slots[598].viewers = Audience([1, 2, 3 * 599])
  expect largest(market, market.audiences(), 1) == [Pair { first: 0, second: 1, people: 7 }]
}
