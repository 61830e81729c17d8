import random
import ./audience { Audience }
import ./fixtures { limits_with_room, random_market, sparse_market }
import ./model

test "the members within reach are those that trying every plan finds" (seed: u32) {
  var rng = random.new(seed)
  (market, exposures) = (sparse_market(seed), rng.between(1, 4))
  limits = limits_with_room(market, rng.below(10) * 100, rng.below(5) * 100)
  prospects = Prospects(Catalog(market), Plan(market, limits, exposures))
  members = model.within_reach(market, limits, exposures)
  expect prospects.members.map(member => Int(member)) == members

  var is_bought = market.slots.map(slot => slot.is_booked)
  for slot in prospects.slots_for_heaviest { is_bought[slot] = true }
  expect model.keeps_rules(market, is_bought, limits)
  if members.max_by(member => market.weights[member]) is some(heaviest) {
    expect model.times_seen(market, is_bought, heaviest) == exposures
  }
}

test "the members within reach are found in any block of the panel" {
  var market = random_market(0, 20_000, 3, :equal)
  for edit slot in market.slots { (slot.price, slot.is_booked) = (1, false) }
  market.weights[19_999] = 8
  market.slots[0].viewers = Audience([0, 3615, 8192])
  market.slots[1].viewers = Audience([3615, 8191, 19_999])
  market.slots[2].viewers = Audience([8192, 19_999])
  limits = limits_with_room(market, 200, 200)
  expect Prospects(Catalog(market), Plan(market, limits, 2))
    == Prospects { members: [3615, 8192, 19_999], slots_for_heaviest: [1, 2] }
}
