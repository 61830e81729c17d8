import random
import ./fixtures { Pick, Weights, limits_with_room, random_market, slot_of }
import ./market { Market, Weight }
import ./model

type SeveralExposures = Int where 2 <= it <= 5

test "after any additions, a slot's credit is what its viewers within reach would earn" (
  seed: u32,
  weights: Weights,
  exposures: SeveralExposures,
  picks: [Pick],
) {
  market = random_market(seed, 30, 8, weights)
  limits = limits_with_room(market, 99_999, 99_999)
  (catalog, booked) = (Catalog(market), Plan(market, limits, exposures))
  prospects = Prospects(catalog, booked).members
  var drafter = Drafter(catalog, booked, prospects, 0.5)
  for slot in Set.of(picks) { drafter.add(catalog, slot) }

  is_bought = drafter.plan.purchase.is_bought
  for index, slot in market.slots {
    if is_bought[index] { continue }
    expect drafter.credits[index] == slot.viewers.members().sum(member => {
      short = exposures - model.times_seen(market, is_bought, member)
      if short > 0 and prospects.has(member) {
        F64(market.weights[member]) / F64(1 << (short - 1))
      } else {
        0.0
      }
    })
  }
}

// Adds a member, and slots that nobody else saw.
fn add_loner(edit market: Market, weight: Weight, slot_count: Size, channel: Str) {
  market.slots.grow_by(slot_count, slot_of(1, [Member(market.weights.size)], channel: channel))
  market.weights.push(weight)
}

test "heavy members who see too few slots, or only capped ones, don't lead a draft astray" {
  exposures = each(3, 4, 9)
  var market = Market { weights: [], groups: [], slots: [] }, rng = random.new(exposures)
  for _ in 0..20 {
    add_loner(edit market, 1_000_000, exposures - 1, "web")
    add_loner(edit market, 1_000_000, exposures, "tv")
  }

  for _ in 0..3 { add_loner(edit market, 1, exposures, "web") }
  rng.shuffle(edit market.slots)
  limits = limits_with_room(market, 3 * exposures * 100, exposures * 100 - 1)
  slots = best(Catalog(market), Plan(market, limits, exposures))[0]
  expect model.reach(market, List.filled_by(market.slots.size, slot => slots.has(slot)), exposures)
    == 3
}
