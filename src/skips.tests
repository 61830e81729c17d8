import random
import ./fixtures { FewExposures, Weights, limits_with_room, market_of, random_market, slot_of }
import ./model
import ./plan { Plan }
import ./search

const slot_names: List<Text> = ["tv", "tv1", "TV2", "my tv", "t*", "t*v", "télé"]

fn deleted_by(names: [Text]) -> List<Text> {
  loaded = market_of(slot_names.map(name => slot_of(name: name)))
  (market, skipped) = rule_out(loaded, names)
  deleted = slot_names.filter(name => market.slots.all(slot => slot.name != name))
  expect skipped == Skipped { names, slot_count: deleted.size, kept: [] }
  deleted
}

test "a name matches exactly, unless it ends in a star" {
  expect deleted_by([]).is_empty()
  expect deleted_by(["tv"]) == ["tv"]
  expect deleted_by(["tv*"]) == ["tv", "tv1"]
  expect deleted_by(["té*"]) == ["télé"]
  expect deleted_by(["*"]) == slot_names
}

test "a star anywhere else is an ordinary character" {
  expect deleted_by(["t*v"]) == ["t*v"]
  expect deleted_by(["t**"]) == ["t*", "t*v"]
}

test "a slot that's ruled out twice counts once" {
  expect deleted_by(["tv*", "tv1", "tv1"]) == ["tv", "tv1"]
}

test "a name that matches no slot is refused" {
  name: Text = each("", "t", "tv2", " tv", "tv* ", "*v", "**", "tv;tv1", "te\u{301}*", "web")
  expect deleted_by(["*", name]) fails UnmatchedSkip { name: refused } and refused == name
}

test "a star is refused in a market with no slots" {
  expect rule_out(market_of([]), ["*"]) fails UnmatchedSkip { name: "*" }
}

test "a booked slot is matched, but stays and isn't counted" {
  var loaded = market_of(["tv1", "tv2", "blog"].map(name => slot_of(name: name)))
  for edit slot in loaded.slots[1..] { slot.is_booked = true }
  names: List<Text> = ["tv*", "tv2"]
  (market, skipped) = rule_out(loaded, names)
  expect skipped == Skipped { names, slot_count: 1, kept: ["tv2"] }
  expect market.slots.map(slot => slot.name) == ["tv2", "blog"]
}

// Returns, for each slot of the market as it was before any were deleted, whether the plan has it.
fn bought_in(loaded: Market, plan: Plan) -> List<Bool> {
  loaded.slots.map(slot => plan.purchase.slots.find(slot) is some(i) and plan.purchase.is_bought[i])
}

test "no skipped slot is chosen, and no move among the rest would improve the plan" (
  seed: u32,
  weights: Weights,
  exposures: FewExposures,
  room: u8,
  tv_room: u8,
) {
  loaded = random_market(seed, 12, 12, weights)
  limits = limits_with_room(loaded, Int(room) * 25, Int(tv_room) * 25)
  var rng = random.new(~seed)
  pick = rng.below(loaded.slots.size)
  (market, _) = rule_out(loaded, ["slot 1*", "slot {pick}"])
  ruled_out: List<Int> = [1, 10, 11, pick]

  outcome = search.best_plan(market, Plan(market, limits, exposures))
  (is_bought, is_ranked) = (bought_in(loaded, outcome.plan), bought_in(loaded, outcome.ranked))
  expect model.keeps_rules(loaded, is_bought, limits)
  for i in ruled_out {
    expect is_bought[i] == loaded.slots[i].is_booked and is_ranked[i] == loaded.slots[i].is_booked
  }

  for move in model.improving_moves(loaded, is_bought, limits, exposures) {
    expect move.added is some(slot) and ruled_out.has(slot)
  }
}
