import random
import ./fixtures {
  FewExposures, Weights, close_market, limits_with_room, market_of, random_market, slot_of,
  sparse_market,
}
import ./market { Money, Slot }
import ./model
import ./plain_search { plain_search }
import ./purchase { Limits }

// The markets here are mostly short lists, whose best plans would hide a fault in the search that
// a long one gets. So this gives a run of the test to each.
fn each_search(market: Market, booked: Plan) -> Outcome {
  if each(false, true) {
    best_plan(market, booked)
  } else {
    best_with_drafts(Search(market, booked))
  }
}

// Replays the steps in the model, and returns what they buy.
fn expect_steps_improve(
  market: Market,
  limits: Limits,
  exposures: Int,
  steps: [Step],
) -> List<Bool> {
  var is_bought = market.slots.map(slot => slot.is_booked)
  for step in steps {
    before = model.goal(market, is_bought, exposures)
    is_bought = model.after(is_bought, step.move)
    goal = model.goal(market, is_bought, exposures)
    expect goal > before and model.keeps_rules(market, is_bought, limits)
    expect goal == (step.score.reach, step.score.useful, -step.score.cost.units)
  }

  is_bought
}

test "every step keeps the rules and improves the goal, and no move is left that would" (
  seed: u32,
  weights: Weights,
  exposures: FewExposures,
  room: u8,
  tv_room: u8,
) {
  market = random_market(seed, 20, 9, weights)
  limits = limits_with_room(market, Int(room) * 25, Int(tv_room) * 25)
  outcome = each_search(market, Plan(market, limits, exposures))
  is_bought = expect_steps_improve(market, limits, exposures, outcome.steps)
  expect is_bought == outcome.plan.purchase.is_bought

  goal = model.goal(market, is_bought, exposures)
  expect goal >= model.goal(market, outcome.ranked.purchase.is_bought, exposures)
  expect model.improving_moves(market, is_bought, limits, exposures) == []
}

test "a plan gains no less than it would by reaching any one member" (seed: u32) {
  var rng = random.new(seed)
  (market, exposures) = (sparse_market(seed), each(2, 3, 4))
  limits = limits_with_room(market, rng.below(10) * 100, rng.below(5) * 100)
  booked = Plan(market, limits, exposures)
  outcome = each_search(market, booked)
  expect expect_steps_improve(market, limits, exposures, outcome.steps)
    == outcome.plan.purchase.is_bought
  gain = outcome.plan.score().reach - booked.score().reach
  for member in model.within_reach(market, limits, exposures) {
    expect gain >= market.weights[member]
  }
}

fn expect_best_possible(market: Market, limits: Limits, exposures: Int) {
  booked = Plan(market, limits, exposures)
  outcome = best_plan(market, booked)
  is_bought = expect_steps_improve(market, limits, exposures, outcome.steps)
  expect is_bought == outcome.plan.purchase.is_bought
  best_goal = model.best_goal(market, limits, exposures)
  expect model.goal(market, is_bought, exposures) == best_goal

  // A plan that the moves found is kept if it's as good.
  usual = best_with_drafts(Search(market, booked))
  expect outcome.ranked.purchase.is_bought == usual.ranked.purchase.is_bought
  if model.goal(market, usual.plan.purchase.is_bought, exposures) == best_goal {
    expect outcome.steps == usual.steps
  }
}

test "on a short list, no plan within the limits is better" (seed: u32, weights: Weights) {
  var rng = random.new(~seed)
  market = random_market(seed, 16, rng.between(0, 9), weights)
  var limits = limits_with_room(market, rng.below(4000), rng.below(2000))
  if rng.chance(0.5) {
    limits.caps["web"] = limits_with_room(market, 1000, 0).budget
  }

  expect_best_possible(market, limits, each(1, 2, 3, 5, Int.max_value()))
}

test "on a short list of slots that are all about as good, no plan is better" (seed: u32) {
  var rng = random.new(seed)
  market = close_market(seed, 9)
  limits = limits_with_room(market, rng.between(10_000, 30_000), rng.between(5000, 20_000))
  expect_best_possible(market, limits, each(1, 2, 3))
}

test "a list is short with 16 slots that aren't booked, and not with 17" {
  var market = market_of(
    [slot_of(0, is_booked: true)]
      + List.filled(14, slot_of(60, [0]))
      + [slot_of(51, [0, 1, 2, 3]), slot_of(50, [4, 5, 6]), slot_of(50, [7, 8, 9])]
  )

  limits = Limits { budget: 100, caps: Map() }
  expect best_plan(market, Plan(market, limits, 1)).plan.score().reach == 4
  _ = market.slots.remove(1)
  expect best_plan(market, Plan(market, limits, 1)).plan.score().reach == 6
}

// The plain search only has the rankings. Its plan stands unless another start leads to a better
// one.
fn expect_plain_moves(market: Market, limits: Limits, exposures: Int) {
  booked = Plan(market, limits, exposures)
  plain = best_without_drafts(Search(market, booked))
  expect (plain.steps.map(step => step.move), plain.ranked.purchase.is_bought)
    == plain_search(market, limits, exposures)

  outcome = best_with_drafts(Search(market, booked))
  expect outcome.ranked.purchase.is_bought == plain.ranked.purchase.is_bought
  if outcome.steps != plain.steps {
    expect exposures >= 2
    expect model.goal(market, outcome.plan.purchase.is_bought, exposures)
      > model.goal(market, plain.plan.purchase.is_bought, exposures)
  }
}

test "the moves are those of the plain search, even where they tie" (
  seed: u32,
  weights: Weights,
  exposures: FewExposures,
  room: u8,
  tv_room: u8,
) {
  market = random_market(seed, 12, 9, weights)
  expect_plain_moves(market, limits_with_room(market, Int(room) * 25, Int(tv_room) * 25), exposures)
}

test "the moves are those of the plain search when swaps are tried several at a time" {
  market = random_market(each(0..4), 30, 36, :scattered)
  expect_plain_moves(market, limits_with_room(market, 7000, 2000), 7)
}

test "every step is good when the slots take several vectors" {
  market = random_market(5, 70, 140, each(Weights.few_in_order, :huge))
  limits = limits_with_room(market, 2000, 500)
  outcome = best_plan(market, Plan(market, limits, 12))
  expect outcome.steps.size > 10
  expect expect_steps_improve(market, limits, 12, outcome.steps) == outcome.plan.purchase.is_bought
}

// Returns the positions of the slots to buy.
fn choice(slots: [Slot], budget: Money, exposures: Int) -> List<Int> {
  market = market_of(slots)
  limits = Limits { budget, caps: Map() }
  outcome = each_search(market, Plan(market, limits, exposures))
  List.filled_by(slots.size, i => i).filter(i => outcome.plan.purchase.is_bought[i])
}

test "the number of exposures decides whether overlap is waste" {
  slots = [slot_of(1, [0, 1, 2, 3]), slot_of(1, [0, 1, 2]), slot_of(1, [4, 5])]
  expect choice(slots, 2, exposures: 1) == [0, 2]
  expect choice(slots, 2, exposures: 2) == [0, 1]
}

test "cheap slots don't crowd out a large one" {
  expect choice(
    [slot_of(0.01, [0]), slot_of(0.01, [1]), slot_of(10, [2, 3, 4, 5, 6, 7, 8, 9])],
    10,
    exposures: 1,
  ) == [2]
}

test "money isn't spent on people who are already reached" {
  expect choice([slot_of(1, [0, 1]), slot_of(3, [0, 1, 2]), slot_of(0, [])], 100, exposures: 1)
    == [1]
}

test "no slots, no money, twin slots and endless exposures each get the right plan" {
  expect choice([], 5, exposures: 1).is_empty()
  expect choice([slot_of(1, [0]), slot_of(0, [1])], 0, exposures: 1) == [1]
  expect choice([slot_of(1, [0]), slot_of(1, [0])], 5, exposures: 1) == [0]
  expect choice([slot_of(1, [0]), slot_of(1, [0])], 5, exposures: Int.max_value()) == [0, 1]
}
