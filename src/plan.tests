import ./fixtures { Pick, FewExposures, Weights, random_market }
import ./market { Member }
import ./model

test "a move is accepted exactly when it keeps the rules and improves the goal" (
  seed: u32,
  weights: Weights,
  exposures: FewExposures,
  picks: [(Pick?, Pick?)],
) {
  market = random_market(seed, 10, 8, weights)
  var is_bought = market.slots.map(slot => slot.is_booked)
  limits = Limits { budget: model.cost(market, is_bought, none) + 30, caps: Map() }
  var plan = Plan(market, limits, exposures)
  for (dropped, added) in picks {
    var wanted = copy is_bought, makes_sense = true
    if dropped is some(i) { (wanted[i], makes_sense) = (false, is_bought[i]) }
    if added is some(i) {
      (wanted[i], makes_sense) = (true, makes_sense and not is_bought[i])
    }

    is_good = makes_sense
      and model.keeps_rules(market, wanted, limits)
      and model.goal(market, wanted, exposures) > model.goal(market, is_bought, exposures)

    expect plan.try_move(Move { dropped, added }) == is_good
    if is_good { is_bought = wanted }
    score = plan.score()
    expect (score.reach, score.useful, -score.cost.units)
      == model.goal(market, is_bought, exposures)
  }
}

test "a slot's contribution is the reach with it, less the reach without it" (
  seed: u32,
  weights: Weights,
  times: FewExposures,
) {
  var market = random_market(seed, 20, 6, weights)
  for edit slot in market.slots { slot.is_booked = true }
  limits = Limits { budget: 1000, caps: Map() }
  plan = Plan(market, limits, 1)
  with_all = model.reach(market, [true; 6], times)
  expect plan.reach(List.filled_by(20, member => Member(member)), times) == with_all
  for slot in 0..6 {
    others = List.filled_by(6, i => i != slot)
    expect plan.reach_lost_without(slot, times) == with_all - model.reach(market, others, times)
  }
}

test "a plan for some members can be measured in the whole panel" (
  seed: u32,
  weights: Weights,
  exposures: FewExposures,
  picks: [Pick],
) {
  market = random_market(seed, 10, 8, weights)
  (counted, limits) = (market.only([1, 4, 5, 9]), Limits { budget: 1000, caps: Map() })
  var plan = Plan(counted, limits, exposures)
  for added in picks { _ = plan.try_move(Move { added }) }

  score = plan.measured_in(market).score()
  expect (score.reach, score.useful, -score.cost.units)
    == model.goal(market, plan.purchase.is_bought, exposures)
}
