import ./fixtures { Pick, SmallTarget, Weights, random_market }
import ./model

test "after any changes, a gain is the difference that the slot would make" (
  seed: u32,
  weights: Weights,
  target: SmallTarget,
  toggles: [Pick],
) {
  market = random_market(seed, 40, 8, weights)
  rows = BitRows(market)
  var tally = Tally(market.weights, target), is_bought = [false; 8]
  var gains = Gains(rows.people_in(market.everyone()), target), fringe = Fringe(40, target)
  for slot in toggles {
    viewers = market.slots[slot].viewers
    if is_bought[slot] {
      gains.drop(fringe.margin(rows, viewers))
      tally.count(viewers.members(), -1)
      fringe.update(tally, viewers)
    } else {
      tally.count(viewers.members(), 1)
      fringe.update(tally, viewers)
      gains.add(fringe.margin(rows, viewers))
    }

    is_bought[slot] = not is_bought[slot]
  }

  everyone = market.everyone()
  expect gains.reach == rows.people_in(everyone.filter(m => tally.exposures[m] == target - 1))
  expect gains.useful == rows.people_in(everyone.filter(m => tally.exposures[m] < target))
  (reach, useful, _) = model.goal(market, is_bought, target)
  for slot in 0..8 {
    if is_bought[slot] { continue }
    larger = model.goal(market, List.filled_by(8, i => is_bought[i] or i == slot), target)
    expect (gains.reach[slot], gains.useful[slot]) == (larger.0 - reach, larger.1 - useful)
  }
}
