import ./fixtures { Pick, FewExposures, Weights, random_market }
import ./model

test "after any changes, a gain is the difference that the slot would make" (
  seed: u32,
  weights: Weights,
  exposures: FewExposures,
  toggles: [Pick],
) {
  market = random_market(seed, 40, 8, weights)
  rows = BitRows(market)
  var tally = Tally(market.weights, exposures), is_bought = [false; 8]
  var gains = Gains(rows.people_in(market.everyone()), exposures), fringe = Fringe(40, exposures)
  for slot in toggles {
    viewers = market.slots[slot].viewers
    if is_bought[slot] {
      gains.drop(fringe.margin(rows, viewers))
      tally.count(viewers.members(), -1)
      fringe.update(tally, viewers)
    } else {
      tally.count(viewers.members(), 1)
      fringe.update(tally, viewers)
      gains.add(fringe.margin(rows, viewers))
    }

    is_bought[slot] = not is_bought[slot]
  }

  everyone = market.everyone()
  expect gains.reach == rows.people_in(everyone.filter(m => tally.times_seen[m] == exposures - 1))
  expect gains.useful == rows.people_in(everyone.filter(m => tally.times_seen[m] < exposures))
  (reach, useful, _) = model.goal(market, is_bought, exposures)
  for slot in 0..8 {
    if is_bought[slot] { continue }
    larger = model.goal(market, List.filled_by(8, i => is_bought[i] or i == slot), exposures)
    expect (gains.reach[slot], gains.useful[slot]) == (larger.0 - reach, larger.1 - useful)
  }
}
