import ./fixtures { Weights, random_market }
import ./model

type Pick = Int where 0 <= it < 8
type SmallTarget = Int where 1 <= it <= 4

test "after any changes, a gain is the difference that the slot would make" (
  seed: u32,
  weights: Weights,
  target: SmallTarget,
  toggles: [Pick],
) {
  market = random_market(seed, 40, 8, weights)
  rows = BitRows(market)
  var tally = Tally(market.weights, target), is_bought = [false; 8]
  var gains = Gains(rows, tally)
  for slot in toggles {
    viewers = market.slots[slot].viewers.members()
    if is_bought[slot] {
      gains.update(rows, tally, viewers, -1)
      tally.count(viewers, -1)
    } else {
      tally.count(viewers, 1)
      gains.update(rows, tally, viewers, 1)
    }

    is_bought[slot] = not is_bought[slot]
  }

  expect gains == Gains(rows, tally)
  (on_target, useful, _) = model.goal(market, is_bought, target)
  for slot in 0..8 {
    if is_bought[slot] { continue }
    larger = model.goal(market, List.filled_by(8, i => is_bought[i] or i == slot), target)
    expect (gains.on_target[slot], gains.useful[slot]) == (larger.0 - on_target, larger.1 - useful)
  }
}
