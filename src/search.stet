// Looks for a good plan. It fills the budget in several ways, improves each of those plans by swaps
// until none helps, and keeps the best.
import ./bit_rows { BitRows }
import ./gains { Gains }
import ./market { Market, Money }
import ./plan { Plan, Score }
import ./purchase { Move }

// An accepted move, and the score that it led to.
pub data Step { move: Move, score: Score }

pub data Outcome {
  plan: Plan,
  steps: List<Step>,  // The moves that lead from the booked slots to `plan`.
  ranked: Plan,       // What buying down a list by price per viewer gives, for comparison.
}

// The ways to choose the next slot to add.
type Ranking =
  | viewers_per_price
  | gain_per_price  // The exposure that puts someone on target counts double.
  // Cheap slots can otherwise crowd out a large one that's worth more than them all.
  | largest_gain

pub fn best_plan(market: Market, booked: Plan) -> Outcome {
  claim result.plan.has_same_inputs(booked)

  rows = Frozen.of(BitRows(market))
  audiences = market.slots.map(slot => market.people(slot.viewers.unpack()))
  start = Search { rows, audiences, plan: booked, gains: Gains(rows, booked.tally) }

  var best = copy start
  best.fill(:viewers_per_price)
  ranked = copy best.plan
  best.improve()
  for ranking in [Ranking.gain_per_price, :largest_gain] {
    var search = copy start
    search.fill(ranking)
    search.improve()
    if search.plan.score().beats(best.plan.score()) { best = search }
  }

  Outcome { plan: best.plan, steps: best.steps, ranked }
}

type Search {
  rows: Frozen<BitRows>,
  audiences: List<Int>,
  plan: Plan,
  gains: Gains,
  steps: List<Step> = [],
}

// Adds slots until none that's allowed would give anyone a useful exposure.
fn Search.fill(edit self, ranking: Ranking) {
  claim @plan.has_same_inputs(old @plan)

  while @best_addition(ranking) is some(slot) {
    @accept(Move { added: slot }, with_slot(@plan.score(), @gains, slot, @price(slot)))
  }
}

fn Search.best_addition(self, ranking: Ranking) -> Size? {
  var best: Size? = none
  for slot, useful in @gains.useful {
    if useful == 0 or (best is some(leader) and not @ranks_above(ranking, slot, leader)) {
      continue
    }

    if @plan.purchase.allows(Move { added: slot }) { best = slot }
  }

  best
}

fn Search.ranks_above(self, ranking: Ranking, a: Size, b: Size) -> Bool {
  @merit(ranking, a, b) > @merit(ranking, b, a)
}

// Multiplying by the rival's price compares the two ratios exactly, and works for a free slot too.
fn Search.merit(self, ranking: Ranking, slot: Size, rival: Size) -> (i128, i128) {
  price = i128(@price(rival).units)
  (on_target, useful) = (i128(@gains.on_target[slot]), i128(@gains.useful[slot]))
  match ranking {
    :viewers_per_price => (@audiences[slot] * price, 0)
    :gain_per_price => ((on_target + useful) * price, on_target)
    :largest_gain => (on_target, useful)
  }
}

// Swaps slots, and spends what that frees, until no one move would improve the plan. That has to
// end, since each move improves the goal.
fn Search.improve(edit self) {
  claim @plan.has_same_inputs(old @plan)

  loop {
    steps_before = @steps.size
    for slot in 0..@audiences.size {
      if @plan.purchase.allows(Move { dropped: slot }) and @best_swap(slot) is some(step) {
        @accept(step.move, step.score)
      }
    }

    @fill(:gain_per_price)
    if @steps.size == steps_before { return }
  }
}

// Returns the best way to replace this slot, by another or by nothing, if any improves the plan.
fn Search.best_swap(self, dropped: Size) -> Step? {
  var gains = copy @gains
  gains.update(@rows, @plan.tally, @plan.purchase.slots[dropped].viewers.unpack(), -1)
  now = @plan.score()
  without = Score {
    on_target: now.on_target - gains.on_target[dropped],
    useful: now.useful - gains.useful[dropped],
    cost: now.cost - @price(dropped),
  }

  var best = Step { move: Move { dropped }, score: without }
  for added, is_bought in @plan.purchase.is_bought {
    if is_bought { continue }
    step = Step {
      move: Move { dropped, added },
      score: with_slot(without, gains, added, @price(added)),
    }

    if step.score.beats(best.score) and @plan.purchase.allows(step.move) { best = step }
  }

  if best.score.beats(now) { best } else { none }
}

fn with_slot(score: Score, gains: Gains, slot: Size, price: Money) -> Score {
  Score {
    on_target: score.on_target + gains.on_target[slot],
    useful: score.useful + gains.useful[slot],
    cost: score.cost + price,
  }
}

fn Search.accept(edit self, move: Move, predicted: Score) {
  claim @plan.has_same_inputs(old @plan)

  slots = @plan.purchase.slots
  if move.dropped is some(slot) {
    @gains.update(@rows, @plan.tally, slots[slot].viewers.unpack(), -1)
  }

  if not @plan.try_move(move) or @plan.score() != predicted {
    panic("the bit rows and the member-by-member count disagree")
  }

  if move.added is some(slot) {
    @gains.update(@rows, @plan.tally, slots[slot].viewers.unpack(), 1)
  }

  @steps.push(Step { move, score: predicted })
}

fn Search.price(self, slot: Size) -> Money { @plan.purchase.slots[slot].price }
