// Looks for a good plan. It fills the budget in several ways, improves each of those plans by swaps
// until none helps, and keeps the best. On a short list, that's then compared with every choice.
import parallel
import ./catalog { Catalog, Offer }
import ./drafts
import ./gains { Fringe, Gains, Margin }
import ./market { Market }
import ./plan { Plan, Score, Step }
import ./purchase { Move }
import ./short_list
import ./tally { Tally }

pub data Outcome {
  plan: Plan,
  steps: List<Step>,  // The moves that lead from the booked slots to `plan`.
  ranked: Plan,       // What buying down a list by price per viewer gives, for comparison.
}

// The ways to choose the next slot to add.
type Ranking =
  | viewers_per_price
  | gain_per_price  // The last exposure that someone needs counts double.
  // Cheap slots can otherwise crowd out a large one that's worth more than them all.
  | largest_gain

pub fn best_plan(market: Market, booked: Plan) -> Outcome {
  claim result.plan.has_same_inputs(booked) and result.ranked.has_same_inputs(booked)

  // A short list gets the best plan there is.
  claim if booked.purchase.is_bought == market.slots.map(slot => slot.is_booked)
      and booked.purchase.slots == market.slots
      and market.slots.count(slot => not slot.is_booked) <= 16 {
    result.plan.is_best_possible()
  }

  // Drafts never make the plan worse.
  claim not best_without_drafts(Search(market, booked)).plan.score().beats(result.plan.score())

  var best = best_with_drafts(Search(market, booked))
  if short_list.best(booked) is some(choice) and choice.score.beats(best.plan.score()) {
    (best.plan, best.steps) = choice.added_to(booked)
  }

  best
}

// This is all of the search that a long list gets.
fn best_with_drafts(take start: Search) -> Outcome {
  claim result.plan.has_same_inputs(start.plan) and result.ranked.has_same_inputs(start.plan)
  claim not best_without_drafts(start).plan.score().beats(result.plan.score())

  var best = best_without_drafts(start)
  if start.plan.tally.exposures == 1 { return best }

  // With more exposures, a slot seldom pays without others that share its viewers. The rankings
  // judge each slot alone, so searches also start from drafts, which are whole sets of slots.
  searches = parallel.map(drafts.best(start.catalog, start.plan), slots => {
    var search = copy start
    search.finish_draft(slots)
    search
  })

  for search in take searches {
    if search.plan.score().beats(best.plan.score()) {
      (best.plan, best.steps) = (search.plan, search.steps)
    }
  }

  best
}

fn best_without_drafts(take start: Search) -> Outcome {
  claim result.plan.has_same_inputs(start.plan) and result.ranked.has_same_inputs(start.plan)

  var best = copy start, by_gain = copy start, by_size = copy start, ranked = copy start.plan
  _ = parallel.both_complete(
    () => {
      best.fill(:viewers_per_price)
      ranked = best.plan
      best.improve()
    },
    () => parallel.both_complete(
      () => by_gain.finish(:gain_per_price),
      () => by_size.finish(:largest_gain),
    ),
  )

  if by_gain.plan.score().beats(best.plan.score()) { best = by_gain }
  if by_size.plan.score().beats(best.plan.score()) { best = by_size }
  Outcome { plan: best.plan, steps: best.steps, ranked }
}

fn booked_gains(market: Market, catalog: Catalog, exposures: Int) -> (Gains, Fringe) {
  var gains = Gains(catalog.audiences, exposures), tally = Tally(market.weights, exposures)
  var fringe = Fringe(market.weights.size, exposures)
  for slot in market.slots {
    if slot.is_booked {
      tally.count(slot.viewers.members(), 1)
      fringe.update(tally, slot.viewers)
      gains.add(fringe.margin(catalog.rows, slot.viewers))
    }
  }

  (gains, fringe)
}

type Search {
  catalog: Frozen<Catalog>,
  plan: Plan,
  gains: Gains,
  fringe: Fringe,
  steps: List<Step> = [],
}

fn Search.new(market: Market, booked: Plan) -> Search {
  catalog = Frozen.of(Catalog(market))
  (gains, fringe) = booked_gains(market, catalog, booked.tally.exposures)
  Search { catalog, plan: booked, gains, fringe }
}

fn Search.finish(edit self, ranking: Ranking) {
  claim @plan.has_same_inputs(old @plan)

  @fill(ranking)
  @improve()
}

// A draft's slots fit the limits together. Any that would give no useful exposure is left out.
fn Search.finish_draft(edit self, slots: [Size]) {
  claim @plan.has_same_inputs(old @plan)

  for slot in slots {
    if @gains.useful[slot] > 0 { @add(slot) }
  }

  @finish(:gain_per_price)
}

// Adds slots until none that's allowed would give anyone a useful exposure.
fn Search.fill(edit self, ranking: Ranking) {
  claim @plan.has_same_inputs(old @plan)

  while @best_addition(ranking) is some(offer) { @add(offer.slot) }
}

fn Search.add(edit self, slot: Size) {
  claim @plan.has_same_inputs(old @plan)

  now = @plan.score()
  @accept(Step {
    move: Move { added: slot },
    score: Score {
      reach: now.reach + @gains.reach[slot],
      useful: now.useful + @gains.useful[slot],
      cost: now.cost + @plan.purchase.slots[slot].price,
    },
  })
}

fn Search.best_addition(self, ranking: Ranking) -> Offer? {
  // An offer whose ratio is below the bar is behind the leader by more than floats could be off.
  var best: Offer? = none
  var bar = 0.0
  for shelf in @catalog.shelves {
    for offer in shelf.affordable(@plan.purchase) {
      (worth, price, _) = @merit(ranking, offer)
      if F64(worth) < bar * F64(price) { continue }
      if @gains.useful[offer.slot] == 0 or @plan.purchase.is_bought[offer.slot] { continue }
      if best is some(leader) and not @ranks_above(ranking, offer, leader) { continue }
      best = offer
      bar = F64(worth) / F64(price) * 0.999_999
    }
  }

  best
}

// Returns the two parts of the ratio that offers are ranked by, and a number to break ties.
inline fn Search.merit(self, ranking: Ranking, offer: Offer) -> (Int, Int, Int) {
  (slot, price) = (offer.slot, offer.price.units)
  match ranking {
    :viewers_per_price => (@catalog.audiences[slot], price, 0)
    :gain_per_price => (@gains.reach[slot] + @gains.useful[slot], price, @gains.reach[slot])
    :largest_gain => (@gains.reach[slot], 1, @gains.useful[slot])
  }
}

// Multiplying by the rival's price compares the two ratios exactly, and works for a free slot too.
// A full tie goes to the earlier slot.
fn Search.ranks_above(self, ranking: Ranking, a: Offer, b: Offer) -> Bool {
  (a_worth, a_price, a_extra) = @merit(ranking, a)
  (b_worth, b_price, b_extra) = @merit(ranking, b)
  (i128(a_worth) * b_price, a_extra, b.slot) > (i128(b_worth) * a_price, b_extra, a.slot)
}

// Swaps slots, and spends what that frees, until no one move would improve the plan. That has to
// end, since each move improves the goal.
fn Search.improve(edit self) {
  claim @plan.has_same_inputs(old @plan)

  // The slots from here on have been tried since the last move, so they needn't be tried again.
  var tried_from = @catalog.audiences.size
  loop {
    steps_before = @steps.size
    var from: Size = 0
    while @first_swap(from, tried_from) is some(swap) {
      @gains.drop(swap.margin)
      @accept(swap.step)
      from = swap.dropped + 1
      tried_from = @catalog.audiences.size
    }

    steps_after_swaps = @steps.size
    @fill(:gain_per_price)
    if @steps.size == steps_before { return }
    tried_from = if @steps.size == steps_after_swaps { from } else { @catalog.audiences.size }
  }
}

type Swap { dropped: Size, margin: Margin, step: Step }

// Returns the best swap for the first slot in this range that has one.
fn Search.first_swap(self, from: Size, to: Size) -> Swap? {
  var slots = List<Size>()
  for slot in from..to {
    if @plan.purchase.is_bought[slot] and not @plan.purchase.slots[slot].is_booked {
      slots.push(slot)
    }
  }

  // Work on the slots after a swap is wasted, so more are tried at once the rarer swaps seem.
  var tried: Size = 0
  while tried < slots.size {
    batch = slots[tried..].first_items(1 + tried / 3)
    for swap in take parallel.map(batch, slot => @best_swap(slot)) {
      if swap is not none { return swap }
    }

    tried += batch.size
  }

  none
}

// Returns the best way to replace this slot, by another or by nothing, if any improves the plan.
fn Search.best_swap(self, dropped: Size) -> Swap? {
  slot = @plan.purchase.slots[dropped]
  just_reached = @fringe.people_just_reached(@catalog.rows, slot.viewers)
  now = @plan.score()
  lost = just_reached[dropped]
  without = Score {
    reach: now.reach - lost,
    useful: now.useful - lost - @gains.useful[dropped],
    cost: now.cost - slot.price,
  }

  // These scores count the people whom the drop would leave two short, so they may be too high. But
  // they rule out nearly every swap, for half of the work.
  var hopes = List<(Size, Score)>()
  for shelf in @catalog.shelves {
    for offer in shelf.affordable(@plan.purchase, dropped) {
      regained = just_reached[offer.slot]
      gain = @gains.reach[offer.slot] + regained
      if gain < lost or @plan.purchase.is_bought[offer.slot] { continue }
      score = Score {
        reach: without.reach + gain,
        useful: without.useful + @gains.useful[offer.slot] + regained,
        cost: without.cost + offer.price,
      }

      if score.beats(now) { hopes.push((offer.slot, score)) }
    }
  }

  if hopes.is_empty() and not without.beats(now) { return none }

  one_short = @fringe.people_one_short(@catalog.rows, slot.viewers)
  var best = Step { move: Move { dropped }, score: without }
  for (added, hope) in hopes.sorted_by(((added, _)) => added) {
    score = Score { ..hope, reach: hope.reach - one_short[added] }
    if score.beats(best.score) { best = Step { move: Move { dropped, added }, score } }
  }

  if not best.score.beats(now) { return none }
  Swap { dropped, margin: Margin { just_reached, one_short }, step: best }
}

// The gains have to be without any slot that the step drops.
fn Search.accept(edit self, step: Step) {
  claim @plan.has_same_inputs(old @plan)

  if not @plan.try_move(step.move) or @plan.score() != step.score {
    panic("the bit rows and the member-by-member count disagree")
  }

  slots = @plan.purchase.slots
  if step.move.dropped is some(slot) { @fringe.update(@plan.tally, slots[slot].viewers) }
  if step.move.added is some(slot) {
    @fringe.update(@plan.tally, slots[slot].viewers)
    @gains.add(@fringe.margin(@catalog.rows, slots[slot].viewers))
  }

  @steps.push(step)
}
