// A purchase together with who it reaches, and the goal that plans are compared by. A search may
// propose any move, and a Plan only accepts one that's allowed and improves the goal.
import ./market { Market, Member, Members, Money, Slot, Weight, have_same_terms }
import ./plain_count { is_listed, nobody_is_added_twice, weight_of }
import ./purchase { Limits, Move, Purchase, is_within_limits, moved, total_cents }
import ./tally { Tally, Exposures }

// Its reach counts the people who get at least the plan's number of exposures.
pub data Score { reach: Int, useful: Int, cost: Money }

// The goal is the most reach, then the most useful exposures, and then the lowest cost.
pub fn Score.beats(self, other: Score) -> Bool {
  claim result == ((@reach, @useful, other.cost.units) > (other.reach, other.useful, @cost.units))

  // A better plan never reaches fewer people, and doesn't pay more for the same result.
  claim if result { @reach >= other.reach }
  claim if result and @cost >= other.cost { @reach > other.reach or @useful > other.useful }

  if @reach != other.reach { return @reach > other.reach }
  if @useful != other.useful { return @useful > other.useful }
  @cost < other.cost
}

pub spec fn Score.goal(self) -> (Int, Int, Int) { (@reach, @useful, -@cost.units) }

// An accepted move, and the score that it led to.
pub data Step { move: Move, score: Score }

// The plain count: how many of the bought slots this member saw.
pub spec fn times_seen(slots: [Slot], is_bought: [Bool], member: Int) -> Int {
  range_list(0, slots.size).sum(i => seen_once(slots, is_bought, member, i))
}

spec fn seen_once(slots: [Slot], is_bought: [Bool], member: Int, i: Int) -> Int {
  if is_bought.get(i) == true and saw(slots, member, i) { 1 } else { 0 }
}

pub spec fn saw(slots: [Slot], member: Int, i: Int) -> Bool {
  slots.get(i) is some(slot) and is_listed(slot.viewers.plain(), member)
}

pub proof fn one_more_slot(slots: [Slot], without: [Bool], including: [Bool], slot: Int) {
  require without.size == slots.size, including.size == slots.size, 0 <= slot < slots.size
  require not without[slot], including[slot]
  require every i in 0..slots.size { i == slot or without[i] == including[i] }
  claim every m: Int {
    times_seen(slots, including, m)
      == times_seen(slots, without, m) + if saw(slots, m, slot) { 1 } else { 0 }
  } by {
    sum_differs_at(
      range_list(0, slots.size),
      slot,
      i => seen_once(slots, without, m, i),
      i => seen_once(slots, including, m, i),
    )
  }
}

pub type Plan { pub readonly purchase: Purchase, pub readonly tally: Tally }
  claim every m in 0..@tally.weights.size {
    @tally.times_seen[m] == times_seen(@purchase.slots, @purchase.is_bought, m)
  }

// Returns a plan of just the booked slots.
pub fn Plan.new(market: Market, limits: Limits, exposures: Exposures) -> Plan {
  // Bookings are refused only if they break a limit.
  claim succeeds == is_within_limits(market.slots, market.slots.map(slot => slot.is_booked), limits)
  claim if succeeds {
    result.purchase.slots == market.slots and identical(result.purchase.limits, limits)
  }

  claim if succeeds {
    result.tally.weights == market.weights and result.tally.exposures == exposures
  }

  Plan.of(Purchase(market.slots, limits), market.weights, exposures)
}

// Returns a plan of the same slots, with their reach in another panel.
pub fn Plan.measured_in(self, market: Market) -> Plan {
  proved require have_same_terms(@purchase.slots, market.slots)
  claim result.purchase.is_bought == @purchase.is_bought
    and result.tally.exposures == @tally.exposures
  claim result.purchase.slots == market.slots and result.tally.weights == market.weights

  Plan.of(@purchase.with_slots(market.slots), market.weights, @tally.exposures)
}

fn Plan.of(take purchase: Purchase, weights: [Weight], exposures: Exposures) -> Plan {
  claim identical(result.purchase, old purchase)
  claim result.tally.weights == weights and result.tally.exposures == exposures

  slots = purchase.slots
  var tally = Tally(weights, exposures)
  spec var counted = List.filled(slots.size, false)
  for i, slot in slots {
    // `counted` marks the bought slots that the loop has passed.
    invariant every j in 0..counted.size { counted[j] == (j < i and purchase.is_bought[j]) }
    invariant every m in 0..tally.weights.size {
      tally.times_seen[m] == times_seen(slots, counted, m)
    }

    if purchase.is_bought[i] {
      tally.count(slot.viewers.members(), 1)
      spec before = counted
      spec counted[i] = true
      proof one_more_slot(slots, before, counted, i)
    }
  }

  prove counted == purchase.is_bought
  Plan { purchase, tally }
}

pub spec fn Plan.has_same_inputs(self, other: Plan) -> Bool {
  @purchase.slots == other.purchase.slots
    and identical(@purchase.limits, other.purchase.limits)
    and @tally.weights == other.tally.weights
    and @tally.exposures == other.tally.exposures
}

// The goal for any choice of slots, by the plain count. A larger tuple is a better plan.
spec fn goal_of(
  slots: [Slot],
  is_bought: [Bool],
  weights: [Weight],
  exposures: Int,
) -> (Int, Int, Int) {
  opaque

  panel = range_list(0, weights.size)
  reach = panel.sum(m => if times_seen(slots, is_bought, m) >= exposures {
    weight_of(weights, m)
  } else {
    0
  })

  useful = panel.sum(m => weight_of(weights, m) * min(times_seen(slots, is_bought, m), exposures))
  (reach, useful, -total_cents(slots, is_bought))
}

pub spec fn Plan.goal_with(self, is_bought: [Bool]) -> (Int, Int, Int) {
  goal_of(@purchase.slots, is_bought, @tally.weights, @tally.exposures)
}

spec fn Plan.is_improved_by(self, move: Move) -> Bool {
  @goal_with(moved(@purchase.is_bought, move)) > @goal_with(@purchase.is_bought)
}

proof fn tally_gives_goal(tally: Tally, slots: [Slot], is_bought: [Bool]) {
  require every m in 0..tally.weights.size {
    tally.times_seen[m] == times_seen(slots, is_bought, m)
  }

  claim goal_of(slots, is_bought, tally.weights, tally.exposures)
    == (tally.reach, tally.useful, -total_cents(slots, is_bought))
}

pub fn Plan.score(self) -> Score {
  claim result.goal() == @goal_with(@purchase.is_bought)

  proof tally_gives_goal(@tally, @purchase.slots, @purchase.is_bought)
  Score { reach: @tally.reach, useful: @tally.useful, cost: @purchase.cost }
}

// Makes the move if it's allowed and improves the goal, and returns whether it did.
pub fn Plan.try_move(edit self, move: Move) -> Bool {
  claim result == ((old @purchase).keeps_rules(move) and (old self).is_improved_by(move))
  claim if result { @score().beats((old self).score()) } else { identical(self, old self) }
  claim if result { @purchase.is_bought == moved(old @purchase.is_bought, move) }
  claim @has_same_inputs(old self)

  if not @purchase.allows(move) { return false }
  before = @score()
  slots = @purchase.slots
  spec bought = @purchase.is_bought
  spec between = moved(bought, Move { dropped: move.dropped })
  spec after = moved(bought, move)
  if move.dropped is some(slot) {
    @tally.count(slots[slot].viewers.members(), -1)
    proof one_more_slot(slots, between, bought, slot)
  }

  if move.added is some(slot) {
    @tally.count(slots[slot].viewers.members(), 1)
    proof one_more_slot(slots, between, after, slot)
  }

  proof tally_gives_goal(@tally, slots, after)
  cost = @purchase.cost_after(move)
  if (Score { reach: @tally.reach, useful: @tally.useful, cost }).beats(before) {
    @purchase.apply(move)
    return true
  }

  // Refusals are rare, so undoing one is far cheaper than trying every move on a copy.
  if move.added is some(slot) { @tally.count(slots[slot].viewers.members(), -1) }
  if move.dropped is some(slot) { @tally.count(slots[slot].viewers.members(), 1) }
  prove @tally.times_seen == old @tally.times_seen
  false
}

// No choice of slots that has these bookings, and is within the plan's limits, does better.
pub spec fn Plan.no_choice_beats(self, goal: (Int, Int, Int), is_booked: [Bool]) -> Bool {
  every rival: [Bool] {
    if rival.size == is_booked.size
        and (every i in 0..rival.size {
          if is_booked[i] { rival[i] }
        })
        and is_within_limits(@purchase.slots, rival, @purchase.limits) {
      @goal_with(rival) <= goal
    }
  }
}

pub spec fn Plan.is_best_possible(self) -> Bool {
  @no_choice_beats(@goal_with(@purchase.is_bought), @purchase.slots.map(slot => slot.is_booked))
}

// A member's weight if they saw at least `times` of the bought slots, and otherwise nothing.
spec fn Plan.weight_if_reached(self, member: Int, times: Int) -> Int {
  is_reached = times_seen(@purchase.slots, @purchase.is_bought, member) >= times
  if is_reached { weight_of(@tally.weights, member) } else { 0 }
}

spec fn Plan.weight_if_just_reached(self, member: Int, times: Int) -> Int {
  @weight_if_reached(member, times) - @weight_if_reached(member, times + 1)
}

// The plain count of the people in this list who see at least `times` of the bought slots.
pub spec fn Plan.people_reached(self, members: [Member], times: Int) -> Int {
  opaque

  range_list(0, @tally.weights.size).sum(m => {
    if is_listed(members, m) { @weight_if_reached(m, times) } else { 0 }
  })
}

// The plain count of the people who see at least `times` slots with this one, and fewer without it.
pub spec fn Plan.people_lost_without(self, slot: Size, times: Int) -> Int {
  opaque

  others = moved(@purchase.is_bought, Move { dropped: slot })
  range_list(0, @tally.weights.size).sum(m => {
    if times_seen(@purchase.slots, others, m) < times { @weight_if_reached(m, times) } else { 0 }
  })
}

// Returns how many people, out of those that these members stand for, see at least `times` slots.
pub fn Plan.reach(self, members: Members, times: Exposures) -> Int {
  claim result == @people_reached(members, times)

  proof nobody_is_added_twice(members, @tally.weights.size, m => @weight_if_reached(m, times))
  var people = 0
  for member in members {
    if @tally.times_seen[member] >= times { people += @tally.weights[member] }
  }

  people
}

// Returns how many people would fall below `times` exposures if this slot were dropped. With 1,
// that's the slot's unique contribution.
pub fn Plan.reach_lost_without(self, slot: Size, times: Exposures) -> Int {
  require @purchase.is_bought[slot]
  claim result == @people_lost_without(slot, times)

  viewers = @purchase.slots[slot].viewers.members()
  spec others = moved(@purchase.is_bought, Move { dropped: slot })
  proof one_more_slot(@purchase.slots, others, @purchase.is_bought, slot)
  proof nobody_is_added_twice(viewers, @tally.weights.size, m => @weight_if_just_reached(m, times))
  var people = 0
  for done, member in viewers {
    invariant people == viewers[..done].sum(m => @weight_if_just_reached(m, times))

    if @tally.times_seen[member] == times { people += @tally.weights[member] }
  }

  people
}
