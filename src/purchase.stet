// Which slots are bought, and the rules about money. No Purchase can break them.
import ./market { Amount, Money, Slot, have_same_terms }

// A channel that has no cap is only limited by the budget.
pub data Limits { budget: Money, caps: Map<Text, Money> }

// A change to a plan. With both a slot to drop and one to add, it's a swap.
pub data Move { dropped: Size? = none, added: Size? = none }

// The booked slots alone break a limit, so there's no plan.
pub type Overbooked =
  | over_budget(cost: Money, budget: Money)
  | over_cap(channel: Text, cost: Money, cap: Money)

pub spec fn total_cents(slots: [Slot], is_bought: [Bool]) -> Int {
  range_list(0, slots.size).sum(i => cents_paid(slots, is_bought, i))
}

pub spec fn channel_cents(slots: [Slot], is_bought: [Bool], channel: Str) -> Int {
  range_list(0, slots.size).sum(i => cents_paid_to(slots, is_bought, channel, i))
}

spec fn cents_paid(slots: [Slot], is_bought: [Bool], i: Int) -> Int {
  if slots.get(i) is some(slot) and is_bought.get(i) == true { slot.price.units } else { 0 }
}

spec fn cents_paid_to(slots: [Slot], is_bought: [Bool], channel: Str, i: Int) -> Int {
  if slots.get(i)?.channel == channel { cents_paid(slots, is_bought, i) } else { 0 }
}

pub spec fn is_within_limits(slots: [Slot], is_bought: [Bool], limits: Limits) -> Bool {
  total_cents(slots, is_bought) <= limits.budget.units
    and every channel, cap in limits.caps { channel_cents(slots, is_bought, channel) <= cap.units }
}

// Buying one more slot adds its price to the total and to its own channel, and to no other.
proof fn one_more_slot(slots: [Slot], without: [Bool], including: [Bool], slot: Int) {
  require without.size == slots.size, including.size == slots.size, 0 <= slot < slots.size
  require not without[slot], including[slot]
  require every i in 0..slots.size { i == slot or without[i] == including[i] }
  claim total_cents(slots, including) == total_cents(slots, without) + slots[slot].price.units
  claim every channel: Text {
    channel_cents(slots, including, channel)
      == channel_cents(slots, without, channel)
        + if slots[slot].channel == channel { slots[slot].price.units } else { 0 }
  } by {
    sum_differs_at(
      range_list(0, slots.size),
      slot,
      i => cents_paid_to(slots, without, channel, i),
      i => cents_paid_to(slots, including, channel, i),
    )
  }

  sum_differs_at(
    range_list(0, slots.size),
    slot,
    i => cents_paid(slots, without, i),
    i => cents_paid(slots, including, i),
  )
}

pub type Purchase {
  pub readonly slots: [Slot],
  pub readonly limits: read Limits,
  pub readonly is_bought: List<Bool>,
  pub readonly cost: Money,
  channel_costs: Map<Text, Money>,
}
  claim @is_bought.size == @slots.size
  claim @cost.units == total_cents(@slots, @is_bought)
  claim every channel: Text {
    (@channel_costs.get(channel) else 0).units == channel_cents(@slots, @is_bought, channel)
  }

  // The budget and every cap are kept, and every booked slot is in.
  claim total_cents(@slots, @is_bought) <= @limits.budget.units
  claim every channel, cap in @limits.caps {
    channel_cents(@slots, @is_bought, channel) <= cap.units
  }
  claim every i, slot in @slots {
    if slot.is_booked { @is_bought[i] }
  }

// Returns a purchase of just the booked slots.
pub fn Purchase.new(slots: [Slot], limits: Limits) -> Purchase {
  claim succeeds == is_within_limits(slots, slots.map(slot => slot.is_booked), limits)
  claim if succeeds { result.slots == slots and identical(result.limits, limits) }
  claim if succeeds {
    every i, slot in slots { result.is_bought[i] == slot.is_booked }
  }

  var is_bought = List.filled(slots.size, false)
  var cost: Money = 0
  var channel_costs = Map<Text, Money>()
  for i, slot in slots {
    // The cost is that of the booked slots so far.
    invariant cost.units == total_cents(slots, is_bought)

    // Each channel's total is kept in the same way.
    invariant every channel: Text {
      (channel_costs.get(channel) else 0).units == channel_cents(slots, is_bought, channel)
    }

    if slot.is_booked {
      spec before = is_bought
      is_bought[i] = true
      proof one_more_slot(slots, before, is_bought, i)
      cost += slot.price
      channel_costs[slot.channel] = (channel_costs.get(slot.channel) else 0) + slot.price
    }
  }

  prove is_bought == slots.map(slot => slot.is_booked)
  if cost > limits.budget { fail Overbooked.over_budget(cost, limits.budget) }
  for channel, cap in limits.caps {
    channel_cost = channel_costs.get(channel) else 0
    if channel_cost > cap { fail Overbooked.over_cap(channel, channel_cost, cap) }
  }

  // This step keeps the proof of the first claim short.
  prove every channel, cap in limits.caps { channel_cents(slots, is_bought, channel) <= cap.units }
  Purchase { slots, limits, is_bought, cost, channel_costs }
}

// Returns the same purchase, of slots that have other viewers.
pub fn Purchase.with_slots(self, slots: [Slot]) -> Purchase {
  proved require have_same_terms(@slots, slots)

  Purchase { ..self, slots }
}

pub fn Purchase.channel_cost(self, channel: Str) -> Money { @channel_costs.get(channel) else 0 }

// A move may drop a bought slot that isn't booked, and may add one that isn't bought.
pub spec fn Purchase.is_possible(self, move: Move) -> Bool {
  (if move.dropped is some(i) {
    i < @slots.size and @is_bought[i] and not @slots[i].is_booked
  }) and (if move.added is some(i) { i < @slots.size and not @is_bought[i] })
}

pub spec fn Purchase.keeps_rules(self, move: Move) -> Bool {
  @is_possible(move) and is_within_limits(@slots, moved(@is_bought, move), @limits)
}

spec fn cents_of(slots: [Slot], slot: Size?) -> Int {
  if slot is some(i) { slots.get(i)?.price.units else 0 } else { 0 }
}

spec fn cents_on(slots: [Slot], slot: Size?, channel: Str) -> Int {
  if slot is some(i) and slots.get(i)?.channel == channel { cents_of(slots, slot) } else { 0 }
}

proof fn cost_of_move(purchase: Purchase, move: Move) {
  require purchase.is_possible(move)

  spec slots = purchase.slots
  spec before = purchase.is_bought
  spec after = moved(before, move)
  claim total_cents(slots, after)
    == total_cents(slots, before) - cents_of(slots, move.dropped) + cents_of(slots, move.added)
  claim every channel: Text {
    channel_cents(slots, after, channel)
      == channel_cents(slots, before, channel)
        - cents_on(slots, move.dropped, channel)
        + cents_on(slots, move.added, channel)
  }

  between = moved(before, Move { dropped: move.dropped })
  if move.dropped is some(slot) {
    one_more_slot(slots, between, before, slot)
  } else {
    prove between == before
  }

  if move.added is some(slot) { one_more_slot(slots, between, after, slot) }
}

pub fn Purchase.allows(self, move: Move) -> Bool {
  claim result == @keeps_rules(move)

  proof if @is_possible(move) { cost_of_move(self, move) }
  if move.dropped is some(slot) and (not @is_bought[slot] or @slots[slot].is_booked) {
    return false
  }

  added = move.added else return true
  if @is_bought[added] { return false }

  channel = @slots[added].channel
  var cost = @cost, channel_cost = @channel_cost(channel)
  if move.dropped is some(slot) {
    cost -= @slots[slot].price
    if @slots[slot].channel == channel { channel_cost -= @slots[slot].price }
  }

  if cost + @slots[added].price > @limits.budget { return false }
  cap = @limits.caps.get(channel) else return true
  channel_cost + @slots[added].price <= cap
}

// Returns the highest price that a slot on this channel could be added for, after any drop.
pub fn Purchase.room(self, channel: Str, dropped: Size? = none) -> Amount {
  var room: Amount = @limits.budget - @cost
  if dropped is some(slot) { room += @slots[slot].price }
  cap = @limits.caps.get(channel) else return room
  var under_cap: Amount = cap - @channel_cost(channel)
  if dropped is some(slot) and @slots[slot].channel == channel { under_cap += @slots[slot].price }
  min(room, under_cap)
}

pub fn Purchase.cost_after(self, move: Move) -> Money {
  require @allows(move)
  claim result.units == total_cents(@slots, moved(@is_bought, move))

  proof cost_of_move(self, move)
  var cost = @cost
  if move.dropped is some(slot) { cost -= @slots[slot].price }
  if move.added is some(slot) { cost += @slots[slot].price }
  cost
}

pub fn Purchase.apply(edit self, move: Move) {
  require @allows(move)
  claim @is_bought == moved(old @is_bought, move)
  claim @cost == (old self).cost_after(move)
  claim @slots == old @slots and identical(@limits, old @limits)

  if move.dropped is some(slot) { @drop(slot) }
  if move.added is some(slot) { @add(slot) }
}

pub spec fn moved(is_bought: [Bool], move: Move) -> [Bool] {
  range_list(0, is_bought.size).map(i => {
    move.added == i or (is_bought.get(i) == true and move.dropped != i)
  })
}

fn Purchase.drop(edit self, slot: Size) {
  proved require slot < @slots.size and @is_bought[slot] and not @slots[slot].is_booked

  dropped = @slots[slot]
  @channel_costs[dropped.channel] = @channel_cost(dropped.channel) - dropped.price
  @cost -= dropped.price
  @is_bought[slot] = false
  proof one_more_slot(@slots, @is_bought, old @is_bought, slot)
}

fn Purchase.add(edit self, slot: Size) {
  proved require slot < @slots.size and @allows(Move { added: slot })

  added = @slots[slot]
  @channel_costs[added.channel] = @channel_cost(added.channel) + added.price
  @cost += added.price
  @is_bought[slot] = true
  proof one_more_slot(@slots, old @is_bought, @is_bought, slot)
}

// Doing without some slots never breaks a limit.
pub proof fn less_is_within_limits(slots: [Slot], less: [Bool], more: [Bool], limits: Limits) {
  require less.size == slots.size, more.size == slots.size
  require every i in 0..slots.size {
    if less[i] { more[i] }
  }

  claim if is_within_limits(slots, more, limits) { is_within_limits(slots, less, limits) }

  sum_le(
    range_list(0, slots.size),
    i => cents_paid(slots, less, i),
    i => cents_paid(slots, more, i),
  )
  prove every channel: Text {
    channel_cents(slots, less, channel) <= channel_cents(slots, more, channel)
  }
}
