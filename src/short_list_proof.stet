// What a short list's Table holds, for the claims, and why no choice of slots is missed.
part of short_list

// The rival has the slots that are bought, and no others but open ones, and is within the limits.
spec fn is_option(rival: [Bool], booked: Plan, is_bought: [Bool], open: [Size]) -> Bool {
  rival.size == is_bought.size
    and (every i in 0..rival.size { rival[i] == is_bought[i] or (rival[i] and open.has(i)) })
    and is_within_limits(booked.purchase.slots, rival, booked.purchase.limits)
}

spec fn pattern_of(plan: Plan, open: [Size], member: Int) -> Int {
  last = open.last() else return 0
  2 * pattern_of(plan, open[..open.size - 1], member)
    + if saw(plan.purchase.slots, member, last) { 1 } else { 0 }
}

spec fn reach_part(plan: Plan, member: Int, times: Int) -> Int {
  if times >= plan.tally.exposures { weight_of(plan.tally.weights, member) } else { 0 }
}

spec fn useful_part(plan: Plan, member: Int, times: Int) -> Int {
  weight_of(plan.tally.weights, member) * min(times, plan.tally.exposures)
}

// The plain count of a cell.
spec fn worth_of(
  plan: Plan,
  is_bought: [Bool],
  open: [Size],
  extra: Int,
  pattern: Int,
) -> (Int, Int) {
  opaque

  panel = range_list(0, plan.tally.weights.size)
  (
    panel.sum(m => if pattern_of(plan, open, m) == pattern {
      reach_part(plan, m, times_seen(plan.purchase.slots, is_bought, m) + extra)
    } else {
      0
    }),
    panel.sum(m => if pattern_of(plan, open, m) == pattern {
      useful_part(plan, m, times_seen(plan.purchase.slots, is_bought, m) + extra)
    } else {
      0
    }),
  )
}

spec fn Table.is_for(self, plan: Plan, is_bought: [Bool], open: [Size]) -> Bool {
  every extra, row in @rows {
    every pattern, cell in row {
      (cell.reach, cell.useful) == worth_of(plan, is_bought, open, extra, pattern)
    }
  }
}

// A cell's count by the tally, for just the members before `done`.
spec fn worth_so_far(
  plan: Plan,
  patterns: [Size],
  extra: Int,
  pattern: Int,
  done: Int,
) -> (Int, Int) {
  (
    range_list(0, done).sum(m => if patterns.get(m) == pattern {
      reach_part(plan, m, (plan.tally.times_seen.get(m) else 0) + extra)
    } else {
      0
    }),
    range_list(0, done).sum(m => if patterns.get(m) == pattern {
      useful_part(plan, m, (plan.tally.times_seen.get(m) else 0) + extra)
    } else {
      0
    }),
  )
}

spec fn Table.is_half_of(self, whole: Table, gained: Int) -> Bool {
  every extra, row in @rows {
    every pattern, cell in row {
      whole.rows.get(extra)?.get(2 * pattern) is some(others)
        and whole.rows.get(extra + gained)?.get(2 * pattern + 1) is some(viewers)
        and cell.reach == others.reach + viewers.reach
        and cell.useful == others.useful + viewers.useful
    }
  }
}

proof fn last_cell_is_goal(plan: Plan, is_bought: [Bool]) {
  claim worth_of(plan, is_bought, [], 0, 0).0 == plan.goal_with(is_bought).0
  claim worth_of(plan, is_bought, [], 0, 0).1 == plan.goal_with(is_bought).1
}

// An option either does without the last open slot, or has it, and then buying it is allowed.
proof fn options_split(booked: Plan, before: [Bool], open: [Size]) {
  require open.size > 0, before.size == booked.purchase.slots.size

  spec slot = open[open.size - 1]
  spec rest = open[..open.size - 1]
  spec after = moved(before, Move { added: slot })
  claim every rival: [Bool] {
    if is_option(rival, booked, before, open) and not is_option(rival, booked, before, rest) {
      slot < before.size
        and not before[slot]
        and is_within_limits(booked.purchase.slots, after, booked.purchase.limits)
        and is_option(rival, booked, after, rest)
    }
  } by {
    less_is_within_limits(booked.purchase.slots, after, rival, booked.purchase.limits)
  }
}

// Each cell for `after` is the sum of two for `before`, where the last open slot's viewers have
// gained this many exposures.
spec fn cell_splits(
  plan: Plan,
  before: [Bool],
  after: [Bool],
  open: [Size],
  gained: Int,
  extra: Int,
  pattern: Int,
) -> Bool {
  cell = worth_of(plan, after, open[..max(open.size - 1, 0)], extra, pattern)
  others = worth_of(plan, before, open, extra, 2 * pattern)
  viewers = worth_of(plan, before, open, extra + gained, 2 * pattern + 1)
  cell.0 == others.0 + viewers.0 and cell.1 == others.1 + viewers.1
}

proof fn half_is_right(
  table: Table,
  plan: Plan,
  before: [Bool],
  after: [Bool],
  open: [Size],
  gained: Int,
) {
  require open.size > 0, table.is_for(plan, before, open)

  spec slots = plan.purchase.slots

  require every m: Int {
    times_seen(slots, after, m)
      == times_seen(slots, before, m) + if saw(slots, m, open[open.size - 1]) { gained } else { 0 }
  }

  claim every half: Table {
    if half.is_half_of(table, gained) { half.is_for(plan, after, open[..open.size - 1]) }
  }

  prove every extra: Int {
    every pattern: Int {
      cell_splits(plan, before, after, open, gained, extra, pattern)
    }
  }
}
