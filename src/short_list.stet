// Finds the best plan there is, when few slots are left to choose from, by trying every choice.
//
// Counting the panel for each choice would take minutes. But members who saw the same open slots
// fare alike, so they're added up in a Table. Deciding on a slot halves the table, and once all are
// decided, its one cell has the plan's score.
part short_list_proof

import ./market { Members }
import ./plain_count { is_listed, weight_of }
import ./plan { Plan, Score, Step, one_more_slot, saw, times_seen }
import ./purchase { Move, Purchase, is_within_limits, less_is_within_limits, moved }

// Each slot more would double the time and the memory.
const most_slots = 16

// The slots to add to the bookings, in order, and the score that they lead to.
pub data Choice { slots: List<Size>, score: Score }

// Returns the plan that the choice makes, and the steps that add its slots.
pub fn Choice.added_to(self, booked: Plan) -> (Plan, List<Step>) {
  from booked
  claim result.0.has_same_inputs(booked) and result.0.score() == @score

  var plan = copy booked, steps = List<Step>()
  for slot in @slots {
    move = Move { added: slot }
    if not plan.try_move(move) {
      panic("each slot of a best plan fits, and gives a useful exposure")
    }

    steps.push(Step { move, score: plan.score() })
  }

  if plan.score() != @score {
    panic("the short list's table and the member-by-member count disagree")
  }

  (plan, steps)
}

// Returns none if there are too many slots to choose from.
pub fn best(booked: Plan) -> Choice? {
  spec is_booked = booked.purchase.is_bought
  claim (result is none) == (is_booked.count(each => not each) > 16)
  claim if result is some(choice) { booked.no_choice_beats(choice.score.goal(), is_booked) }

  var open = List<Size>()
  for slot, is_bought in booked.purchase.is_bought {
    invariant open.size == is_booked[..slot].count(each => not each)
    invariant every i in 0..slot { is_booked[i] or open.has(i) }

    if not is_bought { open.push(slot) }
  }

  if open.size > most_slots { return none }

  var purchase = copy booked.purchase
  best_choice(booked, edit purchase, open, Table(booked, open))
}

// Leaves the purchase as it was. A tie goes to the choice that does without the later slot.
// Only the claims use `booked`, for its panel and its exposures.
fn best_choice(booked: Plan, edit purchase: Purchase, open: [Size], table: Table) -> Choice {
  proved require purchase.slots == booked.purchase.slots
  proved require identical(purchase.limits, booked.purchase.limits)
  proved require table.is_for(booked, purchase.is_bought, open)
  claim purchase.slots == old purchase.slots and identical(purchase.limits, old purchase.limits)
  claim purchase.is_bought == old purchase.is_bought
  claim every rival: [Bool] {
    if is_option(rival, booked, old purchase.is_bought, open) {
      booked.goal_with(rival) <= result.score.goal()
    }
  }

  spec before = purchase.is_bought
  slot = open.last() else {
    proof last_cell_is_goal(booked, before)
    prove every rival: [Bool] {
      if is_option(rival, booked, before, open) { rival == before }
    }

    Worth { reach, useful } = table.rows[0][0]
    return Choice { slots: [], score: Score { reach, useful, cost: purchase.cost } }
  }

  rest = open[..open.size - 1]
  spec after = moved(before, Move { added: slot })
  proof options_split(booked, before, open)
  proof half_is_right(table, booked, before, before, open, 0)
  without = best_choice(booked, edit purchase, rest, table.after_deciding(is_bought: false))
  if not purchase.allows(Move { added: slot }) { return without }

  proof one_more_slot(booked.purchase.slots, before, after, slot)
  proof half_is_right(table, booked, before, after, open, 1)
  purchase.apply(Move { added: slot })
  var including = best_choice(booked, edit purchase, rest, table.after_deciding(is_bought: true))
  purchase.apply(Move { dropped: slot })
  including.slots.push(slot)
  if including.score.beats(without.score) { including } else { without }
}

// What some members add to a plan's score.
type Worth { reach: Int = 0, useful: Int = 0 }

// A member's pattern has a bit for each open slot that they saw, and the last slot's is the lowest.
// `rows[extra][pattern]` is what the members with that pattern would be worth, if each had `extra`
// exposures on top of those from the slots that are bought.
type Table { rows: List<List<Worth>> }

fn Table.new(plan: Plan, open: [Size]) -> Table {
  claim result.is_for(plan, plan.purchase.is_bought, open)

  patterns = patterns_of(plan, open)
  Table {
    rows: List.filled_by(open.size + 1, extra => row_of(plan, patterns, 1 << open.size, extra)),
  }
}

fn patterns_of(plan: Plan, open: [Size]) -> List<Size> {
  claim result.size == plan.tally.weights.size
  claim every m, pattern in result { pattern == pattern_of(plan, open, m) }

  var patterns: List<Size> = List.filled(plan.tally.weights.size, 0)
  for slot in open {
    append_bit(edit patterns, plan.purchase.slots[slot].viewers.members())
  }

  patterns
}

fn append_bit(edit patterns: [Size], viewers: Members) {
  claim every m, pattern in patterns {
    pattern == 2 * (old patterns)[m] + if is_listed(viewers, m) { 1 } else { 0 }
  }

  for edit pattern in patterns { pattern *= 2 }
  for done, member in viewers {
    invariant every m, pattern in patterns {
      pattern == 2 * (old patterns)[m] + if is_listed(viewers[..done], m) { 1 } else { 0 }
    }

    patterns[member] += 1
  }
}

fn row_of(plan: Plan, patterns: [Size], pattern_count: Size, extra: Size) -> List<Worth> {
  claim every pattern, cell in result {
    (cell.reach, cell.useful) == worth_so_far(plan, patterns, extra, pattern, patterns.size)
  }

  tally = plan.tally
  var row = List.filled(pattern_count, Worth {})
  for member, pattern in patterns {
    invariant every p, cell in row {
      (cell.reach, cell.useful) == worth_so_far(plan, patterns, extra, p, member)
    }

    (weight, times) = (Int(tally.weights[member]), Int(tally.times_seen[member]) + extra)
    if times >= tally.exposures { row[pattern].reach += weight }
    row[pattern].useful += weight * min(times, tally.exposures)
  }

  row
}

// Returns the table for all but the last open slot. Buying it gives its viewers one exposure more.
fn Table.after_deciding(self, is_bought: Bool) -> Table {
  claim result.is_half_of(self, Int(is_bought))

  rows = List.filled_by(@rows.size - 1, extra => {
    List.filled_by(@rows[extra].size / 2, pattern => {
      others = @rows[extra][2 * pattern]
      viewers = @rows[extra + Int(is_bought)][2 * pattern + 1]
      Worth { reach: others.reach + viewers.reach, useful: others.useful + viewers.useful }
    })
  })

  Table { rows }
}
