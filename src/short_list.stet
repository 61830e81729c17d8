// Finds the best plan there is, when few slots are left to choose from, by trying every choice.
//
// Counting the panel for each choice would take minutes. But members who saw the same open slots
// fare alike, so they're added up in a Table. Deciding on a slot halves the table, and once all are
// decided, its one cell has the plan's score.
import ./plan { Plan, Score }
import ./purchase { Move, Purchase }
import ./tally { Tally }

// Each slot more would double the time and the memory.
const most_slots = 16

// The slots to add to the bookings, in order, and the score that they lead to.
pub data Choice { slots: List<Size>, score: Score }

// Returns none if there are too many slots to choose from.
pub fn best(booked: Plan) -> Choice? {
  var open = List<Size>()
  for slot, is_bought in booked.purchase.is_bought {
    if not is_bought { open.push(slot) }
  }

  if open.size > most_slots { return none }

  var purchase = copy booked.purchase
  best_choice(edit purchase, open, Table(booked, open))
}

// Leaves the purchase as it was. A tie goes to the choice that does without the later slot.
fn best_choice(edit purchase: Purchase, open: [Size], table: Table) -> Choice {
  slot = open.last() else {
    Worth { on_target, useful } = table.rows[0][0]
    return Choice { slots: [], score: Score { on_target, useful, cost: purchase.cost } }
  }

  rest = open[..open.size - 1]
  without = best_choice(edit purchase, rest, table.after_deciding(is_bought: false))
  if not purchase.allows(Move { added: slot }) { return without }

  purchase.apply(Move { added: slot })
  var including = best_choice(edit purchase, rest, table.after_deciding(is_bought: true))
  purchase.apply(Move { dropped: slot })
  including.slots.push(slot)
  if including.score.beats(without.score) { including } else { without }
}

// What some members add to a plan's score.
type Worth { on_target: Int = 0, useful: Int = 0 }

// A member's pattern has a bit for each open slot that they saw, and the last slot's is the lowest.
// `rows[extra][pattern]` is what the members with that pattern would be worth, if each had `extra`
// exposures on top of those from the slots that are bought.
type Table { rows: List<List<Worth>> }

fn Table.new(plan: Plan, open: [Size]) -> Table {
  patterns = patterns_of(plan, open)
  Table {
    rows: List.filled_by(
      open.size + 1,
      extra => row_of(plan.tally, patterns, 1 << open.size, extra),
    ),
  }
}

fn patterns_of(plan: Plan, open: [Size]) -> List<Size> {
  var patterns: List<Size> = List.filled(plan.tally.weights.size, 0)
  for slot in open {
    for edit pattern in patterns { pattern *= 2 }
    for member in plan.purchase.slots[slot].viewers.members() { patterns[member] += 1 }
  }

  patterns
}

fn row_of(tally: Tally, patterns: [Size], pattern_count: Size, extra: Size) -> List<Worth> {
  var row = List.filled(pattern_count, Worth {})
  for member, pattern in patterns {
    (weight, exposures) = (Int(tally.weights[member]), Int(tally.exposures[member]) + extra)
    if exposures >= tally.target { row[pattern].on_target += weight }
    row[pattern].useful += weight * min(exposures, tally.target)
  }

  row
}

// Returns the table for all but the last open slot. Buying it gives its viewers one exposure more.
fn Table.after_deciding(self, is_bought: Bool) -> Table {
  rows = List.filled_by(@rows.size - 1, extra => {
    List.filled_by(@rows[extra].size / 2, pattern => {
      others = @rows[extra][2 * pattern]
      viewers = @rows[extra + Int(is_bought)][2 * pattern + 1]
      Worth {
        on_target: others.on_target + viewers.on_target,
        useful: others.useful + viewers.useful,
      }
    })
  })

  Table { rows }
}
