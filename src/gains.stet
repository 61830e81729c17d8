// What each slot would add to a plan, for all of the slots at once.
//
// A move only changes the exposures of its own slots' viewers. So after the first count, the gains
// are kept up to date by intersecting the rows with just a few of those viewers.
import ./bit_rows { BitRows }
import ./market { Member }
import ./tally { Tally }

pub type Gains {
  pub readonly on_target: List<Int>,  // The slot's viewers who are one exposure short.
  pub readonly useful: List<Int>,     // The slot's viewers who are short by any number.
}

pub fn Gains.new(rows: BitRows, tally: Tally) -> Gains {
  everyone = List.filled_by(tally.weights.size, member => Member(member))
  Gains {
    on_target: people_where(rows, tally, everyone, count => count == tally.target - 1),
    useful: people_where(rows, tally, everyone, count => count < tally.target),
  }
}

// Updates the gains for a slot with these viewers joining the plan, if `change` is 1, or leaving
// it, if that's -1. Either way, `tally` has to be the one with the slot in it.
pub fn Gains.update(edit self, rows: BitRows, tally: Tally, viewers: [Member], change: Int) {
  just_on_target = people_where(rows, tally, viewers, count => count == tally.target)
  one_short = people_where(rows, tally, viewers, count => count == tally.target - 1)
  for slot in 0..@useful.size {
    @on_target[slot] += change * (one_short[slot] - just_on_target[slot])
    @useful[slot] -= change * just_on_target[slot]
  }
}

// Returns, for each slot, the people who saw it, are among `members` and have a count of exposures
// that passes the test.
fn people_where(
  rows: BitRows,
  tally: Tally,
  members: [Member],
  test: fn(Size) -> Bool,
) -> List<Int> {
  rows.people_in(members.filter(member => test(tally.exposures[member])))
}
