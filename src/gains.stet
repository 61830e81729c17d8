// What each slot would add to a plan, for all of the slots at once.
//
// A move only changes the exposures of its own slots' viewers. So the gains are kept up to date by
// intersecting the rows with just a few of those viewers.
import parallel
import ./audience { Audience }
import ./bit_rows { BitRows }
import ./tally { Tally, Target }

pub type Gains {
  pub readonly on_target: List<Int>,  // The slot's viewers who are one exposure short.
  pub readonly useful: List<Int>,     // The slot's viewers who are short by any number.
}

// Returns the gains for a plan with no slots, given the people in each slot's audience.
pub fn Gains.new(audiences: [Int], target: Target) -> Gains {
  on_target = if target == 1 { audiences.list() } else { List.filled(audiences.size, 0) }
  Gains { on_target, useful: audiences }
}

// Some people who saw one of the plan's slots, counted by each other slot that they saw. They're
// the only ones whose place in the gains depends on that slot.
pub data Margin { just_on_target: List<Int>, one_short: List<Int> }

// `tally` has to be one with the slot in it.
pub fn Margin.new(rows: BitRows, tally: Tally, viewers: Audience) -> Margin {
  var people = parallel.filled_by(2, short => people_short_by(rows, tally, viewers, short))
  Margin { just_on_target: people[0].take(), one_short: people[1].take() }
}

// Returns, for each slot, the people who saw it, are among `viewers` and are exactly this many
// exposures short of the target.
pub fn people_short_by(rows: BitRows, tally: Tally, viewers: Audience, short: Int) -> List<Int> {
  // Each viewer has at least the exposure that their own slot gives them.
  count = tally.target - short
  rows.people_in(if count > 0 { viewers.members_with(tally.exposures, count) } else { [] })
}

// Updates the gains for a slot with this margin joining the plan.
pub simd fn Gains.add(edit self, margin: Margin) {
  for slot, edit gain in @on_target { gain += margin.one_short[slot] - margin.just_on_target[slot] }
  for slot, edit gain in @useful { gain -= margin.just_on_target[slot] }
}

// Updates the gains for a slot with this margin leaving the plan.
pub simd fn Gains.drop(edit self, margin: Margin) {
  for slot, edit gain in @on_target { gain += margin.just_on_target[slot] - margin.one_short[slot] }
  for slot, edit gain in @useful { gain += margin.just_on_target[slot] }
}
