// What each slot would add to a plan, for all of the slots at once.
//
// A move only changes the exposures of its own slots' viewers. So the gains are kept up to date by
// intersecting the rows with just a few of those viewers.
import parallel
import ./audience { Audience, block_members }
import ./bit_rows { BitRows }
import ./tally { Tally, Exposures }

pub type Gains {
  pub readonly reach: List<Int>,   // The slot's viewers who are one exposure short.
  pub readonly useful: List<Int>,  // The slot's viewers who are short by any number.
}

// Returns the gains for a plan with no slots, given the people in each slot's audience.
pub fn Gains.new(audiences: [Int], exposures: Exposures) -> Gains {
  reach = if exposures == 1 { audiences.list() } else { List.filled(audiences.size, 0) }
  Gains { reach, useful: audiences }
}

// A plan's members whose place in the gains depends on any one of their exposures, as bit rows.
// They're far smaller than the tally, so they stay in the cache.
pub type Fringe { just_reached: List<u64>, one_short: List<u64>, exposures: Exposures }

// Returns the fringe of a plan with no slots. Only the bits of bought slots' viewers are ever read.
pub fn Fringe.new(member_count: Size, exposures: Exposures) -> Fringe {
  nobody = List.filled(member_count.round_up(block_members) / 64, u64(0))
  Fringe { just_reached: nobody, one_short: nobody, exposures }
}

// Catches up with a change to these viewers' exposures.
pub simd fn Fringe.update(edit self, tally: Tally, viewers: Audience) {
  exposures = @exposures
  for member in viewers.unpack() {
    (word, bit, count) = (member / 64, member % 64, tally.times_seen[member])
    others = ~(u64(1) << bit)
    @just_reached[word] = (@just_reached[word] & others) | (u64(count == exposures) << bit)
    @one_short[word] = (@one_short[word] & others) | (u64(count == exposures - 1) << bit)
  }
}

// Returns, for each slot, the people who saw it and a bought slot with these viewers, and are just
// reached, with no exposure to spare.
pub fn Fringe.people_just_reached(self, rows: BitRows, viewers: Audience) -> List<Int> {
  rows.people_in(viewers.members_in(@just_reached))
}

// Does the same for those who are one exposure short.
pub fn Fringe.people_one_short(self, rows: BitRows, viewers: Audience) -> List<Int> {
  // If one exposure is enough, they have none, so none of them saw a slot that's in the plan.
  rows.people_in(if @exposures == 1 { [] } else { viewers.members_in(@one_short) })
}

// Both of those, for the viewers of a slot that's in the plan.
pub data Margin { just_reached: List<Int>, one_short: List<Int> }

pub fn Fringe.margin(self, rows: BitRows, viewers: Audience) -> Margin {
  (just_reached, one_short) = parallel.both_complete(
    () => @people_just_reached(rows, viewers),
    () => @people_one_short(rows, viewers),
  )

  Margin { just_reached, one_short }
}

// Updates the gains for a slot with this margin joining the plan.
pub simd fn Gains.add(edit self, margin: Margin) {
  for slot, edit gain in @reach { gain += margin.one_short[slot] - margin.just_reached[slot] }
  for slot, edit gain in @useful { gain -= margin.just_reached[slot] }
}

// Updates the gains for a slot with this margin leaving the plan.
pub simd fn Gains.drop(edit self, margin: Margin) {
  for slot, edit gain in @reach { gain += margin.just_reached[slot] - margin.one_short[slot] }
  for slot, edit gain in @useful { gain += margin.just_reached[slot] }
}
