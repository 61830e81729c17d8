// Counts each panel member's exposures one by one, with no bit rows. Every figure for reach comes
// from here, so the vector code can only affect which slots are proposed.
import ./market { Members, Weight }
import ./plain_count { weight_of }

// The number of exposures that a plan aims to give each person.
pub type Target = Int where it >= 1

// How many of a plan's slots a member saw.
pub type Count = u32

spec fn reach_part(weights: [Weight], exposures: [Count], target: Int, member: Int) -> Int {
  if (exposures.get(member) else 0) >= target { weight_of(weights, member) } else { 0 }
}

spec fn useful_part(weights: [Weight], exposures: [Count], target: Int, member: Int) -> Int {
  weight_of(weights, member) * min(Int(exposures.get(member) else 0), target)
}

pub type Tally {
  pub readonly weights: [Weight],
  pub readonly target: Target,
  pub readonly exposures: List<Count>,
  pub readonly reach: Int = 0,   // People with at least `target` exposures.
  pub readonly useful: Int = 0,  // Exposures, counting no more than `target` for any person.
}
  claim @exposures.size == @weights.size
  claim @reach
    == range_list(0, @weights.size).sum(m => reach_part(@weights, @exposures, @target, m))
  claim @useful
    == range_list(0, @weights.size).sum(m => useful_part(@weights, @exposures, @target, m))

pub fn Tally.new(weights: [Weight], target: Target) -> Tally {
  claim result.weights == weights and result.target == target
  claim every count in result.exposures { count == 0 }

  Tally { weights, target, exposures: List.filled(weights.size, Count(0)) }
}

// Gives each of these members one exposure more, if `change` is 1, or one fewer, if it's -1.
pub fn Tally.count(edit self, viewers: Members, change: Int) {
  claim @weights == old @weights and @target == old @target
  claim every m in 0..@weights.size {
    @exposures[m]
      == Int((old @exposures)[m]) + if viewers.any(viewer => viewer == m) { change } else { 0 }
  }

  for done, member in viewers {
    invariant every m in 0..@weights.size {
      @exposures[m]
        == Int((old @exposures)[m])
          + if viewers[..done].any(viewer => viewer == m) { change } else { 0 }
    }

    if viewers.get(done + 24) is some(later) {
      @exposures.prefetch(later)
      @weights.prefetch(later)
    }

    @set_exposures(member, Int(@exposures[member]) + change)
  }
}

fn Tally.set_exposures(edit self, member: Size, count: Size) {
  claim @weights == old @weights and @target == old @target
  claim every m in 0..@weights.size {
    @exposures[m] == if m == member { count } else { (old @exposures)[m] }
  }

  weight = Int(@weights[member])
  before = Int(@exposures[member])
  @exposures[member] = Count(count)
  @reach += weight * (Int(count >= @target) - Int(before >= @target))
  @useful += weight * (min(count, @target) - min(before, @target))

  proof sum_differs_at(
    range_list(0, @weights.size),
    member,
    m => reach_part(@weights, old @exposures, @target, m),
    m => reach_part(@weights, @exposures, @target, m),
  )
  proof sum_differs_at(
    range_list(0, @weights.size),
    member,
    m => useful_part(@weights, old @exposures, @target, m),
    m => useful_part(@weights, @exposures, @target, m),
  )
}
