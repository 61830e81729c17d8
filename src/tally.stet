// Counts each panel member's exposures one by one, with no bit rows. Every figure for reach comes
// from here, so the vector code can only affect which slots are proposed.
import ./market { Members, Weight }
import ./plain_count { weight_of }

// The number of exposures that a plan aims to give each person.
pub type Exposures = Int where it >= 1

// How many of a plan's slots a member saw.
pub type Count = u32

spec fn reach_part(weights: [Weight], times_seen: [Count], exposures: Int, member: Int) -> Int {
  if (times_seen.get(member) else 0) >= exposures { weight_of(weights, member) } else { 0 }
}

spec fn useful_part(weights: [Weight], times_seen: [Count], exposures: Int, member: Int) -> Int {
  weight_of(weights, member) * min(Int(times_seen.get(member) else 0), exposures)
}

pub type Tally {
  pub readonly weights: [Weight],
  pub readonly exposures: Exposures,
  pub readonly times_seen: List<Count>,  // By each member.
  pub readonly reach: Int = 0,  // People who saw at least `exposures` slots.
  pub readonly useful: Int = 0,  // Exposures, counting no more than `exposures` for any person.
}
  claim @times_seen.size == @weights.size
  claim @reach
    == range_list(0, @weights.size).sum(m => reach_part(@weights, @times_seen, @exposures, m))
  claim @useful
    == range_list(0, @weights.size).sum(m => useful_part(@weights, @times_seen, @exposures, m))

pub fn Tally.new(weights: [Weight], exposures: Exposures) -> Tally {
  claim result.weights == weights and result.exposures == exposures
  claim every count in result.times_seen { count == 0 }

  Tally { weights, exposures, times_seen: List.filled(weights.size, Count(0)) }
}

// Gives each of these members one exposure more, if `change` is 1, or one fewer, if it's -1.
pub fn Tally.count(edit self, viewers: Members, change: Int) {
  claim @weights == old @weights and @exposures == old @exposures
  claim every m in 0..@weights.size {
    @times_seen[m]
      == Int((old @times_seen)[m]) + if viewers.any(viewer => viewer == m) { change } else { 0 }
  }

  for done, member in viewers {
    invariant every m in 0..@weights.size {
      @times_seen[m]
        == Int((old @times_seen)[m])
          + if viewers[..done].any(viewer => viewer == m) { change } else { 0 }
    }

    if viewers.get(done + 24) is some(later) {
      @times_seen.prefetch(later)
      @weights.prefetch(later)
    }

    @set_times_seen(member, Int(@times_seen[member]) + change)
  }
}

fn Tally.set_times_seen(edit self, member: Size, count: Size) {
  claim @weights == old @weights and @exposures == old @exposures
  claim every m in 0..@weights.size {
    @times_seen[m] == if m == member { count } else { (old @times_seen)[m] }
  }

  weight = Int(@weights[member])
  before = Int(@times_seen[member])
  @times_seen[member] = Count(count)
  @reach += weight * (Int(count >= @exposures) - Int(before >= @exposures))
  @useful += weight * (min(count, @exposures) - min(before, @exposures))

  proof sum_differs_at(
    range_list(0, @weights.size),
    member,
    m => reach_part(@weights, old @times_seen, @exposures, m),
    m => reach_part(@weights, @times_seen, @exposures, m),
  )
  proof sum_differs_at(
    range_list(0, @weights.size),
    member,
    m => useful_part(@weights, old @times_seen, @exposures, m),
    m => useful_part(@weights, @times_seen, @exposures, m),
  )
}
