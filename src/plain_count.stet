// What the claims mean by a plain count: go through the panel member by member, and add each weight
// at most once. None of this is ever run, and it calls none of the code that is.
import ./market { Member, Weight }

pub spec fn weight_of(weights: [Weight], member: Int) -> Int { weights.get(member) else 0 }

pub spec fn is_listed(members: [Member], member: Int) -> Bool {
  members.any(listed => listed == member)
}

// A list that's in order has nobody twice.
pub spec fn is_in_order(members: [Member]) -> Bool {
  every j in 0..members.size {
    every i in 0..j { members[i] < members[j] }
  }
}

// The people who are in the list.
pub spec fn people_listed(weights: [Weight], members: [Member]) -> Int {
  opaque

  range_list(0, weights.size).sum(m => weight_if_listed(weights, members, m))
}

// The people who are in both lists.
pub spec fn people_in_both(weights: [Weight], these: [Member], those: [Member]) -> Int {
  opaque

  range_list(0, weights.size).sum(m => {
    if is_listed(these, m) and is_listed(those, m) { weight_of(weights, m) } else { 0 }
  })
}

pub spec fn weight_if_listed(weights: [Weight], members: [Member], member: Int) -> Int {
  if is_listed(members, member) { weight_of(weights, member) } else { 0 }
}

// The code goes down a list, and not through the panel. That would count a repeated member twice.
pub spec fn total_weight(weights: [Weight], members: [Member]) -> Int {
  members.sum(member => weight_of(weights, member))
}

pub proof fn total_weight_is_plain(weights: [Weight], members: [Member]) {
  require is_in_order(members)
  claim total_weight(weights, members) == people_listed(weights, members)

  nobody_is_added_twice(members, weights.size, m => weight_of(weights, m))
}

// The total weight of just those members who are in the row.
pub spec fn weight_in_row(weights: [Weight], members: [Member], row: [Member]) -> Int {
  members.sum(member => weight_if_listed(weights, row, member))
}

pub proof fn weight_in_row_is_plain(weights: [Weight], members: [Member], row: [Member]) {
  require is_in_order(members)
  claim weight_in_row(weights, members, row) == people_in_both(weights, members, row)

  nobody_is_added_twice(members, weights.size, m => weight_if_listed(weights, row, m))
}

pub proof fn nobody_is_added_twice(members: [Member], panel_size: Int, part: fn(Int) -> Int) {
  require is_in_order(members), panel_size >= 0
  require every member in members { member < panel_size or part(member) == 0 }
  claim members.sum(member => part(member))
    == range_list(0, panel_size).sum(m => if is_listed(members, m) { part(m) } else { 0 })

  if members.last() is some(last) {
    earlier = members[..members.size - 1]
    nobody_is_added_twice(earlier, panel_size, part)

    if last < panel_size {
      sum_differs_at(
        range_list(0, panel_size),
        last,
        m => if is_listed(earlier, m) { part(m) } else { 0 },
        m => if is_listed(members, m) { part(m) } else { 0 },
      )
    }
  }
}

pub proof fn overlap_is_mutual(weights: [Weight], these: [Member], those: [Member]) {
  claim people_in_both(weights, these, those) == people_in_both(weights, those, these)
}

// Two slots can't share more people than one of them has, and a slot shares all of its own.
pub proof fn overlap_is_within_audience(weights: [Weight], these: [Member], those: [Member]) {
  claim 0 <= people_in_both(weights, these, those) <= people_listed(weights, these)
  claim people_in_both(weights, these, these) == people_listed(weights, these)
}
