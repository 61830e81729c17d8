// What the claims mean by a plain count: go through the panel member by member, and add each weight
// at most once. None of this is ever run, and it calls none of the code that is.
import ./market { Member, Weight }

pub spec fn weight_of(weights: [Weight], member: Int) -> Int { weights.get(member) else 0 }

pub spec fn is_listed(members: [Member], member: Int) -> Bool {
  members.any(listed => listed == member)
}

// A list that's in order has nobody twice.
pub spec fn is_in_order(members: [Member]) -> Bool {
  every j in 0..members.size {
    every i in 0..j { members[i] < members[j] }
  }
}
