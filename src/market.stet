// What a plan is made from: the audience panel, and the slots that are for sale.
import parallel
import ./audience { Audience }
import ./plain_count {
  is_in_order, is_listed, people_in_both, people_listed, total_weight_is_plain,
}

pub type Amount = Decimal(2)
pub type Money = Amount where it >= 0

// The number of people that one panel member stands for.
pub type Weight = u32

// A position in `Market.weights`.
pub type Member = u32

// Ascending order is what keeps a member from being in the list twice.
pub type Members = List<Member> where every i in 1..it.size { it[i - 1] < it[i] }

pub data Group { name: Text, members: Members }

pub data Slot { name: Text, channel: Text, price: Money, is_booked: Bool, viewers: Audience }

// The slots are the same, apart from who saw them.
pub spec fn have_same_terms(these: [Slot], those: [Slot]) -> Bool {
  these.size == those.size and every i, slot in these {
    slot.name == those[i].name
      and slot.channel == those[i].channel
      and slot.price == those[i].price
      and slot.is_booked == those[i].is_booked
  }
}

pub data Market { weights: List<Weight>, groups: List<Group>, slots: List<Slot> }

// Returns the number of people that these members stand for.
pub fn Market.people(self, members: [Member]) -> Int {
  proved require is_in_order(members)
  claim result == people_listed(@weights, members)

  proof total_weight_is_plain(@weights, members)
  members.sum(member => Int(@weights[member]))
}

pub fn Market.population(self) -> Int {
  claim result == @weights.sum()

  @weights.sum(weight => Int(weight))
}

// Returns the number of people who saw each slot.
pub fn Market.audiences(self) -> List<Int> {
  claim @has_audiences(result)

  parallel.map(@slots, slot => slot.viewers.people(@weights))
}

// The plain lists of these slots' viewers.
pub spec fn Market.viewers_of(self, slots: [Int]) -> [[Member]] {
  slots.map(slot => @viewers(slot))
}

pub spec fn Market.viewers(self, slot: Int) -> [Member] {
  if @slots.get(slot) is some(found) { found.viewers.plain() } else { [] }
}

// The plain count of the people who saw a slot.
pub spec fn Market.audience(self, slot: Int) -> Int { people_listed(@weights, @viewers(slot)) }

// The plain count of the people who saw both slots.
pub spec fn Market.overlap(self, slot: Int, other: Int) -> Int {
  people_in_both(@weights, @viewers(slot), @viewers(other))
}

pub spec fn Market.has_audiences(self, audiences: [Int]) -> Bool {
  audiences.size == @slots.size and every slot, people in audiences { people == @audience(slot) }
}

pub fn Market.everyone(self) -> Members {
  claim result.size == @weights.size and every i, member in result { member == i }

  List.filled_by(@weights.size, member => Member(member))
}

// Returns each channel that has a slot, once, in order of their names.
pub fn Market.channels(self) -> List<Text> {
  Set.of(@slots.map(slot => slot.channel)).keys().sorted()
}

// Member n of this market is `members[n]` of the whole one, and it has nobody else.
pub spec fn Market.is_cut_from(self, whole: Market, members: [Member]) -> Bool {
  have_same_terms(@slots, whole.slots)
    and @weights.size == members.size
    and (every n, member in members { whole.weights.get(member) == @weights[n] })
    and every i, slot in @slots {
      are_renumbered(slot.viewers.plain(), whole.slots[i].viewers.plain(), members)
    }
}

spec fn are_renumbered(kept: [Member], viewers: [Member], members: [Member]) -> Bool {
  every n: Int {
    is_listed(kept, n) == (members.get(n) is some(member) and is_listed(viewers, member))
  }
}

// Returns the market with every other member deleted, and with no groups.
//
// Giving the others a weight of 0 wouldn't do. They'd still count toward the work that drafts are
// allowed, and so could change a plan.
pub fn Market.only(self, members: Members) -> Market {
  claim result.is_cut_from(self, members)

  var new_numbers: List<Member?> = List.filled(@weights.size, none)
  for number, member in members {
    invariant are_positions_in(new_numbers, members[..number])

    new_numbers[member] = Member(number)
  }

  kept: ProofOnly<List<Member>> = proof_only(members)
  slots = parallel.map(@slots, slot => {
    Slot { ..slot, viewers: renumber(slot.viewers, new_numbers, kept) }
  })

  Market { weights: members.map(member => @weights[member]), groups: [], slots }
}

// Each member who's in the list has their position in it for a number, and the rest have none.
spec fn are_positions_in(numbers: [Member?], members: [Member]) -> Bool {
  (every n, member in members {
    member < numbers.size and numbers[member] is some(k) and k == n
  })
    and every m, number in numbers {
      if number is some(n) { n < members.size and members[n] == m }
    }
}

fn renumber(viewers: Audience, numbers: [Member?], members: ProofOnly<List<Member>>) -> Audience {
  proved require are_positions_in(numbers, members)
  claim are_renumbered(result.plain(), viewers.plain(), members)

  Audience.of_any(viewers.unpack().filter_map(member => numbers[member]))
}
