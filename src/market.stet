// What a plan is made from: the audience panel, and the slots that are for sale.
import parallel
import ./audience { Audience }
import ./plain_count { is_in_order, people_in_both, people_listed, total_weight_is_plain }

pub type Amount = Decimal(2)
pub type Money = Amount where it >= 0

// The number of people that one panel member stands for.
pub type Weight = u32

// A position in `Market.weights`.
pub type Member = u32

// Ascending order is what keeps a member from being in the list twice.
pub type Members = List<Member> where every i in 1..it.size { it[i - 1] < it[i] }

pub data Group { name: Text, members: Members }

pub data Slot { name: Text, channel: Text, price: Money, is_booked: Bool, viewers: Audience }

// The slots are the same, apart from who saw them.
pub spec fn have_same_terms(these: [Slot], those: [Slot]) -> Bool {
  these.size == those.size and every i, slot in these {
    slot.name == those[i].name
      and slot.channel == those[i].channel
      and slot.price == those[i].price
      and slot.is_booked == those[i].is_booked
  }
}

pub data Market { weights: List<Weight>, groups: List<Group>, slots: List<Slot> }

// Returns the number of people that these members stand for.
pub fn Market.people(self, members: [Member]) -> Int {
  proved require is_in_order(members)
  claim result == people_listed(@weights, members)

  proof total_weight_is_plain(@weights, members)
  members.sum(member => Int(@weights[member]))
}

// Returns the number of people who saw each slot.
pub fn Market.audiences(self) -> List<Int> {
  claim @has_audiences(result)

  parallel.map(@slots, slot => slot.viewers.people(@weights))
}

// The plain lists of these slots' viewers.
pub spec fn Market.viewers_of(self, slots: [Int]) -> [[Member]] {
  slots.map(slot => @viewers(slot))
}

pub spec fn Market.viewers(self, slot: Int) -> [Member] {
  if @slots.get(slot) is some(found) { found.viewers.plain() } else { [] }
}

// The plain count of the people who saw a slot.
pub spec fn Market.audience(self, slot: Int) -> Int { people_listed(@weights, @viewers(slot)) }

// The plain count of the people who saw both slots.
pub spec fn Market.overlap(self, slot: Int, other: Int) -> Int {
  people_in_both(@weights, @viewers(slot), @viewers(other))
}

pub spec fn Market.has_audiences(self, audiences: [Int]) -> Bool {
  audiences.size == @slots.size and every slot, people in audiences { people == @audience(slot) }
}

pub fn Market.everyone(self) -> Members {
  claim result.size == @weights.size and every i, member in result { member == i }

  List.filled_by(@weights.size, member => Member(member))
}

// Returns each channel that has a slot, once, in order of their names.
pub fn Market.channels(self) -> List<Text> {
  Set.of(@slots.map(slot => slot.channel)).keys().sorted()
}

// Returns the market with every other member deleted, and with no groups.
//
// Giving the others a weight of 0 wouldn't do. They'd still count toward the work that drafts are
// allowed, and so could change a plan.
pub fn Market.only(self, members: Members) -> Market {
  claim have_same_terms(result.slots, @slots)

  var new_numbers: List<Member?> = List.filled(@weights.size, none)
  for number, member in members { new_numbers[member] = Member(number) }

  slots = parallel.map(@slots, slot => {
    viewers = slot.viewers.unpack().filter_map(member => new_numbers[member])
    Slot { ..slot, viewers: Audience.of_any(viewers) }
  })

  Market { weights: members.map(member => @weights[member]), groups: [], slots }
}
