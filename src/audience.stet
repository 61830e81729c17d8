// The members who saw a slot, packed into two bytes each.
import ./market { Member, Members, Weight }
import ./plain_count { is_in_order, is_listed, people_listed, total_weight, total_weight_is_plain }

// The panel is divided into blocks, each small enough for its working data to stay in the cache.
pub const block_members = 8192

// A member's position within their block.
pub type Seat = u16 where it < block_members

// Block b's seats end at `ends[b]`. Blocks after the last member's have no entry.
pub type Audience { seats: List<Seat>, ends: List<u32> }
  where ends.size <= most_blocks
    and (every end in ends { end <= seats.size })
    and (every b in 1..ends.size { ends[b - 1] <= ends[b] })
  claim @seats.size == (@ends.last() else 0)
  claim is_in_order(@plain())

const most_blocks = (1 << 32) / block_members

// The plain list of viewers, which is what other modules' claims are about. `new` claims that it's
// the list that was packed.
pub spec fn Audience.plain(self) -> [Member] { members_at(@seats, @ends) }

spec fn members_at(seats: [Seat], ends: [u32]) -> [Member] {
  opaque

  claim result.size == seats.size

  range_list(0, seats.size).map(i => member_at(seats, ends, i))
}

spec fn member_at(seats: [Seat], ends: [u32], i: Int) -> Member {
  Member(min(block_at(ends, i), most_blocks - 1) * block_members + (seats.get(i) else 0))
}

spec fn block_at(ends: [u32], i: Int) -> Int { ends.find_where(end => i < end) else 0 }

spec fn start_of(ends: [u32], block: Int) -> Int { ends.get(block - 1) else 0 }

pub fn Audience.new(members: Members) -> Audience {
  claim result.plain() == members

  pack(members)
}

// The members may be in any order, and may be repeated.
pub fn Audience.of_any(take members: List<Member>) -> Audience {
  claim every m: Int { is_listed(result.plain(), m) == is_listed(old members, m) }

  pack(distinct_members(members))
}

// Returns the members in ascending order, each once.
pub fn distinct_members(take members: List<Member>) -> List<Member> {
  claim is_in_order(result)
  claim every m: Int { is_listed(result, m) == is_listed(old members, m) }

  if not is_ascending(members) {
    members.sort_by_int(member => Int(member))
    members.dedup()
  }

  members
}

simd fn is_ascending(members: [Member]) -> Bool {
  claim result == every i in 1..members.size { members[i - 1] < members[i] }

  var is_out_of_order: u32 = 0
  for i in 1..members.size { is_out_of_order |= u32(members[i - 1] >= members[i]) }
  is_out_of_order == 0
}

fn pack(members: [Member]) -> Audience {
  proved require is_in_order(members)
  claim result.plain() == members

  last = members.last() else return Audience { seats: [], ends: [] }
  var end: Size = 0
  ends = List.filled_by(last / block_members + 1, block => {
    invariant every i, member in members { (i < end) == (member / block_members < block) }

    end += members[end..].partition_point(member => member / block_members <= block)
    u32(end)
  })

  prove every b in 0..ends.size {
    every i, member in members { (i < ends[b]) == (member / block_members <= b) }
  }

  prove every i, member in members { block_at(ends, i) == member / block_members }
  Audience { seats: seats_of(members), ends }
}

simd fn seats_of(members: [Member]) -> List<Seat> {
  members.map(member => Seat(member % block_members))
}

// Returns the seats of the viewers who are in this block, in ascending order.
pub fn Audience.in_block(self, block: Size) -> [Seat] {
  claim every seat in 0..block_members {
    result.any(each => each == seat) == is_listed(@plain(), block * block_members + seat)
  }

  proof if block < @ends.size { block_is_plain(self, block) }

  if block >= @ends.size { return @seats[..0] }
  @seats[if block == 0 { 0 } else { @ends[block - 1] }..@ends[block]]
}

// A block's seats are those of its own stretch of the plain list.
proof fn block_is_plain(audience: Audience, block: Int) {
  require 0 <= block < audience.ends.size
  claim every i in start_of(audience.ends, block)..audience.ends[block] {
    audience.plain()[i] == block * block_members + audience.seats[i]
  }
}

pub fn Audience.is_within(self, panel_size: Size) -> Bool {
  claim result == every member in @plain() { member < panel_size }

  seat = @seats.last() else return true
  block = @ends.find_where(end => end == @seats.size) else panic("the last seat is in a block")
  block * block_members + seat < panel_size
}

// Returns the number of people that the members stand for.
pub fn Audience.people(self, weights: [Weight]) -> Int {
  claim result == people_listed(weights, @plain())

  var people: u64 = 0
  for block in 0..@ends.size {
    invariant people == total_weight(weights, @plain()[..start_of(@ends, block)])
    invariant people <= start_of(@ends, block) * Weight.max_value()

    spec start = start_of(@ends, block)
    proof block_is_plain(self, block)
    block_weights = weights.chunk_up_to(block, block_members)
    for done, seat in @in_block(block) {
      invariant people == total_weight(weights, @plain()[..start + done])

      // There are fewer than 2^32 seats, so the sum never wraps.
      invariant people <= (start + done) * Weight.max_value()

      people = people +% u64(block_weights[seat])
    }
  }

  proof total_weight_is_plain(weights, @plain())
  Int(people)
}

pub fn Audience.member_count(self) -> Size { @seats.size }

pub fn Audience.members(self) -> Members {
  claim result == @plain()

  @unpack()
}

// Returns the same as `members`, without testing that they're in order.
pub simd fn Audience.unpack(self) -> List<Member> {
  claim never panics
  claim result == @plain()

  var members = List.filled(@seats.size, Member(0)), start: Size = 0
  for block, end in @ends {
    invariant start == start_of(@ends, block)
    invariant every b in 0..block { @ends[b] <= start }
    invariant every i in 0..start { members[i] == member_at(@seats, @ends, i) }

    first = Member(block * block_members)
    seats = @seats[start..end]
    for index, edit member in members[start..end] { member = first | seats[index] }
    start = end
  }

  members
}

// Returns the members whose bit is set in a row that has one for each member of the panel.
pub simd fn Audience.members_in(self, row: [u64]) -> List<Member> {
  var members = List<Member>(), found = [Member(0); 256]
  for block in 0..@ends.size {
    first = Member(block * block_members)
    words = row.chunk(block, block_members / 64)
    for seats in @in_block(block).chunks(found.size) {
      var count: Size = 0
      for seat in seats {
        found[count] = first | seat  // This is overwritten unless the bit is set.
        count += Int((words[seat / 64] >> (seat % 64)) & 1)
      }

      members.extend(found[..count])
    }
  }

  members
}
