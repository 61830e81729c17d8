// The members who saw a slot, packed into two bytes each.
import ./market { Member, Members, Weight }

// The panel is divided into blocks, each small enough for its working data to stay in the cache.
pub const block_members = 8192

// A member's position within their block.
pub type Seat = u16 where it < block_members

// Block b's seats end at `ends[b]`. Blocks after the last member's have no entry.
pub type Audience { seats: List<Seat>, ends: List<u32> }
  where ends.size <= most_blocks
    and (every end in ends { end <= seats.size })
    and (every b in 1..ends.size { ends[b - 1] <= ends[b] })

const most_blocks = (1 << 32) / block_members

pub fn Audience.new(members: Members) -> Audience { pack(members) }

// The members may be in any order, and may be repeated.
pub fn Audience.of_any(take members: List<Member>) -> Audience {
  if not is_ascending(members) {
    members.sort_by_int(member => Int(member))
    members.dedup()
  }

  pack(members)
}

simd fn is_ascending(members: [Member]) -> Bool {
  var is_out_of_order: u32 = 0
  for i in 1..members.size { is_out_of_order |= u32(members[i - 1] >= members[i]) }
  is_out_of_order == 0
}

fn pack(members: [Member]) -> Audience {
  last = members.last() else return Audience { seats: [], ends: [] }
  var end: Size = 0
  ends = List.filled_by(last / block_members + 1, block => {
    end += members[end..].partition_point(member => member / block_members <= block)
    u32(end)
  })

  Audience { seats: seats_of(members), ends }
}

simd fn seats_of(members: [Member]) -> List<Seat> {
  members.map(member => Seat(member % block_members))
}

// Returns the seats of the viewers who are in this block, in ascending order.
pub fn Audience.in_block(self, block: Size) -> [Seat] {
  if block >= @ends.size { return @seats[..0] }
  @seats[if block == 0 { 0 } else { @ends[block - 1] }..@ends[block]]
}

// Returns the number of people that the members stand for. Fewer than 2^32 weights can't wrap.
pub fn Audience.people(self, weights: [Weight]) -> Int {
  var people: u64 = 0
  for block in 0..@ends.size {
    block_weights = weights.chunk_up_to(block, block_members)
    for seat in @in_block(block) { people = people +% u64(block_weights[seat]) }
  }

  Int(people)
}

pub fn Audience.members(self) -> Members {
  claim result == @unpack()

  @unpack()
}

// Returns the same as `members`, without testing that they're in order.
pub simd fn Audience.unpack(self) -> List<Member> {
  claim never panics

  var members = List.filled(@seats.size, Member(0)), start: Size = 0
  for block, end in @ends {
    first = Member(block * block_members)
    seats = @seats[start..end]
    for index, edit member in members[start..end] { member = first | seats[index] }
    start = end
  }

  members
}

// Returns the members whose bit is set in a row that has one for each member of the panel.
pub simd fn Audience.members_in(self, row: [u64]) -> List<Member> {
  var members = List<Member>(), found = [Member(0); 256]
  for block in 0..@ends.size {
    first = Member(block * block_members)
    words = row.chunk(block, block_members / 64)
    for seats in @in_block(block).chunks(found.size) {
      var count: Size = 0
      for seat in seats {
        found[count] = first | seat  // This is overwritten unless the bit is set.
        count += Int((words[seat / 64] >> (seat % 64)) & 1)
      }

      members.extend(found[..count])
    }
  }

  members
}
