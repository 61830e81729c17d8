// The members who saw a slot, packed into two bytes each.
import ./market { Member, Members }

// The panel is divided into blocks, each small enough for its working data to stay in the cache.
pub const block_members = 8192

// A member's position within their block.
pub type Seat = u16 where it < block_members

// Block b's seats end at `ends[b]`. Blocks after the last member's have no entry.
pub type Audience { seats: List<Seat>, ends: List<u32> }

pub fn Audience.new(members: Members) -> Audience {
  last = members.last() else return Audience { seats: [], ends: [] }
  var end: Size = 0
  ends = List.filled_by(last / block_members + 1, block => {
    end += members[end..].partition_point(member => member / block_members <= block)
    u32(end)
  })

  Audience { seats: seats_of(members), ends }
}

simd fn seats_of(members: [Member]) -> List<Seat> {
  members.map(member => Seat(member % block_members))
}

pub fn Audience.size(self) -> Size { @seats.size }

// Returns the seats of the viewers who are in this block, in ascending order.
pub fn Audience.in_block(self, block: Size) -> [Seat] {
  if block >= @ends.size { return @seats[..0] }
  @seats[if block == 0 { 0 } else { @ends[block - 1] }..@ends[block]]
}

pub fn Audience.members(self) -> Members { @unpack() }

// Returns the same as `members`, without testing that they're in order.
pub simd fn Audience.unpack(self) -> List<Member> {
  var members = List.filled(@seats.size, Member(0)), start: Size = 0
  for block, end in @ends {
    first = Member(block * block_members)
    seats = @seats[start..end]
    for index, edit member in members[start..end] { member = first | seats[index] }
    start = end
  }

  members
}
