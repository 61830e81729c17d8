// Each slot's audience as a row of bits, one for each panel member, and the vector code that
// intersects a set of members with all of the rows.
//
// The lanes of a vector are different slots, and not different parts of one row. So the rows are
// stored by column: a word has one member's bits from 8 rows, and masks that member's weight into
// 8 sums at once. Members outside the set are never loaded, and words of zeros aren't stored.
part bit_layout, tile_building

import parallel
import cpu/simd512
import ./audience { Seat, block_members }
import ./market { Market, Member, Weight }
import ./plain_count { is_listed }

const lanes = 8

// A tile is as many rows as can have their sums in the fastest cache.
const tile_rows = 8192

// The first of a word's rows in its tile.
type Place = u16 where it <= tile_rows - lanes

// Bit k of word w is set if the member is in row `places[w] + k`. Words come in strings, so that
// the loop over a column has no remainder.
const string_words = 8
type String { places: [Place; string_words], bits: [u8; string_words] }

// The places differ so that no sum waits for another.
const blank_string = String { places: [0, 8, 16, 24, 32, 40, 48, 56], bits: [0; string_words] }

// A tile's rows are divided into this many stretches.
const stretches = 8

// A member's column begins at the string `start`, and has the last rows first. Its first `sizes[s]`
// strings cover stretch s and all after it. Knowing that early makes the loop much faster.
type Head { start: u32, weight: Weight, sizes: [u8; stretches] }

// All of a tile's columns are in one list, since that gets the huge pages that random reads need.
type Tile { heads: List<Head>, strings: List<String>, stretch_rows: Size where it > 0 }

pub type BitRows { tiles: List<Tile>, pub readonly row_count: Size }

// Returns a row for each of the market's slots.
pub fn BitRows.new(market: Market) -> BitRows {
  BitRows.of(market, List.filled_by(market.slots.size, slot => slot))
}

// Returns a row for each of these slots, in this order.
pub fn BitRows.of(market: Market, slots: [Int]) -> BitRows {
  tiles = slots.chunks(tile_rows).map(tile_slots => Tile(market, tile_slots))
  BitRows { tiles, row_count: slots.size }
}

// Returns, for each row, the number of people in it that these members stand for. No member may be
// listed twice.
pub fn BitRows.people_in(self, members: [Member]) -> List<Int> {
  var people = List.filled(@row_count, 0)
  @add_people(members, 0, edit people)
  people
}

// Returns the number of people in each row.
pub fn BitRows.audiences(self) -> List<Int> {
  member_count = @tiles.first()?.heads.size else 0
  parallel.fold(
    member_count.ceil_div(block_members),
    8,
    List.filled(@row_count, 0),
    (edit people, block) => {
      first = block * block_members
      size = min(block_members, member_count - first)
      @add_people(List.filled_by(size, seat => Member(first + seat)), 0, edit people)
    },
    (edit people, take more) => for row, count in more { people[row] += count },
  )
}

// Adds what `people_in` would return to `people`, but only for the rows from `first_row` on.
pub fn BitRows.add_people(self, members: [Member], first_row: Size, edit people: [Int]) {
  require people.size == @row_count

  for number in first_row / tile_rows..@tiles.size {
    skipped = max(first_row - number * tile_rows, 0)
    var done: Size = 0
    while done < members.size {
      done += @tiles[number].intersect(
        members[done..],
        skipped,
        edit people.chunk_up_to(number, tile_rows),
      )
    }
  }
}

// How many members ahead of the sums to ask for a column, and for the head that says where it is.
const column_lead = 8
const head_lead = 20

// Takes members until they'd stand for 2^32 people, so that no lane can overflow, and returns how
// many it took. The sum wraps only to keep a guard out of the loop.
simd fn Tile.intersect(self, members: [Member], first_row: Size, edit people: [Int]) -> Size {
  require first_row <= people.size <= tile_rows

  simd512.enable()
  stretch = min(first_row / @stretch_rows, stretches - 1)
  var sums = [u32(0); tile_rows], room = u32.max_value(), taken = members.size
  for index, member in members {
    if members.get(index + head_lead) is some(later) { @heads.prefetch(later) }
    if members.get(index + column_lead) is some(soon) {
      next = @heads[soon]
      last = Int(next.sizes[stretch]) - 1
      for ahead in [0, 3, 6, 9] { @strings.prefetch(next.start + min(ahead, last)) }
    }

    head = @heads[member]
    if head.weight > room {
      taken = index
      break
    }

    room -= head.weight
    weight = [head.weight; lanes]
    for string in @strings[head.start..Int(head.start) + head.sizes[stretch]] {
      for half in 0..2 {
        // Four words are spread over the lanes at once, and each lane picks its bit from each.
        bits = [string.bits.load_le32(4 * half); lanes]
        for word in 0..4 {
          place = Int(string.places[4 * half + word])
          var sum = [u32(0); lanes]
          for k in 0..lanes { sum[k] = sums[place + k] }
          for k in 0..lanes {
            has_bit = bits[k] & (u32(1) << (word * lanes + k)) != 0
            sum[k] = if has_bit { sum[k] +% weight[k] } else { sum[k] }
          }

          for k in 0..lanes { sums[place + k] = sum[k] }
        }
      }
    }
  }

  for row in first_row..people.size { people[row] += sums[row] }
  taken
}
