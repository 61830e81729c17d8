// Each slot's audience as a row of bits, one for each panel member, and the vector code that
// intersects a set of members with all of the rows.
//
// The lanes of a vector are different slots, and not different parts of one row. So the rows are
// stored by column: a word has one member's bits from 16 rows, and masks that member's weight into
// 16 sums at once. Members outside the set are never loaded, and words of zeros aren't stored.
import parallel
import cpu/simd512
import ./audience { Audience, Seat, block_members }
import ./market { Market, Member, Weight }

const lanes = 16

// A tile is as many rows as can have their sums in the fastest cache.
const tile_vectors = 512
const tile_rows = lanes * tile_vectors

// Bit k is set if the member is in row `vector * lanes + k` of the tile.
type Word { vector: u16 where it < tile_vectors, bits: u16 }

// Words come in fours, so that the loop over a column has no remainder.
type Quad = [Word; 4]

const quads_per_cache_line = 4

// A member's column is the quads from their `start` to the next member's, with the last rows first.
type Head { start: u32, weight: Weight }

// The columns of one block of members. There's an extra head, for where the last column ends.
type Block { heads: List<Head>, quads: List<Quad> }

type Tile { blocks: List<Block>, usual_quads: Size }

pub type BitRows { tiles: List<Tile>, pub readonly row_count: Size }

// Returns a row for each of the market's slots.
pub fn BitRows.new(market: Market) -> BitRows {
  BitRows.of(market, List.filled_by(market.slots.size, slot => slot))
}

// Returns a row for each of these slots, in this order.
pub fn BitRows.of(market: Market, slots: [Int]) -> BitRows {
  weights = market.weights.chunks(block_members).list()
  tiles = slots.chunks(tile_rows).map(tile_slots => {
    blocks = parallel.filled_by(weights.size, block => {
      Block(weights[block], tile_slots.map(slot => market.slots[slot].viewers.in_block(block)))
    })

    quad_count = blocks.sum(block => block.quads.size)
    Tile { blocks, usual_quads: quad_count / max(market.weights.size, 1) }
  })

  BitRows { tiles, row_count: slots.size }
}

// A word that isn't in its member's column yet.
type LooseWord { seat: Seat, bits: u16 }

fn Block.new(weights: [Weight], rows: [[Seat]]) -> Block {
  var loose = List.filled(rows.sum(row => row.size) + 1, LooseWord { seat: 0, bits: 0 })
  var counts = [u32(0); block_members]
  ends = gather_words(rows, edit loose, edit counts)

  // Each count turns into the position of its member's next word.
  var heads = List.filled(weights.size + 1, Head { start: 0, weight: 0 }), start: u32 = 0
  for seat, weight in weights {
    heads[seat] = Head { start, weight }
    start += (counts[seat] + 3) / 4
    counts[seat] = heads[seat].start * 4
  }

  heads[weights.size].start = start
  var quads = List.filled(start, [Word { vector: 0, bits: 0 }; 4])
  for vector in reverse 0..ends.size - 1 {
    blank = Word { vector: u16(vector), bits: 0 }
    for word in loose[ends[vector]..ends[vector + 1]] {
      at = counts[word.seat]
      counts[word.seat] = at + 1
      quads[at / 4][at % 4] = Word { ..blank, bits: word.bits }
    }
  }

  Block { heads, quads }
}

// Puts the rows' words in `loose`, and counts each member's. Returns the bounds of each vector's.
fn gather_words(
  rows: [[Seat]],
  edit loose: [LooseWord],
  edit counts: [u32; block_members],
) -> List<Size> {
  var bits = [u16(0); block_members], ends: List<Size> = [0], end: Size = 0
  for first in 0..rows.size by lanes {
    start = end
    for lane, row in rows[first..min(first + lanes, rows.size)] {
      if rows.get(first + lane + 8) is some(later) {
        for line in 0..4 { later.prefetch(line * 32) }
      }

      bit = u16(1) << lane
      for seat in row {
        before = bits[seat]
        bits[seat] = before | bit
        loose[end].seat = seat  // This is overwritten unless it's the member's first bit.
        end += Int(before == 0)
      }
    }

    for edit word in loose[start..end] {
      word.bits = replace(edit bits[word.seat], 0)
      counts[word.seat] += 1
    }

    ends.push(end)
  }

  ends
}

// Returns, for each row, the number of people in it that these members stand for. No member may be
// listed twice.
pub fn BitRows.people_in(self, members: [Member]) -> List<Int> {
  var people = List.filled(@row_count, 0)
  @add_people(members, 0, edit people)
  people
}

// Adds the same numbers to `people`, for the rows from `first_row` on. It leaves the others alone.
pub fn BitRows.add_people(self, members: [Member], first_row: Size, edit people: [Int]) {
  require people.size == @row_count

  for number in first_row / tile_rows..@tiles.size {
    skipped = max(first_row - number * tile_rows, 0)
    var done: Size = 0
    while done < members.size {
      done += @tiles[number].intersect(
        members[done..],
        skipped,
        edit people.chunk_up_to(number, tile_rows),
      )
    }
  }
}

// How many members ahead of the sums to ask for a column, and for the head that says where it is.
const column_lead = 6
const head_lead = 16

// Takes members until they'd stand for 2^32 people, so that no lane can overflow, and returns how
// many it took. The sum wraps only to keep a guard out of the loop.
simd fn Tile.intersect(self, members: [Member], first_row: Size, edit people: [Int]) -> Size {
  require first_row <= people.size <= tile_rows

  simd512.enable()
  first_vector = first_row / lanes
  wanted_quads = @usual_quads * (people.size - first_row) / max(people.size, 1)
  cache_lines = min(wanted_quads / quads_per_cache_line + 3, 8)

  var sums = [[u32(0); lanes]; tile_vectors], room = u32.max_value(), taken = members.size
  for index, member in members {
    if members.get(index + head_lead) is some(later) {
      @blocks[later / block_members].heads.prefetch(later % block_members)
    }

    if members.get(index + column_lead) is some(soon) {
      home = @blocks[soon / block_members]
      start = Int(home.heads[soon % block_members].start)
      for line in 0..cache_lines { home.quads.prefetch(start + line * quads_per_cache_line) }
    }

    block = @blocks[member / block_members]
    head = block.heads[member % block_members]
    if head.weight > room {
      taken = index
      break
    }

    room -= head.weight
    weight = [head.weight; lanes]
    for quad in block.quads[head.start..block.heads[member % block_members + 1].start] {
      if quad[0].vector < first_vector { break }
      for k in 0..4 {
        var sum = sums[quad[k].vector]
        for lane in 0..lanes {
          sum[lane] = if (quad[k].bits >> lane) & 1 != 0 {
            sum[lane] +% weight[lane]
          } else {
            sum[lane]
          }
        }

        sums[quad[k].vector] = sum
      }
    }
  }

  for vector in first_row / lanes..people.size.ceil_div(lanes) {
    at = vector * lanes
    if first_row <= at and at + lanes <= people.size {
      for lane in 0..lanes { people[at + lane] += sums[vector][lane] }
    } else {
      for row in max(at, first_row)..min(at + lanes, people.size) {
        people[row] += sums[vector][row - at]
      }
    }
  }

  taken
}
