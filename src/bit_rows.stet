// Each slot's audience as a row of bits, one for each panel member, and the vector code that
// intersects a set of members with all of the rows.
//
// The lanes of a vector are different slots, and not different parts of one row. So the rows are
// stored by column: a word has one member's bits from 8 rows, and masks that member's weight into
// 8 sums at once. Members outside the set are never loaded, and words of zeros aren't stored.
part bit_layout, tile_building

import parallel
import cpu/simd512
import ./audience { Seat, block_members }
import ./market { Market, Member, Weight }
import ./plain_count { is_listed, people_listed, weight_if_listed, weight_in_row }

const lanes = 8

// A tile is as many rows as can have their sums in the fastest cache.
const tile_rows = 8192

// The first of a word's rows in its tile.
type Place = u16 where it <= tile_rows - lanes

// Bit k of word w is set if the member is in row `places[w] + k`. Words come in strings, so that
// the loop over a column has no remainder.
const string_words = 8
type String { places: [Place; string_words], bits: [u8; string_words] }

// The places differ so that no sum waits for another.
const blank_string = String { places: [0, 8, 16, 24, 32, 40, 48, 56], bits: [0; string_words] }

// A tile's rows are divided into this many stretches.
const stretches = 8

// A member's column begins at the string `start`, and has the last rows first. Its first `sizes[s]`
// strings cover stretch s and all after it. Knowing that early makes the loop much faster.
type Head { start: u32, weight: Weight, sizes: [u8; stretches] }

// All of a tile's columns are in one list, since that gets the huge pages that random reads need.
type Tile { heads: List<Head>, strings: List<String>, stretch_rows: Size where it > 0 }

pub type BitRows {
  tiles: List<Tile>,
  pub readonly row_count: Size,

  // What the rows were made from.
  pub readonly weights: ProofOnly<List<Weight>>,
  pub readonly viewers: ProofOnly<List<List<Member>>>,
}
  claim @row_count == @viewers.size and @tiles.size == @row_count.ceil_div(tile_rows)
  claim every number, tile in @tiles { tile.holds(@weights, rows_of_tile(@viewers, number)) }

pub spec fn BitRows.are_for(self, market: Market) -> Bool {
  @weights == market.weights
    and @row_count == market.slots.size
    and every slot in 0..@row_count { @viewers[slot] == market.viewers(slot) }
}

// Returns a row for each of the market's slots.
pub fn BitRows.new(market: Market) -> BitRows {
  claim result.are_for(market)

  BitRows.of(market, List.filled_by(market.slots.size, slot => slot))
}

// Returns a row for each of these slots, in this order.
pub fn BitRows.of(market: Market, slots: [Int]) -> BitRows {
  claim result.weights == market.weights and result.viewers == market.viewers_of(slots)

  spec viewers = market.viewers_of(slots)
  tiles = List.filled_by(slots.size.ceil_div(tile_rows), number => {
    Tile(market, slots.chunk_up_to(number, tile_rows))
  })

  BitRows {
    tiles,
    row_count: slots.size,
    weights: proof_only(market.weights),
    viewers: proof_only(viewers),
  }
}

// Returns, for each row, the number of people in it that these members stand for. No member may be
// listed twice.
pub fn BitRows.people_in(self, members: [Member]) -> List<Int> {
  claim result.size == @row_count
  claim every row, viewers in @viewers { result[row] == weight_in_row(@weights, members, viewers) }

  var people = List.filled(@row_count, 0)
  @add_people(members, 0, edit people)
  people
}

// Returns the number of people in each row.
pub fn BitRows.audiences(self) -> List<Int> {
  claim result.size == @row_count
  claim every row, viewers in @viewers { result[row] == people_listed(@weights, viewers) }

  member_count = @tiles.first()?.heads.size else return []
  prove member_count == @weights.size
  parts = parallel.filled_by(8, part => {
    @people_between(part * member_count / 8, (part + 1) * member_count / 8)
  })

  var people = List.filled(@row_count, 0)
  for part, more in parts {
    invariant every row, viewers in @viewers {
      people[row] == people_from(@weights, viewers, 0, part * member_count / 8)
    }

    for row, count in more { people[row] += count }
  }

  people
}

spec fn people_from(weights: [Weight], viewers: [Member], start: Int, end: Int) -> Int {
  range_list(start, end).sum(m => weight_if_listed(weights, viewers, m))
}

// Returns the same for just the members from `start` up to `end`.
fn BitRows.people_between(self, start: Size, end: Size) -> List<Int> {
  proved require start <= end
  claim result.size == @row_count
  claim every row, viewers in @viewers { result[row] == people_from(@weights, viewers, start, end) }

  var people = List.filled(@row_count, 0), first = start
  while first < end {
    members = List.filled_by(min(block_members, end - first), index => Member(first + index))

    @add_people(members, 0, edit people)
    first += members.size
  }

  people
}

// Adds what `people_in` would return to `people`, but only for the rows from `first_row` on.
pub fn BitRows.add_people(self, members: [Member], first_row: Size, edit people: [Int]) {
  require people.size == @row_count
  claim are_added(people, old people, @weights, members, @viewers, first_row)

  for number in first_row / tile_rows..@tiles.size {
    invariant every row, viewers in @viewers {
      people[row]
        == (old people)[row]
          + if first_row <= row < number * tile_rows {
            weight_in_row(@weights, members, viewers)
          } else {
            0
          }
    }

    @tiles[number].add_people(
      members,
      max(first_row - number * tile_rows, 0),
      edit people.chunk_up_to(number, tile_rows),
      proof_only(Source { weights: @weights, rows: rows_of_tile(@viewers, number) }),
    )
  }
}

pub spec fn are_added(
  after: [Int],
  before: [Int],
  weights: [Weight],
  members: [Member],
  rows: [[Member]],
  first_row: Int,
) -> Bool {
  after.size == rows.size and before.size == rows.size and every row, viewers in rows {
    after[row]
      == before[row] + if row >= first_row { weight_in_row(weights, members, viewers) } else { 0 }
  }
}

// What a tile was made from.
spec data Source { weights: List<Weight>, rows: List<List<Member>> }

fn Tile.add_people(
  self,
  members: [Member],
  first_row: Size,
  edit people: [Int],
  source: ProofOnly<Source>,
) {
  proved require @holds(source.weights, source.rows), people.size == source.rows.size
  claim are_added(people, old people, source.weights, members, source.rows, first_row)

  var done: Size = 0
  while done < members.size {
    done += @intersect(members[done..], first_row, edit people, source)
  }
}

// How many members ahead of the sums to ask for a column, and for the head that says where it is.
const column_lead = 8
const head_lead = 20

// Takes members until they'd stand for 2^32 people, so that no lane can overflow, and returns how
// many it took.
simd fn Tile.intersect(
  self,
  members: [Member],
  first_row: Size,
  edit people: [Int],
  source: ProofOnly<Source>,
) -> Size {
  require first_row <= people.size <= tile_rows
  proved require @holds(source.weights, source.rows), people.size == source.rows.size
  claim min(members.size, 1) <= result <= members.size
  claim are_added(people, old people, source.weights, members[..result], source.rows, first_row)

  simd512.enable()
  stretch = min(first_row / @stretch_rows, stretches - 1)

  // So the strings that are left out have no wanted row.
  prove stretch * @stretch_rows <= first_row
  var sums = [u32(0); tile_rows], room = u32.max_value(), taken = members.size
  for index, member in members {
    invariant every sum in sums { Int(sum) + room <= u32.max_value() }
    invariant every row in first_row..people.size {
      sums[row] == weight_in_row(source.weights, members[..index], source.rows[row])
    }

    if members.get(index + head_lead) is some(later) { @heads.prefetch(later) }
    if members.get(index + column_lead) is some(soon) {
      next = @heads[soon]
      last = Int(next.sizes[stretch]) - 1
      for ahead in [0, 3, 6, 9] { @strings.prefetch(next.start + min(ahead, last)) }
    }

    head = @heads[member]
    if head.weight > room {
      taken = index
      break
    }

    room -= head.weight
    strings = @strings[head.start..Int(head.start) + head.sizes[stretch]]
    spec column = column_of(source.rows, member)
    proof stretch_has_later_rows(self, source.weights, source.rows, member, stretch, first_row)
    add_column(strings, head.weight, edit sums, proof_only(column))
  }

  for row in first_row..people.size { people[row] += sums[row] }
  taken
}

// Adds the weight to the sum of each row that has a bit in these first strings of a column.
inline fn add_column(
  strings: [String],
  weight: Weight,
  edit sums: [u32; tile_rows],
  column: ProofOnly<List<Bool>>,
) {
  proved require begins_column(strings, column)
  proved require every sum in sums { Int(sum) + weight <= u32.max_value() }
  claim has_words_added(sums, old sums, weight, column, strings.size * string_words)

  weights = [weight; lanes]
  for number, string in strings {
    for half in 0..2 {
      // Four words are spread over the lanes at once, and each lane picks its bit from each.
      bits = [string.bits.load_le32(4 * half); lanes]
      for word in 0..4 {
        invariant has_words_added(
          sums,
          old sums,
          weight,
          column,
          number * string_words + 4 * half + word,
        )

        proof lanes_pick_their_bits(string.bits, half, bits[0], word)
        add_word(string.places[4 * half + word], bits, word, weights, edit sums)
      }
    }
  }
}

// The claim is in exact numbers, so the sum never wraps. `+%` only keeps a guard out of the loop.
inline fn add_word(
  first: Place,
  bits: [u32; lanes],
  word: Size,
  weights: [Weight; lanes],
  edit sums: [u32; tile_rows],
) {
  proved require word < 4
  proved require every k in 0..lanes {
    if is_picked(bits[k], word, k) { Int(sums[first + k]) + weights[k] <= u32.max_value() }
  }

  claim every row, sum in sums {
    sum
      == Int((old sums)[row])
        + if 0 <= row - first < lanes and is_picked(bits[row - first], word, row - first) {
          weights[row - first]
        } else {
          0
        }
  }

  place = Int(first)
  var sum = [u32(0); lanes]
  for k in 0..lanes { sum[k] = sums[place + k] }
  for k in 0..lanes {
    has_bit = bits[k] & (u32(1) << (word * lanes + k)) != 0
    sum[k] = if has_bit { sum[k] +% weights[k] } else { sum[k] }
  }

  for k in 0..lanes { sums[place + k] = sum[k] }
}
