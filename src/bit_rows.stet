// Each slot's audience as a row of bits, one for each panel member, and the vector code that
// intersects a set of members with all of the rows.
//
// The lanes of a vector are different slots, and not different parts of one row. So the rows are
// stored by column: a word has one member's bits from 8 rows, and masks that member's weight into
// 8 sums at once. Members outside the set are never loaded, and words of zeros aren't stored.
part bit_layout

import parallel
import cpu/simd512
import ./audience { Seat, block_members }
import ./market { Market, Member, Weight }

const lanes = 8

// A tile is as many rows as can have their sums in the fastest cache.
const tile_rows = 8192

// The first of a word's rows in its tile.
type Place = u16 where it <= tile_rows - lanes

// Bit k of word w is set if the member is in row `places[w] + k`. Words come in strings, so that
// the loop over a column has no remainder.
const string_words = 8
type String { places: [Place; string_words], bits: [u8; string_words] }

// The places differ so that no sum waits for another.
const blank_string = String { places: [0, 8, 16, 24, 32, 40, 48, 56], bits: [0; string_words] }

// A tile's rows are divided into this many stretches.
const stretches = 8

// A member's column begins at the string `start`, and has the last rows first. Its first `sizes[s]`
// strings cover stretch s and all after it. Knowing that early makes the loop much faster.
type Head { start: u32, weight: Weight, sizes: [u8; stretches] }

// All of a tile's columns are in one list, since that gets the huge pages that random reads need.
type Tile { heads: List<Head>, strings: List<String>, stretch_rows: Size where it > 0 }

pub type BitRows { tiles: List<Tile>, pub readonly row_count: Size }

// Returns a row for each of the market's slots.
pub fn BitRows.new(market: Market) -> BitRows {
  BitRows.of(market, List.filled_by(market.slots.size, slot => slot))
}

// Returns a row for each of these slots, in this order.
pub fn BitRows.of(market: Market, slots: [Int]) -> BitRows {
  tiles = slots.chunks(tile_rows).map(tile_slots => Tile(market, tile_slots))
  BitRows { tiles, row_count: slots.size }
}

// Each block of members is measured, and then fills its own part of the strings.
fn Tile.new(market: Market, slots: [Int]) -> Tile {
  proved require slots.size <= tile_rows

  stretch_rows = max(slots.size.ceil_div(stretches), 1).round_up(lanes)
  var heads = List.filled(market.weights.size, Head { start: 0, weight: 0, sizes: [0; stretches] })
  var sizes = List.filled(heads.size.ceil_div(block_members), 0)
  parallel.each_index(sizes.size, block => {
    edit block_heads = heads.chunk_up_to(block, block_members)
    sizes[block] = measure(rows_in_block(market, slots, block), stretch_rows, edit block_heads)
  })

  var bounds: List<Int> = [0]
  for block, size in sizes { bounds.push(bounds[block] + size) }
  heads.parallel_chunks(block_members, (first, edit block_heads) => {
    for seat, edit head in block_heads {
      head.start += u32(bounds[first / block_members])
      head.weight = market.weights[first + seat]
    }
  })

  var strings = List.filled(bounds[sizes.size], String { places: [0; 8], bits: [0; 8] })
  parallel.parts(edit strings, bounds, (block, edit part) => {
    fill(rows_in_block(market, slots, block), heads.chunk_up_to(block, block_members), edit part)
  })

  Tile { heads, strings, stretch_rows }
}

fn rows_in_block(market: Market, slots: [Int], block: Size) -> List<[Seat]> {
  slots.map(slot => market.slots[slot].viewers.in_block(block))
}

// Returns the rows that share word number `word`, and asks for those that come two words earlier.
inline fn rows_of_word(rows: [[Seat]], word: Size) -> [[Seat]] {
  proved require word * lanes < rows.size
  claim result == rows[word * lanes..min((word + 1) * lanes, rows.size)]
  claim every seat in 0..block_members {
    is_in_any(result, seat) == has_word(column_of_seat(rows, seat), word)
  }

  for index in max(word - 2, 0) * lanes..max(word - 1, 0) * lanes {
    for line in 0..5 { rows[index].prefetch(line * 32) }
  }

  rows.chunk_up_to(word, lanes)
}

// Sets the heads' sizes, and their starts within the block. Returns the block's number of strings.
fn measure(rows: [[Seat]], stretch_rows: Size, edit heads: [Head]) -> Int {
  require heads.size <= block_members
  proved require rows.size <= tile_rows,
    rows.size <= stretches * stretch_rows,
    stretch_rows % lanes == 0
  claim every seat, head in heads {
    are_sizes_of(head.sizes, column_of_seat(rows, seat), stretch_rows)
  }

  claim are_laid_out(heads, 0, result) and 0 <= result <= most_block_strings

  // Each member's count of words is in the top half, and the last word counted is in the bottom.
  var counts = [u32(0xffff); block_members]
  for stretch in reverse 0..stretches {
    invariant are_counted_from(counts, rows, min(stretch * stretch_rows, rows.size).ceil_div(lanes))
    invariant every seat, head in heads {
      every s in stretch..stretches {
        head.sizes[s] == strings_from(column_of_seat(rows, seat), s * stretch_rows)
      }
    }

    first = stretch * stretch_rows
    prove first % lanes == 0 by { cases stretch }
    for word in reverse first / lanes..min(first + stretch_rows, rows.size).ceil_div(lanes) {
      invariant are_counted_from(counts, rows, word)

      count_word(rows_of_word(rows, word), u32(word), edit counts)
    }

    prove every seat in 0..block_members {
      counts[seat] >> 16 == words_from(column_of_seat(rows, seat), first / lanes)
    }

    for seat, edit head in heads {
      head.sizes[stretch] = u8((counts[seat] >> 16).ceil_div(string_words))
    }
  }

  lay_out(edit heads)
}

spec fn are_counted_from(counts: [u32; block_members], rows: [[Seat]], word: Int) -> Bool {
  every seat in 0..block_members {
    counts[seat] / 0x1_0000 == words_from(column_of_seat(rows, seat), word)
      and counts[seat] % 0x1_0000 >= word
  }
}

// Counts one more word for each member who's in any of these rows.
inline fn count_word(rows: [[Seat]], word: u32, edit counts: [u32; block_members]) {
  proved require every count in counts { count % 0x1_0000 > word and count / 0x1_0000 <= tile_rows }
  claim every s in 0..block_members {
    counts[s] == counted((old counts)[s], word, is_in_any(rows, s))
  }

  for lane, row in rows {
    invariant every s in 0..block_members {
      counts[s] == counted((old counts)[s], word, is_in_any(rows[..lane], s))
    }

    for done, seat in row {
      invariant every s in 0..block_members {
        counts[s]
          == counted((old counts)[s], word, is_in_any(rows[..lane], s) or has_seat(row[..done], s))
      }

      counts[seat] = count_once(counts[seat], word)
    }
  }
}

spec fn counted(count: Int, word: Int, is_in_word: Bool) -> Int {
  if is_in_word { (count / 0x1_0000 + 1) * 0x1_0000 + word } else { count }
}

// Words count down, so the sum carries into the count just if this word is a new one.
inline fn count_once(count: u32, word: u32) -> u32 {
  proved require count % 0x1_0000 >= word and count < 0xffff_0000
  claim result == counted(count, word, count % 0x1_0000 > word)

  ((count +% (0xffff - word)) & 0xffff_0000) | word
}

// Puts the columns one after another, and returns their number of strings.
inline fn lay_out(edit heads: [Head]) -> Int {
  claim every seat, head in heads { head.sizes == (old heads)[seat].sizes }
  claim are_laid_out(heads, 0, result) and 0 <= result <= heads.size * u8.max_value()

  var size: u32 = 0
  for done, edit head in heads {
    invariant every seat in 0..heads.size { heads[seat].sizes == (old heads)[seat].sizes }
    invariant are_laid_out(heads[..done], 0, size) and size <= done * u8.max_value()

    head.start = size
    size += head.sizes[0]
  }

  size
}

const most_block_strings = block_members * 255

// A word on its way to the strings: its position among the block's words, and then its 8 bits.
type LooseWord = u32

fn fill(rows: [[Seat]], heads: [Head], edit strings: [String]) {
  require 0 < heads.size <= block_members

  strings.fill(blank_string)
  var next_words = [LooseWord(0); block_members], loose = List<LooseWord>()
  for seat, head in heads {
    next_words[seat] = ((head.start - heads[0].start) * string_words) << lanes
  }

  for word in reverse 0..rows.size.ceil_div(lanes) {
    place = Place(word * lanes)
    count = gather_words(rows_of_word(rows, word), edit next_words, edit loose)
    for found in loose[..count] {
      position = found >> lanes
      edit string = strings[position / string_words]
      string.places[position % string_words] = place
      string.bits[position % string_words] = u8.wrap(found)
    }
  }
}

// Puts the words of up to 8 rows at the start of `loose`, and returns how many there are.
// `next_words` has each member's next word, with no bits yet. The loops are kept apart because each
// would hold up the loads of the others.
fn gather_words(
  rows: [[Seat]],
  edit next_words: [LooseWord; block_members],
  edit loose: List<LooseWord>,
) -> Size {
  require rows.size <= lanes

  for lane, row in rows {
    bit = LooseWord(1) << lane
    for seat in row { next_words[seat] |= bit }
  }

  // Only a member's first row finds any bits. Rounding up clears them, and steps to the next word.
  loose.grow_to(rows.sum(row => row.size), 0)
  var end: Size = 0
  for row in rows {
    for index, edit word in loose[end..end + row.size] {
      word = next_words[row[index]]
      next_words[row[index]] = (word +% 0xff) & ~0xff
    }

    end += row.size
  }

  edit words = loose[..end]
  var count: Size = 0
  for index in 0..end {
    word = words[index]
    words[count] = word
    count += Int(word & 0xff != 0)
  }

  count
}

// Returns, for each row, the number of people in it that these members stand for. No member may be
// listed twice.
pub fn BitRows.people_in(self, members: [Member]) -> List<Int> {
  var people = List.filled(@row_count, 0)
  @add_people(members, 0, edit people)
  people
}

// Returns the number of people in each row.
pub fn BitRows.audiences(self) -> List<Int> {
  member_count = @tiles.first()?.heads.size else 0
  parallel.fold(
    member_count.ceil_div(block_members),
    8,
    List.filled(@row_count, 0),
    (edit people, block) => {
      first = block * block_members
      size = min(block_members, member_count - first)
      @add_people(List.filled_by(size, seat => Member(first + seat)), 0, edit people)
    },
    (edit people, take more) => for row, count in more { people[row] += count },
  )
}

// Adds what `people_in` would return to `people`, but only for the rows from `first_row` on.
pub fn BitRows.add_people(self, members: [Member], first_row: Size, edit people: [Int]) {
  require people.size == @row_count

  for number in first_row / tile_rows..@tiles.size {
    skipped = max(first_row - number * tile_rows, 0)
    var done: Size = 0
    while done < members.size {
      done += @tiles[number].intersect(
        members[done..],
        skipped,
        edit people.chunk_up_to(number, tile_rows),
      )
    }
  }
}

// How many members ahead of the sums to ask for a column, and for the head that says where it is.
const column_lead = 8
const head_lead = 20

// Takes members until they'd stand for 2^32 people, so that no lane can overflow, and returns how
// many it took. The sum wraps only to keep a guard out of the loop.
simd fn Tile.intersect(self, members: [Member], first_row: Size, edit people: [Int]) -> Size {
  require first_row <= people.size <= tile_rows

  simd512.enable()
  stretch = min(first_row / @stretch_rows, stretches - 1)
  var sums = [u32(0); tile_rows], room = u32.max_value(), taken = members.size
  for index, member in members {
    if members.get(index + head_lead) is some(later) { @heads.prefetch(later) }
    if members.get(index + column_lead) is some(soon) {
      next = @heads[soon]
      last = Int(next.sizes[stretch]) - 1
      for ahead in [0, 3, 6, 9] { @strings.prefetch(next.start + min(ahead, last)) }
    }

    head = @heads[member]
    if head.weight > room {
      taken = index
      break
    }

    room -= head.weight
    weight = [head.weight; lanes]
    for string in @strings[head.start..Int(head.start) + head.sizes[stretch]] {
      for half in 0..2 {
        // Four words are spread over the lanes at once, and each lane picks its bit from each.
        bits = [string.bits.load_le32(4 * half); lanes]
        for word in 0..4 {
          place = Int(string.places[4 * half + word])
          var sum = [u32(0); lanes]
          for k in 0..lanes { sum[k] = sums[place + k] }
          for k in 0..lanes {
            is_in_row = bits[k] & (u32(1) << (word * lanes + k)) != 0
            sum[k] = if is_in_row { sum[k] +% weight[k] } else { sum[k] }
          }

          for k in 0..lanes { sums[place + k] = sum[k] }
        }
      }
    }
  }

  for row in first_row..people.size { people[row] += sums[row] }
  taken
}
