// Each slot's audience as a row of bits, one for each panel member, and the vector code that
// intersects a set of members with all of the rows.
//
// The lanes of a vector are different slots, and not different parts of one row. So the words where
// the set has no member are never loaded, and one weight serves a whole vector.
import parallel
import cpu/simd512
import ./market { Market, Member, Weight }

const word_bits = 32
const lanes = 16
const vectors = 4

// The number of slots whose rows are interleaved in a tile.
pub const tile_slots = lanes * vectors

// One number for each slot of a tile.
type Column = [[u32; lanes]; vectors]

// Column w has word w of each of the tile's rows.
type Tile { columns: List<Column> }

pub type BitRows { tiles: List<Tile>, slot_count: Size }

pub fn BitRows.new(market: Market) -> BitRows {
  word_count = market.weights.size.ceil_div(word_bits)
  tiles = parallel.map(market.slots.chunks(tile_slots).list(), slots => {
    var columns = List.filled(word_count, [[u32(0); lanes]; vectors])
    for row, slot in slots {
      for member in slot.viewers.unpack() {
        columns[member / word_bits][row / lanes][row % lanes] |= bit_of(member)
      }
    }

    Tile { columns }
  })

  BitRows { tiles, slot_count: market.slots.size }
}

fn bit_of(member: Member) -> u32 { u32(1) << (member % word_bits) }

// Some members who are in the same word of a row and have the same weight.
type Term { word: u32, bits: u32, weight: Weight }

// A set of members, in the form that's intersected with rows. The members of a batch stand for
// fewer than 2^32 people, so no lane can overflow while it adds up one batch.
pub type Mask { batches: List<List<Term>> }

// No member may be listed twice.
pub fn Mask.new(weights: [Weight], members: [Member]) -> Mask {
  var batches = List<List<Term>>(), terms = List<Term>(), room = u32.max_value()
  for member in members {
    weight = weights[member]
    if weight > room {
      batches.push(replace(edit terms, []))
      room = u32.max_value()
    }

    room -= weight
    word = member / word_bits
    if edit terms.last() is some(last) and last.word == word and last.weight == weight {
      last.bits |= bit_of(member)
    } else {
      terms.push(Term { word, bits: bit_of(member), weight })
    }
  }

  batches.push(terms)
  Mask { batches }
}

// Returns, for each slot, the number of people in the mask who saw it.
pub fn BitRows.people_in(self, mask: Mask) -> List<Int> {
  var people = List.filled(@slot_count, 0)
  people.parallel_chunks(tile_slots, (first, edit part) => @add_people(mask, first, edit part))
  people
}

// Does the same for one tile, which starts at the slot `first`, and adds the answers to `people`.
pub fn BitRows.add_people(self, mask: Mask, first: Size, edit people: [Int]) {
  require first % tile_slots == 0, people.size <= tile_slots

  for terms in mask.batches {
    sums = intersect(@tiles[first / tile_slots].columns, terms)
    for row, edit total in people { total += sums[row / lanes][row % lanes] }
  }
}

// The operators wrap only to keep guards out of the loop, since a batch's total fits in a u32.
simd fn intersect(columns: [Column], terms: [Term]) -> Column {
  simd512.enable()
  var sums = [[u32(0); lanes]; vectors]
  for term in terms {
    column = columns[term.word]
    for vector in 0..vectors {
      for lane in 0..lanes {
        shared = u32((column[vector][lane] & term.bits).count_ones())
        sums[vector][lane] = sums[vector][lane] +% shared *% term.weight
      }
    }
  }

  sums
}
