// How many people each pair of slots has in common.
import ./bit_rows { BitRows, Mask, tile_slots }
import ./market { Market }

// The table is symmetric, so row i only has the columns up to and including i.
pub type Overlap { rows: List<List<Int>> }

pub fn Overlap.new(market: Market) -> Overlap {
  bit_rows = BitRows(market)
  var rows = List.filled_by(market.slots.size, slot => List.filled(slot + 1, 0))

  // A band of rows goes through the tiles together, so each tile is in the cache for all of them.
  rows.parallel_chunks(tile_slots, (first_row, edit band) => {
    slots = market.slots[first_row..first_row + band.size]
    masks = slots.map(slot => Mask(market.weights, slot.viewers.unpack()))
    for first in 0..=first_row by tile_slots {
      for index, edit row in band {
        end = min(first + tile_slots, row.size)
        bit_rows.add_people(masks[index], first, edit row[first..end])
      }
    }
  })

  Overlap { rows }
}

// Returns the number of people who saw both slots. For one slot with itself, that's its audience.
pub fn Overlap.between(self, a: Size, b: Size) -> Int { @rows[max(a, b)][min(a, b)] }

pub data Pair { first: Size, second: Size, people: Int }

// Returns up to `count` pairs that have people in common, largest first. Ties are in the order of
// the slots.
pub fn Overlap.largest(self, count: Size) -> List<Pair> {
  // The heap's first pair is the weakest of those that are kept.
  var kept = Heap<Pair>()
  for second, row in @rows {
    for first, people in row[..second] {
      if people == 0 { continue }
      pair = Pair { first, second, people }
      if kept.size < count {
        kept.push(pair, ranks_below)
      } else if kept.peek() is some(weakest) and ranks_below(weakest, pair) {
        _ = kept.replace_first(pair, ranks_below)
      }
    }
  }

  kept.unordered().sorted_by(pair => rank(pair))
}

fn rank(pair: Pair) -> (Int, Size, Size) { (-pair.people, pair.first, pair.second) }

fn ranks_below(a: Pair, b: Pair) -> Bool { rank(a) > rank(b) }
