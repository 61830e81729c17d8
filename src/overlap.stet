// How many people each pair of slots has in common.
import parallel
import ./bit_rows { BitRows }
import ./market { Market }

// The table is symmetric, so row i only has the columns from i on.
pub type Overlap { rows: List<List<Int>> }

pub fn Overlap.new(market: Market) -> Overlap {
  bit_rows = BitRows(market)
  rows = parallel.filled_by(market.slots.size, slot => {
    var people = List.filled(market.slots.size, 0)
    bit_rows.add_people(market.slots[slot].viewers.unpack(), slot, edit people)
    people[slot..].list()
  })

  Overlap { rows }
}

// Returns the number of people who saw both slots. For one slot with itself, that's its audience.
pub fn Overlap.between(self, a: Size, b: Size) -> Int { @rows[min(a, b)][(a - b).abs()] }

pub data Pair { first: Size, second: Size, people: Int }

// Returns up to `count` pairs that have people in common, largest first. Ties are in the order of
// the slots.
pub fn Overlap.largest(self, count: Size) -> List<Pair> {
  // The heap's first pair is the weakest of those that are kept.
  var kept = Heap<Pair>()
  for first, row in @rows {
    for gap, people in row {
      if gap == 0 or people == 0 { continue }
      pair = Pair { first, second: first + gap, people }
      if kept.size < count {
        kept.push(pair, ranks_below)
      } else if kept.peek() is some(weakest) and ranks_below(weakest, pair) {
        _ = kept.replace_first(pair, ranks_below)
      }
    }
  }

  kept.unordered().sorted_by(pair => rank(pair))
}

fn rank(pair: Pair) -> (Int, Size, Size) { (-pair.people, pair.first, pair.second) }

fn ranks_below(a: Pair, b: Pair) -> Bool { rank(a) > rank(b) }
