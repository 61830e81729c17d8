// How many people each pair of slots has in common.
import parallel
import ./bit_rows { BitRows }
import ./market { Market }

// The table is symmetric, so row i only has the columns from i on.
pub type Overlap { rows: List<List<Int>> }

pub fn Overlap.new(market: Market) -> Overlap {
  bit_rows = BitRows(market)
  rows = parallel.filled_by(market.slots.size, slot => {
    var people = List.filled(market.slots.size, 0)
    bit_rows.add_people(market.slots[slot].viewers.unpack(), slot, edit people)
    people[slot..].list()
  })

  Overlap { rows }
}

// Returns the number of people who saw both slots. For one slot with itself, that's its audience.
pub fn Overlap.between(self, a: Size, b: Size) -> Int { @rows[min(a, b)][(a - b).abs()] }
