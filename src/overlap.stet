// How many people each pair of slots has in common, a batch of the table's rows at a time.
//
// The table is symmetric. So a row is only intersected from its own batch's columns on, and its
// earlier cells are mirrored from the rows above. Each of those is kept just until it's been used.
import parallel
import ./audience { Audience }
import ./bit_rows { BitRows }
import ./market { Market }

// A strip is the rows that one core works on together.
const strip_rows = 8
pub const batch_strips = 16
const batch_rows = strip_rows * batch_strips

// One strip's cells in one batch's columns. Item c is the part of column c that's in the strip.
type Patch = List<[u32; strip_rows]>

pub type Overlap {
  viewers: List<Audience>,  // Each slot's, until its row is done.
  rows: BitRows,
  audiences: List<Int>,
  next_batch: Size = 0,
  patches: List<List<Patch>>,  // For each batch that's to come, the patches of the strips above it.
}

pub fn Overlap.new(take market: Market) -> Overlap {
  patches = List.filled(market.slots.size.ceil_div(batch_rows), List<Patch>())
  rows = BitRows(market)
  audiences = rows.audiences()
  var viewers = List<Audience>()
  for slot in take market.slots { viewers.push(take slot.viewers) }
  Overlap { viewers, rows, audiences, patches }
}

pub fn Overlap.batch_count(self) -> Size { @patches.size }

// Works out the next batch on all cores. It calls `add_row(edit output, slot, people)` for each of
// its rows, with the output of that row's strip, and in order within a strip.
pub fn Overlap.add_batch<T: Owned>(
  edit self,
  edit outputs: [T],
  add_row: pure fn(edit T, Size, [Int]),
) {
  require outputs.size == batch_strips, @next_batch < @patches.size

  var new_patches = List.filled(batch_strips, List<Patch>())
  parallel.each_index(batch_strips, strip => {
    edit output = outputs[strip]
    first = @next_batch * batch_rows + strip * strip_rows
    var later = @blank_patches(), people = List.filled(@audiences.size, 0)
    for slot in first..min(first + strip_rows, @audiences.size) {
      @fill_row(slot, edit people)
      add_row(edit output, slot, people)
      keep_row(people, (@next_batch + 1) * batch_rows, slot - first, edit later)
    }

    new_patches[strip] = later
  })

  @patches[@next_batch] = []
  @viewers.chunk_up_to(@next_batch, batch_rows).fill(Audience([]))
  @next_batch += 1
  for later in take new_patches {
    for index, patch in take later { @patches[@next_batch + index].push(patch) }
  }
}

fn Overlap.blank_patches(self) -> List<Patch> {
  List.filled_by(
    @patches.size - @next_batch - 1,
    _ => List.filled(batch_rows, [u32(0); strip_rows]),
  )
}

simd fn Overlap.fill_row(self, slot: Size, edit people: [Int]) {
  // No cell is larger than its row's audience. So if that fits in a patch, they were all kept
  // whole.
  above = @patches[slot / batch_rows]
  mirrored = if @audiences[slot] <= u32.max_value() { above.size * strip_rows } else { 0 }
  for strip, patch in above[..mirrored / strip_rows] {
    cells = patch[slot % batch_rows]
    edit part = people.chunk(strip, strip_rows)
    for k in 0..strip_rows { part[k] = cells[k] }
  }

  people[mirrored..].fill(0)
  @rows.add_people(@viewers[slot].unpack(), mirrored, edit people)
}

// Keeps the low 32 bits of the row's cells from `first` on. A row that needs more doesn't use them.
fn keep_row(people: [Int], first: Size, row_in_strip: Size, edit patches: [Patch]) {
  require row_in_strip < strip_rows

  for index, edit patch in patches {
    cells = people[first..].chunk_up_to(index, batch_rows)
    for column, edit part in patch[..cells.size] { part[row_in_strip] = u32.wrap(cells[column]) }
  }
}
