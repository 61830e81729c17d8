// How many people each pair of slots has in common, a batch of the table's rows at a time.
//
// The table is symmetric. So a row is only intersected from its own batch's columns on, and its
// earlier cells are mirrored from the rows above. Each of those is kept just until it's been used.
import parallel
import ./audience { Audience }
import ./bit_rows { BitRows }
import ./market { Market }
import ./plain_count {
  overlap_is_mutual, overlap_is_within_audience, people_in_both, people_listed,
  weight_in_row_is_plain,
}

// A strip is the rows that one core works on together.
const strip_rows = 8
pub const batch_strips = 16
const batch_rows = strip_rows * batch_strips

// One strip's cells in one batch's columns. Item c is the part of column c that's in the strip.
type Patch = List<[u32; strip_rows]>

pub type Overlap {
  viewers: List<Audience>,  // Each slot's, until its row is done.
  rows: BitRows,
  audiences: List<Int>,
  next_batch: Size = 0,
  patches: List<List<Patch>>,  // For each batch that's to come, the patches of the strips above it.
}
  claim @audiences.size == @rows.row_count and @viewers.size == @rows.row_count
  claim every slot, plain in @rows.viewers {
    @audiences[slot] == people_listed(@rows.weights, plain)
  }
  claim every slot in @next_batch * batch_rows..@viewers.size {
    @viewers[slot].plain() == @rows.viewers[slot]
  }
  claim @patches.size == @rows.row_count.ceil_div(batch_rows)
  claim every batch in @next_batch..@patches.size {
    are_patches_of(@patches[batch], @rows, @next_batch * batch_strips, batch)
  }

// The plain count of the people who saw both slots.
spec fn cell(rows: BitRows, slot: Int, other: Int) -> Int {
  people_in_both(rows.weights, rows.viewers.get(slot) else [], rows.viewers.get(other) else [])
}

spec fn is_row_of(people: [Int], rows: BitRows, slot: Int) -> Bool {
  people.size == rows.row_count
    and every other, count in people { count == cell(rows, slot, other) }
}

// The patch has the low 32 bits of this batch's cells in the strip's first `kept` rows.
spec fn is_patch_of(
  patch: [[u32; strip_rows]],
  rows: BitRows,
  strip: Int,
  batch: Int,
  kept: Int,
) -> Bool {
  opaque

  patch.size == batch_rows
    and every column in 0..min(batch_rows, rows.row_count - batch * batch_rows) {
      every k in 0..min(kept, strip_rows) {
        patch[column][k]
          == cell(rows, strip * strip_rows + k, batch * batch_rows + column).floor_mod(1 << 32)
      }
    }
}

spec fn are_patches_of(patches: [Patch], rows: BitRows, strips: Int, batch: Int) -> Bool {
  patches.size == strips
    and every strip, patch in patches { is_patch_of(patch, rows, strip, batch, strip_rows) }
}

// A strip has a patch for each batch from this one on.
spec fn is_strip_of(patches: [Patch], rows: BitRows, strip: Int, batch: Int, kept: Int) -> Bool {
  patches.size == rows.row_count.ceil_div(batch_rows) - batch
    and every index, patch in patches { is_patch_of(patch, rows, strip, batch + index, kept) }
}

pub fn Overlap.new(take market: Market) -> Overlap {
  claim result.rows.are_for(old market)

  patches = List.filled(market.slots.size.ceil_div(batch_rows), List<Patch>())
  rows = BitRows(market)
  audiences = rows.audiences()
  var viewers = List<Audience>()
  for done, slot in take market.slots {
    invariant viewers.size == done and every i in 0..done { viewers[i].plain() == rows.viewers[i] }

    viewers.push(take slot.viewers)
  }

  Overlap { viewers, rows, audiences, patches }
}

pub fn Overlap.batch_count(self) -> Size { @patches.size }

// Works out the next batch on all cores. It calls `add_row(edit output, slot, people)` for each of
// its rows, with the output of that row's strip, and in order within a strip.
pub fn Overlap.add_batch<T: Owned>(
  edit self,
  edit outputs: [T],
  add_row: pure fn(edit T, Size, [Int]),
) {
  require outputs.size == batch_strips, @next_batch < @patches.size
  claim identical(@rows, old @rows) and @next_batch == old @next_batch + 1

  var new_patches = List.filled(batch_strips, List<Patch>())
  spec done = @next_batch * batch_strips
  parallel.each_index(batch_strips, strip => {
    invariant every s in 0..strip {
      is_strip_of(new_patches[s], @rows, done + s, @next_batch + 1, strip_rows)
    }

    new_patches[strip] =
      @add_strip(@next_batch * batch_strips + strip, edit outputs[strip], add_row)
  })

  @patches[@next_batch] = []
  @viewers.chunk_up_to(@next_batch, batch_rows).fill(Audience([]))
  @next_batch += 1
  file_patches(new_patches, @next_batch, edit @patches, proof_only(@rows))
}

// Passes on the strip's rows, and returns its patches for the later batches.
fn Overlap.add_strip<T: Owned>(
  self,
  strip: Size,
  edit output: T,
  add_row: pure fn(edit T, Size, [Int]),
) -> List<Patch> {
  proved require strip / batch_strips == @next_batch, @next_batch < @patches.size
  claim is_strip_of(result, @rows, strip, @next_batch + 1, strip_rows)

  first = strip * strip_rows
  var later = @blank_patches(), people = List.filled(@audiences.size, 0)
  for slot in first..min(first + strip_rows, @audiences.size) {
    invariant is_strip_of(later, @rows, strip, @next_batch + 1, slot - first)

    @fill_row(slot, edit people)
    @pass_on(edit output, slot, people, add_row)
    keep_row(people, @next_batch + 1, slot, edit later, proof_only(@rows))
  }

  later
}

// Every row leaves by this function, so each of its cells is the plain count.
inline fn Overlap.pass_on<T: Owned>(
  self,
  edit output: T,
  slot: Size,
  people: [Int],
  add_row: pure fn(edit T, Size, [Int]),
) {
  proved require is_row_of(people, @rows, slot)

  add_row(edit output, slot, people)
}

fn Overlap.blank_patches(self) -> List<Patch> {
  List.filled_by(
    @patches.size - @next_batch - 1,
    _ => List.filled(batch_rows, [u32(0); strip_rows]),
  )
}

simd fn Overlap.fill_row(self, slot: Size, edit people: [Int]) {
  proved require slot / batch_rows == @next_batch,
    slot < people.size,
    people.size == @rows.row_count
  claim is_row_of(people, @rows, slot)

  // No cell is larger than its row's audience. So if that fits in a patch, they were all kept
  // whole.
  prove every other in 0..people.size {
    cell(@rows, other, slot) == cell(@rows, slot, other)
      and 0 <= cell(@rows, slot, other) <= @audiences[slot]
  } by {
    // This is why a cell may be mirrored.
    overlap_is_mutual(@rows.weights, @rows.viewers[slot], @rows.viewers[other])
    overlap_is_within_audience(@rows.weights, @rows.viewers[slot], @rows.viewers[other])
  }

  above = @patches[slot / batch_rows]
  mirrored = if @audiences[slot] <= u32.max_value() { above.size * strip_rows } else { 0 }
  for strip, patch in above[..mirrored / strip_rows] {
    prove is_patch_of(patch, @rows, strip, @next_batch, strip_rows)
    cells = patch[slot % batch_rows]

    edit part = people.chunk(strip, strip_rows)
    for k in 0..strip_rows { part[k] = cells[k] }
  }

  people[mirrored..].fill(0)
  members = @viewers[slot].unpack()
  @rows.add_people(members, mirrored, edit people)
  prove every other in mirrored..people.size { people[other] == cell(@rows, slot, other) } by {
    weight_in_row_is_plain(@rows.weights, members, @rows.viewers[other])
  }
}

// Keeps the low 32 bits of the row's cells from this batch on. A row that needs more doesn't use
// them.
fn keep_row(
  people: [Int],
  batch: Size,
  slot: Size,
  edit patches: [Patch],
  rows: ProofOnly<BitRows>,
) {
  spec strip = slot / strip_rows
  proved require is_row_of(people, rows, slot),
    is_strip_of(patches, rows, strip, batch, slot % strip_rows)
  claim is_strip_of(patches, rows, strip, batch, slot % strip_rows + 1)

  row_in_strip = slot % strip_rows
  for index, edit patch in patches {
    // The patches that the loop has passed have one row more.
    invariant every i in 0..patches.size {
      is_patch_of(patches[i], rows, strip, batch + i, row_in_strip + Int(i < index))
    }

    cells = people.chunk_up_to(batch + index, batch_rows)
    keep_cells(cells, row_in_strip, edit patch)
  }
}

inline fn keep_cells(cells: [Int], row_in_strip: Size, edit patch: [[u32; strip_rows]]) {
  claim every column, count in cells {
    every k in 0..strip_rows {
      patch[column][k]
        == if k == row_in_strip { count.floor_mod(1 << 32) } else { (old patch)[column][k] }
    }
  }

  for column, edit part in patch[..cells.size] { part[row_in_strip] = u32.wrap(cells[column]) }
}

// Gives each batch from `first` on its patches from the strips of the batch before `first`.
fn file_patches(
  take by_strip: List<List<Patch>>,
  first: Size,
  edit by_batch: [List<Patch>],
  rows: ProofOnly<BitRows>,
) {
  spec done = (first - 1) * batch_strips
  proved require by_batch.size == rows.row_count.ceil_div(batch_rows)
  proved require every s, later in by_strip {
    is_strip_of(later, rows, done + s, first, strip_rows)
  }

  proved require every b in first..by_batch.size { are_patches_of(by_batch[b], rows, done, b) }
  claim every b in first..by_batch.size {
    are_patches_of(by_batch[b], rows, done + old by_strip.size, b)
  }

  for later in take by_strip {
    for index, patch in take later { by_batch[first + index].push(patch) }
  }
}
