// Writes long rows of numbers as CSV, with vector code.
import cpu/simd512

// The numbers in a run are converted together, if none has more than 8 digits.
const run_size = 64
const most_run_bytes = run_size * 9

// Adds each number to the text, with a comma before it.
pub simd fn add_cells(edit text: List<u8>, numbers: [Int]) {
  simd512.enable()
  var small = [u32(0); run_size], high = [u32(0); run_size], low = [u32(0); run_size]
  var sizes = [u32(0); run_size], words = [u64(0); run_size], bytes = [u8(0); most_run_bytes]
  for run in numbers.chunks(run_size) {
    var largest: u64 = 0
    for number in run { largest = max(largest, u64.wrap(number)) }
    if run.size != run_size or largest >= 100_000_000 {
      add_cells_plainly(edit text, run)
      continue
    }

    for k in 0..run_size { small[k] = u32.wrap(run[k]) }
    for k in 0..run_size { high[k] = small[k] / 10_000 }
    for k in 0..run_size { low[k] = four_digits(small[k] -% high[k] *% 10_000) }
    for k in 0..run_size { high[k] = four_digits(high[k]) }
    for k in 0..run_size { words[k] = u64(high[k]) | (u64(low[k]) << 32) }
    for k in 0..run_size { sizes[k] = cell_size(small[k]) }

    // The run is written backward, so each cell overwrites the leading zeros of the one after it.
    var start: Size = most_run_bytes
    for k in reverse 0..run_size {
      bytes.store_le64(start - 8, words[k])
      start -= sizes[k]
      bytes[start] = ','
    }

    text.extend(bytes[start..])
  }
}

// Counts the comma and up to 8 digits.
inline fn cell_size(number: u32) -> u32 {
  2
    + u32(number >= 10)
    + u32(number >= 100)
    + u32(number >= 1000)
    + u32(number >= 10_000)
    + u32(number >= 100_000)
    + u32(number >= 1_000_000)
    + u32(number >= 10_000_000)
}

// Returns a number below 10,000 as four characters, with the first in the lowest byte. The two
// halves are divided by 10 at once, and nothing wraps for such a number.
inline fn four_digits(number: u32) -> u32 {
  hundreds = (number *% 5243) >> 19
  pairs = hundreds | ((number -% hundreds *% 100) <<% 16)
  tens = ((pairs *% 103) >> 10) & 0x000f_000f
  tens | ((pairs -% tens *% 10) <<% 8) | 0x3030_3030
}

fn add_cells_plainly(edit text: List<u8>, numbers: [Int]) {
  for number in numbers {
    text.push(',')
    text.extend_number(number, 10)
  }
}
