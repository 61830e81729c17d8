// Writes long rows of numbers as CSV, with vector code.
import cpu/simd512

// The numbers in a run are converted together, if none has more than 8 digits.
const run_size = 64
const most_run_bytes = run_size * 9

// Adds each number to the text, with a comma before it.
pub simd fn add_cells(edit text: List<u8>, numbers: [Int]) {
  simd512.enable()
  var words = [u64(0); run_size], sizes = [u64(0); run_size], bytes = [u8(0); most_run_bytes]
  for first in 0..numbers.size by run_size {
    run = numbers[first..min(first + run_size, numbers.size)]
    var too_long: u64 = u64(run.size != run_size)
    for number in run { too_long |= u64(u64.wrap(number) >= 100_000_000) }
    if too_long != 0 {
      add_cells_plainly(edit text, run)
      continue
    }

    for k in 0..run_size {
      number = u32.wrap(run[k])
      high = number / 10_000
      digits = u64(four_digits(high)) | (u64(four_digits(number -% high *% 10_000)) << 32)
      zero_bits = (digits | (1 << 56)).trailing_zeros() & 56
      words[k] = (digits | 0x3030_3030_3030_3030) >> zero_bits
      sizes[k] = u64(9 - zero_bits / 8)
    }

    // Each word is stored whole, and the next cell overwrites its unused bytes.
    var end: Size = 0
    for k in 0..run_size {
      bytes[end] = ','
      bytes.store_le64(end + 1, words[k])
      end += Int(sizes[k] & 15)
    }

    text.extend(bytes[..end])
  }
}

// Returns a number below 10,000 as a digit in each byte, with the first in the lowest. The two
// halves are divided by 10 at once, and nothing wraps for such a number.
inline fn four_digits(number: u32) -> u32 {
  hundreds = (number *% 5243) >> 19
  pairs = hundreds | ((number -% hundreds *% 100) <<% 16)
  tens = ((pairs *% 103) >> 10) & 0x000f_000f
  tens | ((pairs -% tens *% 10) <<% 8)
}

fn add_cells_plainly(edit text: List<u8>, numbers: [Int]) {
  for number in numbers {
    text.push(',')
    text.extend_number(number, 10)
  }
}
