// Writes long rows of numbers as CSV, with vector code.
import cpu/simd512

// The numbers in a run are converted together, if none has more than 8 digits.
const run_size = 64
const most_run_bytes = run_size * 9

spec fn cells_of(numbers: [Int]) -> [u8] { numbers.flat_map(number => cell_of(number)) }

spec fn cell_of(number: Int) -> [u8] {
  opaque

  [','] + signed_decimal(number)
}

// Adds each number to the text, with a comma before it.
pub simd fn add_cells(edit text: List<u8>, numbers: [Int]) {
  claim text == old text + cells_of(numbers)

  simd512.enable()
  var small = [u32(0); run_size], high = [u32(0); run_size], low = [u32(0); run_size]
  var sizes = [u32(0); run_size], words = [u64(0); run_size], bytes = [u8(0); most_run_bytes]
  for done in 0..numbers.size.ceil_div(run_size) {
    invariant text == old text + cells_of(numbers[..min(done * run_size, numbers.size)])

    run = numbers.chunk_up_to(done, run_size)
    if run.size != run_size or not are_small(run) {
      add_cells_plainly(edit text, run)
      continue
    }

    for k in 0..run_size { small[k] = u32.wrap(run[k]) }
    spell(small, edit high, edit low, edit words)
    for k in 0..run_size { sizes[k] = cell_size(small[k]) }

    prove every k in 0..run_size { spells(words[k], sizes[k], run[k]) } by {
      word_spells_cell(small[k], words[k])
    }

    start = join_cells(words, sizes, edit bytes, proof_only(run))
    text.extend(bytes[start..])
  }
}

inline fn are_small(numbers: [Int]) -> Bool {
  claim if result {
    every number in numbers { 0 <= number < 100_000_000 }
  }

  var largest: u64 = 0
  for number in numbers { largest = max(largest, u64.wrap(number)) }
  largest < 100_000_000
}

// Writes each number as 8 characters, with leading zeros. `high` and `low` are scratch space.
inline fn spell(
  numbers: [u32; run_size],
  edit high: [u32; run_size],
  edit low: [u32; run_size],
  edit words: [u64; run_size],
) {
  proved require every number in numbers { number < 100_000_000 }
  claim every i in 0..run_size { words[i] == eight_characters(numbers[i]) }

  for k in 0..run_size { high[k] = numbers[k] / 10_000 }
  for k in 0..run_size { low[k] = four_digits(numbers[k] -% high[k] *% 10_000) }
  for k in 0..run_size { high[k] = four_digits(high[k]) }
  for k in 0..run_size { words[k] = u64(high[k]) | (u64(low[k]) << 32) }
}

// Writes the cells at the end of `bytes`, and returns where they start. They're written backward,
// so each cell overwrites the leading zeros of the one after it.
inline fn join_cells(
  words: [u64; run_size],
  sizes: [u32; run_size],
  edit bytes: [u8; most_run_bytes],
  run: ProofOnly<List<Int>>,
) -> Size {
  proved require run.size == run_size, every k in 0..run_size { spells(words[k], sizes[k], run[k]) }
  claim result <= most_run_bytes and bytes[result..] == cells_of(run)

  var start: Size = most_run_bytes
  for k in reverse 0..run_size {
    // The later cells are finished, whatever was left before them.
    invariant start <= most_run_bytes and bytes[start..] == cells_of(run[k..])

    start = put_cell(words[k], sizes[k], start, edit bytes)
  }

  start
}

inline fn put_cell(word: u64, size: u32, end: Size, edit bytes: [u8; most_run_bytes]) -> Size {
  proved require 2 <= size <= 9
  claim result <= end and bytes[result..] == cell_in(word, size) + (old bytes)[end..]

  bytes.store_le64(end - 8, word)
  start = end - size
  bytes[start] = ','
  start
}

spec fn four_characters(number: Int) -> Int {
  opaque

  0x3030_3030
    + number / 1000
    + number / 100 % 10 * 0x100
    + number / 10 % 10 * 0x1_0000
    + number % 10 * 0x100_0000
}

spec fn eight_characters(number: Int) -> Int {
  four_characters(number / 10_000) + four_characters(number % 10_000) * 0x1_0000_0000
}

spec fn bytes_of(word: u64) -> [u8] {
  opaque

  claim result.size == 8

  word.le_bytes()
}

// A comma, and then the word's last characters.
spec fn cell_in(word: u64, size: Int) -> [u8] {
  require 2 <= size <= 9

  [','] + bytes_of(word)[9 - size..]
}

spec fn spells(word: u64, size: Int, number: Int) -> Bool {
  2 <= size <= 9 and cell_in(word, size) == cell_of(number)
}

spec fn digit(number: Int) -> u8 { u8('0' + number.floor_mod(10)) }

spec fn eight_digits(n: Int) -> [u8] {
  [
    digit(n / 10_000_000),
    digit(n / 1_000_000),
    digit(n / 100_000),
    digit(n / 10_000),
    digit(n / 1000),
    digit(n / 100),
    digit(n / 10),
    digit(n),
  ]
}

proof fn word_spells_cell(number: u32, word: u64) {
  require number < 100_000_000, word == eight_characters(number)
  claim spells(word, cell_size(number), number)

  word_has_digits(number, word)
  last_digits_are_number(number, cell_size(number))
}

proof fn word_has_digits(number: u32, word: u64) {
  require number < 100_000_000, word == eight_characters(number)
  claim bytes_of(word) == eight_digits(number)
}

proof fn last_digits_are_number(number: u32, size: Int) {
  require number < 100_000_000, size == cell_size(number), 2 <= size <= 9
  claim eight_digits(number)[9 - size..] == decimal(number) by { unfold decimal(number) 8 }
}

// Counts the comma and up to 8 digits.
inline fn cell_size(number: u32) -> u32 {
  2
    + u32(number >= 10)
    + u32(number >= 100)
    + u32(number >= 1000)
    + u32(number >= 10_000)
    + u32(number >= 100_000)
    + u32(number >= 1_000_000)
    + u32(number >= 10_000_000)
}

// Returns a number below 10,000 as four characters, with the first in the lowest byte.
inline fn four_digits(number: u32) -> u32 {
  proved require number < 10_000
  claim result == four_characters(number)

  hundreds = (number *% 5243) >> 19
  prove hundreds == number / 100
  pairs = hundreds | ((number -% hundreds *% 100) <<% 16)
  prove pairs == number / 100 + number % 100 * 0x1_0000
  two_pairs_of_digits(pairs)
}

// Does the same for a number below 100 in each half. They're divided by 10 at once.
inline fn two_pairs_of_digits(pairs: u32) -> u32 {
  spec first = pairs % 0x1_0000
  spec second = pairs / 0x1_0000
  proved require first < 100, second < 100
  claim result
    == 0x3030_3030
      + first / 10
      + first % 10 * 0x100
      + second / 10 * 0x1_0000
      + second % 10 * 0x100_0000

  tens = ((pairs *% 103) >> 10) & 0x000f_000f
  tens | ((pairs -% tens *% 10) <<% 8) | 0x3030_3030
}

fn add_cells_plainly(edit text: List<u8>, numbers: [Int]) {
  claim text == old text + cells_of(numbers)

  for done, number in numbers {
    invariant text == old text + cells_of(numbers[..done])

    text.push(',')
    text.extend_number(number, 10)
  }
}
