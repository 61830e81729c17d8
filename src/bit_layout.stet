// What the bit rows hold, for the claims. A member's plain column has a Bool for each of a tile's
// rows, which is true if they saw that row's slot.
part of bit_rows

spec fn column_of_seat(rows: [[Seat]], seat: Int) -> [Bool] {
  opaque

  claim result.size == rows.size

  rows.map(row => has_seat(row, seat))
}

spec fn has_seat(row: [Seat], seat: Int) -> Bool { row.any(each => each == seat) }

spec fn is_in_any(rows: [[Seat]], seat: Int) -> Bool { rows.any(row => has_seat(row, seat)) }

spec fn is_set(column: [Bool], row: Int) -> Bool { column.get(row) == true }

spec fn has_word(column: [Bool], word: Int) -> Bool {
  opaque

  any row in word * lanes..(word + 1) * lanes { is_set(column, row) }
}

// How many words are stored for this one and those after it.
spec fn words_from(column: [Bool], word: Int) -> Int {
  decreases column.size - word * lanes
  claim 0 <= result <= max(column.size.ceil_div(lanes) - word, 0)

  if word * lanes >= column.size { return 0 }
  words_from(column, word + 1) + if has_word(column, word) { 1 } else { 0 }
}

spec fn strings_from(column: [Bool], row: Int) -> Int {
  words_from(column, row / lanes).ceil_div(string_words)
}

spec fn are_sizes_of(sizes: [u8; stretches], column: [Bool], stretch_rows: Int) -> Bool {
  every stretch in 0..stretches {
    sizes[stretch] == strings_from(column, stretch * stretch_rows)
  }
}

spec fn Head.end(self) -> Int { Int(@start) + @sizes[0] }

// The columns are among the `size` strings from `start` on, and no two share a string.
spec fn are_laid_out(heads: [Head], start: Int, size: Int) -> Bool {
  (heads.size == 0 or heads[0].start == start)
    and (every head in heads { start <= head.start and head.end() <= start + size })
    and every j in 0..heads.size {
      every i in 0..j { heads[i].end() <= heads[j].start }
    }
}
