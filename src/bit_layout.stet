// What the bit rows hold, for the claims. A member's plain column has a Bool for each of a tile's
// rows, which is true if they saw that row's slot.
part of bit_rows

spec fn column_of(rows: [[Member]], member: Int) -> [Bool] {
  opaque

  claim result.size == rows.size

  rows.map(row => is_listed(row, member))
}

spec fn column_of_seat(rows: [[Seat]], seat: Int) -> [Bool] {
  opaque

  claim result.size == rows.size

  rows.map(row => has_seat(row, seat))
}

spec fn has_seat(row: [Seat], seat: Int) -> Bool { row.any(each => each == seat) }

spec fn is_in_any(rows: [[Seat]], seat: Int) -> Bool { rows.any(row => has_seat(row, seat)) }

spec fn is_set(column: [Bool], row: Int) -> Bool { column.get(row) == true }

spec fn has_word(column: [Bool], word: Int) -> Bool {
  opaque

  any row in word * lanes..(word + 1) * lanes { is_set(column, row) }
}

// How many words are stored for this one and those after it.
spec fn words_from(column: [Bool], word: Int) -> Int {
  decreases column.size - word * lanes
  claim 0 <= result <= max(column.size.ceil_div(lanes) - word, 0)

  if word * lanes >= column.size { return 0 }
  words_from(column, word + 1) + if has_word(column, word) { 1 } else { 0 }
}

spec fn strings_from(column: [Bool], row: Int) -> Int {
  words_from(column, row / lanes).ceil_div(string_words)
}

spec fn are_sizes_of(sizes: [u8; stretches], column: [Bool], stretch_rows: Int) -> Bool {
  every stretch in 0..stretches {
    sizes[stretch] == strings_from(column, stretch * stretch_rows)
  }
}

spec fn Head.end(self) -> Int { Int(@start) + @sizes[0] }

// The columns are among the `size` strings from `start` on, and no two share a string.
spec fn are_laid_out(heads: [Head], start: Int, size: Int) -> Bool {
  (heads.size == 0 or heads[0].start == start)
    and (every head in heads { start <= head.start and head.end() <= start + size })
    and every j in 0..heads.size {
      every i in 0..j { heads[i].end() <= heads[j].start }
    }
}

spec fn is_bit_set(bits: u8, lane: Int) -> Bool {
  opaque

  0 <= lane < lanes and (bits >> lane) & 1 == 1
}

// The place and the bits of the word at this position among the strings' words.
spec fn word_at(strings: [String], position: Int) -> (Int, u8) {
  if not (0 <= position < strings.size * string_words) { return (0, 0) }
  string = strings[position / string_words]
  (string.places[position % string_words], string.bits[position % string_words])
}

// Which of a column's stored words has this row's bit, or -1 if the member isn't in the row.
spec fn position_of(column: [Bool], row: Int) -> Int {
  if is_set(column, row) { words_from(column, row / lanes + 1) } else { -1 }
}

// The strings from `start` to `end` have one bit for each row of the column from `first_row` on,
// and no other bits.
spec fn stores(strings: [String], start: Int, end: Int, column: [Bool], first_row: Int) -> Bool {
  opaque

  every position in start * string_words..end * string_words {
    every row in 0..tile_rows {
      is_bit_set(word_at(strings, position).1, row - word_at(strings, position).0)
        == (row >= first_row and position == start * string_words + position_of(column, row))
    }
  }
}

// A member's bits from up to 8 rows.
spec fn bits_of(rows: [[Seat]], seat: Int) -> u8 {
  opaque

  bit_of(rows, seat, 0)
    | bit_of(rows, seat, 1)
    | bit_of(rows, seat, 2)
    | bit_of(rows, seat, 3)
    | bit_of(rows, seat, 4)
    | bit_of(rows, seat, 5)
    | bit_of(rows, seat, 6)
    | bit_of(rows, seat, 7)
}

spec fn bit_of(rows: [[Seat]], seat: Int, lane: Int) -> u8 {
  require 0 <= lane < lanes

  if is_in_row(rows, seat, lane) { u8(1) << lane } else { 0 }
}

spec fn is_in_row(rows: [[Seat]], seat: Int, lane: Int) -> Bool {
  opaque

  rows.get(lane) is some(row) and has_seat(row, seat)
}

proof fn bits_are_rows(rows: [[Seat]], seat: Int) {
  require rows.size <= lanes
  claim every lane in 0..lanes {
    is_bit_set(bits_of(rows, seat), lane) == is_in_row(rows, seat, lane)
  }

  claim (bits_of(rows, seat) != 0) == is_in_any(rows, seat)
}

proof fn bits_with_next_row(rows: [[Seat]], seat: Int, lane: Int) {
  require 0 <= lane < rows.size <= lanes
  claim bits_of(rows[..lane + 1], seat) == bits_of(rows[..lane], seat) | bit_of(rows, seat, lane)

  prove every k in 0..lanes {
    is_in_row(rows[..lane + 1], seat, k) == (k <= lane and is_in_row(rows, seat, k))
  }
}

proof fn position_is_counted(column: [Bool], word: Int, row: Int) {
  require 0 <= word * lanes <= row
  claim position_of(column, row) < words_from(column, word)
}

// A column takes in 8 more rows by getting their word next, unless that's all zeros.
proof fn one_more_word(
  before: [String],
  after: [String],
  start: Int,
  end: Int,
  column: [Bool],
  word: Int,
  bits: u8,
) {
  require word >= 0, stores(before, start, end, column, (word + 1) * lanes)
  require every row in word * lanes..(word + 1) * lanes {
    is_bit_set(bits, row - word * lanes) == is_set(column, row)
  }

  require every position in start * string_words..end * string_words {
    word_at(after, position)
      == if bits != 0 and position == start * string_words + words_from(column, word + 1) {
        (word * lanes, bits)
      } else {
        word_at(before, position)
      }
  }

  claim stores(after, start, end, column, word * lanes)

  prove every row in (word + 1) * lanes..tile_rows {
    position_of(column, row) < words_from(column, word + 1)
  } by {
    position_is_counted(column, word + 1, row)
  }
}

spec fn start_in_block(heads: [Head], seat: Int) -> Int {
  if 0 <= seat < heads.size { Int(heads[seat].start) - heads[0].start } else { 0 }
}

spec fn end_in_block(heads: [Head], seat: Int) -> Int {
  if 0 <= seat < heads.size { heads[seat].end() - heads[0].start } else { 0 }
}

// Everyone in the rows has a head, and enough strings of their own.
spec fn has_room(heads: [Head], rows: [[Seat]], size: Int) -> Bool {
  0 < heads.size <= block_members
    and size <= most_block_strings
    and are_laid_out(heads, heads[0].start, size)
    and (every seat, head in heads { head.sizes[0] == strings_from(column_of_seat(rows, seat), 0) })
    and every row in rows {
      every seat in row { seat < heads.size }
    }
}

spec fn is_column_filled(
  strings: [String],
  heads: [Head],
  rows: [[Seat]],
  seat: Int,
  word: Int,
) -> Bool {
  stores(
    strings,
    start_in_block(heads, seat),
    end_in_block(heads, seat),
    column_of_seat(rows, seat),
    word * lanes,
  )
}

spec fn is_filled_from(strings: [String], heads: [Head], rows: [[Seat]], word: Int) -> Bool {
  every seat in 0..heads.size { is_column_filled(strings, heads, rows, seat, word) }
}

// Where a member's next word goes, once those from `word` on are stored.
spec fn next_position(heads: [Head], rows: [[Seat]], seat: Int, word: Int) -> Int {
  start_in_block(heads, seat) * string_words + words_from(column_of_seat(rows, seat), word)
}

// `loose` has each member's word, unless it has no bits, and nothing else.
spec fn are_words_of(
  loose: [LooseWord],
  rows: [[Seat]],
  firsts: [LooseWord; block_members],
) -> Bool {
  (every word in loose {
    any seat in 0..block_members {
      bits_of(rows, seat) != 0 and word == Int(firsts[seat]) + bits_of(rows, seat)
    }
  })
    and every seat in 0..block_members {
      if bits_of(rows, seat) != 0 {
        loose.any(word => word == Int(firsts[seat]) + bits_of(rows, seat))
      }
    }
}

// The words of the members who are done are in `loose`, and have been rounded up in `words`.
spec fn are_taken(
  loose: [LooseWord],
  words: [LooseWord; block_members],
  before: [LooseWord; block_members],
  is_done: fn(Int) -> Bool,
) -> Bool {
  (every seat in 0..block_members {
    words[seat] == if is_done(seat) { (Int(before[seat]) + 255) / 256 * 256 } else { before[seat] }
  })
    and (every seat in 0..block_members {
      if is_done(seat) { loose.has(before[seat]) }
    })
    and every word in loose { word % 256 == 0 or before.has(word) }
}

spec fn are_stored(after: [String], before: [String], words: [LooseWord], place: Int) -> Bool {
  every position in 0..after.size * string_words {
    if words.any(word => word / 256 == position) {
      words.any(
        word => word / 256 == position and word_at(after, position) == (place, u8(word % 256))
      )
    } else {
      word_at(after, position) == word_at(before, position)
    }
  }
}

proof fn words_stay_in_their_columns(heads: [Head], rows: [[Seat]], size: Int, word: Int) {
  require has_room(heads, rows, size), word >= 0
  claim every seat in 0..block_members {
    next_position(heads, rows, seat, word + 1) + Int(has_word(column_of_seat(rows, seat), word))
      == next_position(heads, rows, seat, word)
  }

  claim every seat in 0..block_members {
    next_position(heads, rows, seat, word)
      <= end_in_block(heads, seat) * string_words
      <= size * string_words
  } by {
    if seat >= heads.size { empty_column_has_no_words(column_of_seat(rows, seat), word) }
  }
}

proof fn empty_column_has_no_words(column: [Bool], word: Int) {
  require not column.has(true)
  decreases column.size - word * lanes
  claim words_from(column, word) == 0

  if word * lanes < column.size { empty_column_has_no_words(column, word + 1) }
}

// Storing everyone's words gives this member their own, and nobody else's.
proof fn word_is_stored(
  before: [String],
  after: [String],
  heads: [Head],
  rows: [[Seat]],
  word: Int,
  firsts: [LooseWord; block_members],
  loose: [LooseWord],
  seat: Int,
) {
  require has_room(heads, rows, after.size), 0 <= seat < heads.size, 0 <= word * lanes < rows.size
  require is_column_filled(before, heads, rows, seat, word + 1)
  require every s, first in firsts { first == next_position(heads, rows, s, word + 1) * 256 }
  require are_words_of(loose, rows[word * lanes..min((word + 1) * lanes, rows.size)], firsts)
  require are_stored(after, before, loose, word * lanes)
  claim is_column_filled(after, heads, rows, seat, word)

  word_rows = rows[word * lanes..min((word + 1) * lanes, rows.size)]
  (start, end) = (start_in_block(heads, seat), end_in_block(heads, seat))
  (column, bits) = (column_of_seat(rows, seat), bits_of(word_rows, seat))
  next = next_position(heads, rows, seat, word + 1)
  prove every s in 0..block_members {
    if bits_of(word_rows, s) != 0 {
      start_in_block(heads, s) * string_words
        <= firsts[s] / 256
        < end_in_block(heads, s) * string_words
    }
  } by {
    words_stay_in_their_columns(heads, rows, after.size, word)
    bits_are_rows(word_rows, s)
    prove has_word(column_of_seat(rows, s), word)
  }

  prove every found in loose {
    if start * string_words <= found / 256 < end * string_words {
      bits != 0 and found == next * 256 + bits
    }
  }

  prove every row in word * lanes..(word + 1) * lanes {
    is_bit_set(bits, row - word * lanes) == is_set(column, row)
  } by {
    bits_are_rows(word_rows, seat)
  }

  one_more_word(before, after, start, end, column, word, bits)
}

spec fn Head.describes(
  self,
  weights: [Weight],
  rows: [[Member]],
  member: Int,
  stretch_rows: Int,
) -> Bool {
  @weight == weights.get(member) and are_sizes_of(@sizes, column_of(rows, member), stretch_rows)
}

// The tile has each member's weight, and a bit for each of these rows that they're in.
spec fn Tile.holds(self, weights: [Weight], rows: [[Member]]) -> Bool {
  opaque

  @heads.size == weights.size
    and rows.size <= tile_rows
    and @stretch_rows % lanes == 0
    and every member, head in @heads {
      head.describes(weights, rows, member, @stretch_rows)
        and stores(@strings, head.start, head.end(), column_of(rows, member), 0)
    }
}

spec fn heads_of_block(heads: [Head], block: Int) -> [Head] {
  first = block * block_members
  if 0 <= first < heads.size { heads[first..min(first + block_members, heads.size)] } else { [] }
}

// Each block's columns are between its bounds.
spec fn are_in_bounds(heads: [Head], bounds: [Int]) -> Bool {
  bounds.size == heads.size.ceil_div(block_members) + 1 and every block in 0..bounds.size - 1 {
    0 <= bounds[block + 1] - bounds[block] <= most_block_strings
      and are_laid_out(
        heads_of_block(heads, block),
        bounds[block],
        bounds[block + 1] - bounds[block],
      )
  }
}

// What strings store doesn't depend on where they are, or on the strings around them.
proof fn same_strings_store_the_same(
  from: [String],
  to: [String],
  start: Int,
  end: Int,
  offset: Int,
  column: [Bool],
) {
  require 0 <= start <= end <= from.size, 0 <= offset, end + offset <= to.size
  require stores(from, start, end, column, 0),
    every i in start..end { identical(to[i + offset], from[i]) }
  claim stores(to, start + offset, end + offset, column, 0)

  prove every position in (start + offset) * string_words..(end + offset) * string_words {
    word_at(to, position) == word_at(from, position - offset * string_words)
  }
}

spec fn Head.is_moved(self, from: Head, offset: Int, weight: Weight) -> Bool {
  @start == from.start + offset and @sizes == from.sizes and @weight == weight
}

// Everyone in the rows has a head, which has their column's length.
spec fn are_heads_for(heads: [Head], rows: [[Member]]) -> Bool {
  (every m, head in heads { head.sizes[0] == strings_from(column_of(rows, m), 0) })
    and every row in rows {
      every member in row { member < heads.size }
    }
}

spec fn stores_block(strings: [String], heads: [Head], rows: [[Member]], block: Int) -> Bool {
  opaque

  own = heads_of_block(heads, block)
  every seat in 0..own.size {
    stores(
      strings,
      start_in_block(own, seat),
      end_in_block(own, seat),
      column_of(rows, block * block_members + seat),
      0,
    )
  }
}

proof fn member_is_stored(
  strings: [String],
  heads: [Head],
  bounds: [Int],
  rows: [[Member]],
  block: Int,
  member: Int,
) {
  require 0 <= member < heads.size, block == member / block_members, are_in_bounds(heads, bounds)
  require 0 <= bounds[block] <= bounds[block + 1] <= strings.size
  require stores_block(strings[bounds[block]..bounds[block + 1]], heads, rows, block)
  claim stores(strings, heads[member].start, heads[member].end(), column_of(rows, member), 0)

  (own, seat) = (heads_of_block(heads, block), member % block_members)
  same_strings_store_the_same(
    strings[bounds[block]..bounds[block + 1]],
    strings,
    start_in_block(own, seat),
    end_in_block(own, seat),
    bounds[block],
    column_of(rows, member),
  )
}

spec fn rows_of_tile(rows: [[Member]], number: Int) -> [[Member]] {
  first = number * tile_rows
  if 0 <= first < rows.size { rows[first..min(first + tile_rows, rows.size)] } else { [] }
}

spec fn begins_column(strings: [String], column: [Bool]) -> Bool {
  every number, string in strings {
    every word in 0..string_words {
      every row in 0..tile_rows {
        is_bit_set(string.bits[word], row - string.places[word])
          == (position_of(column, row) == number * string_words + word)
      }
    }
  }
}

// The rows in the column's first `count` words have had the weight added, once.
spec fn has_words_added(
  after: [u32; tile_rows],
  before: [u32; tile_rows],
  weight: Int,
  column: [Bool],
  count: Int,
) -> Bool {
  every row in 0..tile_rows {
    after[row] == Int(before[row]) + if 0 <= position_of(column, row) < count { weight } else { 0 }
  }
}

spec fn is_picked(bits: u32, word: Int, lane: Int) -> Bool {
  opaque

  0 <= word < 4 and 0 <= lane < lanes and bits & (u32(1) << (word * lanes + lane)) != 0
}

proof fn lanes_pick_their_bits(bytes: [u8; string_words], half: Int, bits: u32, word: Int) {
  require 0 <= half < 2, 0 <= word < 4, bits == bytes.load_le32(4 * half)
  claim every lane: Int {
    is_picked(bits, word, lane) == is_bit_set(bytes[4 * half + word], lane)
  }
}

// The strings that are read for a stretch have all of the member's rows from there on.
proof fn stretch_has_later_rows(
  tile: Tile,
  weights: [Weight],
  rows: [[Member]],
  member: Int,
  stretch: Int,
  first_row: Int,
) {
  require tile.holds(weights, rows), 0 <= member < tile.heads.size, 0 <= stretch < stretches
  require 0 <= stretch * tile.stretch_rows <= first_row

  spec head = tile.heads[member]
  spec size = Int(head.sizes[stretch])
  spec column = column_of(rows, member)

  require head.start + size <= tile.strings.size

  claim begins_column(tile.strings[head.start..head.start + size], column) by {
    first_strings_begin_column(tile.strings, head.start, head.end(), size, column)
  }

  claim every row in first_row..rows.size {
    weight_if_listed(weights, rows[row], member)
      == if 0 <= position_of(column, row) < size * string_words { head.weight } else { 0 }
  } by {
    position_is_counted(column, stretch * tile.stretch_rows / lanes, row)
  }
}

proof fn first_strings_begin_column(
  strings: [String],
  start: Int,
  end: Int,
  size: Int,
  column: [Bool],
) {
  require stores(strings, start, end, column, 0),
    0 <= start <= start + size <= min(end, strings.size)
  claim begins_column(strings[start..start + size], column)

  prove every number, string in strings[start..start + size] {
    every word in 0..string_words {
      word_at(strings, (start + number) * string_words + word)
        == (Int(string.places[word]), string.bits[word])
    }
  }
}
