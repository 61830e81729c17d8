// Turns the slots' lists of viewers into a tile's columns.
part of bit_rows

// Each block of members is measured, and then fills its own part of the strings.
fn Tile.new(market: Market, slots: [Int]) -> Tile {
  // Someone who has no head would get their bits in another member's column.
  require every slot in slots { market.slots[slot].viewers.is_within(market.weights.size) }
  proved require slots.size <= tile_rows
  claim result.holds(market.weights, market.viewers_of(slots))

  stretch_rows = max(slots.size.ceil_div(stretches), 1).round_up(lanes)
  var heads = List.filled(market.weights.size, Head { start: 0, weight: 0, sizes: [0; stretches] })
  sizes = measure_blocks(market, slots, stretch_rows, edit heads)
  bounds = join_blocks(sizes, market.weights, edit heads)
  Tile { strings: fill_blocks(market, slots, heads, bounds), heads, stretch_rows }
}

// Returns each block's number of strings.
fn measure_blocks(
  market: Market,
  slots: [Int],
  stretch_rows: Size,
  edit heads: [Head],
) -> List<Int> {
  proved require slots.size <= tile_rows,
    slots.size <= stretches * stretch_rows,
    stretch_rows % lanes == 0
  spec rows = market.viewers_of(slots)
  claim every m, head in heads { are_sizes_of(head.sizes, column_of(rows, m), stretch_rows) }
  claim result.size == heads.size.ceil_div(block_members)
  claim every b, size in result {
    0 <= size <= most_block_strings and are_laid_out(heads_of_block(heads, b), 0, size)
  }

  var sizes = List.filled(heads.size.ceil_div(block_members), 0)
  parallel.each_index(sizes.size, block => {
    edit block_heads = heads.chunk_up_to(block, block_members)
    sizes[block] = measure(rows_in_block(market, slots, block), stretch_rows, edit block_heads)
  })

  sizes
}

// Puts the blocks one after another, and gives each head its weight. Returns the blocks' bounds.
fn join_blocks(sizes: [Int], weights: [Weight], edit heads: [Head]) -> List<Int> {
  proved require sizes.size == heads.size.ceil_div(block_members), weights.size == heads.size
  proved require every b, size in sizes {
    0 <= size <= most_block_strings and are_laid_out(heads_of_block(heads, b), 0, size)
  }

  claim every m, head in heads {
    head.sizes == (old heads)[m].sizes and head.weight == weights[m]
  }

  claim are_in_bounds(heads, result)

  var bounds: List<Int> = [0]
  for block, size in sizes {
    invariant bounds.size == block + 1
      and every b in 0..block { bounds[b + 1] == bounds[b] + sizes[b] }

    bounds.push(bounds[block] + size)
  }

  spec before = heads
  heads.parallel_chunks(block_members, (first, edit block_heads) => {
    invariant every m in 0..heads.size {
      if m < first {
        heads[m].is_moved(before[m], bounds[m / block_members], weights[m])
      } else {
        identical(heads[m], before[m])
      }
    }

    for seat, edit head in block_heads {
      invariant every s in 0..block_heads.size {
        if s < seat {
          block_heads[s].is_moved(
            before[first + s],
            bounds[first / block_members],
            weights[first + s],
          )
        } else {
          identical(block_heads[s], before[first + s])
        }
      }

      head.start += u32(bounds[first / block_members])
      head.weight = weights[first + seat]
    }
  })

  bounds
}

fn fill_blocks(market: Market, slots: [Int], heads: [Head], bounds: [Int]) -> List<String> {
  spec rows = market.viewers_of(slots)
  proved require are_in_bounds(heads, bounds), are_heads_for(heads, rows)
  claim every m, head in heads {
    stores(result, head.start, head.end(), column_of(rows, m), 0)
  }

  var strings = List.filled(bounds[bounds.size - 1], String { places: [0; 8], bits: [0; 8] })
  parallel.parts(edit strings, bounds, (block, edit part) => {
    invariant every b in 0..block { bounds[b + 1] <= bounds[block] }
    invariant every b in 0..block {
      stores_block(strings[bounds[b]..bounds[b + 1]], heads, rows, b)
    }

    fill_block(market, slots, heads, block, edit part)
  })

  prove every m, head in heads {
    stores(strings, head.start, head.end(), column_of(rows, m), 0)
  } by {
    member_is_stored(strings, heads, bounds, rows, m / block_members, m)
  }

  strings
}

fn fill_block(market: Market, slots: [Int], heads: [Head], block: Size, edit strings: [String]) {
  proved require block * block_members < heads.size, strings.size <= most_block_strings
  proved require are_laid_out(
    heads_of_block(heads, block),
    heads[block * block_members].start,
    strings.size,
  )
  proved require are_heads_for(heads, market.viewers_of(slots))
  claim stores_block(strings, heads, market.viewers_of(slots), block)

  rows = rows_in_block(market, slots, block)
  block_heads = heads.chunk_up_to(block, block_members)
  prove every r, row in rows {
    every seat in row {
      is_set(column_of_seat(rows, seat), r)
        and is_listed(market.viewers_of(slots)[r], block * block_members + seat)
    }
  }

  fill(rows, block_heads, edit strings)
}

fn rows_in_block(market: Market, slots: [Int], block: Size) -> List<[Seat]> {
  claim result.size == slots.size
  claim every seat in 0..block_members {
    column_of_seat(result, seat)
      == column_of(market.viewers_of(slots), block * block_members + seat)
  }

  slots.map(slot => market.slots[slot].viewers.in_block(block))
}

// Returns the rows that share word number `word`, and asks for those that come two words earlier.
inline fn rows_of_word(rows: [[Seat]], word: Size) -> [[Seat]] {
  proved require word * lanes < rows.size
  claim result == rows[word * lanes..min((word + 1) * lanes, rows.size)]
  claim every seat in 0..block_members {
    is_in_any(result, seat) == has_word(column_of_seat(rows, seat), word)
  }

  for index in max(word - 2, 0) * lanes..max(word - 1, 0) * lanes {
    for line in 0..5 { rows[index].prefetch(line * 32) }
  }

  rows.chunk_up_to(word, lanes)
}

// Sets the heads' sizes, and their starts within the block. Returns the block's number of strings.
fn measure(rows: [[Seat]], stretch_rows: Size, edit heads: [Head]) -> Int {
  require heads.size <= block_members
  proved require rows.size <= tile_rows,
    rows.size <= stretches * stretch_rows,
    stretch_rows % lanes == 0
  claim every seat, head in heads {
    are_sizes_of(head.sizes, column_of_seat(rows, seat), stretch_rows)
  }

  claim are_laid_out(heads, 0, result) and 0 <= result <= most_block_strings

  // Each member's count of words is in the top half, and the last word counted is in the bottom.
  var counts = [u32(0xffff); block_members]
  for stretch in reverse 0..stretches {
    invariant are_counted_from(counts, rows, min(stretch * stretch_rows, rows.size).ceil_div(lanes))

    first = stretch * stretch_rows
    for word in reverse first / lanes..min(first + stretch_rows, rows.size).ceil_div(lanes) {
      invariant are_counted_from(counts, rows, word)

      count_word(rows_of_word(rows, word), u32(word), edit counts)
    }

    for seat, edit head in heads {
      head.sizes[stretch] = u8((counts[seat] >> 16).ceil_div(string_words))
    }
  }

  lay_out(edit heads)
}

spec fn are_counted_from(counts: [u32; block_members], rows: [[Seat]], word: Int) -> Bool {
  every seat in 0..block_members {
    counts[seat] / 0x1_0000 == words_from(column_of_seat(rows, seat), word)
      and counts[seat] % 0x1_0000 >= word
  }
}

// Counts one more word for each member who's in any of these rows.
inline fn count_word(rows: [[Seat]], word: u32, edit counts: [u32; block_members]) {
  proved require every count in counts { count % 0x1_0000 > word and count / 0x1_0000 <= tile_rows }
  claim every s in 0..block_members {
    counts[s] == counted((old counts)[s], word, is_in_any(rows, s))
  }

  for lane, row in rows {
    for done, seat in row {
      invariant every s in 0..block_members {
        counts[s]
          == counted((old counts)[s], word, is_in_any(rows[..lane], s) or has_seat(row[..done], s))
      }

      counts[seat] = count_once(counts[seat], word)
    }
  }
}

spec fn counted(count: Int, word: Int, is_in_word: Bool) -> Int {
  if is_in_word { (count / 0x1_0000 + 1) * 0x1_0000 + word } else { count }
}

// Words count down, so the sum carries into the count just if this word is a new one.
inline fn count_once(count: u32, word: u32) -> u32 {
  proved require count % 0x1_0000 >= word and count < 0xffff_0000
  claim result == counted(count, word, count % 0x1_0000 > word)

  ((count +% (0xffff - word)) & 0xffff_0000) | word
}

// Puts the columns one after another, and returns their number of strings.
inline fn lay_out(edit heads: [Head]) -> Int {
  claim every seat, head in heads { head.sizes == (old heads)[seat].sizes }
  claim are_laid_out(heads, 0, result) and 0 <= result <= heads.size * u8.max_value()

  var size: u32 = 0
  for edit head in heads {
    head.start = size
    size += head.sizes[0]
  }

  size
}

const most_block_strings = block_members * 255

// A word on its way to the strings: its position among the block's words, and then its 8 bits.
type LooseWord = u32

fn fill(rows: [[Seat]], heads: [Head], edit strings: [String]) {
  require 0 < heads.size <= block_members
  proved require has_room(heads, rows, strings.size)
  claim is_filled_from(strings, heads, rows, 0)

  strings.fill(blank_string)
  var next_words = [LooseWord(0); block_members], loose = List<LooseWord>()
  for seat, head in heads {
    next_words[seat] = ((head.start - heads[0].start) * string_words) << lanes
  }

  for word in reverse 0..rows.size.ceil_div(lanes) {
    invariant is_filled_from(strings, heads, rows, word)
    invariant every seat, next in next_words {
      next == next_position(heads, rows, seat, word) * 256
    }

    place = Place(word * lanes)
    word_rows = rows_of_word(rows, word)
    prove every seat in 0..block_members {
      (bits_of(word_rows, seat) != 0) == has_word(column_of_seat(rows, seat), word)
    } by {
      bits_are_rows(word_rows, seat)
    }

    proof words_stay_in_their_columns(heads, rows, strings.size, word)
    spec before = strings
    spec firsts = next_words
    count = gather_words(word_rows, edit next_words, edit loose)
    store_words(loose[..count], place, edit strings)
    prove is_filled_from(strings, heads, rows, word) by {
      prove every seat in 0..heads.size { is_column_filled(strings, heads, rows, seat, word) } by {
        word_is_stored(before, strings, heads, rows, word, firsts, loose[..count], seat)
      }
    }
  }
}

inline fn store_words(words: [LooseWord], place: Place, edit strings: [String]) {
  claim are_stored(strings, old strings, words, place)

  for found in words { store_word(found, place, edit strings) }
}

inline fn store_word(word: LooseWord, place: Place, edit strings: [String]) {
  claim every p in 0..strings.size * string_words {
    word_at(strings, p)
      == if p == word / 256 { (Int(place), u8(word % 256)) } else { word_at(old strings, p) }
  }

  position = word >> lanes
  edit string = strings[position / string_words]
  string.places[position % string_words] = place
  string.bits[position % string_words] = u8.wrap(word)
}

// Puts the words of up to 8 rows at the start of `loose`, and returns how many there are.
// `next_words` has each member's next word, with no bits yet. The loops are kept apart because each
// would hold up the loads of the others.
fn gather_words(
  rows: [[Seat]],
  edit next_words: [LooseWord; block_members],
  edit loose: List<LooseWord>,
) -> Size {
  require rows.size <= lanes
  proved require every next in next_words { next % 256 == 0 and next < 0xffff_ff00 }
  claim result <= loose.size and are_words_of(loose[..result], rows, old next_words)
  claim every seat, next in next_words {
    next == Int((old next_words)[seat]) + if bits_of(rows, seat) != 0 { 256 } else { 0 }
  }

  set_bits(rows, edit next_words)
  end = take_words(rows, edit next_words, edit loose)
  prove every seat in 0..block_members { (bits_of(rows, seat) != 0) == is_in_any(rows, seat) }

  spec taken = loose[..end]
  count = keep_those_with_bits(edit loose[..end])
  prove loose[..count] == taken.filter(word => word % 256 != 0)

  count
}

inline fn set_bits(rows: [[Seat]], edit words: [LooseWord; block_members]) {
  proved require rows.size <= lanes, every word in words { word % 256 == 0 }
  claim every s in 0..block_members { words[s] == Int((old words)[s]) + bits_of(rows, s) }

  for lane, row in rows {
    invariant every s in 0..block_members {
      words[s] == (old words)[s] | u32(bits_of(rows[..lane], s))
    }

    bit = LooseWord(1) << lane
    spec before = words
    for done, seat in row {
      invariant every s in 0..block_members {
        words[s] == if has_seat(row[..done], s) { before[s] | bit } else { before[s] }
      }

      words[seat] |= bit
    }

    prove every s in 0..block_members {
      words[s] == (old words)[s] | u32(bits_of(rows[..lane + 1], s))
    } by {
      bits_with_next_row(rows, s, lane)
    }
  }
}

// Lists each member's word once for each of their rows, and returns how many that makes. Only a
// member's first row finds any bits. Rounding up clears them, and steps to the next word.
inline fn take_words(
  rows: [[Seat]],
  edit words: [LooseWord; block_members],
  edit loose: List<LooseWord>,
) -> Size {
  proved require every word in words { word <= 0xffff_ff00 }
  claim result <= loose.size
    and are_taken(loose[..result], words, old words, s => is_in_any(rows, s))

  loose.grow_to(rows.sum(row => row.size), 0)
  var end: Size = 0
  for lane, row in rows {
    for index, edit word in loose[end..end + row.size] {
      invariant are_taken(
        loose[..end + index],
        words,
        old words,
        s => is_in_any(rows[..lane], s) or has_seat(row[..index], s),
      )

      word = words[row[index]]
      words[row[index]] = (word +% 0xff) & ~0xff
    }

    end += row.size
  }

  end
}

// Moves them to the start, and returns how many there are.
inline fn keep_those_with_bits(edit words: [LooseWord]) -> Size {
  claim result <= words.size and words[..result] == (old words).filter(word => word % 256 != 0)

  var count: Size = 0
  for index in 0..words.size {
    invariant count <= index and words[index..] == (old words)[index..]

    word = words[index]
    words[count] = word
    count += Int(word & 0xff != 0)
  }

  count
}
