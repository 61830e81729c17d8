// Finds panel members by their names, which is most of the work of reading a market.
//
// Members are usually numbered, as in m1, m2 and so on. Then a name's digits index a table, and
// vector code reads many names at once. Any other names go in a Map.
import masks
import parallel
import cpu/simd512
import ./market { Member }

pub type Roster { index: Index }

type Index = numbered(Numbered) | named(Map<Text, Member>)

// Each name is the prefix, of up to 8 bytes, and then up to 7 digits. The table is indexed by the
// digits' code, and its last entry is `nobody`.
type Numbered { prefix: List<u8>, table: List<Member> } where prefix.size <= 8 and table.size > 0

const nobody = Member.max_value()

// Returns none if a name is repeated. Each part has the names of some members, in order, with a
// space after each.
pub fn Roster.of(parts: [Str]) -> Roster? {
  prefix = shared_prefix(parts)
  codes = parallel.map(parts, part => part.words().map(name => code_of_name(prefix, name)))
  count = codes.sum(part => part.size)
  largest = Int(codes.filter_map(part => part.max()).max() else 0)

  // A table that's nearly empty would be larger than a Map.
  if largest == not_a_code or largest > 16 * count + 10_000 { return named(parts) }

  var table = List.filled(largest + 2, nobody), member: Member = 0
  for part in codes {
    for code in part {
      if table[code] != nobody { return none }
      table[code] = member
      member += 1
    }
  }

  Roster { index: :numbered(Numbered { prefix, table }) }
}

fn named(parts: [Str]) -> Roster? {
  var members = Map<Text, Member>()
  for part in parts {
    for name in part.words() {
      member = Member(members.size)
      if members.get_or_insert(name, member) != member { return none }
    }
  }

  Roster { index: :named(members) }
}

fn shared_prefix(parts: [Str]) -> List<u8> {
  first = parts.filter_map(part => part.words().first()).first() else return []
  sizes = parallel.map(parts, part => {
    var prefix = first.bytes.first_items(8)
    for name in part.words() {
      if not name.bytes.starts_with(prefix) { prefix = prefix.common_prefix(name) }
    }

    prefix.size
  })

  first.bytes[..sizes.min() else 0].list()
}

// This is a 2 in the place of an eighth digit, so its code is larger than any name's.
const not_digits: u64 = 2
const not_a_code: u32 = 20_000_000
const each_byte: u64 = 0x0101_0101_0101_0101

// What `digits_of` returns, worked out a byte at a time.
spec fn plain_digits(bytes: u64) -> u64 {
  var digits: u64 = 0
  for at in 0..8 {
    byte = (bytes >> (8 * at)) & 0xff
    if byte == ' ' { return digits }
    if byte < '0' or byte > '9' { return not_digits }
    digits = (digits >> 8) | ((byte - '0' + 1) << 56)
  }

  not_digits
}

// Returns the digits that start these 8 bytes, moved to the top, or `not_digits` unless there's a
// space after them. Digits count from 1 to 10 here, so that 7 and 07 get different codes.
inline fn digits_of(bytes: u64) -> u64 {
  claim result == plain_digits(bytes) by bits
  claim are_digits(u32.wrap(result)) and are_digits(u32(result >> 32)) by bits

  digits = bytes ^ (each_byte * '0')
  non_digits = ((digits +% each_byte * 0x76) | digits) & (each_byte * 0x80)
  first_non_digit = non_digits & (0 -% non_digits)
  last_byte = (first_non_digit <<% 1) -% (first_non_digit >> 7)
  has_space = (non_digits != 0) & ((bytes ^ (each_byte * ' ')) & last_byte == 0)
  moved = ((digits +% each_byte) <<% 8) <<% ((63 - non_digits.trailing_zeros()) & 56)
  if has_space { moved } else { not_digits }
}

spec fn are_digits(digits: u32) -> Bool {
  every at in 0..4 { digit_at(digits, at) <= 10 }
}

spec fn digit_at(digits: u32, at: Int) -> Int {
  require 0 <= at < 4

  (digits >> (8 * at)) & 0xff
}

spec fn plain_value(digits: u32) -> Int {
  digit_at(digits, 0) * 1000
    + digit_at(digits, 1) * 100
    + digit_at(digits, 2) * 10
    + digit_at(digits, 3)
}

// Joins the digits in pairs, and then in fours. No operator wraps.
inline fn code_of(high: u32, low: u32) -> u32 {
  claim if are_digits(high) and are_digits(low) {
    result == plain_value(high) * 10_000 + plain_value(low)
  }

  value_of(high) *% 10_000 +% value_of(low)
}

inline fn value_of(digits: u32) -> u32 {
  claim if are_digits(digits) { result == plain_value(digits) }

  pairs = (digits *% 10 +% (digits >> 8)) & 0x00ff_00ff
  (pairs & 0xffff) *% 100 +% (pairs >> 16)
}

fn code_of_name(prefix: [u8], name: Str) -> u32 {
  digits = name.bytes.strip_prefix(prefix) else return not_a_code
  if digits.size > 7 { return not_a_code }
  moved = digits_of(digits.load_le64_padded() | (u64(' ') << (8 * digits.size)))
  code_of(u32.wrap(moved), u32(moved >> 32))
}

// Returns the members who are named in the text, in its order, or none if one isn't on the roster.
pub fn Roster.members(self, text: Str) -> List<Member>? {
  var members = List<Member>()
  match @index {
    :named(by_name) => for name in text.words() { members.push(try by_name.get(name)) }
    :numbered(numbered) => {
      done = numbered.read_most(text, edit members)
      for name in text[done..].words() {
        members.push(numbered.member(code_of_name(numbered.prefix, name)))
        if members.last() == nobody { return none }
      }
    }
  }

  members
}

inline fn Numbered.member(self, code: u32) -> Member { @table[min(Int(code), @table.size - 1)] }

// Up to this many names are read together. At most 32 can start in a block of 64 bytes.
const batch_names = 256

// A name that starts in a block of 64 bytes is loaded up to 16 bytes beyond it.
const window_bytes = 64 + 16

// Adds the members who are named at the start of the text, and returns where it stopped. That's
// near the end, or before anything but known names and spaces.
simd fn Numbered.read_most(self, text: [u8], edit members: List<Member>) -> Size {
  simd512.enable()
  prefix_size = @prefix.size
  prefix = @prefix.load_le64_padded()
  prefix_mask = if prefix_size == 8 { u64.max_value() } else { (u64(1) << (8 * prefix_size)) - 1 }
  members.reserve(text.size / (prefix_size + 4))

  last_code = u32(@table.size - 1)
  var digits = [u64(0); batch_names], high = [u32(0); batch_names], codes = [u32(0); batch_names]
  var done: Size = 0
  while done + window_bytes <= text.size {
    var at = done, count: Size = 0, wrong_bits: u64 = 0, after_space: u64 = 1
    while at + window_bytes <= text.size and count <= batch_names - 32 {
      window = text[at..at + window_bytes]
      spaces = masks.bitmask_x64(k => window[k] == ' ')
      var starts = ~spaces & ((spaces <<% 1) | after_space)
      after_space = spaces >> 63
      while starts != 0 {
        start = starts.trailing_zeros()
        wrong_bits |= window.load_le64(start) ^ prefix
        digits[count] = window.load_le64(start + prefix_size)
        count += 1
        starts &= starts - 1
      }

      at += 64
    }

    // Each loop works on numbers of one width, so that it fills its vectors.
    for index in 0..count {
      moved = digits_of(digits[index])
      (high[index], codes[index]) = (u32.wrap(moved), u32(moved >> 32))
    }

    for index in 0..count {
      codes[index] = min(code_of(high[index], codes[index]), last_code)
    }

    for edit code in codes[..count] { code = @table[code] }
    var largest: Member = 0
    for member in codes[..count] { largest = max(largest, member) }
    if wrong_bits & prefix_mask != 0 or largest == nobody { break }

    members.extend(codes[..count])
    done = if after_space == 1 { at } else { at + text[at..].find_or_end(' ') }
  }

  done
}
