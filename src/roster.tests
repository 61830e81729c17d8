import random

fn roster_of(names: [Text]) -> Roster? {
  parts = names.chunks(7).map(part => part.join(" ") + " ")
  Roster.of(parts.map(part => part[..]))
}

fn plain_members(names: [Text], text: Str) -> List<Member>? {
  var members = List<Member>()
  for word in text.words() {
    members.push(Member(try names.find_where(name => name == word)))
  }

  members
}

const prefixes: List<Text> = [
  "", "m", "7", "é", "id-00", "panel-id", "panelist-", "long-long-prefix",
]

// Each is nearly a name, or nearly a space.
const slips: List<Text> = [
  "0",
  "9",
  "/",
  ":",
  "m",
  "\t",
  "\n",
  "  ",
  "\u{0}",
  "°",
  "0000000",
  "\u{b}",
]

test "names are found as a search of the list finds them" (seed: u32, word_count: u16) {
  var rng = random.new(seed)
  prefix = prefixes[rng.below(prefixes.size)]
  (width, step) = (rng.below(9), [1, 1, 13, 100_003][rng.below(4)])
  names = List.filled_by(rng.between(1, 40), n => "{prefix}{(n * step).zero_pad(width)}")
  roster = roster_of(names) else panic("the names differ")

  var words = List.filled_by(word_count % 700, _ => names[rng.below(names.size)])
  text = words.join(" ")
  expect roster.members(text) == plain_members(names, text)

  if words.is_empty() { return }
  slip = slips[rng.below(slips.size)]
  edit word = words[rng.below(words.size)]
  word = match rng.below(4) {
    0 => "{slip}{word}"
    1 => "{word}{slip}"
    2 => "{slip}{word.last_bytes(word.size - 1)}"
    else => "{word.first_bytes(word.size - 1)}{slip}"
  }

  slipped = words.join(" ")
  expect roster.members(slipped) == plain_members(names, slipped)
}

test "numbered names get a table, in which leading zeros matter" {
  roster = roster_of(["m7", "m07", "m", "m0", "m999"]) else panic("the names differ")
  expect roster.index is :numbered(_)
  expect roster.members("m0 m m07 m999 m7 ".repeat(50)) == [Member(3), 2, 1, 4, 0].repeat(50)
  expect roster.members("{"m7 ".repeat(50)}m007 {"m7 ".repeat(50)}") is none
}

test "a run of up to 7 digits has a code, and a longer one has none" {
  expect code_of_name("m", "m9999999") == 11_111_110 and code_of_name("m", "m0123456") == 1_234_567
  expect code_of_name("m", "m00000000") == not_a_code
  expect digits_of("00000000".bytes.load_le64(0)) == not_digits
  expect code_of_name("m", "m1x") == not_a_code
}

test "a repeated name is refused" {
  expect roster_of(["m1", "m2", "m1"]) is none and roster_of(["ann", "bo", "bo"]) is none
}
