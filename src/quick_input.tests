import random
import ./sample

// Returns none if the quick reader gives up.
fn read_quickly(texts: [List<u8>], piece_bytes: Size) -> Reading? {
  slots_text = try texts[Int(File.slots)].utf8()
  (panel_size, seen_size) = (texts[Int(File.panel)].size, texts[Int(File.seen)].size)
  read_market(panel_size, slots_text, seen_size, piece_bytes, (file, at, edit bytes) => {
    rest = texts[Int(file)].slice(at, texts[Int(file)].size) else return 0
    count = min(rest.size, bytes.size)
    bytes[..count].copy_from(rest[..count])
    count
  }) catch _ {
    none
  }
}

fn read_plainly(texts: [List<u8>]) -> Reading? {
  input.read_market(try texts[0].utf8(), try texts[1].utf8(), try texts[2].utf8()) catch _ { none }
}

fn bytes_of(texts: [Str]) -> List<List<u8>> { texts.map(text => text.bytes.list()) }

fn expect_same_market(texts: [Str], piece_bytes: Size) {
  plain = read_plainly(bytes_of(texts))
  expect plain is not none and read_quickly(bytes_of(texts), piece_bytes) == plain
}

const panel =
  "\u{feff}groups,member,weight\r\nwomen;north, ann ,300\r\n\r\nmen; north;north;,bo,0\n,é,2"

const slots =
  "slot,channel,price,booked\nnews,tv,12.50,yes\n\"a \"\"b\"\", c\",radio,3,\nfilm,tv,1,\n"

const seen =
  "note,members,slot\nx,é  ann,news\n\n,\"bo\té\",\"a \"\"b\"\", c\"\r\n\"\",ann bo ann,news\n"

// These have no quotes or carriage returns.
const bare_panel = "member,groups,weight\n\nann, north;,300\né,,0\n\n\nbo,north,1"
const bare_seen = "members,slot,note\n ann\té ,news,\n\n,film,x\nbo,news,"

test "a market is read the same wherever its pieces end" {
  piece_bytes = each(1..100)
  expect_same_market([panel, slots, seen], piece_bytes)
  expect_same_market([bare_panel, slots, bare_seen], piece_bytes)
}

test "both readers agree on a sample, whose lines are longer than some pieces" {
  made_up = sample.make(20_000, 30, 1)
  expect_same_market([made_up.panel, made_up.slots, made_up.seen], each(1000, 1 << 18))
}

test "both readers agree on rows of any length, in any order" (seed: u32, piece_bytes: u16) {
  var rng = random.new(seed), panel_text = "member,weight,groups\n", seen_text = "slot,members\n"
  for member in 0..150 { panel_text.add("m{member},{rng.below(9)},g{rng.below(3)}\n") }
  for _ in 0..rng.below(6) {
    names = List.filled_by(rng.below(130), _ => "m{rng.below(150)}")
    seen_text.add("{["news", "film"][rng.below(2)]},{names.join(" ")}\n")
  }

  expect_same_market([panel_text, slots, seen_text], piece_bytes % 2000 + 100)
}

const paddings: List<Text> = ["", "", " ", " \t", "\u{b}", "\u{a0}", " \u{202f}", "\u{3000} "]

// Puts spaces at random on both sides of every cell, group and member.
fn padded(edit rng: random.Rng, text: Str) -> Text {
  var output = copy paddings[rng.below(paddings.size)]
  for char in text.trim_end().chars {
    is_separator = char is ',' | ';' | ' ' | '\n'
    if is_separator { output.add(paddings[rng.below(paddings.size)]) }
    output.push_char(char)
    if is_separator { output.add(paddings[rng.below(paddings.size)]) }
  }

  output
}

test "spaces around any cell or name make no difference to either reader" (seed: u32) {
  var rng = random.new(seed)
  tidy: List<Text> = [
    "member,weight,groups\nann,300,women;north\nbo,1,north\né,2,\n",
    "slot,channel,price,booked\nnews,tv,12.50,yes\nfilm,tv,1,\n",
    "slot,members\nnews,ann\nfilm,é\nnews,bo\n",
  ]

  reading =
    read_plainly(tidy.map(text => text.bytes.list())) else panic("the files have no mistake")
  var texts = tidy.map(text => padded(edit rng, text).into_bytes())
  expect read_plainly(texts) == reading and read_quickly(texts, rng.between(1, 100)) == reading

  // The quick reader may leave the spaces between members to the plain one.
  texts[Int(File.seen)] = padded(edit rng, "slot,members\nnews,ann bo\nfilm,é\n").into_bytes()
  expect read_plainly(texts) == reading
  if read_quickly(texts, 100) is some(quick) { expect quick == reading }
}

const slips: List<Text> = [
  "",
  "\"",
  ",",
  "\n",
  "\r",
  " ",
  "\u{feff}",
  "\n\u{feff}",
  "\"\n\"",
  "ann",
]

test "a damaged market is left to the plain reader, or read as that reads it" (
  file: File,
  position: u16,
  removed: Bool,
  slip: u8,
  piece_bytes: u8,
  is_bare: Bool,
) {
  var texts = bytes_of(if is_bare { [bare_panel, slots, bare_seen] } else { [panel, slots, seen] })
  edit text = texts[Int(file)]
  at = Int(position) % text.size
  text.replace_range(at, at + Int(removed), slips[Int(slip) % slips.size].bytes.list())
  if read_quickly(texts, Int(piece_bytes) + 1) is some(reading) {
    expect reading == read_plainly(texts)
  }
}

test "a quoted line break is never taken for the end of a row" {
  texts = bytes_of([panel, slots, "slot,members,note\nnews,ann,\"\nfilm,bo,\"\n"])
  if read_quickly(texts, each(1..40)) is some(reading) { expect reading == read_plainly(texts) }
}

test "a mark at the start of a piece isn't dropped" {
  texts = bytes_of([panel, slots, "slot,members\n\u{feff}news,ann{each("\n", "\r\n")}"])
  expect read_quickly(texts, 100) is none
}

// Adds a row to one file of a good market. A carriage return sends its piece to the CSV reader.
fn expect_both_refuse(file: File, row: Str) {
  var texts = bytes_of([bare_panel, slots, bare_seen])
  texts[Int(file)].extend("\n{row}{each("\n", "\r\n")}")
  expect read_plainly(texts) is none and read_quickly(texts, each(8, 1000)) is none
}

test "each mistake in the panel is left to the plain reader" {
  expect_both_refuse(
    :panel,
    each("ann,,1", " ,,1", "c y,,1", "c\ty,,1", "cy,,1.5", "cy,,4294967296", "cy,", "cy,,1,extra"),
  )
}

test "both readers refuse a no-break space that's a member's name, or is inside one" {
  expect_both_refuse(:panel, each("\u{a0},,1", "c\u{a0}y,,1"))
}

test "each mistake in who saw what is left to the plain reader" {
  expect_both_refuse(:seen, each("zed,news,", "ann,soap,", "ann,,", "ann,news", "ann,news,,extra"))
}

// The spellings on a row are one name, and those on different rows are different names.
const spellings: List<List<Text>> = [
  ["Everyone", "everyone", "EVERYONE"],
  ["In the target", "in the Target"],
  ["All channels", "ALL CHANNELS"],
  ["tv", "TV", "Tv", "tv \u{200b}"],
  ["t v"],
  ["ｔｖ", "ＴＶ"],
  ["tele"],
  ["t\u{e9}l\u{e9}", "te\u{301}le\u{301}", "T\u{c9}LE\u{301}"],
  ["vi\u{1ec7}t", "vie\u{323}\u{302}t", "VIE\u{302}\u{323}T", "vie\u{302}\u{34f}\u{323}t"],
  ["straße", "STRASSE", "STRAẞE"],
  ["νέος", "ΝΈΟΣ"],
  ["\u{1fb4}", "α\u{345}\u{301}", "Α\u{301}Ι"],
  ["kir", "KIR", "\u{212a}ir"],
  ["kır"],
  ["kid's", "KID'S"],
  ["âge 18-34", "A\u{302}ge 18-34"],
]

const invisible_marks = "\u{ad}\u{34f}\u{200b}\u{200d}\u{200e}\u{2060}\u{fe0f}\u{feff}\u{e0041}"

// What pasted text may have in place of a character.
table stand_ins(char: Char) -> Str {
  ' '  => " |  |\t|\u{a0}|\u{2009} |\u{3000}\u{202f}| \u{200b} "
  '\'' => "'|\u{2018}|\u{2019}"
  '-'  => "-|\u{2010}|\u{2011}|\u{2012}|\u{2013}|\u{2014}|\u{2015}|\u{2212}"
  else => ""
}

type Drawn { row: Size, name: Text }

fn draw_names(seed: u32) -> List<Drawn> {
  var rng = random.new(seed)
  List.filled_by(4, _ => {
    row = rng.below(spellings.size)
    Drawn { row, name: draw_spelling(edit rng, row) }
  })
}

fn draw_spelling(edit rng: random.Rng, row: Size) -> Text {
  marks = invisible_marks.char_list()
  var name = ""
  for char in spellings[row][rng.below(spellings[row].size)].chars {
    if rng.chance(0.1) { name.push_char(marks[rng.below(marks.size)]) }
    choices = stand_ins(char).split('|').list()
    if choices.size > 1 { name.add(choices[rng.below(choices.size)]) } else { name.push_char(char) }
  }

  name
}

// Returns the position of the first name that has to be refused.
fn first_lookalike(file: File, names: [Drawn]) -> Int? {
  totals: List<Text> = if file is :panel { ["Everyone", "In the target"] } else { ["All channels"] }
  for index, Drawn { row, name } in names {
    if totals.has(spellings[row][0]) { return index }
    if names[..index].any(earlier => earlier.row == row and earlier.name != name) { return index }
  }

  none
}

test "both readers take channels and groups exactly if none looks like another" (seed: u32) {
  file = each(File.panel, :slots)
  names = draw_names(seed)
  var texts: List<Text> = [
    "member,weight,groups\nann,1,north\n",
    "slot,channel,price,booked\nnews,North,1,\n",
    "slot,members\n",
  ]

  for index, Drawn { name, .. } in names {
    texts[Int(file)].add(
      if file is :panel { "m{index},1,north; {name}\n" } else { "s{index},{name},1,\n" }
    )
  }

  quick = read_quickly(texts.map(text => text.bytes.list()), each(8, 1000))
  plain = input.read_market(texts[0], texts[1], texts[2]) catch mistake {
    expect quick is none and mistake.file == file
    expect first_lookalike(file, names) is some(index)
      and mistake.line == index + 3
      and mistake.message.split('"').get(1) == names[index].name
    return
  }

  expect first_lookalike(file, names) is none and quick == plain
}

// A group's name, and the row of `spellings` that each part between its commas is from.
type Joined { name: Text, rows: List<Int> }

// No two of these look alike. A total's name isn't a group's, but it may be a part of one.
fn draw_joined_names(edit rng: random.Rng) -> List<Joined> {
  var names = List<Joined>()
  for number in 0..6 {
    if rng.chance(0.5) {
      row = rng.between(3, spellings.size - 1)
      if names.any(earlier => earlier.rows == [row]) { continue }
      names.push(Joined { name: unicode.trim(draw_spelling(edit rng, row)), rows: [row] })
    } else {
      rows = List.filled_by(2, _ => rng.below(spellings.size))
      var parts = rows.map(row => draw_spelling(edit rng, row))
      parts.insert(rng.below(3), "{number}")
      comma = [",", ", ", "\u{a0},", ",,"][rng.below(4)]
      names.push(Joined { name: unicode.trim(parts.join(comma)), rows })
    }
  }

  names
}

test "both readers take a group with commas exactly if no part is another group" (seed: u32) {
  var rng = random.new(seed), panel_text = "member,weight,groups\n"
  names = draw_joined_names(edit rng)
  cells = List.filled_by(8, _ => names[rng.below(names.size)])
  for index, cell in cells { panel_text.add("m{index},1,\"north; {cell.name}\"\n") }
  first_to_hide = cells.find_where(cell => {
    cell.rows.size > 1 and cell.rows.any(row => cells.any(other => other.rows == [row]))
  })

  quick = read_quickly(bytes_of([panel_text, slots, "slot,members\n"]), each(8, 1000))
  plain = input.read_market(panel_text, slots, "slot,members\n") catch mistake {
    expect quick is none and mistake.file == :panel
    expect first_to_hide is some(index)
      and mistake.line == index + 2
      and mistake.message.split('"').get(1) == cells[index].name
    return
  }

  expect first_to_hide is none and quick == plain
}
