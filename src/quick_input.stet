// Reads a market a piece at a time, on every core, without ever holding a whole file.
//
// It only says that a file is Unusual, and not why. input.read_market then reads it again, and
// either finds the first mistake or copes with the oddity.
part quick_groups

import cores
import csv
import io
import parallel
import unicode
import ./audience { Audience }
import ./input {
  File, Reading, are_groups_of, has_name, is_filed_under, is_in_group, names_group, parse_weight,
}
import ./market { Group, Market, Member, Slot, Weight }
import ./plain_count { is_listed }
import ./roster { Roster }
import ./spelling { are_channels_unlike, are_groups_unlike }

// The file has a mistake, a blank line before its header, a quoted line break between pieces, or a
// space between members that isn't ASCII.
pub type Unusual {}

// `read(file, at, edit bytes)` fills `bytes` from that position, and returns how many it could.
pub fn read_market(
  panel_size: Size,
  slots_text: Str,
  seen_size: Size,
  piece_bytes: Size,
  read: concurrent fn(File, Size, edit [u8]) -> Int fails io.Error,
) -> Reading {
  require piece_bytes > 0
  claim if succeeds {
    are_channels_unlike(result.market.slots) and are_groups_unlike(result.market.groups)
  }

  (roster, weights, groups) = read_panel(panel_size, piece_bytes, read)
  check_group_names(groups)
  slots = input.read_slots(slots_text) catch _ { fail Unusual {} }
  viewers = read_viewers(seen_size, piece_bytes, slots, roster, read)
  Reading(Market { weights, groups, slots }, viewers)
}

fn read_panel(
  size: Size,
  piece_bytes: Size,
  read: concurrent fn(File, Size, edit [u8]) -> Int fails io.Error,
) -> (Roster, List<Weight>, List<Group>) {
  columns = Columns(lines_between(:panel, 0, 1, read), ["member", "weight", "groups"])
  parts = cores.map(piece_starts(size, piece_bytes), start => {
    read_panel_part(lines_between(:panel, start, start + piece_bytes, read), columns)
  })

  (roster, (weights, groups)) = parallel.both_complete(
    () => Roster.of(parts.map(part => part.names[..])),
    () => (parts.flat_map(part => part.weights), join_groups(parts)),
  )

  (roster else fail Unusual {}, weights, groups)
}

fn check_group_names(groups: [Group]) {
  claim if succeeds { are_groups_unlike(groups) }

  spelling.check_groups((edit group_names) => {
    for done, group in groups {
      invariant every earlier in groups[..done] { group_names.has(earlier.name) }

      group_names.add(group.name)
    }
  }) catch _ {
    fail Unusual {}
  }
}

// Returns who saw each slot, or none for a slot with no row.
fn read_viewers(
  size: Size,
  piece_bytes: Size,
  slots: [Slot],
  roster: Roster,
  read: concurrent fn(File, Size, edit [u8]) -> Int fails io.Error,
) -> List<Audience?> {
  var slot_by_name = Map<Text, Size>()
  for index, slot in slots { slot_by_name[slot.name] = index }

  columns = Columns(lines_between(:seen, 0, 1, read), ["slot", "members"])
  var sightings = cores.fold(
    piece_starts(size, piece_bytes),
    :in_order,
    List.filled(slots.size, Sightings {}),
    start => {
      lines = lines_between(:seen, start, start + piece_bytes, read)
      read_seen_part(lines, columns, slot_by_name, roster)
    },
    (edit by_slot, take part) => add_part(edit by_slot, part),
  )

  sightings.parallel_each((_, edit sighted) => sighted.merge())
  List.filled_by(slots.size, slot => sightings[slot].packed.pop())
}

// The header is the line that starts at 0, so the first piece starts at 1.
fn piece_starts(file_size: Size, piece_bytes: Size) -> List<Size> {
  require piece_bytes > 0

  List.filled_by(file_size.ceil_div(piece_bytes), piece => 1 + piece * piece_bytes)
}

// Whole lines of a file, which are the bytes from `start` on.
type Lines { bytes: List<u8>, start: Size }

// Returns the lines that start at `from` or after it, and before `to`.
fn lines_between(
  file: File,
  from: Size,
  to: Size,
  read: fn(File, Size, edit [u8]) -> Int fails io.Error,
) -> Lines {
  require from < to

  // A line starts after a line feed, so the piece is read from one byte earlier.
  offset = max(from - 1, 0)
  var bytes = List<u8>()
  bytes.reserve((to - offset) * 5 / 4)
  bytes.grow_by(to - offset, 0)
  bytes.truncate(read(file, offset, edit bytes))
  start = if from == 0 { 0 } else { bytes.find_or_end('\n') + 1 }
  if start >= bytes.size { return Lines { bytes: [], start: 0 } }

  var step: Size = 4096
  while bytes.last() != '\n' {
    end = bytes.size
    bytes.grow_by(step, 0)
    count = read(file, offset + end, edit bytes[end..])
    bytes.truncate(end + min(count, bytes[end..].find_or_end('\n') + 1))
    if count < step { break }
    step *= 2
  }

  Lines { bytes, start }
}

fn Lines.text(self) -> Str { @bytes[@start..].utf8() else fail Unusual {} }

// How many columns a file has, and where the wanted ones are.
type Columns { count: Size, wanted: List<Int> }

fn Columns.new(header: Lines, wanted: [Str]) -> Columns {
  names = (input.read_header(header.text()) catch _ { fail Unusual {} }).names
  Columns {
    count: names.size,
    wanted: wanted.map(column => names.find_where(name => name == column) else fail Unusual {}),
  }
}

// The rows of one piece. Without quotes or carriage returns, its cells needn't be copied.
type Rows { columns: read Columns, reader: csv.Reader?, rest: Str, cells: List<Str> = [] }

fn Rows.new(lines: Lines, columns: Columns) -> Rows {
  text = lines.text()
  if not has_quote_or_return(text) { return Rows { columns, reader: none, rest: text } }

  // The reader would take this for the mark at the start of a file, and drop it.
  if text.starts_with("\u{feff}") { fail Unusual {} }
  Rows { columns, reader: csv.reader(text, ','), rest: "" }
}

simd fn has_quote_or_return(text: [u8]) -> Bool {
  var found: u8 = 0
  for byte in text { found |= u8((byte == '"') | (byte == '\r')) }
  found != 0
}

fn Rows.next(edit self) -> Bool {
  if edit @reader is some(reader) {
    has_row = reader.next() catch _ { fail Unusual {} }
    if has_row and reader.row.size != @columns.count { fail Unusual {} }
    return has_row
  }

  @rest = @rest.trim_start_chars("\n")
  if @rest.is_empty() { return false }
  (line, rest) = @rest.cut('\n')
  @cells.clear()
  for cell in line.split(',') { @cells.push(cell) }
  @rest = rest else ""
  if @cells.size != @columns.count { fail Unusual {} }
  true
}

// Returns the row's cell in the wanted column that has this number.
fn Rows.cell(self, number: Size) -> Str {
  from self

  column = @columns.wanted[number]
  unicode.trim(if @reader is some(reader) { reader.row[column][..] } else { @cells[column] })
}

// Members are numbered from the start of the part, and there's a space after each name.
type PanelPart {
  names: Text,
  weights: List<Weight>,
  groups: Map<Text, List<Member>>,
  cells: ProofOnly<List<Text>>,  // Each member's cell of groups.
}
  claim @cells.size == @weights.size
  claim is_index_of(@groups, @cells)

fn read_panel_part(lines: Lines, columns: Columns) -> PanelPart {
  var rows = Rows(lines, columns), names = "", weights = List<Weight>()

  // Most members have the same cell of groups as many others, so each is only split once.
  var cells = Map<Text, Size>(), cell_by_member = List<Size>()
  spec var every_cell = List<Text>()
  while rows.next() {
    invariant every_cell.size == weights.size and cell_by_member.size == weights.size

    name = rows.cell(0)
    if name.is_empty() or input.has_space(name) { fail Unusual {} }
    names.add(name)
    names.push(' ')
    weights.push(parse_weight(rows.cell(1)) else fail Unusual {})
    cell = rows.cell(2)
    cell_by_member.push(number_for(edit cells, cell))
    spec every_cell = every_cell + [cell]
  }

  groups = members_by_group(cells, cell_by_member, proof_only(every_cell))
  PanelPart { names, weights, groups, cells: proof_only(every_cell) }
}

// A row with fewer members than this would take more room as an Audience of its own.
const fewest_to_pack = 64

// Who a piece says saw which slots.
type SeenPart {
  packed: List<(Size, Audience)> = [],
  loose: List<(Size, Member)> = [],
  blank: List<Size> = [],  // The slot of each row that has no members.
}

fn read_seen_part(
  lines: Lines,
  columns: Columns,
  slot_by_name: Map<Text, Size>,
  roster: Roster,
) -> SeenPart {
  var rows = Rows(lines, columns), part = SeenPart {}
  while rows.next() {
    slot = slot_by_name.get(rows.cell(0)) else fail Unusual {}
    members = roster.members(rows.cell(1)) else fail Unusual {}
    if members.size >= fewest_to_pack {
      part.packed.push((slot, Audience.of_any(members)))
    } else if members.is_empty() {
      part.blank.push(slot)
    } else {
      for member in members { part.loose.push((slot, member)) }
    }
  }

  part
}

// Who the rows so far say saw one slot.
type Sightings {
  packed: List<Audience> = [],
  loose: List<Member> = [],
  has_blank_row: Bool = false,
}

fn add_part(edit by_slot: [Sightings], take part: SeenPart) {
  for slot in part.blank { by_slot[slot].has_blank_row = true }
  for (slot, member) in part.loose { by_slot[slot].loose.push(member) }
  for (slot, viewers) in take part.packed { by_slot[slot].packed.push(viewers) }
}

// Leaves everyone in one Audience, or leaves none if the slot has no row.
fn Sightings.merge(edit self) {
  if @has_blank_row and @packed.is_empty() { @packed.push(Audience([])) }
  if @loose.is_empty() and @packed.size <= 1 { return }
  var members = @loose.take()
  for viewers in @packed { members.append(viewers.unpack()) }
  @packed = [Audience.of_any(members)]
}
