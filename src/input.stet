// Reads a market from the text of its three CSV files, in the plain way. quick_input.stet reads
// most markets, and leaves this to read the rest and to say what's wrong with a file.
import csv
import unicode
import ./audience { Audience, distinct_members }
import ./market { Amount, Group, Market, Member, Money, Slot, Weight, have_same_terms }
import ./plain_count { is_listed }
import ./spelling { JoinedGroups, Spellings, are_channels_unlike, are_groups_unlike }

pub table File | file_name: Str {
  panel        | "panel.csv"
  slots        | "slots.csv"
  seen         | "seen.csv"
}

pub data Mistake { file: File, line: Int, message: Text }

// What either reader makes of the files.
pub data Reading {
  market: Market,
  slots_without_rows: List<Text>,  // The names that seen.csv leaves out, in slots.csv's order.
}

// Gives each slot its viewers, which are none if seen.csv has no row for it.
pub fn Reading.new(take market: Market, take viewers: List<Audience?>) -> Reading {
  claim result.market.weights == old market.weights and result.market.groups == old market.groups
  claim have_same_terms(result.market.slots, old market.slots)

  var slots_without_rows = List<Text>()
  for index, listed in take viewers {
    match take listed {
      some(audience) => market.slots[index].viewers = audience
      none => slots_without_rows.push(market.slots[index].name)
    }
  }

  Reading { market, slots_without_rows }
}

pub fn read_market(panel_text: Str, slots_text: Str, seen_text: Str) -> Reading {
  claim if succeeds {
    are_channels_unlike(result.market.slots) and are_groups_unlike(result.market.groups)
  }

  claim if succeeds and read_panel(panel_text) returns rows {
    result.market.weights == rows.map(row => row.weight)
      and are_groups_of(result.market.groups, rows.map(row => row.groups))
  }

  panel = read_panel(panel_text)
  slots = read_slots(slots_text)
  viewers = read_viewers(seen_text, panel, slots)
  weights = panel.map(member => member.weight)
  Reading(Market { weights, groups: groups_of(panel), slots }, viewers)
}

// A CSV file with a header, whose failures say which file and line they're about.
type Sheet { file: File, reader: csv.Reader }

fn Sheet.open(file: File, text: Str, columns: [Str]) -> Sheet {
  reader = read_header(text) catch e { fail syntax_mistake(file, e) }
  for column in columns {
    if not reader.names.any(name => name == column) {
      fail Mistake { file, line: reader.line, message: "the header has no column \"{column}\"" }
    }
  }

  Sheet { file, reader }
}

// Returns a reader that has the columns' names, without the spaces around them.
pub fn read_header(text: Str) -> csv.Reader {
  var reader = csv.named_reader(text, ',')
  reader.rename_columns(name => unicode.trim(name))
  reader
}

fn syntax_mistake(file: File, problem: csv.ParseError) -> Mistake {
  Mistake { file, line: problem.line, message: "{problem.kind.message()}" }
}

fn Sheet.next(edit self) -> Bool {
  @reader.next() catch e { fail syntax_mistake(@file, e) }
}

fn Sheet.cell(self, column: Str) -> Str {
  from self

  unicode.trim(@reader.get(column) else panic("`open` checked the header"))
}

// Returns a cell that mustn't be blank.
fn Sheet.name(self, column: Str) -> Str {
  from self

  name = @cell(column)
  if name.is_empty() { fail @mistake("the {column} is blank") }
  name
}

fn Sheet.mistake(self, take message: Text) -> Mistake {
  Mistake { file: @file, line: @reader.line, message }
}

type Panelist { id: Text, weight: Weight, groups: Text, line: Int }

fn Panelist.is_in(self, group: Str) -> Bool {
  @groups.split(';').any(name => unicode.trim(name) == group)
}

fn read_panel(text: Str) -> List<Panelist> {
  var panel = List<Panelist>()
  spelling.check_groups((edit group_names) => {
    panel = read_panelists(text, edit group_names)
  }) catch JoinedGroups { name, message } {
    first = panel.first_where(member => member.is_in(name)) else panic("a group has a member")
    fail Mistake { file: :panel, line: first.line, message }
  }

  panel
}

fn read_panelists(text: Str, edit group_names: Spellings) -> List<Panelist> {
  var sheet = Sheet.open(:panel, text, ["member", "weight", "groups"])
  var panel = List<Panelist>(), ids = Set<Text>()
  while sheet.next() {
    invariant every member in panel {
      every group: Text {
        if names_group(member.groups, group) { group_names.has(group) }
      }
    }

    id = sheet.name("member")
    if has_space(id) { fail sheet.mistake("member \"{id}\" has a space in it") }
    if not ids.add(id) { fail sheet.mistake("member \"{id}\" is listed twice") }
    weight = parse_weight(sheet.cell("weight"))
      else fail sheet.mistake("the weight has to be a whole number from 0 to 4294967295")
    groups = sheet.cell("groups")
    add_group_names(edit group_names, groups) catch e { fail sheet.mistake(e.message) }
    panel.push(Panelist { id, weight, groups, line: sheet.reader.line })
  }

  panel
}

fn add_group_names(edit spellings: Spellings, cell: Str) {
  claim if succeeds {
    every group: Text {
      if (old spellings).has(group) or names_group(cell, group) { spellings.has(group) }
    }
  }

  for name in cell.split(';') {
    invariant every group: Text {
      if (old spellings).has(group) or names_group(cell, group) {
        spellings.has(group) or has_name(_rest.remaining(), group)
      }
    }

    if not name.is_blank() { spellings.add(unicode.trim(name)) }
  }
}

pub fn has_space(name: Str) -> Bool { name.chars.any(char => char.is_space()) }

pub fn parse_weight(text: Str) -> Weight? { Weight.of(try text.to_u64()) }

// Who is in which group. `cells` has each member's cell in the column `groups`.
pub spec fn is_in_group(cells: [Text], member: Int, group: [u8]) -> Bool {
  cells.get(member) is some(cell) and names_group(cell, group)
}

pub spec fn names_group(cell: Str, group: [u8]) -> Bool {
  opaque

  has_name(cell.parts(';'), group)
}

pub spec fn has_name(names: [[u8]], group: [u8]) -> Bool {
  names.any(name => is_name_of(name, group))
}

spec fn is_name_of(name: [u8], group: [u8]) -> Bool {
  opaque

  if name.size > Size.max_items() { return false }  // No real text is that long.
  name.utf8() is some(text) and not text.is_blank() and unicode.trim(text) == group
}

// Each group has just the members who name it, and each one that's named is there once.
pub spec fn are_groups_of(groups: [Group], cells: [Text]) -> Bool {
  (every group in groups {
    every m: Int {
      is_listed(group.members, m) == is_in_group(cells, m, group.name)
    }
  })
    and (every name: Text {
      every m in 0..cells.size {
        if is_in_group(cells, m, name) { groups.any(group => group.name == name) }
      }
    })
    and groups.all_distinct(group => group.name)
}

pub spec fn is_filed_under(by_name: Map<Text, List<Member>>, member: Int, name: Text) -> Bool {
  by_name.get(name) is some(members) and is_listed(members, member)
}

// Returns the groups in order of their names.
fn groups_of(panel: [Panelist]) -> List<Group> {
  spec cells = panel.map(member => member.groups)
  claim are_groups_of(result, cells)
  claim every group in result { panel.any(member => names_group(member.groups, group.name)) }

  var by_name = Map<Text, List<Member>>()
  for index, member in panel {
    invariant every name, _ in by_name { panel.any(each => names_group(each.groups, name)) }
    invariant every name: Text {
      every m: Int {
        is_filed_under(by_name, m, name) == (m < index and is_in_group(cells, m, name))
      }
    }

    add_to_groups(edit by_name, Member(index), member.groups)
  }

  groups = by_name.map((name, members) => Group { name, members: distinct_members(members) })
  prove are_groups_of(groups, cells)
  groups.sorted_by(group => group.name[..])
}

fn add_to_groups(edit by_name: Map<Text, List<Member>>, member: Member, cell: Str) {
  claim every group, _ in by_name { (old by_name).has(group) or names_group(cell, group) }
  claim every group: Text {
    every m: Int {
      is_filed_under(by_name, m, group)
        == (is_filed_under(old by_name, m, group) or (m == member and names_group(cell, group)))
    }
  }

  for name in cell.split(';') {
    invariant every group: Text {
      every m: Int {
        (is_filed_under(by_name, m, group) or (m == member and has_name(_rest.remaining(), group)))
          == (is_filed_under(old by_name, m, group) or (m == member and names_group(cell, group)))
      }
    }

    invariant every group: Text {
      if by_name.has(group) or has_name(_rest.remaining(), group) {
        (old by_name).has(group) or names_group(cell, group)
      }
    }

    if not name.is_blank() { by_name.get_or_insert(unicode.trim(name), []).push(member) }
  }
}

pub fn read_slots(text: Str) -> List<Slot> {
  claim if succeeds { are_channels_unlike(result) }

  var sheet = Sheet.open(:slots, text, ["slot", "channel", "price", "booked"])
  var slots = List<Slot>(), names = Set<Text>(), total: Money = 0
  var channels = Spellings.of_channels()
  while sheet.next() {
    invariant every slot in slots { channels.has(slot.channel) }

    name = sheet.name("slot")
    if not names.add(name) { fail sheet.mistake("slot \"{name}\" is listed twice") }
    channel = sheet.name("channel")
    channels.add(channel) catch e { fail sheet.mistake(e.message) }
    price = parse_money(sheet.cell("price"))
      else fail sheet.mistake("the price has to be an amount such as 1200 or 1200.50")

    // If all the prices can be added up, then so can those of any plan.
    total = total.checked_add(price) else fail sheet.mistake("the prices are too large to add up")
    is_booked = match sheet.cell("booked") {
      "yes" => true
      "no" | "" => false
      else => fail sheet.mistake("booked has to be yes, no or blank")
    }

    slots.push(Slot { name, channel, price, is_booked, viewers: Audience([]) })
  }

  slots
}

// A third decimal place is refused even if it's 0, since 1.200 may mean twelve hundred.
pub fn parse_money(text: Str) -> Money? {
  if text.cut('.').1 is some(fraction) and fraction.skip(0, digits) > 2 { return none }
  Money.of(try Amount.read(text))
}

const digits = ascii_set("0123456789")

// Returns who saw each slot, or none for a slot with no row.
fn read_viewers(text: Str, panel: [Panelist], slots: [Slot]) -> List<Audience?> {
  var member_by_id = Map<Text, Member>(), slot_by_name = Map<Text, Size>()
  for index, member in panel { member_by_id[member.id] = Member(index) }
  for index, slot in slots { slot_by_name[slot.name] = index }

  var sheet = Sheet.open(:seen, text, ["slot", "members"])
  var listed: List<List<Member>?> = List.filled(slots.size, none)
  while sheet.next() {
    name = sheet.name("slot")
    slot = slot_by_name.get(name) else fail sheet.mistake("slot \"{name}\" isn't in slots.csv")
    var members = listed[slot].take() else List<Member>()
    for id in unicode.words(sheet.cell("members")) {
      member = member_by_id.get(id) else fail sheet.mistake("member \"{id}\" isn't in panel.csv")
      members.push(member)
    }

    listed[slot] = members
  }

  var viewers = List<Audience?>()
  for list in take listed {
    viewers.push(match take list {
      some(members) => Audience.of_any(members)
      none => none
    })
  }

  viewers
}
