// Keeps a channel or a group from being spelled in two ways, which would let slots escape their
// cap, or split an audience over two rows.
import unicode
import ./market { Group, Slot }

// The names of the rows that have totals.
pub const all_channels = "All channels"
pub const everyone = "Everyone"
pub const in_the_target = "In the target"

const all_channels_key = key(all_channels)
const everyone_key = key(everyone)
const in_the_target_key = key(in_the_target)

table plain_form(char: Char) -> Char {
  '\u{2018}' or '\u{2019}'              => '\''
  '\u{2010}'..='\u{2015}' or '\u{2212}' => '-'
  else                                  => char
}

// Names have the same key if they differ only in capitals, accent encoding, invisible marks, the
// kind or number of spaces in a row, or the kind of apostrophe or dash.
fn key(name: Str) -> Text {
  if name.bytes.all(byte => byte is ' '..='~') and not name.contains("  ") {
    return unicode.name_key(name)
  }

  // The marks go first, since one between two accents would keep them from being put in order.
  var plain = ""
  for char in name.chars {
    if char.is_space() {
      if not plain.ends_with(" ") { plain.push(' ') }
    } else if not unicode.is_default_ignorable(char) {
      plain.push_char(plain_form(char))
    }
  }

  unicode.name_key(plain)
}

// Returns the name in quotes, with the code of each character that a reader couldn't make out.
fn quoted(name: Str) -> Text {
  var codes = Set<Text>()
  for char in name.chars {
    if unicode.is_default_ignorable(char) or (char.is_space() and char != ' ') {
      codes.add("U+{Int(char).hex(4).upper_ascii()}")
    }
  }

  if codes.is_empty() { "\"{name}\"" } else { "\"{name}\" (with {codes.keys().join(", ")})" }
}

pub spec fn are_channels_unlike(slots: [Slot]) -> Bool {
  every a in slots {
    key(a.channel) != all_channels_key
      and every b in slots { a.channel == b.channel or key(a.channel) != key(b.channel) }
  }
}

pub spec fn are_groups_unlike(groups: [Group]) -> Bool {
  every a in groups {
    key(a.name) != everyone_key
      and key(a.name) != in_the_target_key
      and every b in groups { a.name == b.name or key(a.name) != key(b.name) }
  }
}

type Kind = channel | group

spec fn Kind.reserves(self, name: Str) -> Bool {
  match self {
    :channel => key(name) == all_channels_key
    :group => key(name) == everyone_key or key(name) == in_the_target_key
  }
}

// Returns the total that a name with this key would look like, in the table of its kind.
fn Kind.total_like(self, name_key: Str) -> Text? {
  match self {
    :channel if name_key == all_channels_key => all_channels
    :group if name_key == everyone_key => everyone
    :group if name_key == in_the_target_key => in_the_target
    else => none
  }
}

pub data Lookalike { message: Text }

// A group's name that has another group between its commas.
pub data JoinedGroups { name: Text, message: Text }

// The names of one kind that have been read so far.
pub type Spellings { kind: Kind, by_key: Map<Text, Text> }

pub fn Spellings.of_channels() -> Spellings { Spellings { kind: :channel, by_key: Map() } }

// Has `add_all` add every group's name. Then it judges their commas, which takes all of the names.
pub inline fn check_groups<E>(add_all: fn(edit Spellings) fails E) {
  var spellings = Spellings { kind: :group, by_key: Map() }
  add_all(edit spellings)
  spellings.check_commas()
}

pub spec fn Spellings.has(self, name: Str) -> Bool {
  @by_key.get(key(name)) == name and not @kind.reserves(name)
}

// A name may be added any number of times, as long as it's spelled the same.
pub fn Spellings.add(edit self, name: Str) {
  claim succeeds == (((old @by_key).get(key(name)) else name) == name and not @kind.reserves(name))
  claim if succeeds { @has(name) }
  claim every earlier: Text {
    if (old self).has(earlier) { @has(earlier) }
  }

  name_key = key(name)
  if @kind.total_like(name_key) is some(total) {
    fail Lookalike { message: "{@kind.name} {quoted(name)} would look like the total, {total}" }
  }

  first = @by_key.get_or_insert(name_key, name)
  if first != name {
    how = "only in capitals, accent encoding, invisible marks, spaces, apostrophes or dashes"
    fail Lookalike { message: "{@kind.name} {quoted(name)} differs from {quoted(first)} {how}" }
  }
}

// Refuses the first name such as "women,young" where women is a group, since it would lose a
// member.
fn Spellings.check_commas(self) {
  for _, name in @by_key {
    if not name.has(',') { continue }
    for part in name.split(',') {
      other = @by_key.get(key(part)) else continue
      found = "group {quoted(name)} has the group {quoted(other)} in it"
      fail JoinedGroups { name, message: "{found}, but semicolons separate groups, not commas" }
    }
  }
}
