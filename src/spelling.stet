// Keeps a channel or a group from being spelled in two ways, which would let slots escape their
// cap, or split an audience over two rows.
import unicode
import ./market { Group, Slot }

// The name of the row that has the whole panel.
pub const everyone = "Everyone"
const everyone_key = key(everyone)

// Names have the same key if they differ only in capitals, accent encoding or invisible marks.
fn key(name: Str) -> Text {
  if name.is_ascii() { return unicode.name_key(name) }

  // The marks go first, since one between two accents would keep them from being put in order.
  var visible = ""
  for char in name.chars {
    if not unicode.is_default_ignorable(char) { visible.push_char(char) }
  }

  unicode.name_key(visible)
}

pub spec fn are_channels_unlike(slots: [Slot]) -> Bool {
  every a in slots {
    every b in slots { a.channel == b.channel or key(a.channel) != key(b.channel) }
  }
}

pub spec fn are_groups_unlike(groups: [Group]) -> Bool {
  every a in groups {
    key(a.name) != everyone_key
      and every b in groups { a.name == b.name or key(a.name) != key(b.name) }
  }
}

pub type Kind = channel | group

pub data Lookalike { message: Text }

// The names of one kind that have been read so far.
pub type Spellings { pub readonly kind: Kind, by_key: Map<Text, Text> }

pub fn Spellings.new(kind: Kind) -> Spellings { Spellings { kind, by_key: Map() } }

pub spec fn Spellings.has(self, name: Str) -> Bool {
  @by_key.get(key(name)) == name and not (@kind is :group and key(name) == everyone_key)
}

// A name may be added any number of times, as long as it's spelled the same.
pub fn Spellings.add(edit self, name: Str) {
  claim succeeds
    == (((old @by_key).get(key(name)) else name) == name
      and not (@kind is :group and key(name) == everyone_key))
  claim if succeeds { @has(name) }
  claim every earlier: Text {
    if (old self).has(earlier) { @has(earlier) }
  }

  name_key = key(name)
  if @kind is :group and name_key == everyone_key {
    fail Lookalike { message: "group \"{name}\" would look like the total, {everyone}" }
  }

  first = @by_key.get_or_insert(name_key, name)
  if first != name {
    how = "only in capitals, accent encoding or invisible marks"
    fail Lookalike { message: "{@kind.name} \"{name}\" differs from \"{first}\" {how}" }
  }
}
