// Keeps a channel or a group from being spelled in two ways, which would let slots escape their
// cap, or split an audience over two rows.
import unicode

// The name of the row that has the whole panel.
pub const everyone = "Everyone"
const everyone_key = key(everyone)

// Names have the same key if they differ only in capitals, accent encoding or invisible marks.
fn key(name: Str) -> Text {
  if name.is_ascii() { return unicode.name_key(name) }

  // The marks go first, since one between two accents would keep them from being put in order.
  var visible = ""
  for char in name.chars {
    if not unicode.is_default_ignorable(char) { visible.push_char(char) }
  }

  unicode.name_key(visible)
}

pub type Kind = channel | group

pub data Lookalike { message: Text }

// The names of one kind that have been read so far.
pub type Spellings { kind: Kind, by_key: Map<Text, Text> }

pub fn Spellings.new(kind: Kind) -> Spellings { Spellings { kind, by_key: Map() } }

// A name may be added any number of times, as long as it's spelled the same.
pub fn Spellings.add(edit self, name: Str) {
  name_key = key(name)
  if @kind is :group and name_key == everyone_key {
    fail Lookalike { message: "group \"{name}\" would look like the total, {everyone}" }
  }

  first = @by_key.get_or_insert(name_key, name)
  if first != name {
    how = "only in capitals, accent encoding or invisible marks"
    fail Lookalike { message: "{@kind.name} \"{name}\" differs from \"{first}\" {how}" }
  }
}
