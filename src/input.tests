import tasks

const panel = "member,weight,groups\nann,300,women;north\nbo,100,men; north;north\ncy,200,\n"
const slots = "slot,channel,price,booked\nnews,tv,12.50,yes\n\"quiz, late\",radio,3,\n"
const seen = "slot,members\nnews,ann bo\n\"quiz, late\",cy\n"

test "members are numbered in order, and groups are in order of their names" {
  reading = read_market(panel, slots, seen)
  expect reading.slots_without_rows.is_empty()
  expect reading.market == Market {
    weights: [300, 100, 200],
    groups: [
      Group { name: "men", members: [1] },
      Group { name: "north", members: [0, 1] },
      Group { name: "women", members: [0] },
    ],
    slots: [
      Slot {
        name: "news",
        channel: "tv",
        price: 12.50,
        is_booked: true,
        viewers: Audience([0, 1]),
      },
      Slot {
        name: "quiz, late",
        channel: "radio",
        price: 3,
        is_booked: false,
        viewers: Audience([2]),
      },
    ],
  }
}

test "a member who's listed twice for a slot counts once" {
  market = read_market(panel, slots, "slot,members\nnews,ann bo ann\nnews,bo\n").market
  expect market.people(market.slots[0].viewers.members()) == 400
  expect market.slots[1].viewers.members().is_empty()
}

test "columns may be in any order, and others are ignored" {
  reordered = "members,note,slot\r\nann bo,x,news\r\ncy,y,\"quiz, late\"\r\n"
  expect read_market(panel, slots, reordered) == read_market(panel, slots, seen)
}

test "spaces around a column's name are ignored" {
  spaced = "slot, members\nnews, ann bo\n\"quiz, late\", cy\n"
  expect read_market(panel, slots, spaced) == read_market(panel, slots, seen)
}

// Returns the complaint about these files, or "" if there's none.
fn complaint(panel_text: Str, slots_text: Str, seen_text: Str) -> Text {
  _ = read_market(panel_text, slots_text, seen_text) catch e {
    return "{e.file.file_name} {e.line}: {e.message}"
  }

  ""
}

test "a mistake in the panel is refused" {
  expect complaint("{panel}bo,1,\n", slots, seen) == `panel.csv 5: member "bo" is listed twice`
  expect complaint("{panel}d e,1,\n", slots, seen) == `panel.csv 5: member "d e" has a space in it`
  expect complaint("{panel} ,1,\n", slots, seen) == "panel.csv 5: the member is blank"
  expect complaint("member,groups\n", slots, seen)
    == `panel.csv 1: the header has no column "weight"`
  expect complaint("{panel}di,1\n", slots, seen).starts_with("panel.csv 5: ")
  expect complaint("", slots, seen).starts_with("panel.csv 1: ")
}

test "a weight is a whole number that fits in 32 bits" {
  expect complaint("{panel}di,{each("0", "4294967295")},\n", slots, seen) == ""
  expect complaint("{panel}di,{each("", "-1", "1.5", "4294967296")},\n", slots, seen)
    == "panel.csv 5: the weight has to be a whole number from 0 to 4294967295"
}

test "a comma at either end of a group's name is a mistake, but not one beside a total's" {
  expect complaint("{panel}di,1,\"{each("women,", ", MEN")}\"\n", slots, seen)
    .starts_with("panel.csv 5: group ")
  expect complaint("{panel}di,1,\"{each("Everyone, really", "tv,radio", ",")}\"\n", slots, seen)
    == ""
}

test "a mistake in the slots is refused" {
  expect complaint(panel, "{slots}news,tv,1,\n", seen) == `slots.csv 4: slot "news" is listed twice`
  expect complaint(panel, "{slots}film,,1,\n", seen) == "slots.csv 4: the channel is blank"
  expect complaint(panel, "{slots}film,tv,1,maybe\n", seen)
    == "slots.csv 4: booked has to be yes, no or blank"
  expect complaint(panel, "{slots}film,tv,{each("", "-1", "1.005", "$5")},\n", seen)
    == "slots.csv 4: the price has to be an amount such as 1200 or 1200.50"
  expect complaint(panel, "{slots}film,tv,92233720368547758.07,\n", seen)
    == "slots.csv 4: the prices are too large to add up"
}

test "a column that's there twice is refused, even if one has a space" {
  expect complaint(panel, "slot,channel,price,booked,booked \nnews,tv,1,,yes\n", "slot,members\n")
    .starts_with("slots.csv 1: ")
}

test "a space before a quoted cell is refused" {
  expect complaint("{panel}di,1, \"men;north\"\n", slots, seen)
    == "panel.csv 5: an unquoted cell contains a quote"
}

test "a missing column is reported on the header's own line" {
  expect complaint("\n\r\nmember,groups\n", slots, seen)
    == `panel.csv 3: the header has no column "weight"`
}

test "an unknown slot or member is refused" {
  expect complaint(panel, slots, "{seen}film,ann\n") == `seen.csv 4: slot "film" isn't in slots.csv`
  expect complaint(panel, slots, "{seen}news,di\n") == `seen.csv 4: member "di" isn't in panel.csv`
}

test "a damaged file causes no panic or hang" (file: File, position: u16, new_byte: u8?) {
  var texts: List<Text> = [panel, slots, seen], damaged = copy texts[Int(file)].bytes
  index = Int(position) % damaged.size
  if new_byte is some(byte) { damaged[index] = byte } else { damaged.truncate(index) }
  texts[Int(file)] = damaged.utf8_lossy()
  _ = tasks.isolated(
    limits: tasks.Limits { cpu: :total(1s), memory: 1 << 28 },
    () => complaint(texts[0], texts[1], texts[2]),
  )
}
