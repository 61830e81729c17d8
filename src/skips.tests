import ./audience { Audience }

const slot_names: List<Text> = ["tv", "tv1", "TV2", "my tv", "t*", "t*v", "télé"]

fn market_of(names: [Text]) -> Market {
  slots = names.map(name => {
    Slot { name, channel: "web", price: 1, is_booked: false, viewers: Audience([]) }
  })

  Market { weights: [], groups: [], slots }
}

fn deleted_by(names: [Text]) -> List<Text> {
  var market = market_of(slot_names)
  skipped = rule_out(edit market, names)
  deleted = slot_names.filter(name => market.slots.all(slot => slot.name != name))
  expect skipped == Skipped { names, slot_count: deleted.size, kept: [] }
  deleted
}

test "a name matches exactly, unless it ends in a star" {
  expect deleted_by([]).is_empty()
  expect deleted_by(["tv"]) == ["tv"]
  expect deleted_by(["tv*"]) == ["tv", "tv1"]
  expect deleted_by(["té*"]) == ["télé"]
  expect deleted_by(["*"]) == slot_names
}

test "a star anywhere else is an ordinary character" {
  expect deleted_by(["t*v"]) == ["t*v"]
  expect deleted_by(["t**"]) == ["t*", "t*v"]
}

test "a slot that's ruled out twice counts once" {
  expect deleted_by(["tv*", "tv1", "tv1"]) == ["tv", "tv1"]
}

test "a name that matches no slot is refused" {
  name: Text = each("", "t", "tv2", " tv", "tv* ", "*v", "**", "tv;tv1", "te\u{301}*", "web")
  expect deleted_by(["*", name]) fails UnmatchedSkip { name: refused } and refused == name
}

test "so is a star, in a market with no slots" {
  var market = market_of([])
  expect rule_out(edit market, ["*"]) fails UnmatchedSkip { name: "*" }
}

test "a booked slot is matched and counted, but stays" {
  var market = market_of(["tv1", "tv2", "blog"])
  for edit slot in market.slots[1..] { slot.is_booked = true }
  names: List<Text> = ["tv*", "tv2"]
  expect rule_out(edit market, names) == Skipped { names, slot_count: 2, kept: ["tv2"] }
  expect market.slots.map(slot => slot.name) == ["tv2", "blog"]
}
