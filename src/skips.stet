// The slots that --skip rules out. They're deleted from the market before it's searched, so no
// search can choose one, and they don't count toward the work that drafts are allowed.
import ./market { Market, Slot }

pub data Skipped {
  names: List<Text>,  // As they were given.
  slot_count: Size,   // How many slots they match, apart from booked ones.
  kept: List<Text>,   // The names of the booked slots that they match.
}

pub data UnmatchedSkip { name: Text }

spec fn is_match(name: [u8], slot_name: [u8]) -> Bool {
  slot_name == name
    or (name.last() == '*'
      and name.size - 1 <= slot_name.size
      and slot_name[..name.size - 1] == name[..name.size - 1])
}

pub spec fn is_ruled_out(slot_name: [u8], names: [Text]) -> Bool {
  names.any(name => is_match(name, slot_name))
}

// The market has lost the slots that are ruled out and aren't booked, and nothing else.
pub spec fn is_left_of(market: Market, loaded: Market, names: [Text]) -> Bool {
  market.weights == loaded.weights
    and market.groups == loaded.groups
    and market.slots
      == loaded.slots.filter(slot => slot.is_booked or not is_ruled_out(slot.name, names))
}

fn matches(name: Str, slot: Slot) -> Bool {
  claim result == is_match(name, slot.name)

  prefix = name.strip_suffix("*") else return slot.name == name
  slot.name.starts_with(prefix)
}

fn matches_any(names: [Text], slot: Slot) -> Bool {
  claim result == is_ruled_out(slot.name, names)

  names.any(name => matches(name, slot))
}

// Returns the market without the slots that these names match, apart from booked ones, which every
// plan has to keep.
pub fn rule_out(take loaded: Market, names: [Text]) -> (Market, Skipped) {
  claim succeeds
    == every name in names { (old loaded).slots.any(slot => is_match(name, slot.name)) }
  claim if succeeds {
    is_left_of(result.0, old loaded, names) and result.1.names == names
  }

  claim if succeeds {
    result.1.slot_count
      == (old loaded).slots.count(slot => not slot.is_booked and is_ruled_out(slot.name, names))
  }

  for name in names {
    if not loaded.slots.any(slot => matches(name, slot)) { fail UnmatchedSkip { name } }
  }

  size_before = loaded.slots.size
  var market = loaded
  market.slots.retain(slot => slot.is_booked or not matches_any(names, slot))
  kept = market.slots.filter(slot => matches_any(names, slot)).map(slot => slot.name)
  skipped = Skipped { names, slot_count: size_before - market.slots.size, kept }
  (market, skipped)
}
