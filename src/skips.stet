// The slots that --skip rules out. They're deleted from the market before it's searched, so no
// search can choose one, and they don't count toward the work that drafts are allowed.
import ./market { Market, Slot }

pub data Skipped {
  names: List<Text>,  // As they were given.
  slot_count: Size,   // How many slots they match, apart from booked ones.
  kept: List<Text>,   // The names of the booked slots that they match.
}

pub data UnmatchedSkip { name: Text }

spec fn is_match(name: [u8], slot_name: [u8]) -> Bool {
  slot_name == name
    or (name.last() == '*'
      and name.size - 1 <= slot_name.size
      and slot_name[..name.size - 1] == name[..name.size - 1])
}

pub spec fn is_ruled_out(slot_name: [u8], names: [Text]) -> Bool {
  names.any(name => is_match(name, slot_name))
}

// The market has lost the slots that are ruled out and aren't booked, and nothing else.
pub spec fn is_left_of(left: Market, whole: Market, names: [Text]) -> Bool {
  left.weights == whole.weights
    and left.groups == whole.groups
    and left.slots
      == whole.slots.filter(slot => slot.is_booked or not is_ruled_out(slot.name, names))
}

fn matches(name: Str, slot: Slot) -> Bool {
  claim result == is_match(name, slot.name)

  prefix = name.strip_suffix("*") else return slot.name == name
  slot.name.starts_with(prefix)
}

fn matches_any(names: [Text], slot: Slot) -> Bool {
  claim result == is_ruled_out(slot.name, names)

  names.any(name => matches(name, slot))
}

// Deletes the slots that these names match, apart from booked ones, which every plan has to keep.
pub fn rule_out(edit market: Market, names: [Text]) -> Skipped {
  claim succeeds
    == every name in names { (old market).slots.any(slot => is_match(name, slot.name)) }
  claim if succeeds {
    is_left_of(market, old market, names) and result.names == names
  }

  claim if succeeds {
    result.slot_count
      == (old market).slots.count(slot => not slot.is_booked and is_ruled_out(slot.name, names))
  }

  for name in names {
    if not market.slots.any(slot => matches(name, slot)) { fail UnmatchedSkip { name } }
  }

  size_before = market.slots.size
  market.slots.retain(slot => slot.is_booked or not matches_any(names, slot))
  kept = market.slots.filter(slot => matches_any(names, slot)).map(slot => slot.name)
  Skipped { names, slot_count: size_before - market.slots.size, kept }
}
