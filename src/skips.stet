// The slots that --skip rules out. They're deleted from the market before it's searched, so no
// search can choose one, and they don't count toward the work that drafts are allowed.
import ./market { Market, Slot }

pub data Skipped {
  names: List<Text>,  // As they were given.
  slot_count: Size,   // How many slots they match, including booked ones.
  kept: List<Text>,   // The names of the booked slots that they match.
}

pub data UnmatchedSkip { name: Text }

fn matches(name: Str, slot: Slot) -> Bool {
  prefix = name.strip_suffix("*") else return slot.name == name
  slot.name.starts_with(prefix)
}

fn matches_any(names: [Text], slot: Slot) -> Bool { names.any(name => matches(name, slot)) }

// Deletes the slots that these names match, apart from booked ones, which every plan has to keep.
pub fn rule_out(edit market: Market, names: [Text]) -> Skipped {
  for name in names {
    if not market.slots.any(slot => matches(name, slot)) { fail UnmatchedSkip { name } }
  }

  slot_count = market.slots.count(slot => matches_any(names, slot))
  market.slots.retain(slot => slot.is_booked or not matches_any(names, slot))
  kept = market.slots.filter(slot => matches_any(names, slot)).map(slot => slot.name)
  Skipped { names, slot_count, kept }
}
