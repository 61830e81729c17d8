// Markets for tests to use, and the types of their generated inputs.
import random
import ./audience { Audience }
import ./market { Amount, Group, Market, Member, Members, Money, Slot, Weight }
import ./model
import ./purchase { Limits }

// Equal weights make ties, and huge ones make totals that don't fit in 32 bits.
pub type Weights = equal | few_in_order | scattered | huge

// One of the slots in a market of eight.
pub type Pick = Int where 0 <= it < 8

pub type FewExposures = Int where 1 <= it <= 4

pub fn slot_of(
  price: Money = 1,
  viewers: Members = [],
  name: Str = "",
  channel: Str = "tv",
  is_booked: Bool = false,
) -> Slot {
  Slot { name, channel, price, is_booked, viewers: Audience(viewers) }
}

// Its ten members each stand for one person.
pub fn market_of(slots: [Slot]) -> Market {
  Market { weights: List.filled(10, Weight(1)), groups: [], slots }
}

pub fn random_market(seed: Int, member_count: Size, slot_count: Size, kind: Weights) -> Market {
  var rng = random.new(seed), weights = List<Weight>(), slots = List<Slot>()
  for member in 0..member_count {
    weights.push(match kind {
      :equal => 7
      :few_in_order => Weight(member / 11)
      :scattered => Weight(rng.below(5000))
      :huge => Weight.max_value() >> rng.below(3)
    })
  }

  for index in 0..slot_count {
    share = [0.0, 0.05, 0.1, 0.2, 0.3, 0.3, 0.5, 1.0][rng.below(8)]
    slots.push(Slot {
      name: "slot {index}",
      channel: ["tv", "radio", "web"][rng.below(3)],
      price: Amount.units(rng.below(12) * 125),
      is_booked: rng.below(10) == 0,
      viewers: Audience(random_members(edit rng, member_count, share)),
    })
  }

  groups = [Group { name: "young", members: random_members(edit rng, member_count, 0.4) }]
  Market { weights, groups, slots }
}

// Each slot has about one viewer, so those that share one are easy for a search to miss.
pub fn sparse_market(seed: Int) -> Market {
  var rng = random.new(~seed), market = random_market(seed, 4, 9, :scattered)
  for edit slot in market.slots {
    slot.price = Amount.units(rng.below(5) * 100)
    slot.viewers = Audience.of_any(random_members(edit rng, 4, 0.1) + [Member(rng.below(4))])
  }

  market
}

// Each slot costs a cent for each person who saw it. So the best plan is the one that packs the
// budget best, which a search by single moves often misses.
pub fn close_market(seed: Int, slot_count: Size) -> Market {
  var rng = random.new(~seed), market = random_market(seed, 24, slot_count, :scattered)
  for edit slot in market.slots {
    slot.viewers = Audience(random_members(edit rng, 24, 0.1))
    slot.price = Amount.units(slot.viewers.people(market.weights))
  }

  market
}

pub fn random_members(edit rng: random.Rng, member_count: Size, share: F64) -> Members {
  var members = List<Member>()
  for member in 0..member_count {
    if rng.chance(share) { members.push(Member(member)) }
  }

  members
}

// Returns limits that leave this much to spend after the booked slots.
pub fn limits_with_room(market: Market, cents: Size, tv_cents: Size) -> Limits {
  booked = market.slots.map(slot => slot.is_booked)
  tv_cap: Money = model.cost(market, booked, "tv") + Amount.units(tv_cents)
  Limits {
    budget: model.cost(market, booked, none) + Amount.units(cents),
    caps: Map.of_pairs([("tv", tv_cap)]),
  }
}
