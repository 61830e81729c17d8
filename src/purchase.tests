import ./fixtures { Pick, random_market, slot_of }
import ./model { keeps_rules }

fn with_tv_cap(budget: Money, cap: Money) -> Limits {
  Limits { budget, caps: Map.of_pairs([("tv", cap)]) }
}

test "the budget and a cap can be spent to the last cent, and no further" {
  slots = [
    slot_of(4, channel: "tv", is_booked: true),
    slot_of(2, channel: "tv"),
    slot_of(2.01, channel: "tv"),
    slot_of(6, channel: "web"),
    slot_of(6.01, channel: "web"),
  ]
  limits = with_tv_cap(10, 6)
  purchase = Purchase(slots, limits)
  expect List.filled_by(5, i => purchase.allows(Move { added: i }))
    == [false, true, false, true, false]
}

test "booked slots that break a limit are refused" {
  slots = [slot_of(4, channel: "tv", is_booked: true), slot_of(3, channel: "web", is_booked: true)]
  expect Purchase(slots, with_tv_cap(7, 4)).cost == 7
  expect Purchase(slots, with_tv_cap(6.99, 4)) fails Overbooked.over_budget(7, 6.99)
  expect Purchase(slots, with_tv_cap(7, 3.99)) fails Overbooked.over_cap("tv", 4, 3.99)
}

test "a move is allowed exactly when it keeps the rules" (seed: u32, picks: [(Pick?, Pick?)]) {
  market = random_market(seed, 0, 8, :equal)
  slots = market.slots
  limits = with_tv_cap(30, 15)
  var is_bought = slots.map(offer => offer.is_booked)
  var purchase = Purchase(slots, limits) catch _ {
    expect not keeps_rules(market, is_bought, limits)
    return
  }

  for (dropped, added) in picks {
    var wanted = copy is_bought, is_allowed = true
    if dropped is some(i) {
      is_allowed = wanted[i] and not slots[i].is_booked
      wanted[i] = false
    }

    if added is some(i) {
      is_allowed = is_allowed and not is_bought[i]
      wanted[i] = true
    }

    move = Move { dropped, added }
    expect purchase.allows(move) == (is_allowed and keeps_rules(market, wanted, limits))
    if added is some(i) and is_allowed {
      expect purchase.allows(move) == (slots[i].price <= purchase.room(slots[i].channel, dropped))
    }

    if purchase.allows(move) {
      purchase.apply(move)
      is_bought = wanted
    }

    expect purchase.is_bought == is_bought
  }
}
