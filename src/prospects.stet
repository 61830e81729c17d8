// Finds the members who are within reach: the bookings leave them short of exposures, and some
// plan that keeps to the limits doesn't.
import parallel
import ./audience { Seat, block_members }
import ./catalog { Catalog, Offer }
import ./market { Member, Money }
import ./plan { Plan }

pub data Prospects {
  members: List<Member>,
  slots_for_heaviest: List<Size>,  // The cheapest slots that together reach the heaviest of them.
}

pub fn Prospects.new(catalog: Catalog, booked: Plan) -> Prospects {
  weights = booked.tally.weights
  offers = catalog.shelves.flat_map(shelf => shelf.offers).sorted_by(offer => offer.price.units)
  members = parallel
    .filled_by(weights.size.ceil_div(block_members), block => {
      shop_for_each(booked, offers, block, (_, _) => {})
    })
    .flat_map(found => found)

  var slots_for_heaviest = List<Size>()
  if members.max_by(member => weights[member]) is some(heaviest) {
    _ = shop_for_each(booked, offers, heaviest / block_members, (seat, slot) => {
      if seat == heaviest % block_members { slots_for_heaviest.push(slot) }
    })
  }

  Prospects { members, slots_for_heaviest }
}

// Gives each member of the block the whole budget, buys their slots from the cheapest up, and
// returns those who are reached. `on_purchase` is told of each slot that's bought for anyone.
fn shop_for_each(
  booked: Plan,
  offers: [Offer],
  block: Size,
  on_purchase: fn(Seat, Size),
) -> List<Member> {
  purchase = booked.purchase
  exposures = booked.tally.exposures
  var short =
    booked.tally.times_seen.chunk_up_to(block, block_members).map(count => exposures - count)
  var money_left = List.filled(short.size, Money(purchase.limits.budget - purchase.cost))
  var room_by_cap = Map<Text?, List<Money>>(), reached = List<Member>()
  for Offer { slot, price } in offers {
    channel = purchase.slots[slot].channel

    // The channels with no cap share one list, since there may be thousands of them.
    capped: Text? = if purchase.limits.caps.has(channel) { channel } else { none }
    edit room = room_by_cap.get_or_insert_by(
      capped,
      () => List.filled(short.size, Money(purchase.room(channel))),
    )
    for seat in purchase.slots[slot].viewers.in_block(block) {
      if short[seat] <= 0 or price > min(money_left[seat], room[seat]) { continue }
      room[seat] -= price
      money_left[seat] -= price
      short[seat] -= 1
      on_purchase(seat, slot)
      if short[seat] == 0 { reached.push(Member(block * block_members + seat)) }
    }
  }

  reached.sort_by_int(member => Int(member))
  reached
}
