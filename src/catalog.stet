// What the searches share: the slots' bit rows, and the slots that are for sale.
import ./bit_rows { BitRows }
import ./market { Market, Money }
import ./purchase { Purchase }

pub data Catalog { rows: BitRows, audiences: List<Int>, shelves: List<Shelf> }

// One channel's slots that aren't booked, from the cheapest up.
pub data Shelf { channel: Text, offers: List<Offer> }

pub data Offer { slot: Size, price: Money }

pub fn Catalog.new(market: Market) -> Catalog {
  rows = BitRows(market)
  audiences = rows.audiences()
  Catalog { rows, audiences, shelves: shelves(market) }
}

fn shelves(market: Market) -> List<Shelf> {
  var by_channel = Map<Text, List<Offer>>()
  for index, slot in market.slots {
    if not slot.is_booked {
      by_channel.get_or_insert(slot.channel, []).push(Offer { slot: index, price: slot.price })
    }
  }

  by_channel.map((channel, offers) => {
    Shelf { channel, offers: offers.sorted_by(offer => offer.price.units) }
  })
}

// Returns the offers that would fit the limits after any drop. Some may be bought already.
pub fn Shelf.affordable(self, purchase: Purchase, dropped: Size? = none) -> [Offer] {
  from self

  room = purchase.room(@channel, dropped)
  @offers[..@offers.partition_point(offer => offer.price <= room)]
}
