// Makes up a market. Each slot belongs to an outlet, such as a station or a site, whose regulars
// make up most of its audience. So slots overlap unevenly, as real ones do.
import random
import ./input { File }
import ./market { Amount }

table Channel | cents_per_thousand: Int | usual_age: Age {
  tv          | 1400                    | :older
  radio       | 700                     | :middle
  web         | 900                     | :young
  print       | 1800                    | :older
}

// A panel has too few young members, so each of them stands for more people.
table Age | group: Str  | least_weight: Int {
  young   | "age 18-34" | 400
  middle  | "age 35-54" | 250
  older   | "age 55+"   | 150
}

const slots_per_outlet = 25
const booked_slots = 3

type Panelist { weight: Int, age: Age, is_woman: Bool }

// The regulars at the start of the list see the most.
type Outlet { channel: Channel, regulars: List<Size> }

pub data Sample { panel: Text, slots: Text, seen: Text }

pub fn Sample.text(self, file: File) -> Str {
  match file {
    :panel => @panel
    :slots => @slots
    :seen => @seen
  }
}

pub fn make(member_count: Size, slot_count: Size, seed: Int) -> Sample {
  require member_count > 0

  var rng = random.new(seed)
  var sample = Sample {
    panel: "member,weight,groups\n",
    slots: "slot,channel,price,booked\n",
    seen: "slot,members\n",
  }

  var panel = List<Panelist>()
  for index in 0..member_count {
    member = make_panelist(edit rng)
    gender = if member.is_woman { "women" } else { "men" }
    sample.panel.add("m{index + 1},{member.weight},{member.age.group};{gender}\n")
    panel.push(member)
  }

  for first in 0..slot_count by slots_per_outlet {
    number = first / slots_per_outlet
    outlet = make_outlet(edit rng, Channel.all[number % Channel.all.size], panel)
    for index in 0..min(slots_per_outlet, slot_count - first) {
      name = "{outlet.channel.name}{number / Channel.all.size + 1}-{(index + 1).zero_pad(2)}"
      viewers = draw_viewers(edit rng, outlet, member_count)
      price = draw_price(edit rng, outlet.channel, viewers.sum(member => panel[member].weight))
      booked = if number < booked_slots and index == 0 { "yes" } else { "no" }
      sample.slots.add("{name},{outlet.channel.name},{price},{booked}\n")
      sample.seen.add("{name},{viewers.map(member => "m{member + 1}").join(" ")}\n")
    }
  }

  sample
}

fn make_panelist(edit rng: random.Rng) -> Panelist {
  age = Age.all[rng.below(Age.all.size)]
  weight = rng.between(age.least_weight, 3 * age.least_weight)
  Panelist { weight, age, is_woman: rng.chance(0.51) }
}

fn make_outlet(edit rng: random.Rng, channel: Channel, panel: [Panelist]) -> Outlet {
  age = if rng.chance(0.5) { channel.usual_age } else { Age.all[rng.below(Age.all.size)] }
  is_for_women = rng.chance(0.5)
  popularity = 0.005 + 0.05 * rng.float().powi(2)

  var regulars = List<Size>()
  for index, member in panel {
    age_appeal = if member.age == age { 4.0 } else { 1.0 }
    gender_appeal = if member.is_woman == is_for_women { 2.0 } else { 1.0 }
    if rng.chance(popularity * age_appeal * gender_appeal) { regulars.push(index) }
  }

  rng.shuffle(edit regulars)
  Outlet { channel, regulars }
}

fn draw_viewers(edit rng: random.Rng, outlet: Outlet, member_count: Size) -> List<Size> {
  require member_count > 0

  var viewers = List<Size>()
  for _ in 0..(outlet.regulars.size * rng.between(5, 35)).ceil_div(100) {
    viewers.push(
      if rng.chance(0.8) {
        outlet.regulars[rng.below(rng.between(1, outlet.regulars.size))]
      } else {
        rng.below(member_count)
      }
    )
  }

  viewers.sort_by_int(member => member)
  viewers.dedup()
  viewers
}

// Returns a price in whole units, within 30% of the channel's usual rate.
fn draw_price(edit rng: random.Rng, channel: Channel, people: Int) -> Amount {
  usual_cents = people * channel.cents_per_thousand / 1000
  Amount.units((usual_cents * rng.between(70, 130) / 100).round_up(100))
}
