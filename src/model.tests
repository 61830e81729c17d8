// A slow and obvious version of the rules, for tests to compare with. It calls none of the code.
import ./market { Market, Member, Money }
import ./purchase { Limits, Move }

pub fn times_seen(market: Market, is_bought: [Bool], member: Int) -> Int {
  var times = 0
  for i, slot in market.slots {
    if is_bought[i] and slot.viewers.members().has(Member(member)) { times += 1 }
  }

  times
}

pub fn reach(market: Market, is_bought: [Bool], times: Int) -> Int {
  var people = 0
  for member, weight in market.weights {
    if times_seen(market, is_bought, member) >= times { people += weight }
  }

  people
}

pub fn overlap(market: Market, a: Size, b: Size) -> Int {
  others = market.slots[b].viewers.members()
  var people = 0
  for member in market.slots[a].viewers.members() {
    if others.has(member) { people += market.weights[member] }
  }

  people
}

// A larger tuple is a better plan.
pub fn goal(market: Market, is_bought: [Bool], exposures: Int) -> (Int, Int, Int) {
  var useful = 0
  for member, weight in market.weights {
    useful += Int(weight) * min(times_seen(market, is_bought, member), exposures)
  }

  (reach(market, is_bought, exposures), useful, -cost(market, is_bought, none).units)
}

pub fn cost(market: Market, is_bought: [Bool], channel: Str?) -> Money {
  var total: Money = 0
  for i, slot in market.slots {
    if is_bought[i] and (channel is none or channel == slot.channel) { total += slot.price }
  }

  total
}

pub fn keeps_rules(market: Market, is_bought: [Bool], limits: Limits) -> Bool {
  for i, slot in market.slots {
    if slot.is_booked and not is_bought[i] { return false }
  }

  cost(market, is_bought, none) <= limits.budget
    and limits.caps.all((channel, cap) => cost(market, is_bought, channel) <= cap)
}

pub fn after(is_bought: [Bool], move: Move) -> List<Bool> {
  List.filled_by(is_bought.size, i => move.added == i or (is_bought[i] and move.dropped != i))
}

// Returns every addition, drop and swap that would keep the rules and improve the goal.
pub fn improving_moves(
  market: Market,
  is_bought: [Bool],
  limits: Limits,
  exposures: Int,
) -> List<Move> {
  var slots: List<Size?> = [none], moves = List<Move>()
  for slot in 0..market.slots.size { slots.push(slot) }

  now = goal(market, is_bought, exposures)
  for dropped in slots {
    for added in slots {
      neighbor = after(is_bought, Move { dropped, added })
      if keeps_rules(market, neighbor, limits) and goal(market, neighbor, exposures) > now {
        moves.push(Move { dropped, added })
      }
    }
  }

  moves
}

// Returns the best goal of any choice of slots that keeps the rules.
pub fn best_goal(market: Market, limits: Limits, exposures: Int) -> (Int, Int, Int) {
  var best = goal(market, market.slots.map(slot => slot.is_booked), exposures)
  for choice in 0..(1 << market.slots.size) {
    is_bought = List.filled_by(market.slots.size, slot => (choice >> slot) % 2 == 1)
    if keeps_rules(market, is_bought, limits) and goal(market, is_bought, exposures) > best {
      best = goal(market, is_bought, exposures)
    }
  }

  best
}

// Returns the members who are short of exposures with the bookings, and reached by some choice of
// slots that keeps the rules.
pub fn within_reach(market: Market, limits: Limits, exposures: Int) -> List<Int> {
  booked = market.slots.map(slot => slot.is_booked)
  var members = Set<Int>()
  for choice in 0..(1 << market.slots.size) {
    is_bought = List.filled_by(market.slots.size, slot => (choice >> slot) % 2 == 1)
    if not keeps_rules(market, is_bought, limits) { continue }
    for member in 0..market.weights.size {
      if times_seen(market, booked, member) < exposures <= times_seen(market, is_bought, member) {
        members.add(member)
      }
    }
  }

  members.keys().sorted()
}
