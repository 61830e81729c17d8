// The search in its plain form, which tries everything in order and scores it by the model.
import ./market { Market }
import ./model
import ./purchase { Limits, Move }

type Walk {
  market: read Market,
  limits: read Limits,
  exposures: Int,
  is_bought: List<Bool>,
  moves: List<Move> = [],
}

type Rule = viewers_per_price | gain_per_price | largest_gain

// Returns the moves to the best plan, and what buying by price per viewer buys.
pub fn plain_search(market: Market, limits: Limits, exposures: Int) -> (List<Move>, List<Bool>) {
  var walks = Rule.all.map(rule => {
    var walk = Walk {
      market,
      limits,
      exposures,
      is_bought: market.slots.map(slot => slot.is_booked),
    }

    walk.fill(rule)
    walk
  })

  ranked = copy walks[0].is_bought
  var best = 0
  for index in 0..walks.size {
    walks[index].improve()
    if walks[index].goal_after(Move {}) > walks[best].goal_after(Move {}) { best = index }
  }

  (walks[best].moves, ranked)
}

fn Walk.goal_after(self, move: Move) -> (Int, Int, Int) {
  model.goal(@market, model.after(@is_bought, move), @exposures)
}

fn Walk.allows(self, move: Move) -> Bool {
  if move.added is some(slot) and @is_bought[slot] { return false }
  model.keeps_rules(@market, model.after(@is_bought, move), @limits)
}

fn Walk.make(edit self, move: Move) {
  @is_bought = model.after(@is_bought, move)
  @moves.push(move)
}

// Returns the reach and the useful exposures that the slot would add.
fn Walk.gain(self, slot: Size) -> (Int, Int) {
  (now, then) = (@goal_after(Move {}), @goal_after(Move { added: slot }))
  (then.0 - now.0, then.1 - now.1)
}

fn Walk.merit(self, rule: Rule, slot: Size, rival: Size) -> (Int, Int) {
  price = @market.slots[rival].price.units
  (reach, useful) = @gain(slot)
  match rule {
    :viewers_per_price => (@market.people(@market.slots[slot].viewers.members()) * price, 0)
    :gain_per_price => ((reach + useful) * price, reach)
    :largest_gain => (reach, useful)
  }
}

fn Walk.fill(edit self, rule: Rule) {
  loop {
    var best: Size? = none
    for slot in 0..@is_bought.size {
      if not @allows(Move { added: slot }) or @gain(slot).1 == 0 { continue }
      if best is some(leader) and @merit(rule, slot, leader) <= @merit(rule, leader, slot) {
        continue
      }

      best = slot
    }

    if best is none { return }
    @make(Move { added: best })
  }
}

fn Walk.improve(edit self) {
  loop {
    moves_before = @moves.size
    for dropped in 0..@is_bought.size {
      var best = Move { dropped }
      if not @is_bought[dropped] or not @allows(best) { continue }
      for added in 0..@is_bought.size {
        swap = Move { dropped, added }
        if @allows(swap) and @goal_after(swap) > @goal_after(best) { best = swap }
      }

      if @goal_after(best) > @goal_after(Move {}) { @make(best) }
    }

    @fill(:gain_per_price)
    if @moves.size == moves_before { return }
  }
}
