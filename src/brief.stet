// What a plan has to do, once the options have been checked against the files.
//
// A market goes by three names on its way to a search. `loaded` is what the files gave, `market` is
// what --skip leaves of it, and `counted` is that with only the people in the target.
import ./market { Market }
import ./options { PlanOptions, read_limits }
import ./plan { Plan }
import ./purchase { Limits, channel_cents, total_cents }
import ./skips { Skipped, is_ruled_out }
import ./tally { Exposures }
import ./target { Target, counted_market, select }

pub data Brief {
  market: Market,
  channels: List<Text>,  // Some of these may have no slot left.
  skipped: Skipped,
  target: Target?,
  limits: Limits,
  exposures: Exposures,
}

pub fn Brief.new(take loaded: Market, options: PlanOptions) -> Brief {
  // These come first, since a channel keeps its cap and its row even if all its slots are skipped.
  limits = read_limits(loaded, options)
  channels = loaded.channels()

  (market, skipped) = skips.rule_out(loaded, options.skips)
  target = select(market, options.criteria())
  Brief { market, channels, skipped, target, limits, exposures: options.exposures }
}

pub fn Brief.counted(self) -> read Market {
  claim result == if @target is some(target) { target.market } else { @market }

  counted_market(@market, @target)
}

// The plan is for this market, and keeps to the exposures and the amounts on the command line.
pub spec fn is_as_asked(plan: Plan, counted: Market, options: PlanOptions) -> Bool {
  is_bought = plan.purchase.is_bought
  plan.purchase.slots == counted.slots
    and plan.tally.weights == counted.weights
    and plan.tally.exposures == options.exposures
    and total_cents(counted.slots, is_bought) <= options.budget.amount.units
    and every cap in options.caps {
      channel_cents(counted.slots, is_bought, cap.channel) <= cap.amount.units
    }
}

// The plan has every slot that was booked, and no other that's ruled out.
pub spec fn respects_bookings_and_skips(plan: Plan, loaded: Market, names: [Text]) -> Bool {
  (slots, is_bought) = (plan.purchase.slots, plan.purchase.is_bought)
  (every booking in loaded.slots {
    if booking.is_booked {
      any i, slot in slots { is_bought[i] and slot.name == booking.name }
    }
  })
    and every i, slot in slots {
      if is_bought[i] and is_ruled_out(slot.name, names) { slot.is_booked }
    }
}
