// The words of the warnings, and of the refusal of bookings.
import system
import ./brief { Brief }
import ./input { Reading }
import ./plan { Plan }
import ./purchase { Overbooked }
import ./report { money }

pub fn reading_warning(reading: Reading) -> Text? {
  first = system.unquoted_line(try reading.slots_without_rows.first())
  count = reading.slots_without_rows.size.with_noun("slot")
  "seen.csv has no row for {count}, starting with \"{first}\". Is it cut short?"
}

pub fn plan_warnings(brief: Brief, plan: Plan) -> List<Text> {
  var warnings = List<Text>()
  for name in brief.skipped.kept {
    shown = system.unquoted_line(name)
    warnings.push("\"{shown}\" is booked, so it stays in the plan despite --skip")
  }

  if plan.score().reach == 0 {
    exposures = brief.exposures.with_noun("exposure", "exposures")
    nobody = if brief.target is none { "nobody" } else { "nobody in the target" }
    warnings.push("the plan reaches {nobody} with at least {exposures}")
  }

  warnings
}

pub fn explain(overbooked: Overbooked) -> Text {
  match overbooked {
    :over_budget(cost, budget) =>
      "the booked slots cost {money(cost)}, and the budget is {money(budget)}"
    :over_cap(channel, cost, cap) =>
      "the booked slots on {channel} cost {money(cost)}, and its cap is {money(cap)}"
  }
}
