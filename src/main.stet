// Runs a command. Only this module uses files or prints.
import cli
import cores
import io
import system
import ./input
import ./market { Market }
import ./options {
  BadCap, Command, OverlapOptions, PlanOptions, SampleOptions, read_command, read_limits,
}
import ./plan { Plan }
import ./purchase { Overbooked, channel_cents, total_cents }
import ./quick_input
import ./report { money }
import ./sample
import ./search
import ./target { BadCriteria, counted_market, is_selection, select }
import ./skips { UnmatchedSkip, is_left_of, is_ruled_out }
import ./spelling { are_channels_unlike, are_groups_unlike }

fn file_path(folder: Path, file: input.File) -> Path { "{folder}/{file.file_name}" }

fn file_text(folder: Path, file: input.File) -> Text { io.read_text(file_path(folder, file)) }

fn load(folder: Path) -> Market {
  claim if succeeds {
    are_channels_unlike(result.slots) and are_groups_unlike(result.groups)
  }

  // Whatever stops the quick reader, the plain one gets past it or reports it.
  reading = load_quickly(folder) catch _ {
    input.read_market(
      file_text(folder, :panel),
      file_text(folder, :slots),
      file_text(folder, :seen),
    )
  }

  // This comes before any output, so that a closed pipe can't lose it.
  warn_of_missing_rows(reading.slots_without_rows)
  reading.market
}

fn warn_of_missing_rows(slot_names: [Text]) {
  first = system.unquoted_line(slot_names.first() else return)
  missing = "{slot_names.size.with_noun("slot")}, starting with \"{first}\""
  io.print_error("reach: warning: seen.csv has no row for {missing}. Is it cut short?")
}

// A piece of this size is still in the cache after it's been read.
const piece_bytes = 256 * 1024

// Huge pages save time on a file of this size, and would only waste memory on a small one.
const large_file_bytes = 16 * 1024 * 1024

fn load_quickly(folder: Path) -> input.Reading {
  (panel, seen) = (io.open(file_path(folder, :panel)), io.open(file_path(folder, :seen)))
  if seen.size() >= large_file_bytes { cores.use_huge_pages() }
  panel.fail_if_changed(() => seen.fail_if_changed(() => {
    quick_input.read_market(
      panel.size(),
      file_text(folder, :slots),
      seen.size(),
      piece_bytes,
      (file, at, edit bytes) => if file is :panel {
        panel.read_at(at, edit bytes)
      } else {
        seen.read_at(at, edit bytes)
      },
    )
  }))
}

// The plan is for this market, and keeps to the exposures and the amounts on the command line.
spec fn is_as_asked(plan: Plan, market: Market, options: PlanOptions) -> Bool {
  is_bought = plan.purchase.is_bought
  plan.purchase.slots == market.slots
    and plan.tally.weights == market.weights
    and plan.tally.exposures == options.exposures
    and total_cents(market.slots, is_bought) <= options.budget.amount.units
    and every cap in options.caps {
      channel_cents(market.slots, is_bought, cap.channel) <= cap.amount.units
    }
}

// The plan has every slot that was booked, and no other that's ruled out.
spec fn respects_bookings_and_skips(plan: Plan, loaded: Market, names: [Text]) -> Bool {
  (slots, is_bought) = (plan.purchase.slots, plan.purchase.is_bought)
  (every booking in loaded.slots {
    if booking.is_booked {
      any i, slot in slots { is_bought[i] and slot.name == booking.name }
    }
  })
    and every i, slot in slots {
      if is_bought[i] and is_ruled_out(slot.name, names) { slot.is_booked }
    }
}

fn print_plan(take loaded: Market, options: PlanOptions) {
  claim before report.plan_report(market, _, target, _, _, _) {
    is_left_of(market, old loaded, options.skips)
      and is_selection(target, market, options.criteria())
  }

  claim before report.plan_report(market, _, target, _, _, shown) {
    counted = counted_market(market, target)
    is_as_asked(shown.plan, counted, options) and is_as_asked(shown.ranked, counted, options)
  }

  claim before report.plan_report(_, _, _, _, _, shown) {
    respects_bookings_and_skips(shown.plan, old loaded, options.skips)
      and respects_bookings_and_skips(shown.ranked, old loaded, options.skips)
  }

  claim before report.plan_report(market, _, _, _, _, shown) {
    if market.slots.count(slot => not slot.is_booked) <= 16 { shown.plan.is_best_possible() }
  }

  // The Skipped line counts just the slots that are gone from the market that the plan is made of.
  claim before report.plan_report(_, _, _, left_out, _, shown) {
    left_out.slot_count == (old loaded).slots.size - shown.plan.purchase.slots.size
  }

  // These come first, since a channel keeps its cap and its row even if all its slots are skipped.
  limits = read_limits(loaded, options)
  channels = loaded.channels()

  (market, skipped) = skips.rule_out(loaded, options.skips)
  target = select(market, options.criteria())
  counted = counted_market(market, target)
  booked = Plan(counted, limits, options.exposures)
  outcome = search.best_plan(counted, booked)
  io.with_stdout(add => {
    add(report.plan_report(market, channels, target, skipped, booked, outcome))
    if options.moves { add("\n{report.moves(counted, booked, outcome.steps)}") }
  })

  for name in skipped.kept {
    shown = system.unquoted_line(name)
    io.print_error("reach: warning: \"{shown}\" is booked, so it stays in the plan despite --skip")
  }

  if outcome.plan.score().reach == 0 {
    exposures = options.exposures.with_noun("exposure", "exposures")
    nobody = if target is none { "nobody" } else { "nobody in the target" }
    io.print_error("reach: warning: the plan reaches {nobody} with at least {exposures}")
  }
}

fn print_overlap(take loaded: Market, options: OverlapOptions) {
  spec asked = options.criteria()
  claim before report.largest_overlaps(shown, _) {
    select(old loaded, asked) returns target and shown == counted_market(old loaded, target)
  }

  claim before report.write_overlap_table(shown, _) {
    select(old loaded, asked) returns target and shown == counted_market(old loaded, target)
  }

  counted = match take select(loaded, options.criteria()) {
    some(target) => target.market
    none => loaded
  }

  if not options.csv {
    io.with_stdout(add => add(report.largest_overlaps(counted, options.top)))
    return
  }

  // with_stdout's `add` can't be called beside a parallel loop, but it fails if any output was
  // lost.
  report.write_overlap_table(counted, bytes => Stdout.write(bytes))
  io.with_stdout(add => add(""))
}

fn write_sample(folder: Path, options: SampleOptions) {
  // Look first, so that a real market isn't left with a made-up file in it.
  for file in input.File.all {
    path = file_path(folder, file)
    if io.exists(path) { fail io.error(path, :exists) }
  }

  made_up = sample.make(options.members, options.slots, options.seed)
  io.make_folders(folder)
  for file in input.File.all { io.save_new(file_path(folder, file), made_up.text(file)) }
}

fn run(command: Command) {
  // No file is ever replaced or removed.
  claim never uses files except [files.read, io.make_folders, io.save_new]

  match command {
    :plan(folder, options) => print_plan(load(folder.path()), options)
    :overlap(folder, options) => print_overlap(load(folder.path()), options)
    :sample(folder, options) => write_sample(folder.path(), options)
  }
}

fn explain(overbooked: Overbooked) -> Text {
  match overbooked {
    :over_budget(cost, budget) =>
      "the booked slots cost {money(cost)}, and the budget is {money(budget)}"
    :over_cap(channel, cost, cap) =>
      "the booked slots on {channel} cost {money(cost)}, and its cap is {money(cap)}"
  }
}

// Prints the message on standard error, with any control characters escaped, and returns the code.
fn report_error(exit_code: u8, message: Str) -> u8 {
  io.report(exit_code, "reach: {system.unquoted_line(message)}")
}

fn main() -> u8 {
  command = read_command() catch e { return cli.report(e) }
  run(command) catch failure {
    return match failure {
      Overbooked(e) => report_error(1, explain(e))
      BadCap(e) => report_error(2, "--cap: {e.message}")
      UnmatchedSkip(e) => report_error(2, "--skip: no slot matches \"{e.name}\"")
      BadCriteria(:unknown_group(name)) => report_error(2, "no group is named \"{name}\"")
      BadCriteria(:nobody) => report_error(2, "there is nobody in the target")
      input.Mistake(e) => report_error(2, "{e.file.file_name}, line {e.line}: {e.message}")
      io.Error(e) => report_error(2, "{e}")
    }
  }

  0
}
