// The command line. Only this module uses files or prints.
import cli
import cores
import io
import system
import ./input
import ./market { Market, Money }
import ./plan { Plan }
import ./purchase { Limits, Overbooked, channel_cents, total_cents }
import ./quick_input
import ./report { money }
import ./sample
import ./search
import ./target { BadCriteria, Criteria, GroupNames, counted_market, is_selection, select }
import ./skips { UnmatchedSkip, is_left_of, is_ruled_out }
import ./spelling { are_channels_unlike, are_groups_unlike }

// Measures the overlap between advertising slots, and plans which of them to buy.
// FOLDER holds panel.csv, slots.csv and seen.csv.
type Command =
  | plan(folder: cli.File, PlanOptions)  // choose the slots that reach the most people
  // show how many people each pair of slots has in common
  | overlap(folder: cli.File, OverlapOptions)
  | sample(folder: cli.File, SampleOptions)  // make up a market to try

type Count = Int where it >= 1

// A member's number has 32 bits, and so has the count of the slots that they saw.
type MarketSize = Int where 1 <= it <= 4_294_967_295

// The amounts of a Budget and a Cap are read as prices are.
data Budget { amount: Money }

Budget is Shown {
  fn text(self) -> Text { "{@amount}" }
}

Budget is FromText {
  misfit = "must be at least 0, with at most 2 decimal places"

  fn read(text: Str) -> Budget? { Budget { amount: try input.parse_money(text) } }
}

data Cap { channel: Text, amount: Money }

Cap is Shown {
  fn text(self) -> Text { "{@channel}={@amount}" }
}

Cap is FromText {
  misfit = "must be CHANNEL=AMOUNT, with an amount of at least 0 and at most 2 decimal places"

  fn read(text: Str) -> Cap? {
    (channel, amount) = text.cut_last('=')  // A channel's name may have an = too.
    Cap { channel, amount: try input.parse_money(try amount) }
  }
}

data PlanOptions {
  budget: Budget,        // the most to spend, including booked slots
  exposures: Count = 1,  // how many of the plan's slots each person should see
  caps: List<Cap>,       // the most to spend on one channel
  moves: Bool,           // also list each addition and swap that led to the plan
  // count only people in one of these groups, as in "a;b"; repeat to narrow
  targets: List<GroupNames>,
  except: GroupNames?,  // leave out people in any of these groups
  // never choose this slot; a * at the end stands for the rest of any name
  skips: List<Text>,
}

data OverlapOptions {
  top: Count = 20,  // how many pairs to list
  csv: Bool,        // print the whole table as CSV instead
  // count only people in one of these groups, as in "a;b"; repeat to narrow
  targets: List<GroupNames>,
  except: GroupNames?,  // leave out people in any of these groups
}

data SampleOptions {
  members: MarketSize = 20_000,  // the size of the panel
  slots: MarketSize = 1000,      // how many slots are for sale
  seed: Int = 1,                 // the same seed gives the same files
}

Command is cli.Cli

PlanOptions is cli.Cli {
  budget as "--budget AMOUNT",
  caps as "--cap CHANNEL=AMOUNT",
  targets as "--target GROUPS",
  except as "--except GROUPS",
  skips as "--skip NAME"
}

OverlapOptions is cli.Cli { targets as "--target GROUPS", except as "--except GROUPS" }
SampleOptions is cli.Cli

fn file_path(folder: Path, file: input.File) -> Path { "{folder}/{file.file_name}" }

fn file_text(folder: Path, file: input.File) -> Text { io.read_text(file_path(folder, file)) }

fn load(folder: Path) -> Market {
  claim if succeeds {
    are_channels_unlike(result.slots) and are_groups_unlike(result.groups)
  }

  // Whatever stops the quick reader, the plain one gets past it or reports it.
  reading = load_quickly(folder) catch _ {
    input.read_market(
      file_text(folder, :panel),
      file_text(folder, :slots),
      file_text(folder, :seen),
    )
  }

  // This comes before any output, so that a closed pipe can't lose it.
  warn_of_missing_rows(reading.slots_without_rows)
  reading.market
}

fn warn_of_missing_rows(slot_names: [Text]) {
  first = system.unquoted_line(slot_names.first() else return)
  missing = "{slot_names.size.with_noun("slot")}, starting with \"{first}\""
  io.print_error("reach: warning: seen.csv has no row for {missing}. Is it cut short?")
}

// A piece of this size is still in the cache after it's been read.
const piece_bytes = 256 * 1024

// Huge pages save time on a file of this size, and would only waste memory on a small one.
const large_file_bytes = 16 * 1024 * 1024

fn load_quickly(folder: Path) -> input.Reading {
  (panel, seen) = (io.open(file_path(folder, :panel)), io.open(file_path(folder, :seen)))
  if seen.size() >= large_file_bytes { cores.use_huge_pages() }
  panel.fail_if_changed(() => seen.fail_if_changed(() => {
    quick_input.read_market(
      panel.size(),
      file_text(folder, :slots),
      seen.size(),
      piece_bytes,
      (file, at, edit bytes) => if file is :panel {
        panel.read_at(at, edit bytes)
      } else {
        seen.read_at(at, edit bytes)
      },
    )
  }))
}

type BadCap { message: Text }

// A misspelled channel is refused, since the real one would be left without its cap.
fn read_limits(market: Market, options: PlanOptions) -> Limits {
  claim if succeeds { result.budget == options.budget.amount }
  claim if succeeds {
    every cap in options.caps { result.caps.get(cap.channel) == cap.amount }
  }

  // No cap is made up, and no good one is refused.
  claim if succeeds {
    every channel, _ in result.caps { options.caps.any(cap => cap.channel == channel) }
  }

  claim succeeds
    == (options.caps.all_distinct(cap => cap.channel)
      and every cap in options.caps { market.slots.any(slot => slot.channel == cap.channel) })

  var caps = Map<Text, Money>()
  for done, Cap { channel, amount } in options.caps {
    invariant every name, _ in caps {
      any i in 0..done { options.caps[i].channel == name }
    }

    if not market.slots.any(slot => slot.channel == channel) {
      fail BadCap { message: "no slot is on the channel \"{channel}\"" }
    }

    if caps.has(channel) { fail BadCap { message: "\"{channel}\" has two caps" } }
    caps[channel] = amount
  }

  Limits { budget: options.budget.amount, caps }
}

// The plan is for this market, and keeps to the exposures and the amounts on the command line.
spec fn is_as_asked(plan: Plan, market: Market, options: PlanOptions) -> Bool {
  is_bought = plan.purchase.is_bought
  plan.purchase.slots == market.slots
    and plan.tally.weights == market.weights
    and plan.tally.exposures == options.exposures
    and total_cents(market.slots, is_bought) <= options.budget.amount.units
    and every cap in options.caps {
      channel_cents(market.slots, is_bought, cap.channel) <= cap.amount.units
    }
}

// The plan has every slot that was booked, and no other that's ruled out.
spec fn respects_bookings_and_skips(plan: Plan, loaded: Market, names: [Text]) -> Bool {
  (slots, is_bought) = (plan.purchase.slots, plan.purchase.is_bought)
  (every booking in loaded.slots {
    if booking.is_booked {
      any i, slot in slots { is_bought[i] and slot.name == booking.name }
    }
  })
    and every i, slot in slots {
      if is_bought[i] and is_ruled_out(slot.name, names) { slot.is_booked }
    }
}

fn print_plan(take loaded: Market, options: PlanOptions) {
  claim before report.plan_report(market, _, target, _, _, _) {
    is_left_of(market, old loaded, options.skips) and is_selection(target, market, Criteria {
      wanted: options.targets,
      unwanted: options.except,
    })
  }

  claim before report.plan_report(market, _, target, _, _, shown) {
    counted = counted_market(market, target)
    is_as_asked(shown.plan, counted, options) and is_as_asked(shown.ranked, counted, options)
  }

  claim before report.plan_report(_, _, _, _, _, shown) {
    respects_bookings_and_skips(shown.plan, old loaded, options.skips)
      and respects_bookings_and_skips(shown.ranked, old loaded, options.skips)
  }

  claim before report.plan_report(market, _, _, _, _, shown) {
    if market.slots.count(slot => not slot.is_booked) <= 16 { shown.plan.is_best_possible() }
  }

  // The Skipped line counts just the slots that are gone from the market that the plan is made of.
  claim before report.plan_report(_, _, _, left_out, _, shown) {
    left_out.slot_count == (old loaded).slots.size - shown.plan.purchase.slots.size
  }

  // These come first, since a channel keeps its cap and its row even if all its slots are skipped.
  limits = read_limits(loaded, options)
  channels = loaded.channels()

  (market, skipped) = skips.rule_out(loaded, options.skips)
  target = select(market, Criteria { wanted: options.targets, unwanted: options.except })
  counted = counted_market(market, target)
  booked = Plan(counted, limits, options.exposures)
  outcome = search.best_plan(counted, booked)
  io.with_stdout(add => {
    add(report.plan_report(market, channels, target, skipped, booked, outcome))
    if options.moves { add("\n{report.moves(counted, booked, outcome.steps)}") }
  })

  for name in skipped.kept {
    shown = system.unquoted_line(name)
    io.print_error("reach: warning: \"{shown}\" is booked, so it stays in the plan despite --skip")
  }

  if outcome.plan.score().reach == 0 {
    exposures = options.exposures.with_noun("exposure", "exposures")
    nobody = if target is none { "nobody" } else { "nobody in the target" }
    io.print_error("reach: warning: the plan reaches {nobody} with at least {exposures}")
  }
}

fn print_overlap(take loaded: Market, options: OverlapOptions) {
  spec asked = Criteria { wanted: options.targets, unwanted: options.except }
  claim before report.largest_overlaps(shown, _) {
    select(old loaded, asked) returns target and shown == counted_market(old loaded, target)
  }

  claim before report.write_overlap_table(shown, _) {
    select(old loaded, asked) returns target and shown == counted_market(old loaded, target)
  }

  criteria = Criteria { wanted: options.targets, unwanted: options.except }
  counted = match take select(loaded, criteria) {
    some(target) => target.market
    none => loaded
  }

  if not options.csv {
    io.with_stdout(add => add(report.largest_overlaps(counted, options.top)))
    return
  }

  // with_stdout's `add` can't be called beside a parallel loop, but it fails if any output was
  // lost.
  report.write_overlap_table(counted, bytes => Stdout.write(bytes))
  io.with_stdout(add => add(""))
}

fn write_sample(folder: Path, options: SampleOptions) {
  // Look first, so that a real market isn't left with a made-up file in it.
  for file in input.File.all {
    path = file_path(folder, file)
    if io.exists(path) { fail io.error(path, :exists) }
  }

  made_up = sample.make(options.members, options.slots, options.seed)
  io.make_folders(folder)
  for file in input.File.all { io.save_new(file_path(folder, file), made_up.text(file)) }
}

fn run(command: Command) {
  // No file is ever replaced or removed.
  claim never uses files except [files.read, io.make_folders, io.save_new]

  match command {
    :plan(folder, options) => print_plan(load(folder.path()), options)
    :overlap(folder, options) => print_overlap(load(folder.path()), options)
    :sample(folder, options) => write_sample(folder.path(), options)
  }
}

fn explain(overbooked: Overbooked) -> Text {
  match overbooked {
    :over_budget(cost, budget) =>
      "the booked slots cost {money(cost)}, and the budget is {money(budget)}"
    :over_cap(channel, cost, cap) =>
      "the booked slots on {channel} cost {money(cost)}, and its cap is {money(cap)}"
  }
}

// Prints the message on standard error, with any control characters escaped, and returns the code.
fn report_error(exit_code: u8, message: Str) -> u8 {
  io.report(exit_code, "reach: {system.unquoted_line(message)}")
}

fn read_command() -> Command {
  command = cli.read<Command>("reach")

  // cli's `reject_repeats` wouldn't do, since it lets a flag such as --moves be repeated.
  var given = Set<Text>()
  for argument in Env.args() {
    if argument == "--" { break }
    (name, _) = argument.cut('=')
    if name.starts_with("--")
        and name is not "--cap" | "--target" | "--skip"
        and not given.add(name) {
      fail cli.invalid("reach", "{system.unquoted_line(name)} was given twice")
    }
  }

  command
}

fn main() -> u8 {
  command = read_command() catch e { return cli.report(e) }
  run(command) catch failure {
    return match failure {
      Overbooked(e) => report_error(1, explain(e))
      BadCap(e) => report_error(2, "--cap: {e.message}")
      UnmatchedSkip(e) => report_error(2, "--skip: no slot matches \"{e.name}\"")
      BadCriteria(:unknown_group(name)) => report_error(2, "no group is named \"{name}\"")
      BadCriteria(:nobody) => report_error(2, "there is nobody in the target")
      input.Mistake(e) => report_error(2, "{e.file.file_name}, line {e.line}: {e.message}")
      io.Error(e) => report_error(2, "{e}")
    }
  }

  0
}
