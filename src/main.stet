// Runs a command. Only this module uses files or prints.
import cli
import cores
import io
import system
import ./brief { Brief, is_as_asked, respects_bookings_and_skips }
import ./input
import ./market { Market }
import ./messages
import ./options { BadCap, Command, OverlapOptions, PlanOptions, SampleOptions, read_command }
import ./plan { Plan }
import ./purchase { Overbooked }
import ./quick_input
import ./report
import ./sample
import ./search
import ./skips { UnmatchedSkip, is_left_of }
import ./spelling { are_channels_unlike, are_groups_unlike }
import ./target { BadCriteria, counted_market, is_selection, select }

fn file_path(folder: Path, file: input.File) -> Path { "{folder}/{file.file_name}" }

fn file_text(folder: Path, file: input.File) -> Text { io.read_text(file_path(folder, file)) }

fn load(folder: Path) -> Market {
  claim if succeeds {
    are_channels_unlike(result.slots) and are_groups_unlike(result.groups)
  }

  // Whatever stops the quick reader, the plain one gets past it or reports it.
  reading = load_quickly(folder) catch _ {
    input.read_market(
      file_text(folder, :panel),
      file_text(folder, :slots),
      file_text(folder, :seen),
    )
  }

  // This comes before any output, so that a closed pipe can't lose it.
  if messages.reading_warning(reading) is some(warning) { warn(warning) }
  reading.market
}

// A piece of this size is still in the cache after it's been read.
const piece_bytes = 256 * 1024

// Huge pages save time on a file of this size, and would only waste memory on a small one.
const large_file_bytes = 16 * 1024 * 1024

fn load_quickly(folder: Path) -> input.Reading {
  (panel, seen) = (io.open(file_path(folder, :panel)), io.open(file_path(folder, :seen)))
  if seen.size() >= large_file_bytes { cores.use_huge_pages() }
  panel.fail_if_changed(() => seen.fail_if_changed(() => {
    quick_input.read_market(
      panel.size(),
      file_text(folder, :slots),
      seen.size(),
      piece_bytes,
      (file, at, edit bytes) => if file is :panel {
        panel.read_at(at, edit bytes)
      } else {
        seen.read_at(at, edit bytes)
      },
    )
  }))
}

fn print_plan(take loaded: Market, options: PlanOptions) {
  claim before report.plan_report(brief, _, _) {
    is_left_of(brief.market, old loaded, options.skips)
      and is_selection(brief.target, brief.market, options.criteria())
  }

  claim before report.plan_report(brief, _, shown) {
    is_as_asked(shown.plan, brief.counted(), options)
      and is_as_asked(shown.ranked, brief.counted(), options)
  }

  claim before report.plan_report(_, _, shown) {
    respects_bookings_and_skips(shown.plan, old loaded, options.skips)
      and respects_bookings_and_skips(shown.ranked, old loaded, options.skips)
  }

  claim before report.plan_report(brief, _, shown) {
    if brief.market.slots.count(slot => not slot.is_booked) <= 16 { shown.plan.is_best_possible() }
  }

  // The Skipped line counts just the slots that are gone from the market that the plan is made of.
  claim before report.plan_report(brief, _, shown) {
    brief.skipped.slot_count == (old loaded).slots.size - shown.plan.purchase.slots.size
  }

  brief = Brief(loaded, options)
  booked = Plan(brief.counted(), brief.limits, brief.exposures)
  outcome = search.best_plan(brief.counted(), booked)
  io.with_stdout(add => {
    add(report.plan_report(brief, booked, outcome))
    if options.moves { add("\n{report.moves(brief.market, booked, outcome.steps)}") }
  })

  for warning in messages.plan_warnings(brief, outcome.plan) { warn(warning) }
}

fn print_overlap(take loaded: Market, options: OverlapOptions) {
  spec asked = options.criteria()
  claim before report.largest_overlaps(shown, _) {
    select(old loaded, asked) returns target and shown == counted_market(old loaded, target)
  }

  claim before report.write_overlap_table(shown, _) {
    select(old loaded, asked) returns target and shown == counted_market(old loaded, target)
  }

  counted = match take select(loaded, options.criteria()) {
    some(target) => target.market
    none => loaded
  }

  if not options.csv {
    io.with_stdout(add => add(report.largest_overlaps(counted, options.top)))
    return
  }

  // with_stdout's `add` can't be called beside a parallel loop, but it fails if any output was
  // lost.
  report.write_overlap_table(counted, bytes => Stdout.write(bytes))
  io.with_stdout(add => add(""))
}

fn write_sample(folder: Path, options: SampleOptions) {
  // Look first, so that a real market isn't left with a made-up file in it.
  for file in input.File.all {
    path = file_path(folder, file)
    if io.exists(path) { fail io.error(path, :exists) }
  }

  made_up = sample.make(options.members, options.slots, options.seed)
  io.make_folders(folder)
  for file in input.File.all { io.save_new(file_path(folder, file), made_up.text(file)) }
}

fn run(command: Command) {
  // No file is ever replaced or removed.
  claim never uses files except [files.read, io.make_folders, io.save_new]

  match command {
    :plan(folder, options) => print_plan(load(folder.path()), options)
    :overlap(folder, options) => print_overlap(load(folder.path()), options)
    :sample(folder, options) => write_sample(folder.path(), options)
  }
}

fn warn(warning: Str) { io.print_error("reach: warning: {warning}") }

// Prints the message on standard error, with any control characters escaped, and returns the code.
fn report_error(exit_code: u8, message: Str) -> u8 {
  io.report(exit_code, "reach: {system.unquoted_line(message)}")
}

fn main() -> u8 {
  command = read_command() catch e { return cli.report(e) }
  run(command) catch failure {
    return match failure {
      Overbooked(e) => report_error(1, messages.explain(e))
      BadCap(e) => report_error(2, "--cap: {e.message}")
      UnmatchedSkip(e) => report_error(2, "--skip: no slot matches \"{e.name}\"")
      BadCriteria(:unknown_group(name)) => report_error(2, "no group is named \"{name}\"")
      BadCriteria(:nobody) => report_error(2, "there is nobody in the target")
      input.Mistake(e) => report_error(2, "{e.file.file_name}, line {e.line}: {e.message}")
      io.Error(e) => report_error(2, "{e}")
    }
  }

  0
}
