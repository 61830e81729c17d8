// The command line. Only this module uses files or prints.
import cli
import io
import system
import ./input
import ./market { Market }
import ./overlap { Overlap }
import ./report
import ./sample

// Measures the overlap between advertising slots, and plans which of them to buy.
// FOLDER holds panel.csv, slots.csv and seen.csv.
type Command =
  // show how many people each pair of slots has in common
  | overlap(folder: cli.File, OverlapOptions)
  | sample(folder: cli.File, SampleOptions)  // make up a market to try

type Count = Int where 1 <= it <= u32.max_value()

data OverlapOptions {
  top: Count = 20,  // how many pairs to list
  csv: Bool,        // print the whole table as CSV instead
}

data SampleOptions {
  members: Count = 20_000,  // the size of the panel
  slots: Count = 1000,      // how many slots are for sale
  seed: Int = 1,            // the same seed gives the same files
}

Command is cli.Cli
OverlapOptions is cli.Cli
SampleOptions is cli.Cli

fn file_text(folder: Path, file: input.File) -> Text { io.read_text("{folder}/{file.file_name}") }

fn load(folder: Path) -> Market {
  input.read_market(file_text(folder, :panel), file_text(folder, :slots), file_text(folder, :seen))
}

fn print_overlap(market: Market, options: OverlapOptions) {
  overlap = Overlap(market)
  io.with_stdout(add => {
    if options.csv {
      report.write_overlap_table(market, overlap, add)
    } else {
      add(report.largest_overlaps(market, overlap, options.top))
    }
  })
}

fn write_sample(folder: Path, options: SampleOptions) {
  // Look first, so that a real market isn't left with a made-up file in it.
  for file in input.File.all {
    path: Path = "{folder}/{file.file_name}"
    if io.exists(path) { fail io.error(path, :exists) }
  }

  made_up = sample.make(options.members, options.slots, options.seed)
  io.make_folders(folder)
  for file in input.File.all { io.save_new("{folder}/{file.file_name}", made_up.text(file)) }
}

fn run(command: Command) {
  // No file is ever replaced or removed.
  claim never uses files except [files.read, io.make_folders, io.save_new]

  match command {
    :overlap(folder, options) => print_overlap(load(folder.path()), options)
    :sample(folder, options) => write_sample(folder.path(), options)
  }
}

// Prints the message on standard error, with any control characters escaped, and returns the code.
fn report_error(exit_code: u8, message: Str) -> u8 {
  io.report(exit_code, "reach: {system.unquoted_line(message)}")
}

fn main() -> u8 {
  command = cli.read<Command>("reach") catch e { return cli.report(e) }
  run(command) catch failure {
    return match failure {
      input.Mistake(e) => report_error(2, "{e.file.file_name}, line {e.line}: {e.message}")
      io.Error(e) => report_error(2, "{e}")
    }
  }

  0
}
