// The command line. Only this module uses files or prints.
import cli
import io
import system
import ./input
import ./market { Market }

// Measures the overlap between advertising slots, and plans which of them to buy.
data Options { folder: cli.File }

Options is cli.Cli { folder as "FOLDER" }

fn read_file(folder: Path, file: input.File) -> Text { io.read_text("{folder}/{file.file_name}") }

fn load(folder: Path) -> Market {
  input.read_market(read_file(folder, :panel), read_file(folder, :slots), read_file(folder, :seen))
}

fn run(options: Options) {
  market = load(options.folder.path())
  Console.print("{market.slots.size} slots, {market.population()} people")
}

// Prints the message on standard error, with any control characters escaped, and returns the code.
fn report_error(exit_code: u8, message: Str) -> u8 {
  io.report(exit_code, "reach: {system.unquoted_line(message)}")
}

fn main() -> u8 {
  options = cli.read<Options>("reach") catch e { return cli.report(e) }
  run(options) catch failure {
    return match failure {
      input.Mistake(e) => report_error(2, "{e.file.file_name}, line {e.line}: {e.message}")
      io.Error(e) => report_error(2, "{e}")
    }
  }

  0
}
