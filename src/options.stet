// The command line. The comments on its types and fields are the text of --help.
import cli
import system
import ./input
import ./market { Market, Money }
import ./purchase { Limits }
import ./target { Criteria, GroupNames }

// Measures the overlap between advertising slots, and plans which of them to buy.
// FOLDER holds panel.csv, slots.csv and seen.csv.
pub type Command =
  | plan(folder: cli.File, PlanOptions)  // choose the slots that reach the most people
  // show how many people each pair of slots has in common
  | overlap(folder: cli.File, OverlapOptions)
  | sample(folder: cli.File, SampleOptions)  // make up a market to try

pub type Count = Int where it >= 1

// A member's number has 32 bits, and so has the count of the slots that they saw.
pub type MarketSize = Int where 1 <= it <= 4_294_967_295

// The amounts of a Budget and a Cap are read as prices are.
pub data Budget { amount: Money }

Budget is Shown {
  fn text(self) -> Text { "{@amount}" }
}

Budget is FromText {
  misfit = "must be at least 0, with at most 2 decimal places"

  fn read(text: Str) -> Budget? { Budget { amount: try input.parse_money(text) } }
}

pub data Cap { channel: Text, amount: Money }

Cap is Shown {
  fn text(self) -> Text { "{@channel}={@amount}" }
}

Cap is FromText {
  misfit = "must be CHANNEL=AMOUNT, with an amount of at least 0 and at most 2 decimal places"

  fn read(text: Str) -> Cap? {
    (channel, amount) = text.cut_last('=')  // A channel's name may have an = too.
    Cap { channel, amount: try input.parse_money(try amount) }
  }
}

pub data PlanOptions {
  budget: Budget,        // the most to spend, including booked slots
  exposures: Count = 1,  // how many of the plan's slots each person should see
  caps: List<Cap>,       // the most to spend on one channel
  moves: Bool,           // also list each addition and swap that led to the plan
  // count only people in one of these groups, as in "a;b"; repeat to narrow
  targets: List<GroupNames>,
  except: GroupNames?,  // leave out people in any of these groups
  // never choose this slot; a * at the end stands for the rest of any name
  skips: List<Text>,
}

pub data OverlapOptions {
  top: Count = 20,  // how many pairs to list
  csv: Bool,        // print the whole table as CSV instead
  // count only people in one of these groups, as in "a;b"; repeat to narrow
  targets: List<GroupNames>,
  except: GroupNames?,  // leave out people in any of these groups
}

pub data SampleOptions {
  members: MarketSize = 20_000,  // the size of the panel
  slots: MarketSize = 1000,      // how many slots are for sale
  seed: Int = 1,                 // the same seed gives the same files
}

Command is cli.Cli

PlanOptions is cli.Cli {
  budget as "--budget AMOUNT",
  caps as "--cap CHANNEL=AMOUNT",
  targets as "--target GROUPS",
  except as "--except GROUPS",
  skips as "--skip NAME"
}

OverlapOptions is cli.Cli { targets as "--target GROUPS", except as "--except GROUPS" }
SampleOptions is cli.Cli

pub fn read_command() -> Command {
  command = cli.read<Command>("reach")

  // cli's `reject_repeats` wouldn't do, since it lets a flag such as --moves be repeated.
  var given = Set<Text>()
  for argument in Env.args() {
    if argument == "--" { break }
    (name, _) = argument.cut('=')
    if name.starts_with("--")
        and name is not "--cap" | "--target" | "--skip"
        and not given.add(name) {
      fail cli.invalid("reach", "{system.unquoted_line(name)} was given twice")
    }
  }

  command
}

pub fn PlanOptions.criteria(self) -> Criteria {
  claim result.wanted == @targets and result.unwanted == @except

  Criteria { wanted: @targets, unwanted: @except }
}

pub fn OverlapOptions.criteria(self) -> Criteria {
  claim result.wanted == @targets and result.unwanted == @except

  Criteria { wanted: @targets, unwanted: @except }
}

pub data BadCap { message: Text }

// A misspelled channel is refused, since the real one would be left without its cap.
pub fn read_limits(market: Market, options: PlanOptions) -> Limits {
  claim if succeeds { result.budget == options.budget.amount }
  claim if succeeds {
    every cap in options.caps { result.caps.get(cap.channel) == cap.amount }
  }

  // No cap is made up, and no good one is refused.
  claim if succeeds {
    every channel, _ in result.caps { options.caps.any(cap => cap.channel == channel) }
  }

  claim succeeds
    == (options.caps.all_distinct(cap => cap.channel)
      and every cap in options.caps { market.slots.any(slot => slot.channel == cap.channel) })

  var caps = Map<Text, Money>()
  for done, Cap { channel, amount } in options.caps {
    invariant every name, _ in caps {
      any i in 0..done { options.caps[i].channel == name }
    }

    if not market.slots.any(slot => slot.channel == channel) {
      fail BadCap { message: "no slot is on the channel \"{channel}\"" }
    }

    if caps.has(channel) { fail BadCap { message: "\"{channel}\" has two caps" } }
    caps[channel] = amount
  }

  Limits { budget: options.budget.amount, caps }
}
