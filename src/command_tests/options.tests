// Mistakes in the options, repeated options, and the numbers that they take.
import server/scenarios { CommandResult, read_file, run_command, write_file }
import /src/main { Files, refusal, town, with_market, with_no_files }

test "a mistake in the options is refused" with scenarios {
  with_market(town, () => {
    expect run_command("plan m --budget 99 --cap TV=5")
      == refusal(2, `--cap: no slot is on the channel "TV"`)
    expect run_command("plan m --budget 99 --cap tv=5 --cap tv=6")
      == refusal(2, `--cap: "tv" has two caps`)
    expect run_command("plan m --budget -1")
      == refusal(2, "--budget must be at least 0, with at most 2 decimal places (see --help)")
    expect run_command("plan m --budget 99 --exposures 0")
      == refusal(2, "--exposures must be at least 1 (see --help)")
    expect run_command("plan m").exit_code == 2
  })
}

test "a second budget doesn't replace the first" with scenarios {
  with_market(town, () => {
    expect run_command("plan m --budget 60 --budget 200")
      == refusal(2, "--budget was given twice (see --help)")
  })
}

test "no option but --cap, --target and --skip may be given twice, even with the same value"
    with scenarios {
  with_market(town, () => {
    (command, option, value) = each(
      ("plan m", "--budget", " 99"),
      ("plan m --budget 99", "--exposures", " 1"),
      ("plan m --budget 99", "--moves", ""),
      ("overlap m", "--top", " 20"),
      ("overlap m", "--csv", ""),
      ("overlap m", "--except", " men"),
      ("sample city", "--members", " 5"),
      ("sample city", "--slots", " 5"),
      ("sample city --members 5", "--seed", " 1"),
    )

    expect run_command("{command} {option}{value} {option}{value.replace(" ", each(" ", "="))}")
      == refusal(2, "{option} was given twice (see --help)")
    expect read_file("city/panel.csv") is none
  })
}

test "a folder that's named like an option isn't a repeat of it" with scenarios {
  with_no_files(() => {
    expect run_command("sample --members 5 --slots 5 -- --slots") == CommandResult {}
  })
}

test "a point that marks thousands isn't taken for a decimal point" with scenarios {
  with_market(town, () => {
    expect run_command("plan m --budget 50.000").exit_code == 2
    expect run_command("plan m --budget 99 --cap tv=1.200").exit_code == 2
    write_file("m/slots.csv", town.slots.replace("news,tv,60", "news,tv,1.200"))
    expect run_command("plan m --budget 99")
      == refusal(2, "slots.csv, line 2: the price has to be an amount such as 1200 or 1200.50")
  })
}

test "any amount is exact with up to two places, and is refused with more" with scenarios {
  fraction = each("0000", "5000", "0500", "9999").first_bytes(each(0..=4))
  var amounts: List<Text> = ["1", "999", "999"]
  amounts[each(0..3)] = if fraction.is_empty() { "12" } else { "12.{fraction}" }
  slots = town.slots.replace("web,10", "web,{amounts[0]}")
  with_market(Files { ..town, slots }, () => {
    outcome = run_command("plan m --budget {amounts[1]} --cap web={amounts[2]}")
    if fraction.size <= 2 {
      expect outcome.exit_code == 0 and outcome.stdout.contains(" 12.{fraction.pad_end(2, '0')}")
    } else {
      expect outcome.exit_code == 2 and outcome.stdout == ""
    }
  })
}

test "each option takes the numbers in its range, and refuses the rest" with scenarios {
  number = each(Int.min_value(), -1, 0, 1, 1 << 32, (1 << 56) + 1, Int.max_value())
  (command, least, most) = each(
    ("plan m --budget 999 --cap tv=", 0, Int.max_value() / 100),
    ("plan m --budget 999 --exposures=", 1, Int.max_value()),
    ("plan m --budget=", 0, Int.max_value() / 100),
    ("overlap m --top=", 1, Int.max_value()),
    ("sample city --slots 1 --members=", 1, 4_294_967_295),
    ("sample city --members 1 --slots=", 1, 4_294_967_295),
    ("sample city --members 1 --slots 1 --seed=", Int.min_value(), Int.max_value()),
  )

  slots = town.slots.replace("yes", "no")
  with_market(Files { ..town, slots }, () => {
    expect run_command("{command}{number}").exit_code == if least <= number <= most { 0 } else { 2 }
  })
}
