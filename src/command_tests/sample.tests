// The files that `sample` writes, and when it doesn't.
import server/scenarios { CommandResult, read_file, run_command, write_file }
import /src/main { refusal, town, with_no_files }

test "sample writes a market that can be read" with scenarios {
  with_no_files(() => {
    expect run_command("sample new/city --members 40 --slots 7") == CommandResult {}
    expect run_command("overlap new/city --csv").stdout.lines().size == 1 + 7
    expect run_command("sample village --members 0").exit_code == 2
  })
}

test "sample refuses a number of slots that no market could have" with scenarios {
  with_no_files(() => {
    expect run_command("sample city --slots 92337203685477580")
      == refusal(2, "--slots must be 1 to 4294967295 (see --help)")
  })
}

test "sample writes nothing if one of its files is there" with scenarios {
  with_no_files(() => {
    write_file("city/seen.csv", town.seen)
    expect run_command("sample city") == refusal(2, `"city/seen.csv": it already exists`)
    expect read_file("city/seen.csv") == town.seen and read_file("city/panel.csv") is none
  })
}
