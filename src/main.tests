// These tests run the real main on a simulated machine.
import server/scenarios { CommandResult, read_file, run_command, write_file }

const panel = """
  member,weight,groups
  ann,1000,women;young
  bo,2000,men;young
  cy,3000,men
  di,4000,women
  ed,500,men
  """

const slots = """
  slot,channel,price,booked
  news,tv,60,
  quiz,tv,60,
  drive,radio,50,
  blog,web,10,yes
  """

const seen = """
  slot,members
  news,bo cy di
  quiz,cy di
  drive,ann bo
  blog,ed bo
  """

// Runs a test's commands on a machine that has a small market in the folder `town`.
fn with_town(scene: fn()) {
  scenarios.run(
    main,
    autostart: false,
    files: [("town/panel.csv", panel), ("town/slots.csv", slots), ("town/seen.csv", seen)],
    scene,
  )
}

fn refusal(exit_code: Int, message: Str) -> CommandResult {
  CommandResult { exit_code, stderr: "reach: {message}\n" }
}

fn printed(lines: Str) -> CommandResult { CommandResult { stdout: "{lines}\n" } }

test "overlap lists the pairs that share the most people" with scenarios {
  with_town(() => {
    expect run_command("overlap town --top 3") == printed("""
      First slot  Second slot  Saw both  Of first  Of second
      news        quiz            7,000     77.8%     100.0%
      news        drive           2,000     22.2%      66.7%
      news        blog            2,000     22.2%      80.0%
      """)

    write_file("town/seen.csv", "slot,members\nnews,ann\nquiz,bo\n")
    expect run_command("overlap town") == printed("No two slots have anyone in common.")
  })
}

test "overlap prints the whole table as CSV" with scenarios {
  with_town(() => {
    expect run_command("overlap town --csv") == printed("""
      slot,news,quiz,drive,blog
      news,9000,7000,2000,2000
      quiz,7000,7000,0,0
      drive,2000,0,3000,2000
      blog,2000,0,2000,2500
      """)
  })
}

test "a missing file or a mistake in one is refused" with scenarios {
  with_town(() => {
    expect run_command("overlap city") == refusal(2, `"city/panel.csv": no such file or folder`)
    write_file("town/seen.csv", "slot,members\nnews,zed\n")
    expect run_command("overlap town")
      == refusal(2, `seen.csv, line 2: member "zed" isn't in panel.csv`)
  })
}

test "sample writes a market that can be read" with scenarios {
  with_town(() => {
    expect run_command("sample new/city --members 40 --slots 7") == CommandResult {}
    expect run_command("overlap new/city --csv").stdout.lines().size == 1 + 7
    expect run_command("sample village --members 0").exit_code == 2
  })
}

test "sample writes nothing if one of its files is there" with scenarios {
  with_town(() => {
    write_file("city/seen.csv", seen)
    expect run_command("sample city") == refusal(2, `"city/seen.csv": it already exists`)
    expect read_file("city/seen.csv") == seen and read_file("city/panel.csv") is none
  })
}
