// The two forms of `overlap`. target.tests has them with a target.
import server/scenarios { run_command, write_file }
import /src/main { printed, town, with_market }

test "overlap lists the pairs that share the most people" with scenarios {
  with_market(town, () => {
    expect run_command("overlap m --top 3") == printed("""
      First slot  Second slot  Saw both  Of first  Of second
      news        quiz            7,000     77.8%     100.0%
      news        drive           2,000     22.2%      66.7%
      news        blog            2,000     22.2%      80.0%
      """)

    expect run_command("overlap m --top {Int.max_value()}") == run_command("overlap m")
    write_file("m/seen.csv", "slot,members\nnews,ann\nquiz,bo\ndrive,\nblog,\n")
    expect run_command("overlap m") == printed("No two slots have anyone in common.")
  })
}

test "overlap prints the whole table as CSV" with scenarios {
  with_market(town, () => {
    expect run_command("overlap m --csv") == printed("""
      slot,news,quiz,drive,blog
      news,9000,7000,2000,2000
      quiz,7000,7000,0,0
      drive,2000,0,3000,2000
      blog,2000,0,2000,2500
      """)
  })
}
