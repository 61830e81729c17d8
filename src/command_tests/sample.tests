// The files that `sample` writes, and when it doesn't.
import server/scenarios { CommandResult, read_file, run_command, write_file }
import /src/main { printed, refusal, town, with_no_files }

test "sample writes a market that can be read" with scenarios {
  with_no_files(() => {
    expect run_command("sample new/city --members 40 --slots 7") == CommandResult {}
    expect run_command("overlap new/city --csv").stdout.lines().size == 1 + 7
    expect run_command("sample village --members 0").exit_code == 2
  })
}

test "sample refuses a number of slots that no market could have" with scenarios {
  with_no_files(() => {
    expect run_command("sample city --slots 92337203685477580")
      == refusal(2, "--slots must be 1 to 4294967295 (see --help)")
  })
}

test "sample writes nothing if one of its files is there" with scenarios {
  with_no_files(() => {
    write_file("city/seen.csv", town.seen)
    expect run_command("sample city") == refusal(2, `"city/seen.csv": it already exists`)
    expect read_file("city/seen.csv") == town.seen and read_file("city/panel.csv") is none
  })
}

test "a seed always gives a market with the same plan" with scenarios {
  with_no_files(() => {
    expect run_command("sample m --members 400 --slots 60 --seed 2") == CommandResult {}
    expect run_command("plan m --budget 100 --exposures 2 --moves") == printed("""
      Goal: the most people with at least 2 exposures

                           Slots    Cost  Reach 1+  Reach 2+
      Booked already           3   69.00     6,946       730
      Cheapest per viewer      9   97.00     9,443     1,948
      This plan                7  100.00     7,457     3,593

      Channel         Cost   Limit
      radio          31.00       -
      tv             49.00       -
      web            20.00       -
      All channels  100.00  100.00

      Group       People  Reach 1+  Share  Reach 2+  Share
      Everyone   210,747     7,457   3.5%     3,593   1.7%
      age 18-34  101,909     2,625   2.6%       659   0.6%
      age 35-54   64,484     3,973   6.2%     2,489   3.9%
      age 55+     44,354       859   1.9%       445   1.0%
      men        109,083     2,459   2.3%     1,313   1.2%
      women      101,664     4,998   4.9%     2,280   2.2%

      Slot       Channel  Booked  Price  Audience  Unique  Needed for 2+
      tv1-01     tv       yes     35.00     2,446   1,515            931
      tv1-06     tv               14.00       931       0            931
      radio1-01  radio    yes     21.00     3,228   1,322          1,906
      radio1-10  radio             6.00       708       0            708
      radio1-22  radio             4.00       814       0            814
      web1-01    web      yes     13.00     2,002     689          1,313
      web1-07    web               7.00       921     338            583

      Move   Out        In         Reach 2+  Useful exposures    Cost
      start  -          -               730             7,676   69.00
      add    -          radio1-03     1,265             8,384   78.00
      add    -          radio1-22     2,079             9,198   82.00
      add    -          web1-07       2,662            10,119   89.00
      add    -          web1-04       3,351            11,346  100.00
      swap   radio1-03  radio1-10     3,351            11,346   97.00
      swap   web1-04    tv1-06        3,593            11,050  100.00
      """)
  })
}
