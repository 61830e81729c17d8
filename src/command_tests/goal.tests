// What `plan` buys for its goal, and the moves that it lists.
import server/scenarios { run_command, write_file }
import /src/main { Files, printed, town, with_market }

test "plan passes over a large slot whose viewers are already reached" with scenarios {
  with_market(town, () => {
    expect run_command("plan m --budget 130") == printed("""
      Goal: the most people with at least 1 exposure

                           Slots    Cost  Reach 1+
      Booked already           1   10.00     2,500
      Cheapest per viewer      3  120.00    10,500
      This plan                3  120.00    10,500

      Channel         Cost   Limit
      radio          50.00       -
      tv             60.00       -
      web            10.00       -
      All channels  120.00  130.00

      Group     People  Reach 1+   Share
      Everyone  10,500    10,500  100.0%
      men        5,500     5,500  100.0%
      women      5,000     5,000  100.0%
      young      3,000     3,000  100.0%

      Slot   Channel  Booked  Price  Audience  Unique
      news   tv               60.00     9,000   7,000
      drive  radio            50.00     3,000   1,000
      blog   web      yes     10.00     2,500     500
      """)
  })
}

test "plan buys a slot whose viewers are already reached, if people should see two" with scenarios {
  with_market(town, () => {
    expect run_command("plan m --budget 130 --exposures 2 --cap tv=120") == printed("""
      Goal: the most people with at least 2 exposures

                           Slots    Cost  Reach 1+  Reach 2+
      Booked already           1   10.00     2,500         0
      Cheapest per viewer      3  130.00     9,500     9,000
      This plan                3  130.00     9,500     9,000

      Channel         Cost   Limit
      radio           0.00       -
      tv            120.00  120.00
      web            10.00       -
      All channels  130.00  130.00

      Group     People  Reach 1+   Share  Reach 2+  Share
      Everyone  10,500     9,500   90.5%     9,000  85.7%
      men        5,500     5,500  100.0%     5,000  90.9%
      women      5,000     4,000   80.0%     4,000  80.0%
      young      3,000     2,000   66.7%     2,000  66.7%

      Slot  Channel  Booked  Price  Audience  Unique  Needed for 2+
      news  tv               60.00     9,000       0          9,000
      quiz  tv               60.00     7,000       0          7,000
      blog  web      yes     10.00     2,500     500          2,000
      """)
  })
}

test "plan buys slots that only reach anyone together" with scenarios {
  panel = """
    member,weight,groups
    ann,500,women
    bo,490,men
    cy,480,men
    dee,400,women
    """

  slots = """
    slot,channel,price,booked
    news,tv,100,no
    film,tv,100,no
    quiz,tv,100,no
    dawn,radio,100,no
    noon,radio,100,no
    blog,web,100,no
    """

  seen = """
    slot,members
    news,ann
    film,bo
    quiz,cy
    dawn,dee
    noon,dee
    blog,dee
    """

  with_market(Files { panel, slots, seen }, () => {
    expect run_command("plan m --budget 300 --exposures 3") == printed("""
      Goal: the most people with at least 3 exposures

                           Slots    Cost  Reach 1+  Reach 3+
      Booked already           0    0.00         0         0
      Cheapest per viewer      3  300.00     1,470         0
      This plan                3  300.00       400       400

      Channel         Cost   Limit
      radio         200.00       -
      tv              0.00       -
      web           100.00       -
      All channels  300.00  300.00

      Group     People  Reach 1+  Share  Reach 3+  Share
      Everyone   1,870       400  21.4%       400  21.4%
      men          970         0   0.0%         0   0.0%
      women        900       400  44.4%       400  44.4%

      Slot  Channel  Booked   Price  Audience  Unique  Needed for 3+
      dawn  radio            100.00       400       0            400
      noon  radio            100.00       400       0            400
      blog  web              100.00       400       0            400
      """)
  })
}

test "plan passes over slots that would reach someone together, if a cap keeps them apart"
    with scenarios {
  panel = """
    member,weight,groups
    ann,500,women
    bo,490,men
    cy,480,men
    dee,400,women
    eve,450,women
    """

  slots = """
    slot,channel,price,booked
    news,tv,100,no
    film,tv,100,no
    quiz,tv,100,no
    daily,print,50,yes
    dawn,radio,100,no
    blog,web,100,no
    feed,web,100,no
    noon,radio,100,no
    dusk,radio,100,no
    late,radio,100,no
    """

  seen = """
    slot,members
    news,ann
    film,bo
    quiz,cy
    daily,dee eve
    dawn,dee
    blog,dee
    feed,dee
    noon,eve
    dusk,eve
    late,eve
    """

  with_market(Files { panel, slots, seen }, () => {
    expect run_command("plan m --budget 350 --exposures 4 --cap radio=200") == printed("""
      Goal: the most people with at least 4 exposures

                           Slots    Cost  Reach 1+  Reach 4+
      Booked already           1   50.00       850         0
      Cheapest per viewer      4  350.00     2,320         0
      This plan                4  350.00       850       400

      Channel         Cost   Limit
      print          50.00       -
      radio         100.00  200.00
      tv              0.00       -
      web           200.00       -
      All channels  350.00  350.00

      Group     People  Reach 1+  Share  Reach 4+  Share
      Everyone   2,320       850  36.6%       400  17.2%
      men          970         0   0.0%         0   0.0%
      women      1,350       850  63.0%       400  29.6%

      Slot   Channel  Booked   Price  Audience  Unique  Needed for 4+
      daily  print    yes      50.00       850     450            400
      dawn   radio            100.00       400       0            400
      blog   web              100.00       400       0            400
      feed   web              100.00       400       0            400
      """)
  })
}

test "--moves shows the goal improving" with scenarios {
  with_market(town, () => {
    expect run_command("plan m --budget 70 --moves").stdout.ends_with("""
      Move   Out  In    Reach 1+  Useful exposures   Cost
      start  -    -        2,500             2,500  10.00
      add    -    news     9,500             9,500  70.00

      """)

    write_file("m/slots.csv", town.slots.replace("quiz,tv,60", "quiz,tv,50"))
    expect run_command("plan m --budget 70 --moves").stdout.ends_with("""
      Move   Out   In    Reach 1+  Useful exposures   Cost
      start  -     -        2,500             2,500  10.00
      add    -     news     9,500             9,500  70.00
      swap   news  quiz     9,500             9,500  60.00

      """)
  })
}

test "a slot that a later one makes needless is dropped, unlike in a price list" with scenarios {
  slots = town.slots.replace("quiz,tv,60", "quiz,tv,10")
  seen = "slot,members\nnews,ann cy di\nquiz,cy di\nblog,ed bo\n"
  with_market(Files { panel: town.panel, slots, seen }, () => {
    report = run_command("plan m --budget 80 --moves").stdout
    expect report.contains("""
      Booked already           1  10.00     2,500
      Cheapest per viewer      3  80.00    10,500
      This plan                2  70.00    10,500
      """)

    expect report.ends_with("\ndrop   quiz  -       10,500            10,500  70.00\n")
  })
}

test "an empty market has an empty plan" with scenarios {
  panel = "member,weight,groups\n"
  slots = "slot,channel,price,booked\n"
  seen = "slot,members\n"
  with_market(Files { panel, slots, seen }, () => {
    expect run_command("plan m --budget 5").stdout.ends_with("\nThe plan has no slots.\n")
  })
}

test "a plan that reaches nobody is printed, with a warning" with scenarios {
  with_market(town, () => {
    expect run_command("plan m --budget 200 --exposures 3").stderr == ""
    outcome = run_command("plan m --budget 200 --exposures 4")
    expect outcome.exit_code == 0
    expect outcome.stdout.contains("\nThis plan                4  180.00    10,500         0\n")
    expect outcome.stderr == "reach: warning: the plan reaches nobody with at least 4 exposures\n"
  })
}
