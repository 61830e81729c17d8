// A booked slot that --skip matches stays in the plan.
import server/scenarios { CommandResult, run_command }
import /src/main { Files, printed, refusal, town, with_market }

test "a booked slot stays in the plan if it's skipped, with a warning" with scenarios {
  with_market(town, () => {
    name = each("blog", "b*")
    usual = run_command("plan m --budget 130").stdout
    lines = "Skipped: {name} (0 slots)\nBooked, so kept: blog\n"
    expect run_command("plan m --budget 130 --skip '{name}'") == CommandResult {
      stdout: usual.replace("1 exposure\n", "1 exposure\n{lines}"),
      stderr: "reach: warning: \"blog\" is booked, so it stays in the plan despite --skip\n",
    }
  })
}

test "the report doesn't count a booking as skipped, and says that it was kept" with scenarios {
  panel = """
    member,weight,groups
    ann,500,women
    bo,400,men
    cy,300,women
    di,200,women
    ed,100,men
    """

  slots = """
    slot,channel,price,booked
    tv1-01,tv,50,yes
    radio1-01,radio,20,yes
    radio1-02,radio,10,no
    radio1-03,radio,15,no
    radio2-01,radio,30,no
    web1-01,web,5,yes
    """

  seen = """
    slot,members
    tv1-01,ann
    radio1-01,ann bo
    radio1-02,cy di
    radio1-03,cy di ed
    radio2-01,cy
    web1-01,ed
    """

  with_market(Files { panel, slots, seen }, () => {
    outcome = run_command("plan m --budget 110 --skip 'radio1-*' --skip tv1-01 --skip radio1-01")
    expect outcome.stderr.lines().map(line => line.split('"').get(1) else "")
      == ["tv1-01", "radio1-01"]
    expect CommandResult { ..outcome, stderr: "" } == printed("""
      Goal: the most people with at least 1 exposure
      Skipped: radio1-*, tv1-01, radio1-01 (2 slots)
      Booked, so kept: tv1-01, radio1-01

                           Slots    Cost  Reach 1+
      Booked already           3   75.00     1,000
      Cheapest per viewer      4  105.00     1,300
      This plan                4  105.00     1,300

      Channel         Cost   Limit
      radio          50.00       -
      tv             50.00       -
      web             5.00       -
      All channels  105.00  110.00

      Group     People  Reach 1+   Share
      Everyone   1,500     1,300   86.7%
      men          500       500  100.0%
      women      1,000       800   80.0%

      Slot       Channel  Booked  Price  Audience  Unique
      tv1-01     tv       yes     50.00       500       0
      radio1-01  radio    yes     20.00       900     400
      radio2-01  radio            30.00       300     300
      web1-01    web      yes      5.00       100     100
      """)
  })
}

test "a booking that --skip matches has its name shown as it is in the tables" with scenarios {
  slots = "{town.slots}\n\"b\n\u{200e}\u{1b}\",tv,1,yes"
  with_market(Files { ..town, slots }, () => {
    report = run_command("plan m --budget 99 --skip 'b*'").stdout
    expect report.lines()[2] == "Booked, so kept: blog, b\u{fffd}\u{fffd}"
    expect report.contains("\nb\u{fffd}\u{fffd} ")
  })
}

test "a booking that --skip matches still counts toward the limits" with scenarios {
  with_market(town, () => {
    expect run_command("plan m --budget 9.99 --skip '*'")
      == refusal(1, "the booked slots cost 10.00, and the budget is 9.99")
    expect run_command("plan m --budget 99 --cap web=5 --skip blog")
      == refusal(1, "the booked slots on web cost 10.00, and its cap is 5.00")
  })
}

const booked_blog = Files {
  panel: town.panel.replace(";young", ""),
  slots: "slot,channel,price,booked\nnews,tv,60,no\nquiz,tv,10,\nblog,web,10.50,yes\n",
  seen: "slot,members\nnews,ann cy di\nquiz,cy di\nblog,ed bo\n",
}

test "a booking that --skip matches is refused if it's a cent over its cap" with scenarios {
  with_market(booked_blog, () => {
    expect run_command("plan m --budget 200 --cap web=10.49 --skip blog")
      == refusal(1, "the booked slots on web cost 10.50, and its cap is 10.49")
  })
}

test "the moves start from a booking that --skip matches, and never drop it" with scenarios {
  with_market(booked_blog, () => {
    outcome = run_command("plan m --budget 80.50 --moves --skip 'b*'")
    expect outcome.stderr
      == "reach: warning: \"blog\" is booked, so it stays in the plan despite --skip\n"
    expect CommandResult { ..outcome, stderr: "" } == printed("""
      Goal: the most people with at least 1 exposure
      Skipped: b* (0 slots)
      Booked, so kept: blog

                           Slots   Cost  Reach 1+
      Booked already           1  10.50     2,500
      Cheapest per viewer      3  80.50    10,500
      This plan                2  70.50    10,500

      Channel        Cost  Limit
      tv            60.00      -
      web           10.50      -
      All channels  70.50  80.50

      Group     People  Reach 1+   Share
      Everyone  10,500    10,500  100.0%
      men        5,500     5,500  100.0%
      women      5,000     5,000  100.0%

      Slot  Channel  Booked  Price  Audience  Unique
      news  tv               60.00     8,000   8,000
      blog  web      yes     10.50     2,500   2,500

      Move   Out   In    Reach 1+  Useful exposures   Cost
      start  -     -        2,500             2,500  10.50
      add    -     quiz     9,500             9,500  20.50
      add    -     news    10,500            10,500  80.50
      drop   quiz  -       10,500            10,500  70.50
      """)
  })
}
