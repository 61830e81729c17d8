// The slots that --skip rules out. skipped_bookings.tests has those that are booked.
import random
import server/scenarios { CommandResult, read_file, run_command, write_file }
import /src/main {
  Files, draw_panel, printed, refusal, town, town_slot_names, town_with, with_market,
}

// This market's slots have names that begin alike.
const stations = Files {
  panel: """
    member,weight,groups
    ann,500,women
    bo,400,men
    cy,300,women
    di,200,women
    ed,100,men
    """,
  slots: """
    slot,channel,price,booked
    late film,tv,100,no
    late film 2,tv,110,no
    radio3-01,radio,40,no
    radio3-02,radio,50,no
    radio30-01,radio,60,no
    Radio3-web,web,70,no
    """,
  seen: """
    slot,members
    late film,ann bo cy
    late film 2,ann bo
    radio3-01,di ed
    radio3-02,cy di
    radio30-01,di
    Radio3-web,cy ed
    """,
}

test "--skip rules out the slot with just that name" with scenarios {
  with_market(stations, () => {
    expect run_command("plan m --budget 160 --skip 'late film'") == printed("""
      Goal: the most people with at least 1 exposure
      Skipped: late film (1 slot)

                           Slots    Cost  Reach 1+
      Booked already           0    0.00         0
      Cheapest per viewer      2  160.00     1,400
      This plan                2  160.00     1,400

      Channel         Cost   Limit
      radio          50.00       -
      tv            110.00       -
      web             0.00       -
      All channels  160.00  160.00

      Group     People  Reach 1+   Share
      Everyone   1,500     1,400   93.3%
      men          500       400   80.0%
      women      1,000     1,000  100.0%

      Slot         Channel  Booked   Price  Audience  Unique
      late film 2  tv               110.00       900     900
      radio3-02    radio             50.00       500     500
      """)
  })
}

test "--skip may be repeated, and counts each slot once" with scenarios {
  with_market(stations, () => {
    options = "--skip 'radio3-*' --skip 'late film' --skip radio3-01 --skip 'late film'"
    expect run_command("plan m --budget 240 {options}") == printed("""
      Goal: the most people with at least 1 exposure
      Skipped: radio3-*, late film, radio3-01, late film (3 slots)

                           Slots    Cost  Reach 1+
      Booked already           0    0.00         0
      Cheapest per viewer      3  240.00     1,500
      This plan                3  240.00     1,500

      Channel         Cost   Limit
      radio          60.00       -
      tv            110.00       -
      web            70.00       -
      All channels  240.00  240.00

      Group     People  Reach 1+   Share
      Everyone   1,500     1,500  100.0%
      men          500       500  100.0%
      women      1,000     1,000  100.0%

      Slot         Channel  Booked   Price  Audience  Unique
      late film 2  tv               110.00       900     900
      radio30-01   radio             60.00       200     200
      Radio3-web   web               70.00       400     400
      """)
  })
}

test "--skip works with a target, a cap and a booking" with scenarios {
  slots = """
    slot,channel,price,booked
    news,tv,50,yes
    quiz,tv,40,no
    drama,tv,60,no
    drive,radio,30,no
    talk,radio,35,no
    banner,web,45,no
    """

  seen = """
    slot,members
    news,ann bo cy
    quiz,ann cy di
    drama,ann di ed
    drive,cy bo
    talk,di ed
    banner,bo di
    """

  with_market(Files { panel: stations.panel, slots, seen }, () => {
    options = "--exposures 2 --cap radio=40 --target women --skip quiz"
    expect run_command("plan m --budget 190 {options}") == printed("""
      Goal: the most people in the target with at least 2 exposures
      Target: women
      Skipped: quiz (1 slot)

                           Slots    Cost  Reach 1+  Reach 2+
      Booked already           1   50.00       800         0
      Cheapest per viewer      4  185.00     1,000     1,000
      This plan                4  185.00     1,000     1,000

      Channel         Cost   Limit
      radio          30.00   40.00
      tv            110.00       -
      web            45.00       -
      All channels  185.00  190.00

      Group          People  Reach 1+   Share  Reach 2+   Share
      Everyone        1,500     1,500  100.0%     1,400   93.3%
      In the target   1,000     1,000  100.0%     1,000  100.0%
      men               500       500  100.0%       400   80.0%
      women           1,000     1,000  100.0%     1,000  100.0%

      Slot    Channel  Booked  Price  Audience  Unique  Needed for 2+  Affinity
      news    tv       yes     50.00       800       0            800       100
      drama   tv               60.00       700       0            700       131
      drive   radio            30.00       300       0            300        64
      banner  web              45.00       200       0            200        50
      """)
  })
}

test "no move brings in a skipped slot, whatever marks are in its name" with scenarios {
  slots = """
    slot,channel,price,booked
    M*A*S*H,tv,10,no
    Match,tv,30,no
    Movie,tv,35,no
    news;weather,radio,15,no
    news,radio,30,no
    """

  seen = """
    slot,members
    M*A*S*H,ann bo cy di
    Match,ann bo
    Movie,cy di
    news;weather,ann bo cy
    news,ed
    """

  with_market(Files { panel: stations.panel, slots, seen }, () => {
    options = "--moves --skip 'M*A*S*H' --skip 'news;weather'"
    expect run_command("plan m --budget 40 {options}") == printed("""
      Goal: the most people with at least 1 exposure
      Skipped: M*A*S*H, news;weather (2 slots)

                           Slots   Cost  Reach 1+
      Booked already           0   0.00         0
      Cheapest per viewer      1  30.00       900
      This plan                1  30.00       900

      Channel        Cost  Limit
      radio          0.00      -
      tv            30.00      -
      All channels  30.00  40.00

      Group     People  Reach 1+  Share
      Everyone   1,500       900  60.0%
      men          500       400  80.0%
      women      1,000       500  50.0%

      Slot   Channel  Booked  Price  Audience  Unique
      Match  tv               30.00       900     900

      Move   Out  In     Reach 1+  Useful exposures   Cost
      start  -    -             0                 0   0.00
      add    -    Match       900               900  30.00
      """)
  })
}

test "a channel whose slots are all skipped keeps its row and its cap" with scenarios {
  slots = """
    slot,channel,price,booked
    tv1-01,tv,10,no
    tv1-02,tv,11,no
    tv2-01,tv,12,no
    drive,radio,13,no
    talk,radio,14,no
    banner,web,15,no
    feed,web,16,no
    """

  seen = """
    slot,members
    tv1-01,ann bo
    tv1-02,ann bo
    tv2-01,ann bo
    drive,cy di
    talk,cy ed
    banner,cy di
    feed,ann bo
    """

  with_market(Files { panel: stations.panel, slots, seen }, () => {
    options = "--exposures 3 --cap tv=40 --skip 'tv*'"
    expect run_command("plan m --budget 45 {options}") == printed("""
      Goal: the most people with at least 3 exposures
      Skipped: tv* (3 slots)

                           Slots   Cost  Reach 1+  Reach 3+
      Booked already           0   0.00         0         0
      Cheapest per viewer      3  44.00     1,400         0
      This plan                3  42.00       600       300

      Channel        Cost  Limit
      radio         27.00      -
      tv             0.00  40.00
      web           15.00      -
      All channels  42.00  45.00

      Group     People  Reach 1+  Share  Reach 3+  Share
      Everyone   1,500       600  40.0%       300  20.0%
      men          500       100  20.0%         0   0.0%
      women      1,000       500  50.0%       300  30.0%

      Slot    Channel  Booked  Price  Audience  Unique  Needed for 3+
      drive   radio            13.00       500       0            300
      talk    radio            14.00       400     100            300
      banner  web              15.00       500       0            300
      """)
  })
}

test "skipping every slot leaves an empty plan" with scenarios {
  with_market(stations, () => {
    outcome = run_command("plan m --budget 500 --skip '*'")
    expect outcome.stderr == "reach: warning: the plan reaches nobody with at least 1 exposure\n"
    expect CommandResult { ..outcome, stderr: "" } == printed("""
      Goal: the most people with at least 1 exposure
      Skipped: * (6 slots)

                           Slots  Cost  Reach 1+
      Booked already           0  0.00         0
      Cheapest per viewer      0  0.00         0
      This plan                0  0.00         0

      Channel       Cost   Limit
      radio         0.00       -
      tv            0.00       -
      web           0.00       -
      All channels  0.00  500.00

      Group     People  Reach 1+  Share
      Everyone   1,500         0   0.0%
      men          500         0   0.0%
      women      1,000         0   0.0%

      The plan has no slots.
      """)

    expect run_command("plan m --budget 500 --skip '*' --exposures 2 --target men").stdout
      .ends_with("\nThe plan has no slots.\n")
  })
}

test "a --skip that matches no slot is refused, even beside one that matches" with scenarios {
  with_market(stations, () => {
    expect run_command("plan m --budget 160 --skip 'late film' --skip 'radio4-*'")
      == refusal(2, `--skip: no slot matches "radio4-*"`)
  })
}

test "a --skip that matches no slot is refused before the bookings are" with scenarios {
  with_market(town, () => {
    name = each("", " news", "News", "tv")
    expect run_command("plan m --budget 1 --skip '{name}'")
      == refusal(2, "--skip: no slot matches \"{name}\"")
  })
}

test "a mistake about a skipped slot is still refused" with scenarios {
  seen = stations.seen.replace("ann bo cy", "ann bo zed")
  with_market(Files { ..stations, seen }, () => {
    expect run_command("plan m --budget 160 --skip 'late film'")
      == refusal(2, `seen.csv, line 2: member "zed" isn't in panel.csv`)
  })
}

test "overlap doesn't take --skip" with scenarios {
  with_market(town, () => {
    expect run_command("overlap m --skip news") == refusal(2, "unknown option --skip (see --help)")
  })
}

test "the Skipped line has commas in its count, and no control characters" with scenarios {
  rows = List.filled_by(1200, number => "\n--a\u{1b}{number},tv,1,")
  slots = "{town.slots}{rows.join("")}"
  with_market(Files { ..town, slots }, () => {
    report = run_command("plan m --budget 99 '--skip=--a\u{1b}*'")
    expect report.stdout.lines()[1] == "Skipped: --a\u{fffd}* (1,200 slots)"
  })
}

fn without_rows(file: Str, names: [Text]) -> Text {
  file.lines().filter(line => names.all(name => not line.starts_with("{name},"))).join("\n")
}

test "skipping slots gives the same plan as deleting them" (seed: u32) with scenarios {
  var rng = random.new(seed)
  members = draw_panel(edit rng)

  // The fourth is booked.
  names = List.filled_by(rng.between(1, 3), _ => town_slot_names[rng.below(3)])
  var options = "--budget {rng.between(10, 200)} --exposures {rng.between(1, 3)} --moves"
  if members[0].weight > 0 and rng.chance(0.5) { options.add(" --target a") }
  with_market(town_with(members), () => {
    outcome = run_command("plan m {options} --skip {names.join(" --skip ")}")
    for path in ["m/slots.csv", "m/seen.csv"] {
      write_file(path, without_rows(read_file(path) else panic("it was just written"), names))
    }

    plain = run_command("plan m {options}")
    (tables, plain_tables) = (outcome.stdout.split_text("\n\n"), plain.stdout.split_text("\n\n"))
    for number in [1, 3, 4, 5] { expect tables[number] == plain_tables[number] }
    expect outcome.stderr == plain.stderr
  })
}
