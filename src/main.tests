// These tests run the real main on a simulated machine.
import random
import server/scenarios { CommandResult, read_file, run_command, write_file }

const panel = """
  member,weight,groups
  ann,1000,women;young
  bo,2000,men;young
  cy,3000,men
  di,4000,women
  ed,500,men
  """

const slots = """
  slot,channel,price,booked
  news,tv,60,
  quiz,tv,60,
  drive,radio,50,
  blog,web,10,yes
  """

const seen = """
  slot,members
  news,bo cy di
  quiz,cy di
  drive,ann bo
  blog,ed bo
  """

// The text of a market's three files.
pub data Files { panel: Text, slots: Text, seen: Text }

pub const town = Files { panel, slots, seen }

pub const town_slot_names: List<Text> = ["news", "quiz", "drive", "blog"]

// Runs a test's commands on a machine that has just these files, in the folder `m`.
pub fn with_market(market: Files, scene: fn()) {
  scenarios.run(
    main,
    autostart: false,
    files: [
      ("m/panel.csv", market.panel),
      ("m/slots.csv", market.slots),
      ("m/seen.csv", market.seen),
    ],
    scene,
  )
}

pub fn with_no_files(scene: fn()) { scenarios.run(main, autostart: false, scene) }

// Runs a test's commands on a machine that has a small market in the folder `town`.
fn with_town(scene: fn()) {
  scenarios.run(
    main,
    autostart: false,
    files: [("town/panel.csv", panel), ("town/slots.csv", slots), ("town/seen.csv", seen)],
    scene,
  )
}

pub fn refusal(exit_code: Int, message: Str) -> CommandResult {
  CommandResult { exit_code, stderr: "reach: {message}\n" }
}

pub fn printed(lines: Str) -> CommandResult { CommandResult { stdout: "{lines}\n" } }

const county_panel = """
  member,weight,groups
  ann,100,women;age 35-54;north
  bea,200,women;age 55+
  cat,300,women;age 18-34;north
  dee,150,women;age 55+;customers
  eve,50,women;age 35-54;staff
  fred,900,men;age 55+;north
  gus,700,men;age 18-34;customers
  hal,0,men;lapsed
  """

const county_slots = """
  slot,channel,price,booked
  match,tv,40,yes
  news,tv,50,no
  soap,tv,50,no
  talk,radio,20,no
  drive,radio,20,no
  blog,web,10,no
  """

const county_seen = """
  slot,members
  match,fred gus
  news,bea dee fred gus
  soap,ann bea cat dee
  talk,ann bea eve fred
  drive,cat eve gus
  blog,ann dee
  """

// Adds the folder `county`, whose market has enough groups to choose a target from.
fn with_county(scene: fn()) {
  with_town(() => {
    write_file("county/panel.csv", county_panel)
    write_file("county/slots.csv", county_slots)
    write_file("county/seen.csv", county_seen)
    scene()
  })
}

test "overlap counts each person in the target once, and nobody else" with scenarios {
  with_county(() => {
    expect run_command("overlap county --top 4 --target ' north ; age 55+;north'") == printed("""
      First slot  Second slot  Saw both  Of first  Of second
      news        talk            1,100     88.0%      91.7%
      match       news              900    100.0%      72.0%
      match       talk              900    100.0%      75.0%
      news        soap              350     28.0%      46.7%
      """)

    expect run_command("overlap county --csv --target women --except customers") == printed("""
      slot,match,news,soap,talk,drive,blog
      match,0,0,0,0,0,0
      news,0,200,200,200,0,0
      soap,0,200,600,300,300,100
      talk,0,200,300,350,50,100
      drive,0,0,300,50,350,0
      blog,0,0,100,100,0,100
      """)
  })
}

test "a name that isn't exactly a group's is refused" with scenarios {
  with_county(() => {
    (option, name) = (each("--target", "--except"), each("Women", "Everyone", "wo\u{ad}men", "tv"))
    expect run_command("overlap county {option} 'north;{name}'")
      == refusal(2, "no group is named \"{name}\"")
  })
}

test "so is a blank name" with scenarios {
  with_county(() => {
    (option, names) = (each("--target", "--except"), each("", " ", "men;", "men;\u{a0};north"))
    rule = "must be groups' names with semicolons between them, and none may be blank"
    expect run_command("overlap county {option} '{names}'")
      == refusal(2, "{option} {rule} (see --help)")
  })
}

test "so is a target of 0 people, even if it has members" with scenarios {
  with_county(() => {
    options = each(
      "--target men --target 'lapsed;staff'",
      "--target men --target women",
      "--target staff --except staff",
      "--except 'men;women'",
    )

    expect run_command("overlap county {options}") == refusal(2, "there is nobody in the target")
  })
}

test "a mistake about a member outside the target is still refused" with scenarios {
  with_county(() => {
    write_file("county/panel.csv", "{county_panel}\ngus,1,men")
    expect run_command("overlap county --target women")
      == refusal(2, `panel.csv, line 10: member "gus" is listed twice`)
  })
}

test "a plan aims at the target, and keeps a booking that misses it" with scenarios {
  with_county(() => {
    expect run_command("plan county --budget 70 --target women") == printed("""
      Goal: the most people in the target with at least 1 exposure
      Target: women

                           Slots   Cost  Reach 1+
      Booked already           1  40.00         0
      Cheapest per viewer      3  70.00       500
      This plan                3  70.00       600

      Channel        Cost  Limit
      radio         20.00      -
      tv            40.00      -
      web           10.00      -
      All channels  70.00  70.00

      Group          People  Reach 1+   Share
      Everyone        2,400     2,200   91.7%
      In the target     800       600   75.0%
      age 18-34       1,000     1,000  100.0%
      age 35-54         150       150  100.0%
      age 55+         1,250     1,050   84.0%
      customers         850       850  100.0%
      lapsed              0         0       -
      men             1,600     1,600  100.0%
      north           1,300     1,300  100.0%
      staff              50        50  100.0%
      women             800       600   75.0%

      Slot   Channel  Booked  Price  Audience  Unique  Affinity
      match  tv       yes     40.00         0       0         0
      drive  radio            20.00       350     350       100
      blog   web              10.00       250     250       300
      """)
  })
}

test "a target may be narrowed, and have exceptions" with scenarios {
  with_county(() => {
    target = "--target women --target 'age 35-54;age 55+' --except 'customers;staff'"
    outcome = run_command("plan county --budget 120 --exposures 2 --cap tv=90 {target}")
    expect outcome == printed("""
      Goal: the most people in the target with at least 2 exposures
      Target: women and (age 35-54 or age 55+), except customers or staff

                           Slots    Cost  Reach 1+  Reach 2+
      Booked already           1   40.00         0         0
      Cheapest per viewer      4  120.00       300       300
      This plan                3  110.00       300       300

      Channel         Cost   Limit
      radio          20.00       -
      tv             90.00   90.00
      web             0.00       -
      All channels  110.00  120.00

      Group          People  Reach 1+   Share  Reach 2+   Share
      Everyone        2,400     2,400  100.0%     1,200   50.0%
      In the target     300       300  100.0%       300  100.0%
      age 18-34       1,000     1,000  100.0%         0    0.0%
      age 35-54         150       150  100.0%       100   66.7%
      age 55+         1,250     1,250  100.0%     1,100   88.0%
      customers         850       850  100.0%         0    0.0%
      lapsed              0         0       -         0       -
      men             1,600     1,600  100.0%       900   56.3%
      north           1,300     1,300  100.0%     1,000   76.9%
      staff              50        50  100.0%         0    0.0%
      women             800       800  100.0%       300   37.5%

      Slot   Channel  Booked  Price  Audience  Unique  Needed for 2+  Affinity
      match  tv       yes     40.00         0       0              0         0
      soap   tv               50.00       300       0            300       320
      talk   radio            20.00       300       0            300       192
      """)
  })
}

test "--except works alone, and keeps those who are in no group" with scenarios {
  with_town(() => {
    write_file(
      "town/panel.csv",
      "member,weight,groups\nann,1,\nbo,7,customers\ncy,3,\ndi,9,customers\n",
    )
    write_file(
      "town/slots.csv",
      "slot,channel,price,booked\nnews,tv,10,no\nfilm,tv,10,no\ndark,web,5,yes\n",
    )
    write_file("town/seen.csv", "slot,members\nnews,ann bo\nfilm,bo di\ndark,\n")
    expect run_command("plan town --budget 15 --moves --except customers") == printed("""
      Goal: the most people in the target with at least 1 exposure
      Target: Everyone, except customers

                           Slots   Cost  Reach 1+
      Booked already           1   5.00         0
      Cheapest per viewer      2  15.00         1
      This plan                2  15.00         1

      Channel        Cost  Limit
      tv            10.00      -
      web            5.00      -
      All channels  15.00  15.00

      Group          People  Reach 1+  Share
      Everyone           20         8  40.0%
      In the target       4         1  25.0%
      customers          16         7  43.8%

      Slot  Channel  Booked  Price  Audience  Unique  Affinity
      news  tv               10.00         1       1        63
      dark  web      yes      5.00         0       0         -

      Move   Out  In    Reach 1+  Useful exposures   Cost
      start  -    -            0                 0   5.00
      add    -    news         1                 1  15.00
      """)
  })
}

test "a target that's out of reach gets a plan and a warning" with scenarios {
  with_county(() => {
    outcome = run_command("plan county --budget 200 --exposures 3 --target staff")
    expect outcome.stderr
      == "reach: warning: the plan reaches nobody in the target with at least 3 exposures\n"
    expect CommandResult { ..outcome, stderr: "" } == printed("""
      Goal: the most people in the target with at least 3 exposures
      Target: staff

                           Slots   Cost  Reach 1+  Reach 3+
      Booked already           1  40.00         0         0
      Cheapest per viewer      3  80.00        50         0
      This plan                3  80.00        50         0

      Channel        Cost   Limit
      radio         40.00       -
      tv            40.00       -
      web            0.00       -
      All channels  80.00  200.00

      Group          People  Reach 1+   Share  Reach 3+  Share
      Everyone        2,400     2,250   93.8%         0   0.0%
      In the target      50        50  100.0%         0   0.0%
      age 18-34       1,000     1,000  100.0%         0   0.0%
      age 35-54         150       150  100.0%         0   0.0%
      age 55+         1,250     1,100   88.0%         0   0.0%
      customers         850       700   82.4%         0   0.0%
      lapsed              0         0       -         0      -
      men             1,600     1,600  100.0%         0   0.0%
      north           1,300     1,300  100.0%         0   0.0%
      staff              50        50  100.0%         0   0.0%
      women             800       650   81.3%         0   0.0%

      Slot   Channel  Booked  Price  Audience  Unique  Needed for 3+  Affinity
      match  tv       yes     40.00         0       0              0         0
      talk   radio            20.00        50       0              0       192
      drive  radio            20.00        50       0              0       229
      """)

    // The booked slot reaches only men.
    expect run_command("plan county --budget 40 --target women").stderr.contains("nobody")
  })
}

test "a mistake in the target comes before the bookings, which still count" with scenarios {
  with_county(() => {
    expect run_command("plan county --budget {each(10, 100)} --target 'north;Women'")
      == refusal(2, `no group is named "Women"`)
    expect run_command("plan county --budget 10 --target men --target 'lapsed;staff'")
      == refusal(2, "there is nobody in the target")
    expect run_command("plan county --budget 10 --target women")
      == refusal(1, "the booked slots cost 40.00, and the budget is 10.00")
  })
}

test "the Target line has the names as given, but no control characters" with scenarios {
  with_town(() => {
    write_file("town/panel.csv", panel.replace("young", "y\u{1b}g"))
    report = run_command("plan town --budget 99 --target ' women;men ;women' --except y\u{1b}g")
    expect report.stdout.lines()[1] == "Target: (women or men or women), except y\u{fffd}g"
  })
}

type Panelist { name: Text, weight: Int, groups: List<Text>, saw: List<Text> }

const some_groups: List<Text> = ["a", "b", "c", "d"]
const town_slots: List<Text> = ["news", "quiz", "drive", "blog"]

fn write_market(folder: Str, members: [Panelist]) {
  var panel_text = "member,weight,groups\n", seen_text = "slot,members\n"
  for slot in town_slots { seen_text.add("{slot},\n") }
  for Panelist { name, weight, groups, saw } in members {
    panel_text.add("{name},{weight},{groups.join(";")}\n")
    for slot in saw { seen_text.add("{slot},{name}\n") }
  }

  write_file("{folder}/panel.csv", panel_text)
  write_file("{folder}/slots.csv", slots)
  write_file("{folder}/seen.csv", seen_text)
}

// Each group has a member, so that it can be named.
fn draw_panel(edit rng: random.Rng) -> List<Panelist> {
  List.filled_by(10, number => Panelist {
    name: "m{number}",
    weight: rng.below(5),
    groups: some_groups.filter(group => rng.chance(0.3) or some_groups.get(number) == group),
    saw: town_slots.filter(_ => rng.chance(0.5)),
  })
}

fn draw_groups(edit rng: random.Rng) -> List<Text> {
  List.filled_by(rng.between(1, 3), _ => some_groups[rng.below(some_groups.size)])
}

test "a target gives the same answers as deleting everyone else" (seed: u32) with scenarios {
  var rng = random.new(seed)
  members = draw_panel(edit rng)
  wanted = List.filled_by(rng.below(3), _ => draw_groups(edit rng))
  unwanted: List<Text> = if wanted.is_empty() or rng.chance(0.5) {
    draw_groups(edit rng)
  } else {
    []
  }

  var target = wanted.map(names => "--target '{names.join(";")}'").join(" ")
  if not unwanted.is_empty() { target.add(" --except '{unwanted.join(";")}'") }
  kept = members.filter(member => {
    wanted.all(names => names.any(name => member.groups.has(name)))
      and not unwanted.any(name => member.groups.has(name))
  })

  options = "--budget {rng.between(10, 200)} --exposures {rng.between(1, 3)} --moves"
  with_town(() => {
    write_market("whole", members)
    write_market("kept", kept)
    outcome = run_command("plan whole {options} {target}")
    if kept.sum(member => member.weight) == 0 {
      expect outcome == refusal(2, "there is nobody in the target")
      return
    }

    plain = run_command("plan kept {options}")
    (tables, plain_tables) = (outcome.stdout.split_text("\n\n"), plain.stdout.split_text("\n\n"))
    for number in [1, 2, 5] { expect tables[number] == plain_tables[number] }
    expect tables[4].lines().map(line => line.cut_last(' ').0.trim_end()) == plain_tables[4].lines()
    for form in ["--top 3", "--csv"] {
      expect run_command("overlap whole {form} {target}") == run_command("overlap kept {form}")
    }
  })
}

const stations_panel = """
  member,weight,groups
  ann,500,women
  bo,400,men
  cy,300,women
  di,200,women
  ed,100,men
  """

const stations_slots = """
  slot,channel,price,booked
  late film,tv,100,no
  late film 2,tv,110,no
  radio3-01,radio,40,no
  radio3-02,radio,50,no
  radio30-01,radio,60,no
  Radio3-web,web,70,no
  """

const stations_seen = """
  slot,members
  late film,ann bo cy
  late film 2,ann bo
  radio3-01,di ed
  radio3-02,cy di
  radio30-01,di
  Radio3-web,cy ed
  """

// Adds the folder `m`, whose slots have names that begin alike.
fn with_stations(scene: fn()) {
  with_town(() => {
    write_file("m/panel.csv", stations_panel)
    write_file("m/slots.csv", stations_slots)
    write_file("m/seen.csv", stations_seen)
    scene()
  })
}

test "--skip rules out the slot with just that name" with scenarios {
  with_stations(() => {
    expect run_command("plan m --budget 160 --skip 'late film'") == printed("""
      Goal: the most people with at least 1 exposure
      Skipped: late film (1 slot)

                           Slots    Cost  Reach 1+
      Booked already           0    0.00         0
      Cheapest per viewer      2  160.00     1,400
      This plan                2  160.00     1,400

      Channel         Cost   Limit
      radio          50.00       -
      tv            110.00       -
      web             0.00       -
      All channels  160.00  160.00

      Group     People  Reach 1+   Share
      Everyone   1,500     1,400   93.3%
      men          500       400   80.0%
      women      1,000     1,000  100.0%

      Slot         Channel  Booked   Price  Audience  Unique
      late film 2  tv               110.00       900     900
      radio3-02    radio             50.00       500     500
      """)
  })
}

test "--skip may be repeated, and counts each slot once" with scenarios {
  with_stations(() => {
    options = "--skip 'radio3-*' --skip 'late film' --skip radio3-01 --skip 'late film'"
    expect run_command("plan m --budget 240 {options}") == printed("""
      Goal: the most people with at least 1 exposure
      Skipped: radio3-*, late film, radio3-01, late film (3 slots)

                           Slots    Cost  Reach 1+
      Booked already           0    0.00         0
      Cheapest per viewer      3  240.00     1,500
      This plan                3  240.00     1,500

      Channel         Cost   Limit
      radio          60.00       -
      tv            110.00       -
      web            70.00       -
      All channels  240.00  240.00

      Group     People  Reach 1+   Share
      Everyone   1,500     1,500  100.0%
      men          500       500  100.0%
      women      1,000     1,000  100.0%

      Slot         Channel  Booked   Price  Audience  Unique
      late film 2  tv               110.00       900     900
      radio30-01   radio             60.00       200     200
      Radio3-web   web               70.00       400     400
      """)
  })
}

test "--skip works with a target, a cap and a booking" with scenarios {
  with_stations(() => {
    write_file(
      "m/slots.csv",
      """
        slot,channel,price,booked
        news,tv,50,yes
        quiz,tv,40,no
        drama,tv,60,no
        drive,radio,30,no
        talk,radio,35,no
        banner,web,45,no
        """,
    )

    write_file(
      "m/seen.csv",
      """
        slot,members
        news,ann bo cy
        quiz,ann cy di
        drama,ann di ed
        drive,cy bo
        talk,di ed
        banner,bo di
        """,
    )

    options = "--exposures 2 --cap radio=40 --target women --skip quiz"
    expect run_command("plan m --budget 190 {options}") == printed("""
      Goal: the most people in the target with at least 2 exposures
      Target: women
      Skipped: quiz (1 slot)

                           Slots    Cost  Reach 1+  Reach 2+
      Booked already           1   50.00       800         0
      Cheapest per viewer      4  185.00     1,000     1,000
      This plan                4  185.00     1,000     1,000

      Channel         Cost   Limit
      radio          30.00   40.00
      tv            110.00       -
      web            45.00       -
      All channels  185.00  190.00

      Group          People  Reach 1+   Share  Reach 2+   Share
      Everyone        1,500     1,500  100.0%     1,400   93.3%
      In the target   1,000     1,000  100.0%     1,000  100.0%
      men               500       500  100.0%       400   80.0%
      women           1,000     1,000  100.0%     1,000  100.0%

      Slot    Channel  Booked  Price  Audience  Unique  Needed for 2+  Affinity
      news    tv       yes     50.00       800       0            800       100
      drama   tv               60.00       700       0            700       131
      drive   radio            30.00       300       0            300        64
      banner  web              45.00       200       0            200        50
      """)
  })
}

test "no move brings in a skipped slot, whatever marks are in its name" with scenarios {
  with_stations(() => {
    write_file(
      "m/slots.csv",
      """
        slot,channel,price,booked
        M*A*S*H,tv,10,no
        Match,tv,30,no
        Movie,tv,35,no
        news;weather,radio,15,no
        news,radio,30,no
        """,
    )

    write_file(
      "m/seen.csv",
      """
        slot,members
        M*A*S*H,ann bo cy di
        Match,ann bo
        Movie,cy di
        news;weather,ann bo cy
        news,ed
        """,
    )

    options = "--moves --skip 'M*A*S*H' --skip 'news;weather'"
    expect run_command("plan m --budget 40 {options}") == printed("""
      Goal: the most people with at least 1 exposure
      Skipped: M*A*S*H, news;weather (2 slots)

                           Slots   Cost  Reach 1+
      Booked already           0   0.00         0
      Cheapest per viewer      1  30.00       900
      This plan                1  30.00       900

      Channel        Cost  Limit
      radio          0.00      -
      tv            30.00      -
      All channels  30.00  40.00

      Group     People  Reach 1+  Share
      Everyone   1,500       900  60.0%
      men          500       400  80.0%
      women      1,000       500  50.0%

      Slot   Channel  Booked  Price  Audience  Unique
      Match  tv               30.00       900     900

      Move   Out  In     Reach 1+  Useful exposures   Cost
      start  -    -             0                 0   0.00
      add    -    Match       900               900  30.00
      """)
  })
}

test "a channel whose slots are all skipped keeps its row and its cap" with scenarios {
  with_stations(() => {
    write_file(
      "m/slots.csv",
      """
        slot,channel,price,booked
        tv1-01,tv,10,no
        tv1-02,tv,11,no
        tv2-01,tv,12,no
        drive,radio,13,no
        talk,radio,14,no
        banner,web,15,no
        feed,web,16,no
        """,
    )

    write_file(
      "m/seen.csv",
      """
        slot,members
        tv1-01,ann bo
        tv1-02,ann bo
        tv2-01,ann bo
        drive,cy di
        talk,cy ed
        banner,cy di
        feed,ann bo
        """,
    )

    options = "--exposures 3 --cap tv=40 --skip 'tv*'"
    expect run_command("plan m --budget 45 {options}") == printed("""
      Goal: the most people with at least 3 exposures
      Skipped: tv* (3 slots)

                           Slots   Cost  Reach 1+  Reach 3+
      Booked already           0   0.00         0         0
      Cheapest per viewer      3  44.00     1,400         0
      This plan                3  42.00       600       300

      Channel        Cost  Limit
      radio         27.00      -
      tv             0.00  40.00
      web           15.00      -
      All channels  42.00  45.00

      Group     People  Reach 1+  Share  Reach 3+  Share
      Everyone   1,500       600  40.0%       300  20.0%
      men          500       100  20.0%         0   0.0%
      women      1,000       500  50.0%       300  30.0%

      Slot    Channel  Booked  Price  Audience  Unique  Needed for 3+
      drive   radio            13.00       500       0            300
      talk    radio            14.00       400     100            300
      banner  web              15.00       500       0            300
      """)
  })
}

test "skipping every slot leaves an empty plan" with scenarios {
  with_stations(() => {
    outcome = run_command("plan m --budget 500 --skip '*'")
    expect outcome.stderr == "reach: warning: the plan reaches nobody with at least 1 exposure\n"
    expect CommandResult { ..outcome, stderr: "" } == printed("""
      Goal: the most people with at least 1 exposure
      Skipped: * (6 slots)

                           Slots  Cost  Reach 1+
      Booked already           0  0.00         0
      Cheapest per viewer      0  0.00         0
      This plan                0  0.00         0

      Channel       Cost   Limit
      radio         0.00       -
      tv            0.00       -
      web           0.00       -
      All channels  0.00  500.00

      Group     People  Reach 1+  Share
      Everyone   1,500         0   0.0%
      men          500         0   0.0%
      women      1,000         0   0.0%

      The plan has no slots.
      """)

    expect run_command("plan m --budget 500 --skip '*' --exposures 2 --target men").stdout
      .ends_with("\nThe plan has no slots.\n")
  })
}

test "a --skip that matches no slot is refused, before the bookings are" with scenarios {
  with_stations(() => {
    expect run_command("plan m --budget 160 --skip 'late film' --skip 'radio4-*'")
      == refusal(2, `--skip: no slot matches "radio4-*"`)
    name = each("", " news", "News", "tv")
    expect run_command("plan town --budget 1 --skip '{name}'")
      == refusal(2, "--skip: no slot matches \"{name}\"")
  })
}

test "a mistake about a skipped slot is still refused" with scenarios {
  with_stations(() => {
    write_file("m/seen.csv", stations_seen.replace("ann bo cy", "ann bo zed"))
    expect run_command("plan m --budget 160 --skip 'late film'")
      == refusal(2, `seen.csv, line 2: member "zed" isn't in panel.csv`)
  })
}

test "overlap doesn't take --skip" with scenarios {
  with_town(() => {
    expect run_command("overlap town --skip news")
      == refusal(2, "unknown option --skip (see --help)")
  })
}

test "the Skipped line has commas in its count, and no control characters" with scenarios {
  with_town(() => {
    rows = List.filled_by(1200, number => "\n--a\u{1b}{number},tv,1,")
    write_file("town/slots.csv", "{slots}{rows.join("")}")
    report = run_command("plan town --budget 99 '--skip=--a\u{1b}*'")
    expect report.stdout.lines()[1] == "Skipped: --a\u{fffd}* (1,200 slots)"
  })
}

test "a booked slot stays in the plan if it's skipped, with a warning" with scenarios {
  with_town(() => {
    name = each("blog", "b*")
    usual = run_command("plan town --budget 130").stdout
    lines = "Skipped: {name} (0 slots)\nBooked, so kept: blog\n"
    expect run_command("plan town --budget 130 --skip '{name}'") == CommandResult {
      stdout: usual.replace("1 exposure\n", "1 exposure\n{lines}"),
      stderr: "reach: warning: \"blog\" is booked, so it stays in the plan despite --skip\n",
    }
  })
}

test "the report doesn't count it as skipped, and says that it was kept" with scenarios {
  with_stations(() => {
    write_file(
      "m/slots.csv",
      """
        slot,channel,price,booked
        tv1-01,tv,50,yes
        radio1-01,radio,20,yes
        radio1-02,radio,10,no
        radio1-03,radio,15,no
        radio2-01,radio,30,no
        web1-01,web,5,yes
        """,
    )

    write_file(
      "m/seen.csv",
      """
        slot,members
        tv1-01,ann
        radio1-01,ann bo
        radio1-02,cy di
        radio1-03,cy di ed
        radio2-01,cy
        web1-01,ed
        """,
    )

    outcome = run_command("plan m --budget 110 --skip 'radio1-*' --skip tv1-01 --skip radio1-01")
    expect outcome.stderr.lines().map(line => line.split('"').get(1) else "")
      == ["tv1-01", "radio1-01"]
    expect CommandResult { ..outcome, stderr: "" } == printed("""
      Goal: the most people with at least 1 exposure
      Skipped: radio1-*, tv1-01, radio1-01 (2 slots)
      Booked, so kept: tv1-01, radio1-01

                           Slots    Cost  Reach 1+
      Booked already           3   75.00     1,000
      Cheapest per viewer      4  105.00     1,300
      This plan                4  105.00     1,300

      Channel         Cost   Limit
      radio          50.00       -
      tv             50.00       -
      web             5.00       -
      All channels  105.00  110.00

      Group     People  Reach 1+   Share
      Everyone   1,500     1,300   86.7%
      men          500       500  100.0%
      women      1,000       800   80.0%

      Slot       Channel  Booked  Price  Audience  Unique
      tv1-01     tv       yes     50.00       500       0
      radio1-01  radio    yes     20.00       900     400
      radio2-01  radio            30.00       300     300
      web1-01    web      yes      5.00       100     100
      """)
  })
}

test "a kept booking's name is shown as it is in the tables" with scenarios {
  with_town(() => {
    write_file("town/slots.csv", "{slots}\n\"b\n\u{200e}\u{1b}\",tv,1,yes")
    report = run_command("plan town --budget 99 --skip 'b*'").stdout
    expect report.lines()[2] == "Booked, so kept: blog, b\u{fffd}\u{fffd}"
    expect report.contains("\nb\u{fffd}\u{fffd} ")
  })
}

test "a kept booking still counts toward the limits" with scenarios {
  with_town(() => {
    expect run_command("plan town --budget 9.99 --skip '*'")
      == refusal(1, "the booked slots cost 10.00, and the budget is 9.99")
    expect run_command("plan town --budget 99 --cap web=5 --skip blog")
      == refusal(1, "the booked slots on web cost 10.00, and its cap is 5.00")
  })
}

fn without_rows(file: Str, names: [Text]) -> Text {
  file.lines().filter(line => names.all(name => not line.starts_with("{name},"))).join("\n")
}

test "skipping slots gives the same plan as deleting them" (seed: u32) with scenarios {
  var rng = random.new(seed)
  members = draw_panel(edit rng)
  names = List.filled_by(rng.between(1, 3), _ => town_slots[rng.below(3)])  // The fourth is booked.
  var options = "--budget {rng.between(10, 200)} --exposures {rng.between(1, 3)} --moves"
  if members[0].weight > 0 and rng.chance(0.5) { options.add(" --target a") }
  with_town(() => {
    write_market("m", members)
    outcome = run_command("plan m {options} --skip {names.join(" --skip ")}")
    for path in ["m/slots.csv", "m/seen.csv"] {
      write_file(path, without_rows(read_file(path) else panic("it was just written"), names))
    }

    plain = run_command("plan m {options}")
    (tables, plain_tables) = (outcome.stdout.split_text("\n\n"), plain.stdout.split_text("\n\n"))
    for number in [1, 3, 4, 5] { expect tables[number] == plain_tables[number] }
    expect outcome.stderr == plain.stderr
  })
}

fn no_row_warning(count: Str, first: Str) -> Text {
  "reach: warning: seen.csv has no row for {count}, starting with \"{first}\". Is it cut short?\n"
}
