// The audience that --target and --except choose, in `plan` and in `overlap`.
import random
import server/scenarios { CommandResult, run_command }
import /src/main {
  Files, draw_panel, printed, refusal, some_groups, town, town_with, with_market, write_market,
}

// This market has enough groups to choose a target from.
const county = Files {
  panel: """
    member,weight,groups
    ann,100,women;age 35-54;north
    bea,200,women;age 55+
    cat,300,women;age 18-34;north
    dee,150,women;age 55+;customers
    eve,50,women;age 35-54;staff
    fred,900,men;age 55+;north
    gus,700,men;age 18-34;customers
    hal,0,men;lapsed
    """,
  slots: """
    slot,channel,price,booked
    match,tv,40,yes
    news,tv,50,no
    soap,tv,50,no
    talk,radio,20,no
    drive,radio,20,no
    blog,web,10,no
    """,
  seen: """
    slot,members
    match,fred gus
    news,bea dee fred gus
    soap,ann bea cat dee
    talk,ann bea eve fred
    drive,cat eve gus
    blog,ann dee
    """,
}

test "a plan aims at the target, and keeps a booking that misses it" with scenarios {
  with_market(county, () => {
    expect run_command("plan m --budget 70 --target women") == printed("""
      Goal: the most people in the target with at least 1 exposure
      Target: women

                           Slots   Cost  Reach 1+
      Booked already           1  40.00         0
      Cheapest per viewer      3  70.00       500
      This plan                3  70.00       600

      Channel        Cost  Limit
      radio         20.00      -
      tv            40.00      -
      web           10.00      -
      All channels  70.00  70.00

      Group          People  Reach 1+   Share
      Everyone        2,400     2,200   91.7%
      In the target     800       600   75.0%
      age 18-34       1,000     1,000  100.0%
      age 35-54         150       150  100.0%
      age 55+         1,250     1,050   84.0%
      customers         850       850  100.0%
      lapsed              0         0       -
      men             1,600     1,600  100.0%
      north           1,300     1,300  100.0%
      staff              50        50  100.0%
      women             800       600   75.0%

      Slot   Channel  Booked  Price  Audience  Unique  Affinity
      match  tv       yes     40.00         0       0         0
      drive  radio            20.00       350     350       100
      blog   web              10.00       250     250       300
      """)
  })
}

test "a target may be narrowed, and have exceptions" with scenarios {
  with_market(county, () => {
    target = "--target women --target 'age 35-54;age 55+' --except 'customers;staff'"
    outcome = run_command("plan m --budget 120 --exposures 2 --cap tv=90 {target}")
    expect outcome == printed("""
      Goal: the most people in the target with at least 2 exposures
      Target: women and (age 35-54 or age 55+), except customers or staff

                           Slots    Cost  Reach 1+  Reach 2+
      Booked already           1   40.00         0         0
      Cheapest per viewer      4  120.00       300       300
      This plan                3  110.00       300       300

      Channel         Cost   Limit
      radio          20.00       -
      tv             90.00   90.00
      web             0.00       -
      All channels  110.00  120.00

      Group          People  Reach 1+   Share  Reach 2+   Share
      Everyone        2,400     2,400  100.0%     1,200   50.0%
      In the target     300       300  100.0%       300  100.0%
      age 18-34       1,000     1,000  100.0%         0    0.0%
      age 35-54         150       150  100.0%       100   66.7%
      age 55+         1,250     1,250  100.0%     1,100   88.0%
      customers         850       850  100.0%         0    0.0%
      lapsed              0         0       -         0       -
      men             1,600     1,600  100.0%       900   56.3%
      north           1,300     1,300  100.0%     1,000   76.9%
      staff              50        50  100.0%         0    0.0%
      women             800       800  100.0%       300   37.5%

      Slot   Channel  Booked  Price  Audience  Unique  Needed for 2+  Affinity
      match  tv       yes     40.00         0       0              0         0
      soap   tv               50.00       300       0            300       320
      talk   radio            20.00       300       0            300       192
      """)
  })
}

test "--except works alone, and keeps those who are in no group" with scenarios {
  panel = "member,weight,groups\nann,1,\nbo,7,customers\ncy,3,\ndi,9,customers\n"
  slots = "slot,channel,price,booked\nnews,tv,10,no\nfilm,tv,10,no\ndark,web,5,yes\n"
  seen = "slot,members\nnews,ann bo\nfilm,bo di\ndark,\n"
  with_market(Files { panel, slots, seen }, () => {
    expect run_command("plan m --budget 15 --moves --except customers") == printed("""
      Goal: the most people in the target with at least 1 exposure
      Target: Everyone, except customers

                           Slots   Cost  Reach 1+
      Booked already           1   5.00         0
      Cheapest per viewer      2  15.00         1
      This plan                2  15.00         1

      Channel        Cost  Limit
      tv            10.00      -
      web            5.00      -
      All channels  15.00  15.00

      Group          People  Reach 1+  Share
      Everyone           20         8  40.0%
      In the target       4         1  25.0%
      customers          16         7  43.8%

      Slot  Channel  Booked  Price  Audience  Unique  Affinity
      news  tv               10.00         1       1        63
      dark  web      yes      5.00         0       0         -

      Move   Out  In    Reach 1+  Useful exposures   Cost
      start  -    -            0                 0   5.00
      add    -    news         1                 1  15.00
      """)
  })
}

test "a target that's out of reach gets a plan and a warning" with scenarios {
  with_market(county, () => {
    outcome = run_command("plan m --budget 200 --exposures 3 --target staff")
    expect outcome.stderr
      == "reach: warning: the plan reaches nobody in the target with at least 3 exposures\n"
    expect CommandResult { ..outcome, stderr: "" } == printed("""
      Goal: the most people in the target with at least 3 exposures
      Target: staff

                           Slots   Cost  Reach 1+  Reach 3+
      Booked already           1  40.00         0         0
      Cheapest per viewer      3  80.00        50         0
      This plan                3  80.00        50         0

      Channel        Cost   Limit
      radio         40.00       -
      tv            40.00       -
      web            0.00       -
      All channels  80.00  200.00

      Group          People  Reach 1+   Share  Reach 3+  Share
      Everyone        2,400     2,250   93.8%         0   0.0%
      In the target      50        50  100.0%         0   0.0%
      age 18-34       1,000     1,000  100.0%         0   0.0%
      age 35-54         150       150  100.0%         0   0.0%
      age 55+         1,250     1,100   88.0%         0   0.0%
      customers         850       700   82.4%         0   0.0%
      lapsed              0         0       -         0      -
      men             1,600     1,600  100.0%         0   0.0%
      north           1,300     1,300  100.0%         0   0.0%
      staff              50        50  100.0%         0   0.0%
      women             800       650   81.3%         0   0.0%

      Slot   Channel  Booked  Price  Audience  Unique  Needed for 3+  Affinity
      match  tv       yes     40.00         0       0              0         0
      talk   radio            20.00        50       0              0       192
      drive  radio            20.00        50       0              0       229
      """)

    // The booked slot reaches only men.
    expect run_command("plan m --budget 40 --target women").stderr.contains("nobody")
  })
}

test "the Target line has the names as given, but no control characters" with scenarios {
  panel = town.panel.replace("young", "y\u{1b}g")
  with_market(Files { ..town, panel }, () => {
    report = run_command("plan m --budget 99 --target ' women;men ;women' --except y\u{1b}g")
    expect report.stdout.lines()[1] == "Target: (women or men or women), except y\u{fffd}g"
  })
}

test "overlap counts each person in the target once, and nobody else" with scenarios {
  with_market(county, () => {
    expect run_command("overlap m --top 4 --target ' north ; age 55+;north'") == printed("""
      First slot  Second slot  Saw both  Of first  Of second
      news        talk            1,100     88.0%      91.7%
      match       news              900    100.0%      72.0%
      match       talk              900    100.0%      75.0%
      news        soap              350     28.0%      46.7%
      """)

    expect run_command("overlap m --csv --target women --except customers") == printed("""
      slot,match,news,soap,talk,drive,blog
      match,0,0,0,0,0,0
      news,0,200,200,200,0,0
      soap,0,200,600,300,300,100
      talk,0,200,300,350,50,100
      drive,0,0,300,50,350,0
      blog,0,0,100,100,0,100
      """)
  })
}

test "a name in --target or --except is refused unless it's exactly a group's" with scenarios {
  with_market(county, () => {
    (option, name) = (each("--target", "--except"), each("Women", "Everyone", "wo\u{ad}men", "tv"))
    expect run_command("overlap m {option} 'north;{name}'")
      == refusal(2, "no group is named \"{name}\"")
  })
}

test "a blank name in --target or --except is refused" with scenarios {
  with_market(county, () => {
    (option, names) = (each("--target", "--except"), each("", " ", "men;", "men;\u{a0};north"))
    rule = "must be groups' names with semicolons between them, and none may be blank"
    expect run_command("overlap m {option} '{names}'") == refusal(2, "{option} {rule} (see --help)")
  })
}

test "a target of 0 people is refused, even if it has members" with scenarios {
  with_market(county, () => {
    options = each(
      "--target men --target 'lapsed;staff'",
      "--target men --target women",
      "--target staff --except staff",
      "--except 'men;women'",
    )

    expect run_command("overlap m {options}") == refusal(2, "there is nobody in the target")
  })
}

test "a mistake about a member outside the target is still refused" with scenarios {
  panel = "{county.panel}\ngus,1,men"
  with_market(Files { ..county, panel }, () => {
    expect run_command("overlap m --target women")
      == refusal(2, `panel.csv, line 10: member "gus" is listed twice`)
  })
}

test "a mistake in the target comes before the bookings, which still count" with scenarios {
  with_market(county, () => {
    expect run_command("plan m --budget {each(10, 100)} --target 'north;Women'")
      == refusal(2, `no group is named "Women"`)
    expect run_command("plan m --budget 10 --target men --target 'lapsed;staff'")
      == refusal(2, "there is nobody in the target")
    expect run_command("plan m --budget 10 --target women")
      == refusal(1, "the booked slots cost 40.00, and the budget is 10.00")
  })
}

fn draw_groups(edit rng: random.Rng) -> List<Text> {
  List.filled_by(rng.between(1, 3), _ => some_groups[rng.below(some_groups.size)])
}

test "a target gives the same answers as deleting everyone else" (seed: u32) with scenarios {
  var rng = random.new(seed)
  members = draw_panel(edit rng)
  wanted = List.filled_by(rng.below(3), _ => draw_groups(edit rng))
  unwanted: List<Text> = if wanted.is_empty() or rng.chance(0.5) {
    draw_groups(edit rng)
  } else {
    []
  }

  var target = wanted.map(names => "--target '{names.join(";")}'").join(" ")
  if not unwanted.is_empty() { target.add(" --except '{unwanted.join(";")}'") }
  kept = members.filter(member => {
    wanted.all(names => names.any(name => member.groups.has(name)))
      and not unwanted.any(name => member.groups.has(name))
  })

  options = "--budget {rng.between(10, 200)} --exposures {rng.between(1, 3)} --moves"
  with_market(town_with(members), () => {
    write_market("kept", town_with(kept))
    outcome = run_command("plan m {options} {target}")
    if kept.sum(member => member.weight) == 0 {
      expect outcome == refusal(2, "there is nobody in the target")
      return
    }

    plain = run_command("plan kept {options}")
    (tables, plain_tables) = (outcome.stdout.split_text("\n\n"), plain.stdout.split_text("\n\n"))
    for number in [1, 2, 5] { expect tables[number] == plain_tables[number] }
    expect tables[4].lines().map(line => line.cut_last(' ').0.trim_end()) == plain_tables[4].lines()
    for form in ["--top 3", "--csv"] {
      expect run_command("overlap m {form} {target}") == run_command("overlap kept {form}")
    }
  })
}
