// What the tests in command_tests/ share. They run the real main on a simulated machine.
import random
import server/scenarios { CommandResult, write_file }

// The text of a market's three files.
pub data Files { panel: Text, slots: Text, seen: Text }

// A small market, for the tests that need no special one.
pub const town = Files {
  panel: """
    member,weight,groups
    ann,1000,women;young
    bo,2000,men;young
    cy,3000,men
    di,4000,women
    ed,500,men
    """,
  slots: """
    slot,channel,price,booked
    news,tv,60,
    quiz,tv,60,
    drive,radio,50,
    blog,web,10,yes
    """,
  seen: """
    slot,members
    news,bo cy di
    quiz,cy di
    drive,ann bo
    blog,ed bo
    """,
}

pub const town_slot_names: List<Text> = ["news", "quiz", "drive", "blog"]

// Runs a test's commands on a machine that has just these files, in the folder `m`.
pub fn with_market(market: Files, scene: fn()) {
  scenarios.run(
    main,
    autostart: false,
    files: [
      ("m/panel.csv", market.panel),
      ("m/slots.csv", market.slots),
      ("m/seen.csv", market.seen),
    ],
    scene,
  )
}

pub fn with_no_files(scene: fn()) { scenarios.run(main, autostart: false, scene) }

pub fn write_market(folder: Str, market: Files) {
  write_file("{folder}/panel.csv", market.panel)
  write_file("{folder}/slots.csv", market.slots)
  write_file("{folder}/seen.csv", market.seen)
}

pub fn refusal(exit_code: Int, message: Str) -> CommandResult {
  CommandResult { exit_code, stderr: "reach: {message}\n" }
}

pub fn printed(lines: Str) -> CommandResult { CommandResult { stdout: "{lines}\n" } }

pub data Panelist { name: Text, weight: Int, groups: List<Text>, saw: List<Text> }

pub const some_groups: List<Text> = ["a", "b", "c", "d"]

// Returns a market of the town's slots and these members.
pub fn town_with(members: [Panelist]) -> Files {
  var panel = "member,weight,groups\n", seen = "slot,members\n"
  for slot in town_slot_names { seen.add("{slot},\n") }
  for Panelist { name, weight, groups, saw } in members {
    panel.add("{name},{weight},{groups.join(";")}\n")
    for slot in saw { seen.add("{slot},{name}\n") }
  }

  Files { panel, slots: town.slots, seen }
}

// Each group has a member, so that it can be named.
pub fn draw_panel(edit rng: random.Rng) -> List<Panelist> {
  List.filled_by(10, number => Panelist {
    name: "m{number}",
    weight: rng.below(5),
    groups: some_groups.filter(group => rng.chance(0.3) or some_groups.get(number) == group),
    saw: town_slot_names.filter(_ => rng.chance(0.5)),
  })
}
