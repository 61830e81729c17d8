// Files that are missing, mistaken, unusual or cut short.
import random
import server/scenarios { CommandResult, run_command, write_file }
import /src/main { Files, printed, refusal, town, town_slot_names, with_market }

test "a missing file or a mistake in one is refused" with scenarios {
  with_market(town, () => {
    expect run_command("overlap city") == refusal(2, `"city/panel.csv": no such file or folder`)
    write_file("m/seen.csv", "slot,members\nnews,zed\n")
    expect run_command("overlap m")
      == refusal(2, `seen.csv, line 2: member "zed" isn't in panel.csv`)
  })
}

test "a file that's too unusual for the quick reader is still read" with scenarios {
  with_market(town, () => {
    usual = run_command("overlap m --csv")
    write_file("m/seen.csv", "\n\n{town.seen}")
    expect run_command("overlap m --csv") == usual
  })
}

fn no_row_warning(count: Str, first: Str) -> Text {
  "reach: warning: seen.csv has no row for {count}, starting with \"{first}\". Is it cut short?\n"
}

test "slots that seen.csv leaves out get a warning, but one that nobody saw doesn't"
    with scenarios {
  panel = """
    member,weight,groups
    ann,500,women
    bo,400,men
    cy,300,women
    di,200,women
    ed,100,men
    """

  slots = """
    slot,channel,price,booked
    news,tv,100,no
    quiz,tv,40,no
    drive,radio,30,no
    talk,radio,35,no
    banner,web,45,no
    """

  seen = "slot,members\nnews,ann bo\nquiz,\nbanner,bo di\n"
  with_market(Files { panel, slots, seen }, () => {
    outcome = run_command("plan m --budget 150")
    expect outcome.stderr == no_row_warning("2 slots", "drive")
    expect CommandResult { ..outcome, stderr: "" } == printed("""
      Goal: the most people with at least 1 exposure

                           Slots    Cost  Reach 1+
      Booked already           0    0.00         0
      Cheapest per viewer      2  145.00     1,100
      This plan                2  145.00     1,100

      Channel         Cost   Limit
      radio           0.00       -
      tv            100.00       -
      web            45.00       -
      All channels  145.00  150.00

      Group     People  Reach 1+  Share
      Everyone   1,500     1,100  73.3%
      men          500       400  80.0%
      women      1,000       700  70.0%

      Slot    Channel  Booked   Price  Audience  Unique
      news    tv               100.00       900     500
      banner  web               45.00       600     200
      """)
  })
}

test "whichever rows seen.csv loses, every command warns once and is otherwise the same" (seed: u32)
    with scenarios {
  var rng = random.new(seed), rows = List<Text>()
  lost = town_slot_names.filter(_ => rng.chance(0.3))
  for slot in town_slot_names.filter(slot => not lost.has(slot)) {
    for _ in 0..rng.between(1, 2) {
      rows.push("{slot},{["", " ", "ann", "cy ed"][rng.below(4)]}\n")
    }
  }

  rng.shuffle(edit rows)

  // A blank line before the header sends the file to the plain reader.
  cut_short = "{if rng.chance(0.5) { "\n" } else { "" }}slot,members\n{rows.join("")}"
  commands = [
    "plan m --budget 130 --moves",
    "plan m --budget 130 --skip quiz --skip blog --target women",
    "plan m --budget 5",
    "overlap m --except men",
    "overlap m --csv",
  ]

  with_market(town, () => {
    for command in commands {
      write_file("m/seen.csv", cut_short + lost.map(slot => "{slot},\n").join(""))
      var expected = run_command(command)
      expect not expected.stderr.contains("seen.csv")
      if lost.first() is some(first) {
        expected.stderr = no_row_warning(lost.size.with_noun("slot"), first) + expected.stderr
      }

      write_file("m/seen.csv", cut_short)
      expect run_command(command) == expected
    }
  })
}

test "the warning about slots with no row has no control characters" with scenarios {
  slots = "{town.slots}\n\"a\n\u{1b}[31m\",tv,1,"
  with_market(Files { ..town, slots }, () => {
    warning = run_command("overlap m").stderr
    expect warning.lines().size == 1 and not warning.contains("\u{1b}")
  })
}

test "overlap warns of a slot with no row, even if it has no pair to list" with scenarios {
  slots = "slot,channel,price,booked\nnews,tv,60,no\nquiz,tv,10,\nblog,web,10,yes\n"
  seen = "slot,members\nnews,ann cy\nquiz,cy di\n"
  with_market(Files { panel: town.panel, slots, seen }, () => {
    expect run_command("overlap m --target women") == CommandResult {
      stdout: "No two slots have anyone in common.\n",
      stderr: no_row_warning("1 slot", "blog"),
    }
  })
}

test "files that a spreadsheet saved are read, and a repeated viewer counts once" with scenarios {
  slots = "slot,channel,price,booked\n\"quiz, late\",tv,60,no\nnews,tv,10,\ndark,web,1e2,\n"
  seen = "\u{feff}members,note,slot\r\nann bo ann,x,news\r\nbo cy,,\"quiz, late\"\r\n"
    + ",,dark\r\nbo ed,\"a, b\",news"
  with_market(Files { panel: town.panel, slots, seen }, () => {
    expect run_command("overlap m --csv") == printed("""
      slot,"quiz, late",news,dark
      "quiz, late",5000,2000,0
      news,2000,3500,0
      dark,0,0,0
      """)
  })
}
