// Names that look alike, pass for a total or hide a group behind a comma.
import server/scenarios { run_command, write_file }
import /src/main { Files, printed, refusal, town, with_market }

test "a no-break space doesn't take a slot off its channel, or split a group" with scenarios {
  with_market(town, () => {
    command = "plan m --budget 130 --exposures 2 --cap tv=60"
    usual = run_command(command)
    write_file("m/slots.csv", town.slots.replace("quiz,tv", "quiz,tv\u{a0}"))
    expect run_command(command) == usual
    write_file("m/panel.csv", town.panel.replace("women;young", "women\u{a0};\u{3000}young"))
    write_file("m/seen.csv", town.seen.replace("bo cy di", "bo\u{a0} cy\u{a0}di"))
    expect run_command(command) == usual
  })
}

const slight = "only in capitals, accent encoding, invisible marks, spaces, apostrophes or dashes"

test "a channel that's spelled two ways doesn't escape its cap" with scenarios {
  slots = town.slots.replace("quiz,tv", "quiz,TV")
  with_market(Files { ..town, slots }, () => {
    expect run_command(each("plan m --budget 200 --cap tv=60", "overlap m"))
      == refusal(2, "slots.csv, line 3: channel \"TV\" differs from \"tv\" {slight}")
  })
}

test "a group that's spelled two ways isn't split over two rows" with scenarios {
  panel = town.panel.replace("4000,women", "4000,north;Women")
  with_market(Files { ..town, panel }, () => {
    expect run_command(each("plan m --budget 200", "overlap m --csv"))
      == refusal(2, "panel.csv, line 5: group \"Women\" differs from \"women\" {slight}")
  })
}

test "a pasted name doesn't escape its cap" with scenarios {
  slots = town.slots.replace("news,tv", "news,local tv").replace("quiz,tv", "quiz,local\u{a0}tv")
  with_market(Files { ..town, slots }, () => {
    names = "\"local\u{a0}tv\" (with U+00A0) differs from \"local tv\""
    expect run_command("plan m --budget 1000 --cap 'local tv=0'")
      == refusal(2, "slots.csv, line 3: channel {names} {slight}")
  })
}

test "a pasted name doesn't keep a member out of the target" with scenarios {
  panel = town.panel.replace("women;young", "age 18-34").replace("men;young", "Age  18–34")
  with_market(Files { ..town, panel }, () => {
    names = `"Age  18–34" differs from "age 18-34"`
    expect run_command("overlap m --target 'age 18-34'")
      == refusal(2, "panel.csv, line 3: group {names} {slight}")
  })
}

test "names that really differ are taken, whatever marks they have" with scenarios {
  panel = """
    member,weight,groups
    ann,500,"income 50,000+;women"
    bo,400,age 18–34
    cy,300,"women;income 50,000+"
    """

  slots = "slot,channel,price,booked\na,local tv,60,no\nb,localtv,50,no\nc,kid’s,20,no\n"
  seen = "slot,members\na,ann bo\nb,ann\nc,cy\n"
  with_market(Files { panel, slots, seen }, () => {
    expect run_command("plan m --budget 200 --cap 'local tv=0'") == printed("""
      Goal: the most people with at least 1 exposure

                           Slots   Cost  Reach 1+
      Booked already           0   0.00         0
      Cheapest per viewer      2  70.00       800
      This plan                2  70.00       800

      Channel        Cost   Limit
      kid’s         20.00       -
      local tv       0.00    0.00
      localtv       50.00       -
      All channels  70.00  200.00

      Group           People  Reach 1+   Share
      Everyone         1,200       800   66.7%
      age 18–34          400         0    0.0%
      income 50,000+     800       800  100.0%
      women              800       800  100.0%

      Slot  Channel  Booked  Price  Audience  Unique
      b     localtv          50.00       500     500
      c     kid’s            20.00       300     300
      """)
  })
}

test "slots and members may differ in capitals, and a group may be named as a channel"
    with scenarios {
  panel = "member,weight,groups\nann,100,TV\nAnn,200,men\ncy,300,men\n"
  slots = "slot,channel,price,booked\nnews,tv,60,no\nNews,tv,60,no\ndawn,radio,30,no\n"
  seen = "slot,members\nnews,ann\nNews,Ann\ndawn,cy\n"
  with_market(Files { panel, slots, seen }, () => {
    expect run_command("plan m --budget 200 --cap tv=60 --cap radio=30").stdout.ends_with("""
      Group     People  Reach 1+   Share
      Everyone     600       500   83.3%
      TV           100         0    0.0%
      men          500       500  100.0%

      Slot  Channel  Booked  Price  Audience  Unique
      News  tv               60.00       200     200
      dawn  radio            30.00       300     300

      """)
  })
}

test "a comma doesn't hide a member from --except" with scenarios {
  panel = "member,weight,groups\nann,100,\"women,young\"\nbo,200,men\ncy,300,women\n"
  slots = "slot,channel,price,booked\na,tv,100,no\nb,radio,95,no\n"
  seen = "slot,members\na,ann\nb,bo\n"
  with_market(Files { panel, slots, seen }, () => {
    names = `"women,young" has the group "women" in it`
    expect run_command(each("plan m --budget 200 --except women", "overlap m"))
      == refusal(2, "panel.csv, line 2: group {names}, but semicolons separate groups, not commas")
  })
}

// How a message shows a name whose only odd character is a soft hyphen, if it has any.
fn quoted(name: Str) -> Text {
  if name.contains("\u{ad}") { "\"{name}\" (with U+00AD)" } else { "\"{name}\"" }
}

test "a group can't pass for Everyone" with scenarios {
  name = each("Everyone", "everyone", "EVERY\u{ad}ONE")
  panel = town.panel.replace("young", name)
  with_market(Files { ..town, panel }, () => {
    expect run_command(each("plan m --budget 200", "overlap m"))
      == refusal(2, "panel.csv, line 2: group {quoted(name)} would look like the total, Everyone")
  })
}

test "a group can't pass for In the target, even if there's no target" with scenarios {
  name = each("In the target", "in the TARGET", "In  the target", "In the tar\u{ad}get")
  panel = town.panel.replace("young", name)
  with_market(Files { ..town, panel }, () => {
    expect run_command(each("plan m --budget 200", "overlap m")) == refusal(
      2,
      "panel.csv, line 2: group {quoted(name)} would look like the total, In the target",
    )
  })
}

test "a channel can't pass for All channels" with scenarios {
  name = each("All channels", "all Channels", "All  channels", "All chan\u{ad}nels")
  slots = town.slots.replace("radio", name)
  with_market(Files { ..town, slots }, () => {
    expect run_command(each("plan m --budget 200", "overlap m")) == refusal(
      2,
      "slots.csv, line 4: channel {quoted(name)} would look like the total, All channels",
    )
  })
}
