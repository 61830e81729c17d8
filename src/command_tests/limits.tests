// The budget and the caps, and bookings that break them.
import server/scenarios { run_command }
import /src/main { Files, refusal, town, with_market }

test "a cap keeps a slot out" with scenarios {
  with_market(town, () => {
    report = run_command("plan m --budget 130 --exposures 2 --cap tv=119.99").stdout
    expect report.contains("\ntv             60.00  119.99\n") and not report.contains("quiz")
  })
}

test "--cap may be given for each channel" with scenarios {
  with_market(town, () => {
    expect run_command("plan m --budget 200 --cap tv=60 --cap radio=30").stdout.contains("""
      radio          0.00   30.00
      tv            60.00   60.00
      """)
  })
}

test "a channel with = in its name can be capped" with scenarios {
  slots = town.slots.replace("tv", "tv>=30s")
  with_market(Files { ..town, slots }, () => {
    report = run_command("plan m --budget 130 --exposures 2 --cap tv>=30s=119.99").stdout
    expect report.contains("\ntv>=30s        60.00  119.99\n") and not report.contains("quiz")
  })
}

test "a cap applies to its channel, whatever marks are in the name" with scenarios {
  mark = each("=", "==", "=5", "-", ".", ";", ",", "é")
  channel = each("{mark}web", "we{mark}b", "web{mark}")
  slots = town.slots.replace("web", "\"{channel}\"")
  with_market(Files { ..town, slots }, () => {
    expect run_command("plan m --budget 99 --cap={channel}=5")
      == refusal(1, "the booked slots on {channel} cost 10.00, and its cap is 5.00")
  })
}

test "there's no plan if the booked slots break a limit" with scenarios {
  with_market(town, () => {
    expect run_command("plan m --budget 9.99")
      == refusal(1, "the booked slots cost 10.00, and the budget is 9.99")
    expect run_command("plan m --budget 2000 --cap web=5")
      == refusal(1, "the booked slots on web cost 10.00, and its cap is 5.00")
  })
}

test "a misspelled cap is refused before the bookings are" with scenarios {
  with_market(town, () => {
    expect run_command("plan m --budget 5 --cap TV=60")
      == refusal(2, `--cap: no slot is on the channel "TV"`)
  })
}
