// With at most 16 slots to choose from, `plan` prints the best plan there is.
import server/scenarios { run_command }
import /src/main { Files, printed, with_market }

test "two slots that reach more take the place of one" with scenarios {
  panel = "member,weight,groups\nann,5200,women\nbo,5000,men\ncy,5000,women\n"
  slots = "slot,channel,price,booked\na,tv,51,no\nb,tv,50,no\nc,tv,50,no\n"
  seen = "slot,members\na,ann\nb,bo\nc,cy\n"
  with_market(Files { panel, slots, seen }, () => {
    expect run_command("plan m --budget 100") == printed("""
      Goal: the most people with at least 1 exposure

                           Slots    Cost  Reach 1+
      Booked already           0    0.00         0
      Cheapest per viewer      1   51.00     5,200
      This plan                2  100.00    10,000

      Channel         Cost   Limit
      tv            100.00       -
      All channels  100.00  100.00

      Group     People  Reach 1+   Share
      Everyone  15,200    10,000   65.8%
      men        5,000     5,000  100.0%
      women     10,200     5,000   49.0%

      Slot  Channel  Booked  Price  Audience  Unique
      b     tv               50.00     5,000   5,000
      c     tv               50.00     5,000   5,000
      """)
  })
}

test "16 slots that are neither booked nor skipped get the best plan" with scenarios {
  panel = """
    member,weight,groups
    ann,400,women
    bo,480,men
    cy,230,women
    di,600,men
    ed,710,women
    flo,290,men
    gus,210,women
    hal,180,men
    ida,120,women
    jo,610,men
    kit,800,women
    lu,470,men
    """

  slots = """
    slot,channel,price,booked
    tv-1,tv,28,yes
    tv-2,tv,39,no
    tv-3,tv,58,no
    tv-4,tv,59,no
    tv-5,tv,48,no
    tv-6,tv,42,no
    radio-1,radio,36,no
    radio-2,radio,31,no
    radio-3,radio,41,no
    radio-4,radio,38,no
    radio-5,radio,26,no
    radio-6,radio,66,no
    web-1,web,41,no
    web-2,web,42,no
    web-3,web,37,no
    web-4,web,35,no
    web-5,web,44,no
    web-6,web,43,no
    """

  seen = """
    slot,members
    tv-1,bo flo kit lu
    tv-2,cy di gus ida
    tv-3,ed hal
    tv-4,ed ida
    tv-5,ed jo
    tv-6,di ed gus ida
    radio-1,ed gus jo
    radio-2,cy di ed
    radio-3,ann bo lu
    radio-4,ed ida kit
    radio-5,cy flo hal kit
    radio-6,bo di gus lu
    web-1,cy ed hal kit
    web-2,flo gus jo
    web-3,bo di flo ida
    web-4,di lu
    web-5,di jo lu
    web-6,cy flo
    """

  with_market(Files { panel, slots, seen }, () => {
    expect run_command("plan m --budget 190 --cap radio=60 --skip web-6") == printed("""
      Goal: the most people with at least 1 exposure
      Skipped: web-6 (1 slot)

                           Slots    Cost  Reach 1+
      Booked already           1   28.00     2,040
      Cheapest per viewer      5  164.00     4,090
      This plan                5  189.00     5,100

      Channel         Cost   Limit
      radio          41.00   60.00
      tv             28.00       -
      web           120.00       -
      All channels  189.00  190.00

      Group     People  Reach 1+   Share
      Everyone   5,100     5,100  100.0%
      men        2,630     2,630  100.0%
      women      2,470     2,470  100.0%

      Slot     Channel  Booked  Price  Audience  Unique
      tv-1     tv       yes     28.00     2,040       0
      radio-3  radio            41.00     1,350     400
      web-1    web              41.00     1,920   1,120
      web-2    web              42.00     1,110     820
      web-3    web              37.00     1,490     720
      """)
  })
}

test "best plans that tie go without the later slot, and add theirs in order" with scenarios {
  panel = "member,weight,groups\nann,5200,women\nbo,5000,men\ncy,5000,women\ndi,5000,men\n"
  slots = "slot,channel,price,booked\na,tv,51,no\nd,tv,50,no\nc,tv,50,no\nb,tv,50,no\n"
  seen = "slot,members\na,ann\nb,bo\nc,cy\nd,di\n"
  with_market(Files { panel, slots, seen }, () => {
    expect run_command("plan m --budget 100 --moves") == printed("""
      Goal: the most people with at least 1 exposure

                           Slots    Cost  Reach 1+
      Booked already           0    0.00         0
      Cheapest per viewer      1   51.00     5,200
      This plan                2  100.00    10,000

      Channel         Cost   Limit
      tv            100.00       -
      All channels  100.00  100.00

      Group     People  Reach 1+  Share
      Everyone  20,200    10,000  49.5%
      men       10,000     5,000  50.0%
      women     10,200     5,000  49.0%

      Slot  Channel  Booked  Price  Audience  Unique
      d     tv               50.00     5,000   5,000
      c     tv               50.00     5,000   5,000

      Move   Out  In  Reach 1+  Useful exposures    Cost
      start  -    -          0                 0    0.00
      add    -    d      5,000             5,000   50.00
      add    -    c     10,000            10,000  100.00
      """)
  })
}
