# Reviews

## 2027-01-08, after `--skip`
**No bug found.**

### What I tried
- 6,000 small random markets against a separate member-by-member model, with ties, free slots,
  weights of 0 and 4,294,967,295, bookings, caps, targets, skips and 1 to 5 exposures. The plan's
  reach and spending, the groups' counts, affinity, the Skipped line, each of `--moves` and
  `overlap --csv` all matched. No addition, drop or swap was left that would improve a plan.
- Large files with shuffled rows, and with quoted notes that look like rows. The top 3,000 pairs of
  8,300 slots, with many ties. All matched a recount.
- Odd files: CR line ends, byte-order marks, UTF-16, stray quotes, the same content twice, links, a
  market inside another, and seen.csv replaced during 200 runs. Odd options, and the largest amounts
  and counts. Each was read rightly or refused with 2. A full disk gives 2.
- Speed, at up to 300,000 members, 20,000 slots, 8,000 channels, 20,000 groups and 100 exposures, and
  with dense, nested and identical audiences. The slowest run took 3 s. One core and four gave the
  same large plan.

### For the owner to decide
None of these breaks a stated rule, but each could hurt a user. The worst is first.

1. **Names that differ only in a space inside them are different, with no warning.** Put one slot on
   `local tv`, and one for 110 on the same name with a no-break space, as pasted text often has.
   `--budget 1000 --cap "local tv=0"` buys the second, and prints two rows that look the same.
   Likewise `--target "age 55+"` leaves out a member whose cell has a no-break space there. A doubled
   space, or `kid's` and `kid’s`, also escapes a cap. Should these be refused, as other lookalikes are?
2. **A seen.csv that's cut short is planned from, with no warning.** A slot with no row has no viewers.
   For the default sample, `--budget 50000` reaches 4,973,127. With only the first 500 of the 1,000
   rows it reports 4,283,981, and exits with 0. A cut inside a name is taken too, if what's left is
   another member's, such as `m1`. Should a slot with no row get a warning?
3. **A booked slot stays in the plan although `--skip` names it,** as NOTES.md asks about. So a booking
   that has sold out is still paid for and counted in the reach. The report says `Skipped: a (1 slot)`
   and lists `a` in the plan. The warning is only on standard error, so a saved report doesn't have it.
4. **More money or more choice can give a worse plan,** as README.md warns of money. For the default
   sample at `--exposures 8`, a budget of 26,000 reaches 88,481, and 26,500 reaches 85,780. At 26,500,
   adding `--skip "radio2-*"` raises that by 9%, to 93,580. So comparing two runs doesn't show what a
   station is worth.
5. **Slots' names aren't checked for lookalikes.** `--skip "radio3-*"` misses a slot `radio3-b` whose
   name starts with a zero-width space, and the plan buys it. The ticket does say "exactly".

## 2027-01-08, a second look at the same code
**No bug found.** This review looked where the one above didn't.

### What I tried
- 13,450 markets with awkward members' names, against a recount of `overlap --csv`. They had long,
  numeric and non-ASCII prefixes, leading zeros, 7 and 8 digits, and odd spaces between names. Slots'
  names had quotes, line breaks and formulas. In 5,898 of them one viewer's name was nearly a
  member's, and each of those was refused.
- 3,762 plans for 8,191 to 25,000 members, with viewers crowded around each 8,192nd member, and with
  caps, bookings, `--except` and `--skip`. Each had the right reach, and no move left that would help.
- 30,894 tiny plans against every choice of slots. None reached nobody when some plan could reach
  someone, and 109 fell short of the best (see 7).
- Speed with thousands of slots bought: equal prices, mostly free slots, chains of overlaps, and up
  to 2,000 exposures. The slowest plan took 6 s. `overlap --top 10000000` took 24 s and 2.8 GB.
- Two `sample`s at once in one folder never mixed their files. One that's killed leaves no file cut
  short under its real name, though it can leave a hidden temporary one.
- Repeated columns, invisible marks beside spaces, odd numbers, shortened options, empty markets and
  closed output. The first table of each of README.md's three plans is what the program prints.

### For the owner to decide
These go on from the five above, which still stand. The worst is first.

6. **Ditto marks in an ignored column swallow rows, with no warning.** Give seen.csv the header
   `slot,members,note` and the rows `a,ann,"` and `b,bo cy,"`. By CSV's rules that's one row with a
   long note, so `b` has no viewers, isn't bought, and the run exits with 0. In slots.csv it can lose
   a booked slot, but only one with no row in seen.csv. It takes a file that's edited by hand. The
   warning that 2 asks for would catch this example.
7. **A plan can reach about half of what the budget could, even with three slots.** `a` costs 51 and
   reaches 5,200 people. `b` and `c` cost 50 each and reach 5,000 each, with nobody in common.
   `--budget 100` buys `a` and leaves 49 unspent, though `b` and `c` reach 10,000. README.md says that
   a plan may not be the best, but not by how much. Should one slot be swapped for two?
8. **The other two files can be cut short in their last row too,** as seen.csv can in 2. If slots.csv
   ends at `b,radio,95,` in place of `b,radio,95,yes`, the booking is lost and the plan can leave it
   out. If panel.csv ends at `ann,100,wom`, `--except women` counts her. Both exit with 0. Should a
   file with no final line break get a warning?
9. **Groups that are separated by a comma are one group.** With `ann,100,"women,young"`, and `women`
   in another row, `--except women` still counts her. The only sign is a row `women,young` in the
   groups' table, which `overlap` doesn't print.
10. **Two kinds of file are refused that NOTES.md seems to allow.** It says that other columns are
    ignored, but the header `slot,members,note,note` gives "two columns have the same name". It says
    that spaces around a cell are ignored, but `ann, 100, "women;young"` gives "an unquoted cell
    contains a quote". Both exit with 2 and name the line, and strict CSV is a fair choice, so I don't
    count them as bugs. Should they be accepted, or should NOTES.md give the exceptions?
