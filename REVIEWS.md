# Reviews

## 2027-01-08, after `--skip`
**No bug found.**

### What I tried
- 6,000 small random markets against a separate member-by-member model, with ties, free slots,
  weights of 0 and 4,294,967,295, bookings, caps, targets, skips and 1 to 5 exposures. The plan's
  reach and spending, the groups' counts, affinity, the Skipped line, each of `--moves` and
  `overlap --csv` all matched. No addition, drop or swap was left that would improve a plan.
- Large files with shuffled rows, and with quoted notes that look like rows. The top 3,000 pairs of
  8,300 slots, with many ties. All matched a recount.
- Odd files: CR line ends, byte-order marks, UTF-16, stray quotes, the same content twice, links, a
  market inside another, and seen.csv replaced during 200 runs. Odd options, and the largest amounts
  and counts. Each was read rightly or refused with 2. A full disk gives 2.
- Speed, at up to 300,000 members, 20,000 slots, 8,000 channels, 20,000 groups and 100 exposures, and
  with dense, nested and identical audiences. The slowest run took 3 s. One core and four gave the
  same large plan.

### For the owner to decide
None of these breaks a stated rule, but each could hurt a user. The worst is first.

1. **Names that differ only in a space inside them are different, with no warning.** Put one slot on
   `local tv`, and one for 110 on the same name with a no-break space, as pasted text often has.
   `--budget 1000 --cap "local tv=0"` buys the second, and prints two rows that look the same.
   Likewise `--target "age 55+"` leaves out a member whose cell has a no-break space there. A doubled
   space, or `kid's` and `kid’s`, also escapes a cap. Should these be refused, as other lookalikes are?
2. **A seen.csv that's cut short is planned from, with no warning.** A slot with no row has no viewers.
   For the default sample, `--budget 50000` reaches 4,973,127. With only the first 500 of the 1,000
   rows it reports 4,283,981, and exits with 0. A cut inside a name is taken too, if what's left is
   another member's, such as `m1`. Should a slot with no row get a warning?
3. **A booked slot stays in the plan although `--skip` names it,** as NOTES.md asks about. So a booking
   that has sold out is still paid for and counted in the reach. The report says `Skipped: a (1 slot)`
   and lists `a` in the plan. The warning is only on standard error, so a saved report doesn't have it.
4. **More money or more choice can give a worse plan,** as README.md warns of money. For the default
   sample at `--exposures 8`, a budget of 26,000 reaches 88,481, and 26,500 reaches 85,780. At 26,500,
   adding `--skip "radio2-*"` raises that by 9%, to 93,580. So comparing two runs doesn't show what a
   station is worth.
5. **Slots' names aren't checked for lookalikes.** `--skip "radio3-*"` misses a slot `radio3-b` whose
   name starts with a zero-width space, and the plan buys it. The ticket does say "exactly".
