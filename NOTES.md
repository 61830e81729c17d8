# Notes

## Open questions about the spec
None.

## Rules that must always hold
1. Nobody is counted twice. Every figure for reach or overlap is exactly what I'd get by going
   through the panel member by member and adding up the weights.
2. The plan never costs more than my budget.
3. The plan never spends more on a channel than that channel's cap.
4. The slots that I've already booked stay in the plan.
5. Every swap that's accepted improves the stated goal.
6. A mistake in my files or options is refused with a message, and never planned around.
7. The same files and options give the same plan, on any processor and any number of cores.
8. No plan is worse on the goal than the one that the search finds without drafts.
9. No two channels, and no two rows of groups, have names that differ only in capitals, in how an
   accent is encoded, by invisible marks, in the kind or number of spaces in a row, in the kind of
   apostrophe or dash, or in any mix of those. That includes the totals All channels, Everyone and
   In the target, with or without a target.
10. People outside the target never sway the answer. The plan's slots, its first table, its moves and
    all that `overlap` prints are exactly what I'd get with no target, after deleting those members
    from the files.
11. Each person in the target counts once, however many of the named groups they're in.
12. A slot that I've ruled out is never chosen for me, by This plan, by Cheapest per viewer or in a
    move. It's only in a plan if I booked it myself.
13. No one addition, drop or swap among the slots that are left would improve the plan within my
    limits.
14. The Skipped line never counts a slot that's in the plan.
15. With at most 16 slots to choose from, no plan within my limits is better on the goal.

## Other rules that a user would notice
- The goal is the most people in the target with at least the chosen number of exposures.
- A member is in the target if they're in a group of every `--target`, and in no group of `--except`.
  With neither option, everyone counts.
- A blank name in either option, a name that isn't exactly a group's, or a target of 0 people is
  refused with 2, before the bookings are judged. Everyone isn't a group's name, and a semicolon at
  the end leaves a blank one. Mistakes in the files are refused even if they're outside the target.
- The Target line has the names as they were given, even one that's repeated, without the spaces
  around them. A control character in one is shown as it is in the tables.
- The groups' table counts the whole panel, even with a target.
- Affinity is rounded once, to a whole number, and a half goes up. It's `-` for a slot whose whole
  audience is 0 people.
- `--skip` compares names exactly, with their capitals and any spaces around them. Only a `*` at the
  very end stands for the rest of a name, so `a**` matches the names that begin with `a*`. A NAME that
  looks like an option has to be joined to it, as in `--skip=-late`.
- A NAME that matches no slot is refused with 2, before the bookings are judged. That includes a
  blank one, and `*` in a market with no slots. Mistakes in the files are refused even if they're
  about a skipped slot.
- The Skipped line has the names as they were given, even one that's repeated, and counts each slot
  once. A control character in a name is shown as it is in the tables, there and in the line beneath.
- A channel whose slots are all skipped keeps its row, and may have a cap.
- The warning about slots with no row in seen.csv comes as soon as the files are read. So it's given
  even if the options or the bookings are then refused.
- A plan that reaches nobody at the chosen exposures is printed, with a warning, and exits with 0.
- On a short list, the search's plan and moves are kept unless a plan is better on the goal. Then the
  moves add the best plan's slots in the order of slots.csv. Between best plans that tie, it's the one
  that does without the last slot that they differ in.
- Plans for 2 exposures are searched for in the same ways as those for 3 or more.
- A cap limits the money that's spent on a channel, and not its number of slots.
- A weight is a whole number of people. A fraction is refused, and never rounded.
- A slot is bought once or not at all, and gives each of its viewers one exposure. A member who's
  listed twice for a slot or a group counts once.
- Booked slots count toward the budget and their channels' caps, and are kept even if they add nobody.
- Money is left unspent if no slot that it could buy would give anyone a useful exposure. If the
  chosen exposures are out of reach, the budget still goes on useful exposures.
- Cheapest per viewer skips a slot that doesn't fit the limits or would give no useful exposure.
- Any option but `--cap`, `--target` and `--skip` is refused if it's given twice, even with the same
  value.
- A cap on a channel that has no slot is refused, and so are two caps on one channel. A cap's
  amount is what follows its last `=`.
- Spaces around a cell are ignored. A member's name has no spaces in it.
  Spaces around a group's name are ignored too, and so is a blank name between semicolons.
  A space is any of Unicode's, such as a tab or a no-break space.
  Columns may be in any order, and other columns are ignored.
  But two columns with one name are refused, even ignored ones, and so is a space before a quoted cell.
- Slots' names are compared exactly, and aren't checked for lookalikes.
- A weight is from 0 to 4,294,967,295. A price, a budget or a cap may be 0, and may have an
  exponent, as in 1e5. It has at most two decimal places, so 1.200 is refused.
- The message for a lookalike name gives the file, the first line with the later spelling, and both
  spellings. After each come the codes of its invisible marks, and of any space but U+0020, once each.
- Commas in groups' names are judged once all of panel.csv is read, so its other mistakes come first.
  Only groups count, so a part may be a total's name or a channel's. A channel may have any commas.
- The plan's slots are in the order of slots.csv, and groups and channels in order of their names.
- `overlap` leaves pairs with nobody in common out of its list. The diagonal of its CSV table is each
  slot's audience, and a name that a spreadsheet would run as a formula gets a ' before it.
- `sample` writes nothing if any of the three files is already there. If it fails partway, the
  files that it finished stay. It takes up to 4,294,967,295 members or slots, if they fit in memory.
