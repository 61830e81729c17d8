# Notes

## Open questions about the spec
- **Should plans for 2 exposures start from drafts too?** Better plans were asked for at 3 or more,
  so those for 2 keep their slots and their speed. On small budgets drafts would find some that reach
  about a tenth more, but they take longer. `high_target` in src/search.stet decides.
- **May a channel be named All channels?** It would look like the total, as a group named Everyone
  would. Only the group is ruled out, so the channel is accepted.

## Rules that must always hold
1. Nobody is counted twice. Every figure for reach or overlap is exactly what I'd get by going
   through the panel member by member and adding up the weights.
2. The plan never costs more than my budget.
3. The plan never spends more on a channel than that channel's cap.
4. The slots that I've already booked stay in the plan.
5. Every swap that's accepted improves the stated goal.
6. A mistake in my files or options is refused with a message, and never planned around.
7. The same files and options give the same plan, on any processor and any number of cores.
8. No plan is worse on the goal than the one that the search finds without drafts.
9. No two channels, and no two rows of groups, have names that differ only in capitals, in how an
   accent is encoded, or by invisible marks.

## Other rules that a user would notice
- The goal is the most people with at least the chosen number of exposures.
- A cap limits the money that's spent on a channel, and not its number of slots.
- A weight is a whole number of people. A fraction is refused, and never rounded.
- A slot is bought once or not at all, and gives each of its viewers one exposure. A member who's
  listed twice for a slot or a group counts once.
- Booked slots count toward the budget and their channels' caps, and are kept even if they add nobody.
- Money is left unspent if no slot that it could buy would give anyone a useful exposure. If the
  target is out of reach, the budget still goes on useful exposures.
- Cheapest per viewer skips a slot that doesn't fit the limits or would give no useful exposure.
- Any option but `--cap` is refused if it's given twice, even with the same value.
- A cap on a channel that has no slot is refused, and so are two caps on one channel. A cap's
  amount is what follows its last `=`.
- Spaces around a cell are ignored. A member's name has no spaces in it.
  Spaces around a group's name are ignored too, and so is a blank name between semicolons.
  A space is any of Unicode's, such as a tab or a no-break space.
  Columns may be in any order, and other columns are ignored.
- A weight is from 0 to 4,294,967,295. A price, a budget or a cap may be 0, and may have an
  exponent, as in 1e5. It has at most two decimal places, so 1.200 is refused.
- The message for a lookalike name gives the file, the first line with the later spelling, and both
  spellings.
- The plan's slots are in the order of slots.csv, and groups and channels in order of their names.
- `overlap` leaves pairs with nobody in common out of its list. The diagonal of its CSV table is each
  slot's audience, and a name that a spreadsheet would run as a formula gets a ' before it.
- `sample` writes nothing if any of the three files is already there. If it fails partway, the
  files that it finished stay. It takes up to 4,294,967,295 members or slots, if they fit in memory.
