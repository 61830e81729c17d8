# Notes

## Open questions about the spec
None.

## Rules that must always hold
1. Nobody is counted twice, however many slots they saw or groups they're in. Every figure for reach
   or overlap is exactly what I'd get by going through the panel member by member and adding up the
   weights.
2. The plan never costs more than my budget, or more on a channel than that channel's cap.
3. The slots that I've already booked stay in the plan.
4. A slot that I've skipped is never chosen for me, by This plan, by Cheapest per viewer or in a move.
   It's only in a plan if I booked it myself, and then the Skipped line doesn't count it.
5. Every move that's accepted improves the stated goal.
6. No one addition, drop or swap among the slots that are left would improve the plan within my limits,
   and the plan is no worse than the one that the search finds without drafts. With at most 16 slots
   to choose from, no plan within my limits is better.
7. People outside the target never sway the answer. The plan's slots, its first table, its moves and
   all that `overlap` prints are exactly what I'd get with no target, after deleting those members
   from the files.
8. A mistake in my files or options is refused with a message, and never planned around, even if it's
   about a member outside the target or a skipped slot.
9. No two channels, and no two rows of groups, have names that differ only in capitals, in how an
   accent is encoded, by invisible marks, in the kind or number of spaces in a row, in the kind of
   apostrophe or dash, or in any mix of those. That includes the totals All channels, Everyone and
   In the target, with or without a target.
10. The same files and options give the same plan, on any processor and any number of cores.

## Other rules that a user would notice

### Files
- A file that's a link to another folder is refused, since the program may only use the one it's given.
- Spaces around a cell or a group's name are ignored, and so is a blank name between semicolons. A
  space is any of Unicode's, such as a tab or a no-break space.
- Two columns with one name are refused, even ignored ones, and so is a space before a quoted cell.
- A member who's listed twice for a slot or a group counts once.
- A price, a budget or a cap may be 0, and may have an exponent, as in 1e5.
- The warning about slots with no row in seen.csv gives their number, booked and skipped ones included,
  and the first one's name. It comes as soon as the files are read, so it's given even if the options
  or the bookings are then refused.

### Names
- Lookalikes go by Unicode's default rules: full case folding, canonical equivalence, default ignorable
  code points and white space. The apostrophes are `'`, `‘` and `’`, and the dashes are `-`, U+2010 to
  U+2015 and U+2212. So `straße` clashes with `STRASSE`, but `télé` doesn't with `tele`, `localtv` with
  `local tv`, or Turkish `ışık` with `IŞIK`. A group may share a name with a channel.
- The message for a lookalike name gives the file, the first line with the later spelling, and both
  spellings. After each come the codes of its invisible marks, and of any space but U+0020, once each.
- A group's name with commas is refused if a part of it is a group, or a lookalike of one. Only groups
  count, so a part may be a total's name or a channel's. A channel may have any commas.
- Commas in groups' names are judged once all of panel.csv is read, so its other mistakes come first.

### Options
- Any option but `--cap`, `--target` and `--skip` is refused if it's given twice, even with the same
  value.
- A cap is refused unless it spells a slot's channel exactly, and so are two caps on one channel. A
  cap's amount is what follows its last `=`.
- A mistake in `--cap`, `--target`, `--except` or `--skip` is refused before the bookings are judged.
- A blank name in `--target` or `--except` is refused, and a semicolon at the end leaves one. Everyone
  isn't a group's name.
- `--skip` keeps any spaces around its NAME. Only a `*` at the very end stands for the rest of a name,
  so `a**` matches the names that begin with `a*`. A blank NAME matches no slot, and nor does `*` in a
  market with no slots. A NAME that looks like an option has to be joined to it, as in `--skip=-late`.

### Plans
- Money is left unspent if no slot that it could buy would give anyone a useful exposure. If the
  chosen exposures are out of reach, the budget still goes on useful exposures.
- Cheapest per viewer passes over a slot that doesn't fit the limits or would give no useful exposure.
- With at most 16 slots to choose from, the search's plan and moves are kept unless a plan is better on
  the goal. Then the moves add the best plan's slots in the order of slots.csv. Between best plans that
  tie, it's the one that does without the last slot that they differ in.
- A channel whose slots are all skipped keeps its row, and may have a cap.

### Output
- The Target and Skipped lines have the names as they were given, even one that's repeated, though the
  Target line drops the spaces around them. The Skipped line counts each slot once.
- Beneath it, `Booked, so kept` names each booking that `--skip` matches once, in the order of slots.csv.
- In those three lines, a control character is shown as it is in the tables.
- The plan's slots are in the order of slots.csv, and groups and channels in order of their names.
- Affinity is rounded once, to a whole number, and a half goes up. It's `-` for a slot whose whole
  audience is 0 people.
- `overlap` leaves pairs with nobody in common out of its list. The diagonal of its CSV table is each
  slot's audience, and a name that a spreadsheet would run as a formula gets a ' before it.
- `sample` writes nothing if any of the three files is already there. If it fails partway, the
  files that it finished stay. It takes up to 4,294,967,295 members or slots, if they fit in memory.
