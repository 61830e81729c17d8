# Reach Without Double Counting

`reach` is a command for media planners. When two advertising slots are seen by the same people, you
pay twice to reach them. Given an audience panel, the slots' prices and who saw each slot, `reach`
measures that overlap, and builds a plan that reaches more different people for your budget.

## Plan from your own files
Put three CSV files in one folder. These commands, run from the top of this project, build the program,
write a small market and plan for it. Replace the rows with your own.

```sh
stet build -o tmp/reach
mkdir -p tmp/town

cat > tmp/town/panel.csv <<END
member,weight,groups
ann,3000,women;young
bo,2000,men;young
cy,1000,men
di,4000,women
ed,500,men
END

cat > tmp/town/slots.csv <<END
slot,channel,price,booked
news,tv,60,no
quiz,tv,60,no
drive,radio,50,no
blog,web,10,yes
END

cat > tmp/town/seen.csv <<END
slot,members
news,bo cy di
quiz,cy di ed
drive,ann
blog,bo
END

tmp/reach plan tmp/town --budget 130
```

- **panel.csv** has a row for each member of the panel. A member's name has no spaces in it, and their
  weight is the number of people that they stand for. They may be in any number of groups, with
  semicolons between the names.
- **slots.csv** has a row for each slot. `booked` is `yes` if you've already bought it, and otherwise
  `no` or blank. A booked slot is in every plan, and counts toward the budget and its channel's cap.
- **seen.csv** lists the members who saw each slot, with spaces between them. A slot may have several
  rows. If nobody saw it, write a row such as `news,`. A slot with no row has no viewers either, but
  gets a warning.

Columns may be in any order, and other columns are ignored. A mistake is refused, with its file and
line. That includes a channel or a group that's spelled in two ways that look alike, such as `tv` and
`TV`, or that's named like a total, such as `Everyone`. NOTES.md has the finer rules.

## Read the plan
```text
Goal: the most people with at least 1 exposure

                     Slots    Cost  Reach 1+
Booked already           1   10.00     2,000
Cheapest per viewer      3  130.00     7,500
This plan                3  120.00    10,500

Channel         Cost   Limit
radio          50.00       -
tv             60.00       -
web            10.00       -
All channels  120.00  130.00

Group     People  Reach 1+   Share
Everyone  10,500    10,500  100.0%
men        3,500     3,500  100.0%
women      7,000     7,000  100.0%
young      5,000     5,000  100.0%

Slot   Channel  Booked  Price  Audience  Unique
quiz   tv               60.00     5,500   5,500
drive  radio            50.00     3,000   3,000
blog   web      yes     10.00     2,000   2,000
```

Each slot that a person sees gives them one *exposure*, and **Reach 1+** is the people who get at least
one. **Cheapest per viewer** is what buying down a price list would give within the same limits. Here
it buys both `news` and `quiz`, which share most of their viewers. A slot's **Audience** is everyone who
saw it, and its **Unique** people see no other slot of the plan.

The goal is to reach the most people. Between plans that tie, it's the most *useful exposures*, which
leave out any that a person gets beyond the number that you asked for, and then the lowest cost. A plan
that reaches nobody is still printed, with a warning.

## Ask for more
```sh
tmp/reach plan tmp/town --budget 130 --exposures 2 --cap tv=60 --moves
tmp/reach plan tmp/town --budget 130 --target "women;young" --except men
tmp/reach plan tmp/town --budget 130 --skip news --skip "dr*"
tmp/reach overlap tmp/town --top 10
tmp/reach overlap tmp/town --csv > tmp/table.csv
tmp/reach sample tmp/demo
```

- **`--exposures 2`** aims at the people who see at least two of the plan's slots. The report adds
  Reach 2+, and the people that each slot is **Needed for**, who would see too few without it.
- **`--cap tv=60`** limits the money that's spent on one channel. Each channel may have a cap.
- **`--moves`** also lists the additions, drops and swaps that lead to the plan.
- **`--target`** and **`--except`** choose the audience that counts. Each takes groups' exact names, with
  semicolons between them. A member is in the target if they're in at least one group of every
  `--target`, and in no group of `--except`. Either works alone, and a target of 0 people is refused.
  The plan and its figures then count only the target, but the groups' table still counts the whole
  panel. A slot's **Affinity** is 100 times the target's share of its audience, divided by the target's
  share of all people, so a slot above 100 leans toward the target.
- **`--skip NAME`** rules out the slot with that name. A NAME that ends in `*` rules out every slot whose
  name begins that way, and one that matches no slot is refused. A booked slot stays in the plan even
  if you skip it, and both the report and a warning name it.
- **`overlap`** lists the pairs of slots that share the most people, or with `--csv` prints the table of
  every pair. It takes `--target` and `--except`, but not `--skip`.
- **`sample`** makes up a market to try, with 20,000 members and 1,000 slots unless you give `--members`
  and `--slots`.

Warnings go to standard error, and leave the exit code at 0. The code is 1 if the booked slots alone
break the budget or a cap. It's 2 for a mistake in the options or the files, or for a file that can't be
read or written. A closed pipe ends the program with 141.

## Limits
- **With more than 16 slots to choose from, the plan may be well short of the best.** Booked and skipped
  slots don't count toward that number. With 16 or fewer, every choice is tried. With more, the search
  stops when no one addition, drop or swap would help. More money or more choice can then give a worse
  plan, so comparing two runs doesn't show what a station is worth.
- **Slots that only pay together can be missed in a large market.** For 2 or more exposures, the search
  also starts from *drafts*, which are sets of slots that share viewers, but it tries only some of them.
- **A file that's cut short can go unnoticed.** You're warned if seen.csv has no row for a slot. A cut
  inside any file's last row, or one that leaves each slot some of its rows, may give no sign.
- **Slots' and members' names are exact,** and aren't checked for lookalikes. So an invisible mark in a
  slot's name can make a `--skip` prefix miss it, and the plan may then buy that slot.
- **A slot is bought once or not at all.**
- **A weight is a whole number** from 0 to 4,294,967,295, and an amount of money has at most two decimal
  places. Anything else, even 1.200, is refused and never rounded.

## What's proved, and what's only tested
A proof covers every input, while a test covers only those that it tries. The proofs start from the
numbers and names that were read from your files and options. They don't show that the program always
gives an answer.

**These are proved:**
- Neither This plan nor Cheapest per viewer goes over your budget or a cap. Both have every booked slot,
  and no other slot that you skipped. Bookings are refused only if they break one of those limits.
- Nobody is counted twice. The figures that are worked out for Reach, People, Audience, Unique, Needed
  for and overlap are what you'd get by going through the panel member by member. Affinity and the
  shares in `overlap` are the right ratios of those counts.
- Every addition, drop or swap that's accepted improves the goal, and drafts never make a plan worse.
- With at most 16 slots to choose from, no plan that has your bookings and keeps to your limits is
  better. That rests on one check as the program runs: it stops if the winning plan's recount differs.
- A target has exactly the members that you asked for, and the plan and the overlap count only them.
- `--skip` takes out just the unbooked slots that it matches, and the Skipped number counts just those.
- `overlap` picks the pairs that share the most people, in order.

**These are only tested:**
- With more than 16 slots to choose from, only tests show that the plan is any good, since one with just
  your bookings would satisfy the proofs. They check that no one move would improve it, and that it's no
  worse than Cheapest per viewer.
- Cheapest per viewer is what a price list gives, and `--moves` lists the moves that led to the plan.
- A target or a skip gives the same plan as deleting those other members, or those slots, from the files.
- The files and options are read rightly, and mistakes in them are refused. Only parts of that are proved.
- Each figure is printed in its right place, with the right warnings, messages and exit code.
- The output is the same on one core and on several, and with or without AVX-512. That test is skipped
  on a machine without AVX-512, and none covers Arm, or x86 without AVX2.

## Speed
These times are for `sample --members 300000 --slots 8000`, which is 213 MB of CSV, on four cores of a
Xeon. The plans cap tv at 40% of the budget and radio at 20%.

| | AVX-512 | AVX2 | Memory |
|-|-:|-:|-:|
| `overlap` | 0.21 s | 0.22 s | 111 MB |
| `overlap --csv`, of 345 MB | 0.66 s | 0.86 s | 204 MB |
| `plan --budget 1000000` | 0.24 s | 0.30 s | 148 MB |
| `plan --budget 1000000 --exposures 2` | 0.56 s | 0.64 s | 154 MB |
| `plan --budget 1000000 --exposures 3` | 0.43 s | 0.58 s | 152 MB |
| `plan --budget 5000000` | 0.29 s | 0.39 s | 151 MB |
| `plan --budget 5000000 --exposures 2` | 0.85 s | 1.02 s | 158 MB |
| `plan --budget 5000000 --exposures 3` | 0.95 s | 1.31 s | 154 MB |

Weights from 50 to 50,000 take up to a quarter longer. A target adds up to 0.2 s and 80 MB, and trying
every choice of 16 slots adds about 0.1 s and 30 MB. Reading is quickest if members are numbered, as in
`m1` or `000123`, and each slot's are on one row in the panel's order. A file with a mistake, and some
with a line break inside a cell, are read again by a plain reader, which takes a few seconds at this size.

## Change the program
`stet prove --thorough` checks the proofs, and `stet prove --list-claims` lists exactly what they say.
`stet test --thorough --scripts` runs the tests.

| To work on | Start in src/ with |
|-|-|
| The commands and their options | main.stet, options.stet |
| Reading the files | input.stet, which checks the faster quick_input.stet, and spelling.stet |
| Limits, skips and the target | brief.stet, skips.stet, target.stet |
| The rules that every plan keeps | purchase.stet, plan.stet, plain_count.stet |
| Choosing slots | search.stet, drafts.stet, short_list.stet |
| Overlap, and the vector code | overlap.stet, top_pairs.stet, bit_rows.stet |
| What's printed | report.stet, messages.stet |

Each module's tests are beside it, and src/command_tests/ runs whole commands, with a file for each
subject. src/model.tests and src/plain_search.tests are slow versions to compare with, so keep them
apart from the code. The scripts in test/ check the built program, and slow/full_size.sh recounts its
answers at the size above.
