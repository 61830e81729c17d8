# Reach Without Double Counting

`reach` measures the audience overlap among thousands of advertising slots, and picks the slots that
reach the most different people for a budget.

    stet build -o tmp/reach
    tmp/reach sample tmp/demo      # makes up a panel of 20,000 members and 1,000 slots
    tmp/reach plan tmp/demo --budget 50000 --exposures 2 --cap radio=15000

```text
Goal: the most people with at least 2 exposures

                     Slots       Cost   Reach 1+   Reach 2+
Booked already           3   5,729.00    412,700      3,403
Cheapest per viewer     65  49,950.00  4,807,688  1,874,450
This plan               68  49,995.00  4,719,644  1,965,662

Channel            Cost      Limit
print              0.00          -
radio         14,898.00  15,000.00
…
Group          People   Reach 1+  Share   Reach 2+  Share
Everyone   10,637,211  4,719,644  44.4%  1,965,662  18.5%
age 18-34   5,340,792  2,402,523  45.0%  1,017,522  19.1%
…
Slot        Channel  Booked     Price  Audience   Unique  Needed for 2+
tv1-01      tv       yes     4,419.00   250,481  148,101         71,761
radio1-01   radio    yes       673.00   110,350   38,118         47,699
…
```

**Reach 2+** is the people who see at least two of the plan's slots. A slot's **Unique** people see
no other slot of the plan, and those it's **Needed for** would see too few without it.
**Cheapest per viewer** is what buying down a price list would give, within the same limits.

**The goal** is the most people with at least `--exposures` exposures (1 by default). Between plans
that tie, it's the most *useful exposures*, which leave out any that a person gets beyond that
number, and then the lowest cost. A plan that reaches nobody at the chosen exposures is still printed,
with a warning on standard error.

**If at most 16 slots are neither booked nor skipped, you get the best possible plan,** since every
choice from such a *short list* is tried (src/short_list.stet). With 17 or more, the search stops when
no one addition, drop or swap would improve the goal. **That may not be the best possible plan, and
more money doesn't always give a better one.**

With 2 or more exposures, slots often pay only together. So the search also starts from *drafts*,
which each grow from one slot by adding others that share its viewers (src/drafts.stet). Their number
is limited by a count of work, so in a large market many slots aren't tried as a start. `--moves`
lists only the moves that lead to the printed plan.

    tmp/reach plan tmp/demo --budget 50000 --moves    # also lists each addition and swap
    tmp/reach overlap tmp/demo --top 10               # the pairs that share the most people
    tmp/reach overlap tmp/demo --csv > tmp/table.csv  # the whole overlap table

It exits with 1 if the booked slots alone break the budget or a cap, and with 2 for a mistake in the
options or the files, or a file that can't be read or written. A closed pipe ends it with 141.

## A target audience
    tmp/reach plan tmp/demo --budget 50000 --exposures 2 --target women --target "age 35-54;age 55+"

```text
Goal: the most people in the target with at least 2 exposures
Target: women and (age 35-54 or age 55+)

                     Slots       Cost   Reach 1+  Reach 2+
Booked already           3   5,729.00    111,366     1,489
Cheapest per viewer     85  49,968.00  1,256,241   660,841
This plan               87  49,998.00  1,368,013   787,172
…
Group              People   Reach 1+  Share   Reach 2+  Share
Everyone       10,637,211  4,175,237  39.3%  1,794,009  16.9%
In the target   2,719,628  1,368,013  50.3%    787,172  28.9%
age 18-34       5,340,792  1,714,259  32.1%    555,076  10.4%
…
Slot        Channel  Booked     Price  Audience  Unique  Needed for 2+  Affinity
tv1-01      tv       yes     4,419.00    70,657  39,698         17,982       110
radio1-01   radio    yes       673.00    17,802   6,333          4,128        63
…
```

`--target` and `--except` each take groups' names, with semicolons between them. A member is in the
target if they're in at least one group of every `--target`, and in no group of `--except`. Either
works alone, and only `--target` may be repeated. A blank name, a name that isn't exactly a group's,
or a target of 0 people is a mistake.

The plan and its figures are those that you'd get by deleting everyone else from the files. But the
groups' table still counts the whole panel, to show who else is reached. **Affinity** is 100 times
the target's share of the slot's whole audience, divided by its share of all people, so a slot above
100 leans toward the target. `overlap` takes both options too, and then counts only the target.

## Ruling out slots
    tmp/reach plan tmp/demo --budget 50000 --skip "radio3-*" --skip tv2-01

```text
Goal: the most people with at least 1 exposure
Skipped: radio3-*, tv2-01 (26 slots)

                     Slots       Cost   Reach 1+
Booked already           3   5,729.00    412,700
Cheapest per viewer     93  49,986.00  4,290,214
This plan               75  49,999.00  4,946,924
…
```

Each `--skip NAME` rules out the slot with exactly that name. A NAME that ends in `*` rules out every
slot whose name begins with what comes before it, and anywhere else `*` is an ordinary character. A
NAME that matches no slot is a mistake. `overlap` doesn't take `--skip`.

The plan is the one that you'd get by deleting those slots from the files, but a channel with no slot
left keeps its row and may have a cap. **A booked slot stays in the plan even if a NAME matches it.**
It's paid for, and a warning on standard error names it. The Skipped line leaves it out of its number,
and a line just beneath names each such booking once, in the order of slots.csv:

```text
Skipped: radio1-*, tv1-01 (24 slots)
Booked, so kept: tv1-01, radio1-01
```

## The files
A folder has three CSV files, each with a header. A file that's a link to another folder is
refused, since the program may only use the folder that it's given.

| File | Columns | A row | |
|-|-|-|-|
| panel.csv | `member,weight,groups` | `ann,1200,women;age 18-34` | The weight is a whole number of people. A member may be in any number of groups. |
| slots.csv | `slot,channel,price,booked` | `news,tv,950.50,yes` | `booked` is `yes`, `no` or blank. |
| seen.csv | `slot,members` | `news,ann bo cy` | Spaces separate the members. A slot may have any number of rows. |

A row with no members, as in `news,`, says that nobody saw the slot. A slot with no row has no viewers
either, but seen.csv may have been cut short. So `plan` and `overlap` give one warning on standard
error, with the number of such slots, booked and skipped ones included, and the first one's name.
**Other cuts can go unnoticed,** such as one inside any file's last row, or one that leaves each slot
some of its rows.

Two channels, or two groups, are refused if they're *lookalikes*, whose names differ only in any mix of:
- capitals, how an accent is encoded, or invisible marks;
- the kind or number of spaces in a row;
- the apostrophes `'`, `‘` and `’`;
- `-`, the dashes U+2010 to U+2015, and the minus U+2212.

So is a group named Everyone or In the target, or a channel named All channels, in any such spelling.
That goes by Unicode's default rules: full case folding, canonical equivalence, default ignorable code
points and white space. So `straße` clashes with `STRASSE`, but `télé` doesn't with `tele`, `localtv`
with `local tv`, or Turkish `ışık` with `IŞIK`. The message gives the code of each invisible mark or
unusual space, as in U+00A0.
Slots' and members' names are compared exactly, a cap has to spell its channel exactly, and a group
may share a name with a channel.

Semicolons separate groups, and commas don't. So `women,young` is refused if `women` or `young` is a
group, or a lookalike of one. Other commas are allowed, as in `income 50,000+`.

## Speed
Each slot's audience is a row of bits. src/bit_rows.stet intersects a set of members with 8 rows at
a time, with AVX-512 or AVX2. That builds the overlap table and scores every addition and swap. The
rows are stored by column, without the words that are all zeros, which is most of them.

These times are for `sample --members 300000 --slots 8000`, on four cores of a Xeon. They include
0.09 s to read 213 MB of CSV. The plans cap tv at 40% of the budget and radio at 20%. With weights
drawn from 50 to 50,000 they take up to a quarter longer. slow/full_size.sh checks the answers at
this size.

| | AVX-512 | AVX2 | Memory |
|-|-:|-:|-:|
| `overlap` | 0.21 s | 0.22 s | 111 MB |
| `overlap --csv`, of 345 MB | 0.66 s | 0.86 s | 204 MB |
| `plan --budget 1000000` | 0.24 s | 0.30 s | 148 MB |
| `plan --budget 1000000 --exposures 2` | 0.56 s | 0.64 s | 154 MB |
| `plan --budget 1000000 --exposures 3` | 0.43 s | 0.58 s | 152 MB |
| `plan --budget 5000000` | 0.29 s | 0.39 s | 151 MB |
| `plan --budget 5000000 --exposures 2` | 0.85 s | 1.02 s | 158 MB |
| `plan --budget 5000000 --exposures 3` | 0.95 s | 1.31 s | 154 MB |

A target that has everyone in it adds up to 0.2 s and 80 MB. With half of the panel or less, a run is
about as quick as with no target, or quicker. A few `--skip`s add no time to speak of, and one for
each of the 8,000 slots takes about 0.2 s. Trying every choice of 16 slots adds about 0.1 s and 30 MB.

Reading is quickest if members are numbered, as in `m1` or `000123`, and each slot's are on one row
in the panel's order. A file with a mistake, and some with a line break inside a cell, are read again
by a plain reader, which takes about 2 s at this size.

## What's proved, checked and tested
A *plain count* goes through the panel member by member, and adds each one's weight at most once.
src/plain_count.stet defines it. `stet prove --list-claims` lists the claims.

The proofs show that a plan keeps your rules, and that its figures are worked out rightly. **With more
than 16 slots to choose from, they don't show that it's a good plan:** one with only your bookings would
meet them too. Nor do they show that the program always gives an answer. The search's choices, and
printing the figures in the right places, are only tested.

**Proved,** for the weights, prices and lists of viewers that were read from the files:
- Neither This plan nor Cheapest per viewer costs more than the budget, or more on a channel than its
  cap, as those were read from the options. Both have every booked slot. Bookings are refused exactly
  when they break one of those limits.
- An addition, a drop or a swap that the search proposes is accepted exactly when it keeps those
  rules and improves the goal, by the plain count.
- The plan is never worse on the goal than the one that the search finds without drafts.
- With at most 16 slots that are neither booked nor skipped, no choice of slots that has the bookings
  and is within the limits is better on the goal than the printed plan. That rests on one check, made
  whenever the search's plan is replaced: that the new one has the score that was worked out for it.
- A plan's reach, overall and by group, a group's People, and a slot's Audience, Unique and Needed
  for each equal the plain count.
- Storing an audience, packed or as a row of bits, loses no viewer and adds none. The vector code
  adds each member's weight to just the slots that they saw. Its sums never overflow, and nor does
  that of a slot's audience.
- Each row that's worked out for `overlap --csv` has the plain count in every cell, and those numbers
  are turned into the right digits. Printing each row once, in order and after the right name is only
  tested. So are the digits in a row that's put in quotes, as it is after a name such as =a.
- Each pair that `overlap` lists has the plain count, and the right shares of its two audiences. The
  pairs are in order, and one that has anyone in common is left out only if the list is full of
  pairs that come before it.

**Proved of a target,** from the names that were read from the options:
- It has exactly the members who are in a group of every `--target` and in none of `--except`, each
  once. It's refused exactly when a name is no group's, or it has 0 people.
- The printed plan, Cheapest per viewer and both forms of `overlap` are for a market with just those
  members, their weights and what they saw, and with the same slots, prices and bookings, apart from
  any slots that are skipped. So all of the above holds of that market.
- Recounting the plan in the whole panel, for the groups' table, doesn't change which slots it has.
- Affinity is the exact ratio of the plain counts, rounded to a whole number with halves up.

**Proved of `--skip`,** from the names that were read from the options:
- Neither the printed plan nor Cheapest per viewer has a slot that's ruled out, unless it's booked.
  Both have every booked slot.
- No other slot is taken out of the market that they're chosen from.
- The names are refused exactly when one matches no slot. The number that's worked out for the Skipped
  line counts each slot that they match once, unless it's booked, and so counts none that's in the
  plan. The names in the line beneath are only tested.

**Proved of reading the files,** once they've been cut into rows and cells:
- A group has exactly the members whose `groups` cell names it, and each group that's named is there
  once. Most files are read in pieces, by a *quick reader*. For that, it's proved of each piece and
  of joining pieces, but that it joins them all, in the panel's order, is only tested.
- No two channels, and no two groups, are accepted if their names are the same once the differences
  between lookalikes are taken out. Nor is a name that then matches a total in its table.
  Taking those out is only tested, and so is that files without such names are accepted.
- The quick way to read the digits of a member's name agrees with reading them one at a time.

**Checked at run time:** the program stops if the score that was predicted for a move, or for a short
list's best plan, isn't the recounted one, or if the bit rows are given a viewer who isn't in the panel.

**Only tested:**
- That the search leaves no improving move, and never does worse on the goal than Cheapest per
  viewer, against a slow model. It makes the same moves as a plain search, unless a draft does better.
- That a short list's best score is one that a plan reaches, against every choice of slots, and that the
  search's plan and moves are kept if they're as good. test/short_list.py tries 16 slots with 300,000
  members.
- That Cheapest per viewer is what buying down a price list gives, and that `--moves` lists the moves
  that led to the plan, with the right figures.
- That with `--skip`, no move among the slots that are left would improve the plan, and that the plan
  and its moves are those of a run on files without the skipped slots.
- That with 2 or more exposures, a plan puts more people on target than the bookings do whenever any
  plan could, against every choice of slots in small markets. test/known_plans.py checks the reach of
  six plans for the samples.
- That a run with a target prints the same plan, moves and overlap as one on files without the other
  members, and that the groups' table is the one that counts the whole panel.
- Reading the options, cutting the files into rows and cells, reading numbers, finding the members
  and slots that seen.csv names and the slots that it leaves out, and refusing mistakes. The quick
  reader is compared with the plain one. The message and exit code of every refusal are only tested too.
- That a group's name with commas is refused exactly when a part of it looks like another group.
- Putting the figures in their tables, and printing them and the warnings. test/recount.py recounts
  the built program's output from the files.
- That the output is the same on any processor. test/processors.py compares the usual build with one
  that has no AVX-512, on one core and on all. It's skipped on a machine without AVX-512, and
  nothing compares the code for Arm, or for x86 without AVX2.
