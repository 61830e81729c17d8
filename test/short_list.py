#!/usr/bin/env python3
"""Plans for the longest short list, with 300,000 members, and tries every choice of slots."""
import os
import random
import re
import subprocess
from pathlib import Path

MEMBERS, BUDGET, TV_CAP = 300_000, 9000, 3000
HEAVY = MEMBERS // 3  # The first members stand for 5 people each, and the rest for 2.

random.seed(1)
slots = []
for number in range(18):  # The first is booked, and the last is skipped.
    price = random.randint(500, 2000)
    viewers = random.sample(range(MEMBERS), price * 50)
    slots.append((f"s{number}", "tv" if number % 3 == 1 else "web", price, viewers))


def write(name, header, rows):
    Path(name).write_text("\n".join([header, *rows]) + "\n")


def bit_row(members):
    digits = ["0"] * MEMBERS
    for member in members:
        digits[-1 - member] = "1"
    return int("".join(digits), 2)


def people(row):
    return 2 * row.bit_count() + 3 * (row & heavy_row).bit_count()


def goals(number, reached, cost, tv_cost):
    """Yields the goal of each choice that has this slot, and any that come after it.
    reached[n] is the members with at least n exposures before it."""
    _, channel, price, _ = slots[number]
    cost, tv_cost = cost + price, tv_cost + price * (channel == "tv")
    if cost <= BUDGET and tv_cost <= TV_CAP:
        reached = [-1, *(now | fewer & rows[number] for fewer, now in zip(reached, reached[1:]))]
        yield people(reached[-1]), sum(map(people, reached[1:])), -cost
        for later in range(number + 1, 17):
            yield from goals(later, reached, cost, tv_cost)


def planned_goal(*options):
    command = [os.environ["PROGRAM"], "plan", ".", "--skip=s17", "--moves", *options]
    last_move = subprocess.check_output(command, text=True, timeout=10).splitlines()[-1]
    reach, useful, cost = re.split(" +", last_move.replace(",", ""))[-3:]
    return int(reach), int(useful), -float(cost)


write("panel.csv", "member,weight,groups", (f"m{m},{5 if m < HEAVY else 2}," for m in range(MEMBERS)))
write("slots.csv", "slot,channel,price,booked", (
    f"{name},{channel},{price},{'yes' if name == 's0' else 'no'}" for name, channel, price, _ in slots
))
write("seen.csv", "slot,members", (f"{s[0]},{' '.join(f'm{m}' for m in s[3])}" for s in slots))
heavy_row, rows = bit_row(range(HEAVY)), [bit_row(viewers) for *_, viewers in slots]

for exposures in (1, 3):
    best = max(goals(0, [-1] + [0] * exposures, 0, 0))
    assert planned_goal(f"--budget={BUDGET}", f"--cap=tv={TV_CAP}", f"--exposures={exposures}") == best

# It's slowest when every choice is within the limits.
assert planned_goal("--budget=99999", "--exposures=8")[2] == -sum(s[2] for s in slots[:17])
