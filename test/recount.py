#!/usr/bin/env python3
"""recount.py [MEMBERS SLOTS]

Runs the built program on a made-up market of a real size, and recounts what it prints.
Only the built program uses real vector instructions and several cores.
"""
import csv
import heapq
import os
import re
import shutil
import subprocess
import sys
from collections import Counter
from decimal import Decimal
from fractions import Fraction

MEMBERS, SLOTS = map(int, sys.argv[1:] or [50_000, 3000])
BUDGET, CAPS, EXPOSURES = 5 * MEMBERS, {"radio": MEMBERS, "web": 2 * MEMBERS}, 3


def run(*arguments, **environment):
    command = [os.environ["PROGRAM"], *map(str, arguments)]
    return subprocess.check_output(command, text=True, env={**os.environ, **environment})


def read(name, key):
    with open(f"market/{name}.csv") as file:
        return {row[key]: row for row in csv.DictReader(file)}


def body(table):
    return [re.split(r"  +", line) for line in table.splitlines()[1:]]


def number(cell):
    return Decimal(cell.replace(",", ""))


def viewers(slot):
    return set(seen[slot]["members"].split())


def people(members):
    return sum(int(panel[member]["weight"]) for member in members)


def check_plan():
    caps = [f"--cap={channel}={cap}" for channel, cap in CAPS.items()]
    command = ["plan", "market", "--budget", BUDGET, "--exposures", EXPOSURES, "--moves", *caps]
    report = run(*command)
    assert run(*command, STET_CORES="1") == report
    _, comparison, spending, groups, contributions, moves = map(body, report.split("\n\n"))

    bought = {row[0] for row in contributions}
    assert len(bought) == len(contributions) > 50
    assert {name for name, slot in slots.items() if slot["booked"] == "yes"} <= bought

    costs = Counter()
    for name in bought:
        for heading in (slots[name]["channel"], "All channels"):
            costs[heading] += number(slots[name]["price"])
    assert all(number(row[1]) == costs[row[0]] for row in spending)
    assert costs["All channels"] <= BUDGET
    assert all(costs[channel] <= cap for channel, cap in CAPS.items())

    times = Counter(member for name in bought for member in viewers(name))
    assert len(groups) == 6
    for group, size, reach_once, _, reach, _ in groups:
        members = [m for m in panel if group in ["Everyone", *panel[m]["groups"].split(";")]]
        assert number(size) == people(members)
        assert number(reach_once) == people(m for m in members if times[m] >= 1)
        assert number(reach) == people(m for m in members if times[m] >= EXPOSURES)

    for name, *_, audience, unique, needed in contributions:
        assert number(audience) == people(viewers(name))
        assert number(unique) == people(m for m in viewers(name) if times[m] == 1)
        assert number(needed) == people(m for m in viewers(name) if times[m] == EXPOSURES)

    goals = [(number(reach), number(useful), -number(cost)) for *_, reach, useful, cost in moves]
    assert all(before < after for before, after in zip(goals, goals[1:]))
    assert any(row[0] == "swap" for row in moves)
    _, ranked, planned = (number(row[-1]) for row in comparison)
    assert ranked < planned == goals[-1][0] == number(groups[0][4])


def check_overlap():
    header, *rows = run("overlap", "market", "--csv").splitlines()
    names = list(slots)
    assert header.split(",")[1:] == names and len(rows) == len(names)
    for index in (0, SLOTS // 2, SLOTS - 1):
        name, *cells = rows[index].split(",")
        audience = viewers(name)
        assert name == names[index]
        assert list(map(int, cells)) == [people(audience & viewers(other)) for other in names]

    pairs = body(run("overlap", "market"))
    assert len(pairs) == 20
    for first, second, shared, _, _ in pairs:
        assert number(shared) == people(viewers(first) & viewers(second))

    # The list is found without the table, so it's checked against it.
    largest = heapq.nsmallest(20, (
        (-int(cell), first, second)
        for first, row in enumerate(rows)
        for second, cell in enumerate(row.split(",")[first + 2:], first + 1)
    ))
    assert [pair[:2] for pair in pairs] == [[names[a], names[b]] for _, a, b in largest]


def write_market_of(folder, members):
    os.mkdir(folder)
    shutil.copy("market/slots.csv", folder)
    with open(f"{folder}/panel.csv", "w") as file:
        file.write("member,weight,groups\n")
        file.writelines(f"{m},{row['weight']},\n" for m, row in panel.items() if m in members)
    with open(f"{folder}/seen.csv", "w") as file:
        file.write("slot,members\n")
        file.writelines(f"{name},{' '.join(viewers(name) & members)}\n" for name in slots)


def check_target():
    options = ["--target", "women;age 35-54", "--target", "women;men", "--except", "age 18-34"]
    by_group = {"Everyone": set(panel)}
    for member, row in panel.items():
        for group in row["groups"].split(";"):
            by_group.setdefault(group, set()).add(member)
    target = (by_group["women"] | by_group["age 35-54"]) - by_group["age 18-34"]
    by_group["In the target"] = target
    write_market_of("target", target)

    for form in ("--top=200", "--csv"):
        assert run("overlap", "market", form, *options) == run("overlap", "target", form)

    # Drafts matter most on a small budget.
    for budget, exposures in ((BUDGET // 5, 2), (BUDGET // 5, 4), (BUDGET, 1), (BUDGET, EXPOSURES)):
        command = ["plan", "--budget", budget, "--exposures", exposures, "--moves"]
        report = run(*command, "market", *options)
        _, comparison, spending, groups, contributions, moves = map(body, report.split("\n\n"))
        plain = list(map(body, run(*command, "target").split("\n\n")))
        assert (comparison, spending, moves) == (plain[1], plain[2], plain[5])
        assert [row[:-1] for row in contributions] == plain[4]

        times = Counter(member for name, *_ in contributions for member in viewers(name))
        assert len(groups) == 7
        for group, size, *_, reach, _ in groups:
            assert number(size) == people(by_group[group])
            assert number(reach) == people(m for m in by_group[group] if times[m] >= exposures)

        usual_share = Fraction(people(target), people(panel))
        for name, *_, affinity in contributions:
            share = Fraction(people(viewers(name) & target), people(viewers(name)))
            assert number(affinity) == int(100 * share / usual_share + Fraction(1, 2))


def write_market_without(folder, names):
    os.mkdir(folder)
    shutil.copy("market/panel.csv", folder)
    for file in ("slots.csv", "seen.csv"):
        with open(f"market/{file}") as whole, open(f"{folder}/{file}", "w") as rest:
            rest.writelines(line for line in whole if line.partition(",")[0] not in names)


def check_skips():
    matched = {name for name in slots if name.startswith(("tv", "radio1")) or name == "web2-01"}
    booked = {name for name in matched if slots[name]["booked"] == "yes"}
    assert booked
    write_market_without("rest", matched - booked)

    for options in (["--exposures=1"], ["--exposures=2", "--target=women"], ["--exposures=4"]):
        command = ["plan", "--budget", BUDGET // 5, "--moves", *options]
        report = run(*command, "market", "--skip=tv*", "--skip=radio1*", "--skip=web2-01")
        heading, *tables = report.split("\n\n")
        assert heading.splitlines()[-2:] == [
            f"Skipped: tv*, radio1*, web2-01 ({len(matched - booked):,} slots)",
            f"Booked, so kept: {', '.join(name for name in slots if name in booked)}",
        ]
        assert tables == run(*command, "rest").split("\n\n")[1:]
        assert {name for name, *_ in body(tables[3])} & matched == booked


csv.field_size_limit(1 << 30)
run("sample", "market", "--members", MEMBERS, "--slots", SLOTS)
panel, slots, seen = read("panel", "member"), read("slots", "slot"), read("seen", "slot")
check_plan()
check_overlap()
check_target()
check_skips()
