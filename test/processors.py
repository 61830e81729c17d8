#!/usr/bin/env python3
"""Builds the program again without AVX-512, and checks that both builds print the same bytes, on
one core and on all of them."""
import os
import random
import subprocess
import sys
from pathlib import Path

PROJECT = Path(__file__).resolve().parent.parent
USUAL, NARROW = os.environ["PROGRAM"], os.path.abspath("without-avx512")
COMMANDS = [
    "plan --budget 100000 --moves",
    "plan --budget 100000 --moves --exposures 3 --cap tv=40000 --cap radio=20000",
    "plan --budget 30000 --moves --exposures 2 --target women",
    "overlap --top 200",
    "overlap --csv",
]


def has_avx512():
    cpus = Path("/proc/cpuinfo")
    return cpus.exists() and "avx512f" in cpus.read_text()


def make_market(folder, members, slots, weight=None):
    subprocess.check_call([USUAL, "sample", folder, f"--members={members}", f"--slots={slots}"])
    if weight:
        panel = Path(folder, "panel.csv")
        header, *rows = (line.split(",") for line in panel.read_text().splitlines())
        rows = [[member, str(weight()), groups] for member, _, groups in rows]
        panel.write_text("".join(",".join(row) + "\n" for row in [header, *rows]))
    return folder


def output(program, arguments, **environment):
    return subprocess.check_output([program, *arguments], env={**os.environ, **environment})


if not has_avx512():
    Path(os.environ["SKIP_FILE"]).write_text("without AVX-512, both builds would run the same code")
    sys.exit()

subprocess.check_call(["stet", "build", "--no-avx512", "-o", NARROW], cwd=PROJECT)
random.seed(1)
markets = [
    make_market("several-blocks", 20_000, 1000),
    make_market("two-tiles", 300, 8300),
    make_market("ties", 9000, 500, lambda: 500),
    make_market("huge-weights", 9000, 500, lambda: random.getrandbits(random.randint(1, 32))),
]

for market in markets:
    for command in COMMANDS:
        arguments = [*command.split(), market]
        usual = output(USUAL, arguments)
        assert output(NARROW, arguments) == usual, f"{arguments} differs without AVX-512"
        for program in (USUAL, NARROW):
            on_one_core = output(program, arguments, STET_CORES="1")
            assert on_one_core == usual, f"{arguments} differs on one core"
