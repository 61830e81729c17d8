#!/usr/bin/env python3
"""Checks that plans for several exposures come near the ones that the owner found for the samples,
and that this doesn't depend on the slots' names or order."""
import os
import random
import re
import subprocess
from pathlib import Path

# The sample's seed, the budget, the exposures, and the least reach that will do.
WANTED = [
    (1, 12_000, 2, 295_000),
    (1, 10_000, 3, 90_000),
    (1, 8000, 4, 24_000),
    (1, 10_000, 5, 36_000),
    (1, 20_000, 5, 135_000),
    (3, 11_000, 5, 60_000),
]


def run(*arguments):
    return subprocess.check_output([os.environ["PROGRAM"], *map(str, arguments)], text=True)


def disguise(folder):
    """Shuffles the slots, and gives them names that say nothing of their outlets."""
    files = [Path(folder, "slots.csv"), Path(folder, "seen.csv")]
    for file in files:
        header, *rows = file.read_text().splitlines()
        random.Random(1).shuffle(rows)
        rows = [f"s{number},{row.partition(',')[2]}" for number, row in enumerate(rows)]
        file.write_text("\n".join([header, *rows]))


for seed in (1, 3):
    run("sample", f"plain{seed}", "--seed", seed)
    run("sample", f"disguised{seed}", "--seed", seed)
    disguise(f"disguised{seed}")

for seed, budget, exposures, least in WANTED:
    for folder in (f"plain{seed}", f"disguised{seed}"):
        command = ["plan", folder, "--budget", budget, "--exposures", exposures]
        reach = int(re.search(r"This plan.* (\S+)", run(*command))[1].replace(",", ""))
        assert reach >= least, f"{command} reaches {reach}, and should reach {least}"
