#!/usr/bin/env python3
"""Runs choose on the demo town, and checks it against rank and map, which count in other ways."""
import itertools
import json
import os
import random
import re
import subprocess
import sys
from decimal import Decimal
from pathlib import Path

MAKE_TOWN = Path(__file__).resolve().parent.parent / "demo" / "make_town.py"


def run(command, proposals, *options):
    Path("town/study.json").write_text(json.dumps({**study, "proposals": proposals}))
    arguments = [os.environ["PROGRAM"], command, "town", *map(str, options)]
    return subprocess.run(arguments, check=True, stdout=subprocess.PIPE, text=True, timeout=40).stdout.replace(",", "")


def rows_of(printed):
    return [re.split(r"  +", line.strip()) for line in printed.split("\n\n")[1].splitlines()[1:]]


def number_after(label, printed):
    return Decimal(re.search(label + r" +([\d.]+)", printed)[1])


def chosen(proposals, level, budget):
    """The table's rows, the cost and the residents who are helped."""
    printed = run("choose", proposals, "--below", level, "--budget", budget)
    rows = [(name, *map(Decimal, numbers)) for name, *numbers in rows_of(printed)]
    return rows, number_after("Cost:", printed), number_after("Brought below:", printed)


def plainly_chosen(proposals, level, budget, most):
    """The same, by ranking every allowed package of up to `most` proposals as one proposal."""

    def cost(package):
        return sum(proposals[at]["cost"] for at in package)

    sets = (package for size in range(most + 1) for package in itertools.combinations(range(len(proposals)), size))
    allowed = [package for package in sets if cost(package) <= budget]
    merged = [
        {"name": str(number), "measures": [measure for at in package for measure in proposals[at]["measures"]]}
        for number, package in enumerate(allowed)
    ]
    helped = {allowed[int(row[1])]: Decimal(row[2]) for row in rows_of(run("rank", merged, "--below", level))}
    best = min(allowed, key=lambda package: (-helped[package], cost(package), len(package), package))
    lost = {at: helped[best] - helped[tuple(other for other in best if other != at)] for at in best}
    return [(proposals[at]["name"], cost([at]), helped[at,], lost[at]) for at in best], cost(best), helped[best]


def mapped_below(proposals, names):
    return number_after("below 55 dB", run("map", proposals, "--out", "maps", *(f"--proposal={name}" for name in names)))


def made_up(number):
    """The first five are citywide. The rest are blocks and thin strips, which cross each other."""
    measure = {
        "source": rng.choice(["road", "road", "rail", "aircraft"]),
        "reduction_db": rng.randrange(100, 600) / 100,
        "periods": rng.sample(["day", "evening", "night"], rng.randint(1, 3)),
    }
    if number >= 5:
        width, height = [(40, 40), (4, 240), (320, 4)][number % 3]
        west, north = rng.randint(0, 320 - width), rng.randint(0, 240 - height)
        flags = (west <= x < west + width and north <= y < north + height for y in range(240) for x in range(320))
        measure["area"] = f"{number}.asc"
        Path(f"town/{number}.asc").write_text(" ".join(header + [str(int(flag)) for flag in flags]))
    return {"name": f"Plan {number}", "cost": rng.randrange(100, 200), "measures": [measure]}


subprocess.run([sys.executable, MAKE_TOWN, "town"], check=True)
study = json.loads(Path("town/study.json").read_text())
header = Path("town/streets.asc").read_text().split()[:12]
for level, budget in itertools.product([50, 55, 65], [0, 1_000_000, 3_000_000, 4_200_000, 10**12]):
    assert chosen(study["proposals"], level, budget) == plainly_chosen(study["proposals"], level, budget, 5)

rng = random.Random(1)
twenty = [made_up(number) for number in range(20)]
assert chosen(twenty, 55, 599) == plainly_chosen(twenty, 55, 599, 5)

# The last budget allows all 1,048,576 packages.
for budget in [1500, 10**12]:
    rows, _, helped = chosen(twenty, 55, budget)
    assert helped == mapped_below(twenty, [row[0] for row in rows]) - mapped_below(twenty, [])
    assert all(lost > 0 for *_, lost in rows)
assert helped == mapped_below(twenty, [plan["name"] for plan in twenty]) - mapped_below(twenty, [])

# Half of them now give targets, which overlap each other and the reductions.
for plan in twenty[::2]:
    del plan["measures"][0]["reduction_db"]
    plan["measures"][0]["target_db"] = rng.randrange(3500, 5500) / 100
assert chosen(twenty, 55, 599) == plainly_chosen(twenty, 55, 599, 5)
rows, _, helped = chosen(twenty, 55, 10**12)
for names in [row[0] for row in rows], [plan["name"] for plan in twenty]:
    assert helped == mapped_below(twenty, names) - mapped_below(twenty, [])
