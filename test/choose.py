#!/usr/bin/env python3
"""Runs choose on the demo town, and checks it against rank and map, which count in other ways."""
import itertools
import random
from pathlib import Path

from helpers import Report, make_demo, run, to_number, write_study


def report_on(command, proposals, *options):
    write_study("town", {**study, "proposals": proposals})
    return Report(run(command, "town", *options, timeout=40))


def chosen(proposals, level, budget):
    """The table's rows, the cost and the residents who are helped."""
    report = report_on("choose", proposals, "--below", level, "--budget", budget)
    rows = [(name, *map(to_number, numbers)) for name, *numbers in report.rows]
    cost, _ = report.figures["Cost"].split(" of ")
    return rows, to_number(cost), to_number(report.figures["Brought below"])


def plainly_chosen(proposals, level, budget, most):
    """The same, by ranking every allowed package of up to `most` proposals as one proposal."""

    def cost(package):
        return sum(proposals[at]["cost"] for at in package)

    sets = (package for size in range(most + 1) for package in itertools.combinations(range(len(proposals)), size))
    allowed = [package for package in sets if cost(package) <= budget]
    merged = [
        {"name": str(number), "measures": [measure for at in package for measure in proposals[at]["measures"]]}
        for number, package in enumerate(allowed)
    ]
    ranking = report_on("rank", merged, "--below", level).by_proposal("Brought below")
    helped = {allowed[int(name)]: count for name, count in ranking.items()}
    best = min(allowed, key=lambda package: (-helped[package], cost(package), len(package), package))
    lost = {at: helped[best] - helped[tuple(other for other in best if other != at)] for at in best}
    return [(proposals[at]["name"], cost([at]), helped[at,], lost[at]) for at in best], cost(best), helped[best]


def mapped_below(proposals, names):
    options = [f"--proposal={name}" for name in names]
    return report_on("map", proposals, "--out", "maps", *options).by_band()["below 55 dB"]


def made_up(number):
    """The first five are citywide. The rest are blocks and thin strips, which cross each other."""
    measure = {
        "source": rng.choice(["road", "road", "rail", "aircraft"]),
        "reduction_db": rng.randrange(100, 600) / 100,
        "periods": rng.sample(["day", "evening", "night"], rng.randint(1, 3)),
    }
    if number >= 5:
        width, height = [(40, 40), (4, 240), (320, 4)][number % 3]
        west, north = rng.randint(0, 320 - width), rng.randint(0, 240 - height)
        flags = (west <= x < west + width and north <= y < north + height for y in range(240) for x in range(320))
        measure["area"] = f"{number}.asc"
        Path(f"town/{number}.asc").write_text(" ".join(header + [str(int(flag)) for flag in flags]))
    return {"name": f"Plan {number}", "cost": rng.randrange(100, 200), "measures": [measure]}


study = make_demo("town", "town")
header = Path("town/streets.asc").read_text().split()[:12]
for level, budget in itertools.product([50, 55, 65], [0, 1_000_000, 3_000_000, 4_200_000, 10**12]):
    assert chosen(study["proposals"], level, budget) == plainly_chosen(study["proposals"], level, budget, 5)

rng = random.Random(1)
twenty = [made_up(number) for number in range(20)]
assert chosen(twenty, 55, 599) == plainly_chosen(twenty, 55, 599, 5)

# The last budget allows all 1,048,576 packages.
for budget in [1500, 10**12]:
    rows, _, helped = chosen(twenty, 55, budget)
    assert helped == mapped_below(twenty, [row[0] for row in rows]) - mapped_below(twenty, [])
    assert all(lost > 0 for *_, lost in rows)
assert helped == mapped_below(twenty, [plan["name"] for plan in twenty]) - mapped_below(twenty, [])

# Half of them now give targets, which overlap each other and the reductions.
for plan in twenty[::2]:
    del plan["measures"][0]["reduction_db"]
    plan["measures"][0]["target_db"] = rng.randrange(3500, 5500) / 100
assert chosen(twenty, 55, 599) == plainly_chosen(twenty, 55, 599, 5)
rows, _, helped = chosen(twenty, 55, 10**12)
for names in [row[0] for row in rows], [plan["name"] for plan in twenty]:
    assert helped == mapped_below(twenty, names) - mapped_below(twenty, [])
