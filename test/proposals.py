#!/usr/bin/env python3
"""Ranks and chooses among as many proposals as a script might make by mixing some measures."""
from pathlib import Path

from helpers import Report, grid_header, run, simple_study, write_study

CELLS, COUNT = 10, 400_000

# The cells are at 55.5, 56.5 dB and so on, so each decibel that's taken off helps one more resident.
header = grid_header(CELLS, 1)
Path("residents.asc").write_text(header + "1 " * CELLS)
Path("road.asc").write_text(header + " ".join(str(55.5 + cell) for cell in range(CELLS)))
proposals = [
    {"name": str(number), "measures": [{"source": "road", "reduction_db": number % CELLS}]} for number in range(COUNT)
]
study = simple_study(proposals=proposals)
write_study(".", study)

# This takes about a second, and minutes if each proposal is compared with every other.
ranking = Report(run("rank", ".", "--below", "55", timeout=40))
assert [tuple(map(int, row)) for row in ranking.rows] == [
    (1 + (CELLS - 1 - helped) * COUNT // CELLS, number, helped, CELLS - helped)
    for helped in reversed(range(CELLS))
    for number in range(helped, COUNT, CELLS)
]


def choose(budget):
    write_study(".", study)
    return run("choose", ".", "--below", "55", "--budget", budget, timeout=40)


# Choosing is as quick, whether it's the budget or a group that allows only one of them.
for proposal in study["proposals"]:
    proposal["cost"] = 2
assert Report(choose(3)).rows == [["9", "2", "9", "9"]]
assert choose(4)[:2] == (1, "")
for proposal in study["proposals"]:
    proposal["group"] = "mixes"
assert Report(choose(10**12)).rows == [["9", "2", "9", "9"]]
