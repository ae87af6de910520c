#!/usr/bin/env python3
"""Ranks and chooses among as many proposals as a script might make by mixing some measures."""
import json
import os
import subprocess
from pathlib import Path

CELLS, COUNT = 10, 400_000

# The cells are at 55.5, 56.5 dB and so on, so each decibel that's taken off helps one more resident.
header = f"ncols {CELLS}\nnrows 1\nxllcorner 0\nyllcorner 0\ncellsize 1\n"
Path("residents.asc").write_text(header + "1 " * CELLS)
Path("road.asc").write_text(header + " ".join(str(55.5 + cell) for cell in range(CELLS)))
study = {
    "residents": "residents.asc",
    "sources": {"road": {"day": "road.asc", "evening": "road.asc", "night": "road.asc"}},
    "penalties_db": {"day": 0, "evening": 0, "night": 0},
    "proposals": [
        {"name": str(number), "measures": [{"source": "road", "reduction_db": number % CELLS}]}
        for number in range(COUNT)
    ],
}
Path("study.json").write_text(json.dumps(study))

# This takes about a second, and minutes if each proposal is compared with every other.
command = [os.environ["PROGRAM"], "rank", ".", "--below", "55"]
table = subprocess.run(command, check=True, stdout=subprocess.PIPE, text=True, timeout=40).stdout
assert [tuple(map(int, row.split())) for row in table.splitlines()[4:]] == [
    (1 + (CELLS - 1 - helped) * COUNT // CELLS, number, helped, CELLS - helped)
    for helped in reversed(range(CELLS))
    for number in range(helped, COUNT, CELLS)
]


def choose(budget):
    Path("study.json").write_text(json.dumps(study))
    command = [os.environ["PROGRAM"], "choose", ".", "--below", "55", "--budget", str(budget)]
    done = subprocess.run(command, capture_output=True, text=True, timeout=40)
    return done.returncode, [row.split() for row in done.stdout.splitlines()[4:-4]]


# Choosing is as quick, whether it's the budget or a group that allows only one of them.
for proposal in study["proposals"]:
    proposal["cost"] = 2
assert choose(3) == (0, [["9", "2", "9", "9"]])
assert choose(4) == (1, [])
for proposal in study["proposals"]:
    proposal["group"] = "mixes"
assert choose(10**12) == (0, [["9", "2", "9", "9"]])
