#!/usr/bin/env python3
"""Runs the built program on the demo town, and checks all that it writes by a plain calculation."""
import json
import math
import os
import re
import subprocess
import sys
from decimal import Decimal
from pathlib import Path

MAKE_TOWN = Path(__file__).resolve().parent.parent / "demo" / "make_town.py"
HOURS = {"day": 12, "evening": 4, "night": 8}
EDGES = [55, 60, 65, 70, 75]


def run(*arguments):
    return subprocess.run([os.environ["PROGRAM"], *arguments], check=True, stdout=subprocess.PIPE, text=True).stdout


def read_grid(path, number=float):
    return [None if word == "-9999" else number(word) for word in Path(path).read_text().split()[12:]]


def column(table, index):
    """The numbers in a column of a printed table."""
    rows = [re.split(r"  +", line.strip()) for line in table.split("\n\n")[-1].splitlines()[1:]]
    return {row[index - 1]: Decimal(row[index].replace(",", "")) for row in rows}


def source_energy(source, measures):
    files = study["sources"][source]
    total = [0.0] * len(residents)
    for period, hours in HOURS.items():
        levels = [files.get("gaps_db", math.nan) if x is None else x for x in read_grid(f"town/{files[period]}")]
        for measure in measures:
            if measure["source"] == source and period in measure.get("periods", HOURS):
                area = read_grid(f"town/{measure['area']}") if "area" in measure else [1] * len(levels)
                levels = [x - measure["reduction_db"] * inside for x, inside in zip(levels, area)]
        penalty = study["penalties_db"][period]
        total = [sum_ + hours / 24 * 10 ** ((x + penalty) / 10) for sum_, x in zip(total, levels)]
    return total


def check_map(measures, *options):
    """Returns the table of residents, and each cell's band."""
    table = column(run("map", "town", "--out", "maps", *options), -1)
    levels, bands, loudest = read_grid("maps/level.asc"), read_grid("maps/band.asc", int), read_grid("maps/loudest.asc", int)
    energies = zip(*(source_energy(source, measures) for source in ["road", "rail", "aircraft"]))
    counts = dict.fromkeys([1, 2, 3, 4, 5, 6, None], 0)
    for people, level, band, source, energy in zip(residents, levels, bands, loudest, energies, strict=True):
        counts[band] += people
        if math.isnan(sum(energy)):
            assert (level, band, source) == (None, None, None)
            continue
        assert abs(level - 10 * math.log10(sum(energy))) < 0.01
        assert band == 1 + sum(level >= edge for edge in EDGES)
        assert energy[source - 1] > max(energy) * 0.999
    assert list(table.values()) == [*counts.values(), sum(residents)]
    return table, bands


subprocess.run([sys.executable, MAKE_TOWN, "town"], check=True)
study = json.loads(Path("town/study.json").read_text())
residents = [people or 0 for people in read_grid("town/residents.asc", Decimal)]
today, today_bands = check_map([])
helped = column(run("rank", "town", "--below", "55"), -2)
assert list(helped.values()) == sorted(helped.values(), reverse=True)
for proposal in study["proposals"]:
    table, bands = check_map(proposal["measures"], "--proposal", proposal["name"])
    assert all(after == before or after < before for after, before in zip(bands, today_bands))
    assert helped[proposal["name"]] == table["below 55 dB"] - today["below 55 dB"] > 0

# A city of 16 such towns is read and combined on several cores, and has 16 times every count.
subprocess.run([sys.executable, MAKE_TOWN, "city", "4"], check=True)
assert column(run("map", "city", "--out", "maps"), -1) == {band: 16 * today[band] for band in today}
assert read_grid("maps/band.asc", int) == [
    band for at in range(0, len(today_bands), 320) for band in today_bands[at : at + 320] * 4
] * 4
assert column(run("rank", "city", "--below", "55"), -2) == {name: 16 * helped[name] for name in helped}
