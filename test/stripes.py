#!/usr/bin/env python3
"""Checks every cell of a city of several stripes, with gaps, by a plain calculation.

This covers what the proofs leave out: reading the grids, handing stripes to cores and writing.
"""
import json
import math
import os
import re
import subprocess
import sys
from decimal import Decimal
from pathlib import Path

MAKE_CITY = Path(__file__).resolve().parent.parent / "demo" / "make_city.py"
HOURS = {"day": 12, "evening": 4, "night": 8}
EDGES = [55, 60, 65, 70, 75]


def run(*arguments):
    return subprocess.run([os.environ["PROGRAM"], *arguments], check=True, stdout=subprocess.PIPE, text=True).stdout


def read_grid(path, number=float):
    words = Path(path).read_text().split()
    assert len(words) - 12 == int(words[1]) * int(words[3])
    return [None if word == words[11] else number(word) for word in words[12:]]


def counts_in(text):
    return [Decimal(count.replace(",", "")) for count in re.findall(r"[\d,]+\.\d{3}", text)]


def quieted(level, measure):
    if "reduction_db" in measure:
        return level - measure["reduction_db"]
    return measure["target_db"] if level > measure["target_db"] else level


def plain_levels(measures):
    """Each cell's level, or nan for a gap."""
    total = [0.0] * len(residents)
    for (source, period), levels in grids.items():
        for measure in sorted(measures, key=lambda measure: "reduction_db" in measure):
            if measure["source"] == source and period in measure.get("periods", HOURS):
                area = read_grid(f"city/{measure['area']}") if "area" in measure else [1] * len(levels)
                levels = [quieted(x, measure) if inside else x for x, inside in zip(levels, area)]
        weight = HOURS[period] / 24 * 10 ** (study["penalties_db"][period] / 10)
        total = [energy + weight * 10 ** (x / 10) for energy, x in zip(total, levels)]
    return [10 * math.log10(energy) for energy in total]


def check_map(measures, *options):
    """Returns the residents in each band, and then those who lack data."""
    printed = counts_in(run("map", "city", "--out", "maps", *options))
    maps = [read_grid("maps/level.asc"), read_grid("maps/band.asc", int), read_grid("maps/loudest.asc", int)]
    counts = [0] * (len(EDGES) + 2)
    for plain, people, level, band, loudest in zip(plain_levels(measures), residents, *maps):
        if math.isnan(plain):
            assert (level, band, loudest) == (None, None, None)
            counts[-1] += people
        else:
            assert abs(level - plain) < 0.015 and band == 1 + sum(level >= edge for edge in EDGES)
            counts[band - 1] += people
    assert printed == counts + [sum(residents)]
    return counts


# Rows are longer than a tile, and the last stripe is short.
subprocess.run([sys.executable, MAKE_CITY, "city", "2111", "101"], check=True)
study = json.loads(Path("city/study.json").read_text())
del study["sources"]["aircraft"]["gaps_db"]
citywide = {"source": "road", "reduction_db": 2.5, "periods": ["evening", "night"]}
strip = {"source": "road", "reduction_db": 6, "area": "area-11.asc"}
other_strip = {"source": "road", "reduction_db": 4, "area": "area-13.asc"}
proposals = {"Citywide": [citywide], "Local": [strip, strip, other_strip], "Mixed": [strip, citywide]}
deck = {"source": "road", "target_db": 47.25, "area": "area-11.asc"}
night_limits = [{"source": source, "target_db": 40, "periods": ["night"]} for source in ["road", "aircraft"]]
proposals |= {"Limits": night_limits, "Deck": [citywide, deck, *night_limits]}
study["proposals"] = [{"name": name, "measures": measures} for name, measures in proposals.items()]
Path("city/study.json").write_text(json.dumps(study))

residents = read_grid("city/residents.asc", Decimal)
grids = {
    (source, period): [files.get("gaps_db", math.nan) if x is None else x for x in read_grid(f"city/{files[period]}")]
    for source, files in study["sources"].items()
    for period in HOURS
}

quiet, *exposed, lacking_data = check_map([])
ranking = run("rank", "city", "--below", "55")
assert lacking_data > 0 and counts_in(ranking)[:2] == [sum(exposed), lacking_data]
for name, measures in proposals.items():
    helped = check_map(measures, "--proposal", name)[0] - quiet
    assert helped > 0 and counts_in(ranking.split(name)[1])[:2] == [helped, sum(exposed) - helped]
