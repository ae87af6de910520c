"""A plain calculation of a study's levels from README.md's formula, and a check of `map` against it.

The calculation reads only the study and its grids, and must take nothing from the program.
"""
import math
from decimal import Decimal
from pathlib import Path

from helpers import Report, run

SOURCES = ["road", "rail", "aircraft"]
HOURS = {"day": 12, "evening": 4, "night": 8}
EDGES = [55, 60, 65, 70, 75]


def read_grid(path, number=float, mark=None):
    """A grid's values, with None for no data. Its header has to have six lines, and `mark` if that's given."""
    words = Path(path).read_text().split()
    assert len(words) - 12 == int(words[1]) * int(words[3]) and mark in (None, words[11])
    return [None if word == words[11] else number(word) for word in words[12:]]


def read_map(name, number):
    return read_grid(f"maps/{name}.asc", number, mark="-9999")


def quieted(level, measure):
    if "reduction_db" in measure:
        return level - measure["reduction_db"]
    return measure["target_db"] if level > measure["target_db"] else level


class PlainCity:
    """A study that has all three sources, and the usual hours and bands. A gap is nan."""

    def __init__(self, folder, study):
        self.folder, self.penalties = folder, study["penalties_db"]
        self.residents = [people or 0 for people in self.read(study["residents"], Decimal)]
        self.levels = {
            (source, period): [files.get("gaps_db", math.nan) if x is None else x for x in self.read(files[period])]
            for source, files in study["sources"].items()
            for period in HOURS
        }

    def read(self, name, number=float):
        return read_grid(Path(self.folder, name), number)

    def levels_after(self, measures, source, period):
        levels = self.levels[source, period]
        targets_first = sorted(measures, key=lambda measure: "reduction_db" in measure)
        for measure in targets_first:
            if measure["source"] == source and period in measure.get("periods", HOURS):
                area = self.read(measure["area"]) if "area" in measure else [1] * len(levels)
                levels = [quieted(x, measure) if inside else x for x, inside in zip(levels, area)]
        return levels

    def daily_energies(self, measures, source):
        total = [0.0] * len(self.residents)
        for period, hours in HOURS.items():
            levels, penalty = self.levels_after(measures, source, period), self.penalties[period]
            total = [energy + hours / 24 * 10 ** ((x + penalty) / 10) for energy, x in zip(total, levels)]
        return total


def check_map(city, tolerance_db, proposal=None):
    """Maps the city into maps/, and checks every cell and count. Returns the counts, by their labels."""
    options, measures = (["--proposal", proposal["name"]], proposal["measures"]) if proposal else ([], [])
    table = Report(run("map", city.folder, "--out", "maps", *options)).by_band()
    maps = [read_map("level", float), read_map("band", int), read_map("loudest", int)]
    by_source = zip(*(city.daily_energies(measures, source) for source in SOURCES))
    counts = dict.fromkeys([*range(1, len(EDGES) + 2), None], 0)
    for people, energies, level, band, loudest in zip(city.residents, by_source, *maps, strict=True):
        counts[band] += people
        if math.isnan(sum(energies)):
            assert (level, band, loudest) == (None, None, None)
        else:
            assert abs(level - 10 * math.log10(sum(energies))) < tolerance_db
            assert band == 1 + sum(level >= edge for edge in EDGES)
            assert energies[loudest - 1] > max(energies) * 0.999
    assert list(table.values()) == [*counts.values(), sum(city.residents)]
    return table
