"""Makes up a town to try noisemap on: python3 demo/make_town.py FOLDER [COPIES]

It has a motorway, two main streets, a railway and a flight path, on 320 by 240 cells of 10 m.
COPIES repeats it that many times in each direction, to make a large study.
"""
import json
import math
import sys
from pathlib import Path

COLUMNS, ROWS = 320, 240
NO_DATA = "-9999"


def beside(level, cells_away):
    """The level at some distance from a road or a track."""
    return level - 13 * math.log10(1 + abs(cells_away)) - 0.12 * abs(cells_away)


def from_motorway(x, y):
    return y - (28 + 22 * math.sin(x / 70) + x / 12)


def from_streets(x, y):
    return x - (105 + y / 7), y - (140 - x / 16)


def from_railway(x, y):
    return y - (225 - x * x / 900)


def road(x, y):
    levels = [beside(81, from_motorway(x, y)), *(beside(70, d) for d in from_streets(x, y)), 38]
    return 10 * math.log10(sum(10 ** (level / 10) for level in levels))


def rail(x, y):
    # The railway's model doesn't reach the south-west corner.
    return None if x < 24 and y > 205 else beside(72, from_railway(x, y))


def aircraft(x, y):
    along, across = (330 - x) * 0.9 + (250 - y) * 0.44, (330 - x) * 0.44 - (250 - y) * 0.9
    level = 73 - along / 11 - 14 * math.log10(1 + (across / (14 + along / 9)) ** 2)
    return level if level >= 30 else None  # Airports only supply what's inside a contour.


def residents(x, y):
    clearance = min(abs(from_motorway(x, y)) / 3, abs(from_railway(x, y)), *map(abs, from_streets(x, y)))
    if clearance < 1.5 or x % 8 == 0 or y % 6 == 0:
        return None
    return 0.05 + 2.4 * math.exp(-((x - 140) ** 2 + (y - 135) ** 2) / 9000)


def measure(source, reduction_db, **limits):
    return {"source": source, "reduction_db": reduction_db, **limits}


def make_town(folder, copies=1):
    folder.mkdir(parents=True, exist_ok=True)

    def write(name, value_at, offset=0, places=2):
        def text(value):
            return NO_DATA if value is None else f"{value + offset:.{places}f}"

        rows = [" ".join([text(value_at(x, y)) for x in range(COLUMNS)] * copies) for y in range(ROWS)]
        with open(folder / name, "w") as file:
            file.write(f"ncols {COLUMNS * copies}\nnrows {ROWS * copies}\n")
            file.write(f"xllcorner 500000\nyllcorner 5700000\ncellsize 10\nNODATA_value {NO_DATA}\n")
            file.writelines([row + "\n" for row in rows] * copies)
        return name

    def source(level_at, evening, night):
        offsets = {"day": 0, "evening": evening, "night": night}
        return {p: write(f"{level_at.__name__}-{p}.asc", level_at, offsets[p]) for p in offsets}

    def area(name, is_inside):
        return write(f"{name}.asc", is_inside, places=0)

    streets = area("streets", lambda x, y: min(map(abs, from_streets(x, y))) < 25 and from_motorway(x, y) > 45)
    south = area("south-of-motorway", lambda x, y: 1 < from_motorway(x, y) < 45)
    proposals = [
        ("Quieter paving", 2_400_000, [measure("road", 3)]),
        ("Slower main streets", 150_000, [measure("road", 2.5, area=streets)]),
        ("Motorway barrier", 1_800_000, [measure("road", 8, area=south)]),
        ("Rail dampers", 700_000, [measure("rail", 3)]),
        ("No night flights", 1_200_000, [measure("aircraft", 100, periods=["night"])]),
    ]
    study = {
        "residents": write("residents.asc", residents, places=3),
        "sources": {
            "road": source(road, -3, -8),
            "rail": source(rail, -1, -3),
            "aircraft": {**source(aircraft, -2, -7), "gaps_db": 0},
        },
        "penalties_db": {"day": 0, "evening": 5, "night": 10},
        "proposals": [{"name": name, "cost": cost, "measures": measures} for name, cost, measures in proposals],
    }
    (folder / "study.json").write_text(json.dumps(study, indent=2) + "\n")


if __name__ == "__main__":
    if len(sys.argv) not in (2, 3):
        sys.exit(__doc__)
    make_town(Path(sys.argv[1]), *map(int, sys.argv[2:]))
