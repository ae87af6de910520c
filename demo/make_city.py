"""Makes up a large city to time noisemap on: python3 demo/make_city.py FOLDER [COLUMNS ROWS]

At the usual 6,400 by 4,800 cells it takes a few minutes, and 5 GB. Road levels have one place, rail
levels two, and aircraft levels are 32-bit floats as GDAL writes them. Of the 40 proposals, 30 have
an area of their own, which is a district or a corridor.
"""
import json
import math
import random
import sys
from array import array
from multiprocessing import Pool
from pathlib import Path

OFFSETS = {"day": 0, "evening": -2.6, "night": -7.3}
LOWEST_FLOAT = "-3.4028234663852885981e+38"


def road(xs, y, offset, rng):
    across = abs(y * 31 % 1 - 0.5)
    distances = (min(across, abs((x + y / 9) * 37 % 1 - 0.5)) for x in xs)
    return [f"{74 + offset - 17 * math.log10(1 + 190 * d) + rng.random():.1f}" for d in distances]


def rail(xs, y, offset, rng):
    distances = (min(abs(y - 0.8 + x * x / 2), abs(x - 0.2 - y / 5)) for x in xs)
    return [
        f"{76 + offset - 18 * math.log10(1 + 2000 * d) + rng.random():.2f}" if d < 0.11 else "-9999"
        for d in distances
    ]


def aircraft(xs, y, offset, rng):
    levels = array("f", (70 - 20 * x - 105 * abs(y - 0.2 - x / 2) + rng.random() / 9 + offset for x in xs))
    return [f"{level:.20g}" if level > 30 + offset else LOWEST_FLOAT for level in levels]


def residents(xs, y, _, rng):
    def is_home(x):
        return math.sin(23 * x) + math.sin(17 * y) > -0.4 and x * 500 % 1 < 0.6 and rng.random() < 0.5

    return [f"{rng.expovariate(2):.3f}" if is_home(x) else "0" for x in xs]


def area(xs, y, number, _):
    west, north = number * 0.618 % 0.8, number * 0.377 % 0.9
    if number % 2:
        start, width = west + y / 6, 0.01
    else:
        start, width = west, 0.1 if north <= y < north + 0.1 else 0
    before, inside = int(start * len(xs)), int(width * len(xs))
    return ["0"] * before + ["1"] * inside + ["0"] * (len(xs) - before - inside)


def write(path, columns, rows, make_row, setting):
    rng, xs = random.Random(path.name), [x / columns for x in range(columns)]
    is_gdal = make_row is aircraft
    with open(path, "w", buffering=1 << 20) as file:
        file.write(f"ncols {columns}\nnrows {rows}\nxllcorner 500000\nyllcorner 5700000\ncellsize 5\n")
        file.write(f"NODATA_value {LOWEST_FLOAT if is_gdal else -9999}\n")
        for y in range(rows):
            file.write(" " * is_gdal + " ".join(make_row(xs, y / rows, setting, rng)) + "\n")


def make_city(folder, columns=6400, rows=4800):
    grids = {"residents.asc": (residents, None)}
    sources, proposals, rng = {}, [], random.Random(1)
    for source in [aircraft, rail, road]:
        files = {period: f"{source.__name__}-{period}.asc" for period in OFFSETS}
        grids |= {files[period]: (source, OFFSETS[period]) for period in OFFSETS}
        sources[source.__name__] = files if source is road else {**files, "gaps_db": 0}
    for number in range(40):
        measures = [
            {"source": rng.choice(["road", *sources]), "reduction_db": rng.randrange(10, 80) / 10}
            | rng.choice([{}, {}, {"periods": ["night"]}])
            for _ in range(1 + number % 3)
        ]
        if number >= 10:
            grids[f"area-{number}.asc"] = (area, number)
            measures = [{**measure, "area": f"area-{number}.asc"} for measure in measures]
        cost = (10 + number * 7 % 20) * (10_000 if number >= 10 else 20_000)
        proposals.append({"name": f"Plan {number}", "cost": cost, "measures": measures})

    folder.mkdir(parents=True, exist_ok=True)
    penalties = {"day": 0, "evening": 5, "night": 10}
    study = {"residents": "residents.asc", "sources": sources, "penalties_db": penalties, "proposals": proposals}
    (folder / "study.json").write_text(json.dumps(study, indent=2) + "\n")
    with Pool() as pool:
        pool.starmap(write, [(folder / name, columns, rows, *grids[name]) for name in grids], 1)


if __name__ == "__main__":
    if len(sys.argv) not in (2, 4):
        sys.exit(__doc__)
    make_city(Path(sys.argv[1]), *map(int, sys.argv[2:]))
