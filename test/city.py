#!/usr/bin/env python3
"""Runs the built program on a city of many stripes, by each of the ways that it can read one."""
import resource
from pathlib import Path

from helpers import Report, make_demo, run


def files_in(folder):
    return {path.name: path.read_bytes() for path in Path(folder).iterdir()}


def mapped(cores=4):
    return run("map", "city", "--out", "maps", "--proposal", "Plan 11", cores=cores), files_in("maps")


def ranked(cores=4):
    return run("rank", "city", "--below", "55", cores=cores)


def chosen(cores=4):
    return run("choose", "city", "--below", "55", "--budget", "600000", "--with", "Plan 11", cores=cores)


def mapped_below(names):
    options = [f"--proposal={name}" for name in names]
    return Report(run("map", "city", "--out", "other", *options, cores=4)).by_band()["below 55 dB"]


make_demo("city", "city", 1003, 700)
maps, ranking = mapped(1), ranked(1)
assert (maps[0].code, len(maps[1]), ranking.code) == (0, 6, 0)
for cores in [2, 4, 11]:
    assert (mapped(cores), ranked(cores)) == (maps, ranking)

# A proposal is credited with the change in the quietest band of its own map.
today, helped = mapped_below([]), Report(ranking).by_proposal("Brought below")
for name in [f"Plan {number}" for number in range(40)]:
    assert helped[name] == mapped_below([name]) - today

# So is a package.
choice = chosen(1)
assert chosen(4) == chosen(11) == choice
package = Report(choice)
after = mapped_below(name for name, *_ in package.rows)
assert package.figures["Brought below"] == f"{after - today:,}"

# A grid whose header is far into its file goes through the plain reader.
for name in ["residents", "road-day", "rail-night", "aircraft-evening", "area-11"]:
    path = Path(f"city/{name}.asc")
    text = path.read_bytes()
    path.write_bytes(b" " * 2000 + text)
    assert mapped() == maps
    path.write_bytes(text)

# So does one with a very long word, which isn't noticed until half of the maps are written.
path = Path("city/road-day.asc")
text = path.read_bytes()
middle = text.index(b" ", len(text) // 2)
path.write_bytes(text[:middle] + b"0" * 600_000 + text[middle:])
assert (mapped(), ranked(), chosen()) == (maps, ranking, choice)
path.write_bytes(text)

# A mistake in the very last cell leaves the old maps as they were, and no new folder.
path = Path("city/road-night.asc")
text = path.read_bytes()
path.write_bytes(text.rsplit(b" ", 1)[0] + b" 201\n")
message = 'noisemap: road-night.asc: row 700, column 1003 is "201", but must be a level from -200 to 200 dB\n'
assert mapped() == ((1, "", message), maps[1])
assert run("map", "city", "--out", "new", cores=4) == (1, "", message)
assert not Path("new").exists()
path.write_bytes(text)

# A study may have more grids than can be open at once.
for limit in [96, 64, 48, 32]:
    resource.setrlimit(resource.RLIMIT_NOFILE, (limit, limit))
    assert (mapped(), ranked(), chosen()) == (maps, ranking, choice)
