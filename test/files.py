#!/usr/bin/env python3
"""Tries the built program on studies and output folders that are named in awkward ways."""
import fcntl
import os
import shutil
import tempfile
import time
from concurrent.futures import ThreadPoolExecutor
from itertools import product
from pathlib import Path

from helpers import grid_header, run, write_study

TOP = Path.cwd()
GRID = grid_header(2, 1) + "1 0\n"
GRIDS = ["residents", "day", "evening", "night", "area"]


def new_study(**renamed):
    """Moves to an empty folder, and makes a study there. Each grid is named after its job."""
    os.chdir(tempfile.mkdtemp(dir=TOP))
    names = {job: job for job in GRIDS} | renamed
    measure = {"source": "road", "reduction_db": 3, "area": names["area"]}
    study = {
        "residents": names["residents"],
        "sources": {"road": {period: names[period] for period in ["day", "evening", "night"]}},
        "penalties_db": {"day": 0, "evening": 5, "night": 10},
        "proposals": [{"name": "Paving", "cost": 1, "measures": [measure]}],
    }
    Path("town").mkdir()
    write_study("town", study)
    for name in names.values():
        Path("town", name).parent.mkdir(parents=True, exist_ok=True)
        Path("town", name).write_text(GRID)


def ending(*arguments):
    """A run's exit code, and its last message if it has any."""
    result = run(*arguments)
    return result.code, result.errors.splitlines()[-1:]


def map_to(out):
    return ending("map", "town", "--out", out)


def contents(folder):
    """All that's in a folder and below it."""
    return {
        path.name: path.readlink() if path.is_symlink() else contents(path) if path.is_dir() else path.read_bytes()
        for path in Path(folder).iterdir()
    }


def expect_refusal(out, code, message):
    before = contents("town")
    result = map_to(out)
    assert result == (code, [f"noisemap: {message}"]), (out, message, result)
    assert contents("town") == before


# The maps may go beside the study's files, again and again.
new_study()
STUDY = contents("town")
assert map_to("town") == map_to("town") == (0, [])
assert STUDY.items() < contents("town").items()
MAPS = sorted(contents("town").keys() - STUDY.keys())

# No map lands where one of the study's names leads, whether or not anything is there yet.
for output, is_missing, out in product(MAPS, [False, True], ["town", "town/../town/"]):
    for job in GRIDS:
        new_study(**{job: output})
        if is_missing:
            Path("town", output).unlink()
        expect_refusal(out, 2, f"--out would overwrite the study's {output}")

    for name in STUDY:
        new_study()
        Path("town", name).rename(f"town/{output}")
        Path("town", name).symlink_to(output)
        if is_missing and name in GRIDS:
            Path("town", output).unlink()
            expect_refusal(out, 1, f"{name}: it's a link to nothing")
        else:
            expect_refusal(out, 2, f"--out would overwrite the study's {name}")

# Nor does the output folder have to be there yet.
new_study()
Path("town/study.json").write_bytes(STUDY["study.json"].replace(b': "area"', b': "maps/band.asc"'))
expect_refusal("town/maps", 2, "--out would overwrite the study's maps/band.asc")

# Nor can a link to that folder bring a map to where an area is missing.
new_study(area="areas/loudest.asc")
shutil.rmtree("town/areas")
Path("town/areas").symlink_to("maps")
expect_refusal("town/maps", 1, "areas/loudest.asc: areas is a link to nothing")

# Any step of a grid's path may be a link, but every command refuses one that leads to nothing.
WITHOUT_AREA = [["map", "town", "--out", "town/maps"], ["choose", "town", "--below=55", "--budget=1", "--without=Paving"]]
WITH_AREA = [
    ["map", "town", "--out", "town/maps", "--proposal=Paving"],
    ["rank", "town", "--below=55"],
    ["choose", "town", "--below=55", "--budget=1"],
]
for job, name, step in product(GRIDS, ["a/b/band.asc", "./a//b/./band.asc"], ["a", "a/b", "a/b/band.asc"]):
    for target in ["maps", "maps/deeper", "another-link", "/absolute"]:
        new_study(**{job: name})
        link = Path("town", step)
        moved = link.rename(link.with_name("moved"))
        link.with_name("another-link").symlink_to("gone")
        link.symlink_to(link.absolute().with_name("gone") if target == "/absolute" else target)
        before = contents(".")
        culprit = "it's" if step == "a/b/band.asc" else f"{step} is"
        for command in WITHOUT_AREA + WITH_AREA:
            result = ending(*command)
            assert result == (1, [f"noisemap: {name}: {culprit} a link to nothing"]), (command, step, target, result)
            assert contents(".") == before

    link.unlink()
    link.symlink_to(moved.name)
    for command in WITHOUT_AREA + WITH_AREA:
        assert ending(*command) == (0, []), (command, step)

    # An area that isn't needed may be simply missing, and so may its folder.
    link.unlink()
    for command in WITHOUT_AREA + WITH_AREA:
        is_needed = job != "area" or command in WITH_AREA
        assert ending(*command) == ((1, [f"noisemap: {name}: no such file or folder"]) if is_needed else (0, []))

# An unneeded area may even name the study's folder.
new_study()
Path("town/study.json").write_bytes(Path("town/study.json").read_bytes().replace(b': "area"', b': "."'))
assert map_to("maps") == (0, [])

# A grid that can't be reached is a mistake in the study, whatever is in the output folder.
INVALID = "the path or the operation is invalid"
for job, out in product(GRIDS, ["old", "new", "town"]):
    for target, reason in [("../old/band.asc", "access is denied"), (job, INVALID), ("x" * 300, INVALID)]:
        new_study()
        assert map_to("old") == (0, [])
        Path("town", job).unlink()
        Path("town", job).symlink_to(target)
        expect_refusal(out, 1, f"{job}: {reason}")


def with_neighbor(**names):
    """Makes a study to map in source/, and one with those names in town/, whose grids are left to the caller."""
    new_study()
    shutil.copytree("town", "source")
    text = Path("town/study.json").read_text()
    for job, name in names.items():
        Path("town", job).unlink()
        text = text.replace(f': "{job}"', f': "{name}"')
    Path("town/study.json").write_text(text)
    Path("town/sub").mkdir()


def expect_spared(name, out="town"):
    """The run is refused just if the system says that the name leads to where a map goes."""
    before = contents("town")
    result = ending("map", "source", "--out", out)
    if Path("town", name).resolve() in [Path("town", output).absolute() for output in MAPS]:
        assert result == (2, [f"noisemap: --out would overwrite {name}, of the study in that folder"]), (name, result)
        assert contents("town") == before
    else:
        after = contents("town")
        assert result[0] == 0 and after.keys() == before.keys() | MAPS, (name, result)
        assert before.items() <= after.items()


# A study in the output folder is spared too, however its name leads to a file or to where one is missing.
ROUTES = [
    ("@", {}),
    ("./@", {}),
    ("sub/../@", {}),
    ("link", {"link": "@"}),
    ("link", {"link": "TOWN/@"}),
    ("sub/link", {"sub/link": "@"}),
    ("sub/link", {"sub/link": "../@"}),
    ("link", {"link": "sub/next", "sub/next": "../@"}),
    ("here/@", {"here": "."}),
    ("here/link", {"here": "sub", "sub/link": "../@"}),
    ("nowhere/@", {"nowhere": "gone"}),
]
for job, file, (name, links), is_missing in product(GRIDS, [*MAPS, "other.asc"], ROUTES, [False, True]):
    name = name.replace("@", file)
    with_neighbor(**{job: name})
    for link, target in links.items():
        Path("town", link).symlink_to(target.replace("@", file).replace("TOWN", str(Path("town").absolute())))
    if not is_missing:
        Path("town", name).resolve().parent.mkdir(exist_ok=True)
        Path("town", name).resolve().write_text(GRID)
    expect_spared(name, "town" if is_missing else "source/../town/")

# So is its study.json.
with_neighbor()
Path("town/study.json").rename("town/maps.html")
Path("town/study.json").symlink_to("maps.html")
expect_spared("study.json")

# A mistake in one of its names neither stops the run nor leaves the rest unprotected.
for (mistake, target), name in product(
    [("../elsewhere", None), ("", None), *(("a", to) for to in ["a", "gone", "gone/../a", "day/../a", "../source/day"])],
    ["level.asc", "other.asc"],
):
    with_neighbor(residents=mistake, night=name)
    Path("town", name).write_text(GRID)
    if target:
        Path("town", mistake).symlink_to(target)
    expect_spared(name)

# Whatever else is called study.json protects nothing, unless it might be a study and can't be read.
for make, code in [
    (lambda path: path.write_bytes(b"\xff"), 0),
    (Path.mkdir, 0),
    (os.mkfifo, 0),
    (lambda path: path.symlink_to("gone"), 0),
    (lambda path: path.symlink_to("study.json"), 0),
    (lambda path: path.symlink_to("../town/study.json"), 2),
]:
    new_study()
    Path("maps").mkdir()
    make(Path("maps/study.json"))
    assert (map_to("maps")[0], Path("maps/level.asc").exists()) == (code, code == 0)

# The output folder may be spelled in any way that the system accepts.
for out in ["maps/", "maps/.", "maps/./", "./maps//", "town/../maps/."]:
    new_study()
    assert map_to(out) == map_to(out) == (0, []), out
    assert sorted(contents("maps")) == MAPS

# A run waits for its turn, even if the run before it fails and removes the folder.
new_study()
Path("maps").mkdir()
held = os.open("maps", os.O_RDONLY)
fcntl.flock(held, fcntl.LOCK_EX)
with ThreadPoolExecutor() as pool:
    waiting = pool.submit(map_to, "maps")
    time.sleep(0.3)
    Path("maps").rmdir()
    os.close(held)
    assert waiting.result() == (0, []), waiting.result()
assert sorted(contents("maps")) == MAPS
