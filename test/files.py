#!/usr/bin/env python3
"""Tries the built program on studies and output folders that are named in awkward ways."""
import json
import os
import subprocess
import tempfile
from pathlib import Path

TOP = Path.cwd()
GRID = "ncols 2\nnrows 1\nxllcorner 0\nyllcorner 0\ncellsize 1\n1 0\n"


def new_study(**renamed):
    """Moves to an empty folder, and makes a study there. Each grid is named after its job."""
    os.chdir(tempfile.mkdtemp(dir=TOP))
    names = {job: job for job in ["residents", "day", "evening", "night", "area"]} | renamed
    measure = {"source": "road", "reduction_db": 3, "area": names["area"]}
    study = {
        "residents": names["residents"],
        "sources": {"road": {period: names[period] for period in ["day", "evening", "night"]}},
        "penalties_db": {"day": 0, "evening": 5, "night": 10},
        "proposals": [{"name": "Paving", "measures": [measure]}],
    }
    Path("town").mkdir()
    Path("town/study.json").write_text(json.dumps(study))
    for name in names.values():
        Path("town", name).write_text(GRID)


def map_to(out):
    done = subprocess.run([os.environ["PROGRAM"], "map", "town", "--out", out], capture_output=True, text=True, timeout=60)
    return done.returncode, done.stderr.splitlines()[-1:]


def contents(folder):
    return {path.name: path.readlink() if path.is_symlink() else path.read_bytes() for path in Path(folder).iterdir()}


def expect_kept(name, out="town"):
    before = contents("town")
    assert map_to(out) == (2, [f"noisemap: --out would overwrite the study's {name}"]), (name, out, list(before))
    assert contents("town") == before


# study.json is one of the study's files too.
new_study()
Path("town/study.json").rename("town/maps.html")
Path("town/study.json").symlink_to("maps.html")
expect_kept("study.json")

# A map doesn't take the place of an area that's still to be drawn.
new_study(area="loudest.asc")
Path("town/loudest.asc").unlink()
expect_kept("loudest.asc")
