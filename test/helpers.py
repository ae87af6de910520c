"""What the scripts share: running the built program, reading its tables, and making studies."""
import json
import os
import re
import subprocess
import sys
from decimal import Decimal
from pathlib import Path
from typing import NamedTuple

PROGRAM = os.environ["PROGRAM"]
DEMO = Path(__file__).resolve().parent.parent / "demo"


class Result(NamedTuple):
    code: int
    printed: str
    errors: str


def run(*arguments, cores=None, timeout=60):
    environment = os.environ | ({"STET_CORES": str(cores)} if cores else {})
    command = [PROGRAM, *map(str, arguments)]
    done = subprocess.run(command, env=environment, capture_output=True, text=True, timeout=timeout)
    return Result(done.returncode, done.stdout, done.stderr)


def to_number(text):
    return Decimal(text.replace(",", ""))


class Report:
    """What a run printed, which has to have succeeded.

    `rows` has the table's texts, below its `headings`. `figures` has the text after each label, as in "Cost: 5 of 9".
    """

    def __init__(self, result):
        assert (result.code, result.errors) == (0, ""), result
        lines = result.printed.splitlines()
        table = [re.split(r"  +", line.strip()) for line in lines if "  " in line]
        self.headings, *self.rows = table or [[]]
        self.figures = dict(line.split(": ") for line in lines if ": " in line)

    def by_band(self):
        """The residents in each row of `map`'s table, by its label. The last two rows have no number."""
        return {label: to_number(count) for *_, label, count in self.rows}

    def by_proposal(self, heading):
        """One column of `rank`'s or `choose`'s table."""
        name, column = self.headings.index("Proposal"), self.headings.index(heading)
        return {row[name]: to_number(row[column]) for row in self.rows}


def make_demo(kind, folder, *size):
    """Makes the demo "town" or "city", and returns its study."""
    subprocess.run([sys.executable, DEMO / f"make_{kind}.py", folder, *map(str, size)], check=True)
    return json.loads(Path(folder, "study.json").read_text())


def simple_study(source="road", levels="road.asc", **entries):
    """It has one source, with one grid for all day and no penalties, so that grid has its daily levels."""
    return {
        "residents": "residents.asc",
        "sources": {source: {"day": levels, "evening": levels, "night": levels}},
        "penalties_db": {"day": 0, "evening": 0, "night": 0},
    } | entries


def write_study(folder, study):
    Path(folder, "study.json").write_text(json.dumps(study))


def grid_header(columns, rows):
    return f"ncols {columns}\nnrows {rows}\nxllcorner 0\nyllcorner 0\ncellsize 10\n"
