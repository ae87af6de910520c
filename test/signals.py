#!/usr/bin/env python3
"""Interrupts the built program while it maps the demo town over an earlier run's maps."""
import os
import shutil
import signal
import subprocess
from pathlib import Path

from helpers import PROGRAM, make_demo


def start(out, *options):
    # A program that a script starts in the background would ignore Ctrl-C.
    def as_in_a_terminal():
        for kind in [signal.SIGINT, signal.SIGTERM, signal.SIGHUP]:
            signal.signal(kind, signal.SIG_DFL)

    command = [PROGRAM, "map", "town", "--out", out, *options]
    return subprocess.Popen(command, stdout=subprocess.DEVNULL, preexec_fn=as_in_a_terminal)


def maps_in(folder):
    return {path.name: path.read_bytes() for path in Path(folder).glob("[!.]*")}


def file_numbers():
    return {entry.name: entry.inode() for entry in os.scandir("maps") if not entry.name.startswith(".")}


make_demo("town", "town")
PAVING = "--proposal=Quieter paving"
assert start("old").wait(60) == start("new", PAVING).wait(60) == 0
OLD, NEW = maps_in("old"), maps_in("new")
assert len(OLD) == 6 and all(OLD[name] != NEW[name] for name in OLD)

# The worst moment is just after the first map is replaced.
for attempt in range(40):
    shutil.rmtree("maps", ignore_errors=True)
    shutil.copytree("old", "maps")
    before = file_numbers()
    run = start("maps", PAVING)
    while file_numbers() == before and run.poll() is None:
        pass
    run.send_signal(signal.SIGINT)
    assert run.wait(60) in [0, -signal.SIGINT]
    still_old = [name for name, found in maps_in("maps").items() if found != NEW[name]]
    assert maps_in("maps") == NEW, (attempt, still_old)
