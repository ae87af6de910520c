#!/usr/bin/env python3
"""Runs the built program on the demo town, and checks all that it writes by a plain calculation."""
from helpers import Report, make_demo, run
from plain import PlainCity, check_map, read_map

TOLERANCE_DB = 0.01


def helped_in(folder):
    return Report(run("rank", folder, "--below", "55")).by_proposal("Brought below")


study = make_demo("town", "town")
town = PlainCity("town", study)
today = check_map(town, TOLERANCE_DB)
today_bands = read_map("band", int)
helped = helped_in("town")
assert list(helped.values()) == sorted(helped.values(), reverse=True)
for proposal in study["proposals"]:
    table = check_map(town, TOLERANCE_DB, proposal)
    assert all(after == before or after < before for after, before in zip(read_map("band", int), today_bands))
    assert helped[proposal["name"]] == table["below 55 dB"] - today["below 55 dB"] > 0

# A city of 16 such towns is read and combined on several cores, and has 16 times every count.
make_demo("town", "city", 4)
assert Report(run("map", "city", "--out", "maps")).by_band() == {band: 16 * today[band] for band in today}
assert read_map("band", int) == [
    band for at in range(0, len(today_bands), 320) for band in today_bands[at : at + 320] * 4
] * 4
assert helped_in("city") == {name: 16 * helped[name] for name in helped}
