#!/usr/bin/env python3
"""Checks every cell of a city of several stripes, with gaps, by a plain calculation.

This covers what the proofs leave out: reading the grids, handing stripes to cores and writing.
"""
from helpers import Report, make_demo, run, to_number, write_study
from plain import PlainCity, check_map

# The aircraft's levels have more places than the program keeps, which adds 0.005 dB to town.py's tolerance.
TOLERANCE_DB = 0.015

# Rows are longer than a tile, and the last stripe is short.
study = make_demo("city", "city", 2111, 101)
del study["sources"]["aircraft"]["gaps_db"]
citywide = {"source": "road", "reduction_db": 2.5, "periods": ["evening", "night"]}
strip = {"source": "road", "reduction_db": 6, "area": "area-11.asc"}
other_strip = {"source": "road", "reduction_db": 4, "area": "area-13.asc"}
proposals = {"Citywide": [citywide], "Local": [strip, strip, other_strip], "Mixed": [strip, citywide]}
deck = {"source": "road", "target_db": 47.25, "area": "area-11.asc"}
night_limits = [{"source": source, "target_db": 40, "periods": ["night"]} for source in ["road", "aircraft"]]
proposals |= {"Limits": night_limits, "Deck": [citywide, deck, *night_limits]}
study["proposals"] = [{"name": name, "measures": measures} for name, measures in proposals.items()]
write_study("city", study)

city = PlainCity("city", study)
quiet, *exposed, lacking_data, _ = check_map(city, TOLERANCE_DB).values()
ranking = Report(run("rank", "city", "--below", "55"))
assert lacking_data > 0 and [to_number(text) for text in ranking.figures.values()] == [sum(exposed), lacking_data]
for proposal in study["proposals"]:
    helped = check_map(city, TOLERANCE_DB, proposal)["below 55 dB"] - quiet
    assert ranking.by_proposal("Brought below")[proposal["name"]] == helped > 0
    assert ranking.by_proposal("Still at or above")[proposal["name"]] == sum(exposed) - helped
