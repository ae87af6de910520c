#!/usr/bin/env python3
"""Draws censuses of every density, written in every way, and checks each count by exact arithmetic.

The proofs start from rounded cells, so this is what ties the counts to the digits in the grid.
"""
import random
import re
from decimal import ROUND_HALF_UP, Decimal
from pathlib import Path

from helpers import Report, grid_header, run, simple_study, write_study

# A barrier takes off 3 dB, so it helps just the cells at 56.
BAND_OF = {"50": 0, "56": 1, "60": 1, "70": 2, "-9999": 3}
BARRIERS = ["A", "B", "C"]
MAP = ["map", ".", "--out", "maps"]
RANK = ["rank", ".", "--below", "55"]


def write_grid(name, words, columns, indent=0):
    Path(f"{name}.asc").write_text(" " * indent + grid_header(columns, len(words) // columns) + " ".join(words))


def millionths(word):
    return 0 if word == "-9999" else int(Decimal(word).quantize(Decimal("1e-6"), ROUND_HALF_UP) * 10**6)


def shown(counts):
    places = next(places for places in [0, 3, 6] if all(count % 10 ** (6 - places) == 0 for count in counts))
    return [f"{Decimal(count) / 10**6:,.{places}f}" for count in counts]


def random_word(rng, whole_digits, places, odd_share):
    # Digits that are at or beside a tie are the likeliest to be rounded wrongly.
    digits = rng.choice(["0123456789", "0123456789", "0000000001", "0459", "9"])
    beyond = rng.choice(["5", "4" + "9" * rng.randrange(30), "5" + "0" * 20 + "1", f"{rng.randrange(10**15):015}"])
    whole = rng.randrange(min(10 ** rng.randint(0, whole_digits), 4_000_000))
    word = f"{whole}.{(''.join(rng.choices(digits, k=6)) + beyond)[:places]}".rstrip(".")
    if rng.random() >= odd_share:
        return word
    number = Decimal(word)
    shifted = f"{word.replace('.', '')}E{number.as_tuple().exponent:+03}"
    return rng.choice(["0", "-9999", f"{number:e}", shifted, f"+{word}", f"00{word}", re.sub(r"^0\.", ".", word)])


def check_random_study(seed):
    rng = random.Random(seed)
    columns, rows = (2111, 70) if seed % 100 == 99 else (rng.choice([1, 3, 40, 700]), rng.randint(1, 6))
    cells, residents = columns * rows, []
    style = rng.choice([0, 1, 2, 3, 7]), rng.choice([0, 3, 4, 5, 6, 7, 8, 10, 40, 40]), rng.choice([0, 0.02, 0.6])
    longest_run = rng.choice([1, 1, 300])
    while len(residents) < cells:
        residents += [random_word(rng, *style)] * min(rng.randint(1, longest_run), cells - len(residents))
    levels = rng.choices(list(BAND_OF), k=cells)
    areas = [rng.choices("01", k=cells) for _ in BARRIERS]

    # A grid whose header is far into its file goes through the plain reader.
    write_grid("residents", residents, columns, indent=rng.choice([0, 0, 0, 2000]))
    for name, words in zip(["road", *BARRIERS], [levels, *areas]):
        write_grid(name, words, columns)

    people = [millionths(word) for word in residents]
    by_band = [sum(count for count, level in zip(people, levels) if BAND_OF[level] == band) for band in range(4)]
    mapped = [row[-1] for row in Report(run(*MAP)).rows]
    assert mapped == shown([*by_band, sum(people)]), (seed, mapped, by_band)
    assert re.findall(r"<td>([\d,.]+)</td>", Path("maps/maps.html").read_text()) == mapped[:4], seed

    exposed = by_band[1] + by_band[2]
    helped = [sum(count for count, *cell in zip(people, levels, area) if cell == ["56", "1"]) for area in areas]
    texts = shown([exposed, by_band[3], *helped, *(exposed - count for count in helped)])
    ranked = Report(run(*RANK))
    assert list(ranked.figures.values()) == texts[:2], (seed, ranked.figures)
    assert ranked.rows == [
        [str(1 + sum(other > helped[at] for other in helped)), BARRIERS[at], texts[2 + at], texts[5 + at]]
        for at in sorted(range(3), key=lambda at: -helped[at])
    ], (seed, ranked.rows)


def write_exposed(residents, columns):
    """Every barrier helps all of these residents."""
    write_grid("residents", residents, columns)
    for name in ["road", *BARRIERS]:
        write_grid(name, ["56" if name == "road" else "1"] * len(residents), columns)


def check_total(total):
    assert Report(run(*MAP)).rows[-1] == ["total", total]
    assert Report(run(*RANK)).rows[0][:3] == ["1", "A", total]


def check_too_many():
    refusal = (1, "", "noisemap: residents.asc: it has more than 1,000,000,000,000 residents in all\n")
    page = Path("maps/maps.html").read_text()
    assert run(*MAP) == run(*RANK) == refusal
    assert Path("maps/maps.html").read_text() == page


proposals = [
    {"name": name, "measures": [{"source": "road", "reduction_db": 3, "area": f"{name}.asc"}]} for name in BARRIERS
]
write_study(".", simple_study(bands_db=[55, 65], proposals=proposals))
for seed in range(300):
    check_random_study(seed)

for word, total in [("0.0125", "12,500"), ("0.0004", "400")]:
    write_exposed([word] * 1_000_000, 1000)
    check_total(total)

# The limit is exact, to the millionth.
nearly_full = ["4000000"] * 249_999
write_exposed([*nearly_full, "3999999.999999", "0"], 53)
check_total("999,999,999,999.999999")
write_exposed([*nearly_full, "3999999.999999", "0.000001"], 53)
check_total("1,000,000,000,000")
write_exposed([*nearly_full, "3999999.999999", "0.000002"], 53)
check_too_many()

# In 64 bits these would wrap around to under the limit, whether in one stripe or in many.
for columns in [1000, 4_700_000]:
    for pair in [["4000000", "4000000"], ["4000000", "3999999"]]:
        write_exposed(pair * 2_350_000, columns)
        check_too_many()
