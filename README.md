# noisemap

Adds road, rail and aircraft noise grids into one daily exposure map, and ranks quieting proposals by
how many residents they bring below a level that you choose. It also finds the best package of
proposals within a budget.

## Try it

    stet build -o tmp/noisemap
    python3 demo/make_town.py tmp/town
    tmp/noisemap map tmp/town --out tmp/maps
    tmp/noisemap rank tmp/town --below 55
    tmp/noisemap choose tmp/town --below 55 --budget 4500000
    tmp/noisemap map tmp/town --out tmp/both --proposal "Quieter paving" --proposal "Motorway barrier"

`map` writes the maps, which you can see by opening tmp/maps/maps.html, and counts the residents:

    Band  Level               Residents
       1  below 55 dB         3,491.950
       2  55 to under 60 dB  19,202.297
       3  60 to under 65 dB  14,744.375
       4  65 to under 70 dB   5,342.094
       5  70 to under 75 dB     788.723
       6  75 dB or more           0.000
          lacking data          120.279
          total              43,689.718

`rank` compares each proposal, by itself, with today:

    Residents at or above 55 dB today: 40,077.489
    Residents lacking data, who aren't counted here: 120.279

    Rank  Proposal             Brought below  Still at or above
       1  Quieter paving           6,112.067         33,965.422
       2  Motorway barrier         5,239.541         34,837.948
       3  Slower main streets      2,073.491         38,003.998
       4  Rail dampers             1,005.101         39,072.388
       5  No night flights           734.060         39,343.429

Those counts don't add up, since proposals may help the same people, or help some only together.
`choose` finds the package of proposals that brings the most residents below the level:

    Residents at or above 55 dB today: 40,077.489
    Residents lacking data, who aren't counted here: 120.279

    Proposal                  Cost      Alone  Lost without it
    Quieter paving       2,400,000  6,112.067        6,936.064
    Slower main streets    150,000  2,073.491        2,461.667
    Motorway barrier     1,800,000  5,239.541        5,675.362

    Cost: 4,350,000 of 4,500,000
    Brought below: 14,249.096
    Still at or above: 25,828.393

- "Alone" is `rank`'s count. "Lost without it" is how many fewer the package would help with just that
  proposal dropped.
- A package is allowed if it's within the budget, and has at most one proposal of each group, every
  `--with NAME` and no `--without NAME`. Both options can be repeated.
- A tie goes to the cheaper package, then to the one with fewer proposals, and then to the one that has
  the study's earliest proposal on which they differ.
- **If more than 1,048,576 packages are allowed, `choose` refuses,** and never guesses. So any twenty
  proposals get an answer. For more, lower the budget or use `--with` and `--without`.
- To map a package, give `map` a `--proposal` for each of its proposals.

Every count is the exact sum of its cells. A table has no places if all of its counts are whole, three
if they're all whole thousandths, and otherwise six.

The program exits with 1 for a mistake in the study or too many packages, 2 for a wrong command line,
and 3 if its output couldn't be written.

## A study

A study is a folder with a study.json and the grids that it names. Grids are Esri ASCII files (.asc),
and all have to cover the same cells. A grid needn't end with a line break, so a file that was cut off
inside its last value, as from 75 to 7, can't be noticed. Rows may be wrapped, so only a grid's number of
values is checked. If one row lacks a value and a later one has one too many, the cells between them
move, and that can't be noticed either.

A value means "no data" if it's nan, or if it rounds to the same 32-bit float as the header's
NODATA_value, which is -9999 if there's none. So -99.90000152587890625 is a gap under a mark of -99.9. A
mark that's too large for a 32-bit float has to match as a 64-bit one. **Any other value is taken at its
word:** -99 is a very quiet level unless it's the mark, so check that the header has the right one.

```json
{
  "residents": "residents.asc",
  "sources": {
    "road": { "day": "road-day.asc", "evening": "road-evening.asc", "night": "road-night.asc" },
    "aircraft": {
      "day": "aircraft-day.asc", "evening": "aircraft-evening.asc", "night": "aircraft-night.asc",
      "gaps_db": 0
    }
  },
  "penalties_db": { "day": 0, "evening": 5, "night": 10 },
  "hours": { "day": 12, "evening": 4, "night": 8 },
  "bands_db": [55, 60, 65, 70, 75],
  "proposals": [
    {
      "name": "Slower streets at night",
      "cost": 150000,
      "group": "speed limits",
      "measures": [{ "source": "road", "reduction_db": 2.5, "periods": ["night"], "area": "streets.asc" }]
    },
    {
      "name": "Motorway deck",
      "cost": 9000000,
      "measures": [{ "source": "road", "target_db": 50, "periods": ["day"], "area": "deck.asc" }]
    }
  ]
}
```

- `sources` has one or more of `road`, `rail` and `aircraft`. A cell with no data in any of their
  grids lacks data, unless that source has a `gaps_db`, which is the level to assume there.
- `hours` and `bands_db` may be left out, and are then as above. Each number starts a band.
- Each cell's residents are rounded to a millionth of a person, with a half rounding up, and then have
  to be from 0 to 4,000,000. A study with more than a million million residents in all is refused.
- A measure either takes `reduction_db` off one source, or brings it down to `target_db`. It applies all
  day unless it lists `periods`, and everywhere unless it has an `area`, which is a grid with 1 where
  the change is heard and 0 elsewhere. A measure with both entries, or neither, is refused.
- A target is a level like those in the source's grids, before the period's penalty. It's from -200 to
  200 dB, with at most two places. A level that's already lower stays as it is, and so does a gap.
- Where the measures of a proposal or a package overlap, the lowest target counts, and then all of the
  reductions come off. So a road at 70 dB, with that deck and 3 dB of quieter paving, comes to 47 dB.
- A `cost` is a whole number from 0 to a million million, as a budget is. Only `choose` needs it. A
  `--without` proposal needs neither a cost nor its areas.
- Proposals with the same `group` are alternatives, such as a low and a high barrier, and are never
  chosen or mapped together. A proposal needn't have one.

A cell's daily level is 10 log10 of the sum, over the sources and periods, of
hours / 24 × 10^((level + penalty) / 10). With the numbers above, that's Lden.

| `map` writes | With each cell's |
|-|-|
| level.asc | daily level, in dB |
| band.asc | band, numbered as in the table |
| loudest.asc | loudest source: 1 for road, 2 for rail and 3 for aircraft |
| band.png, loudest.png, maps.html | the last two as pictures, and a page with their legends |

`map` exits with 2, and writes nothing, if a map would land where a study's file is or should be. That
covers the mapped study, and one whose valid study.json is in the `--out` folder itself, as far as its
names and links stay inside that folder. **Any other file with a map's name is replaced without a
word,** even a grid of a study whose study.json is in a folder above, or has a mistake.

After one Ctrl-C, SIGTERM or SIGHUP, the six files are all old or all new, and if they're old `map` doesn't
exit with 0. **A forced kill, a second Ctrl-C, a power cut or a failing disk may still leave some old and
some new,** and nothing in the folder says so. Run `map` again after one of those.

## Speed

`python3 demo/make_city.py tmp/city` makes a city of 31 million cells, with 3.3 GB of grids and 40
proposals whose areas take 1.8 GB more. On four cores of an Intel Xeon, with the grids in the system's
cache and the maps on a RAM disk:

| | Time | Without AVX-512 | Memory |
|-|-|-|-|
| `map`, with or without a proposal | 0.30 s | 0.41 s | 23 MB |
| `rank` | 0.41 s | 0.55 s | 19 MB |

Nearly half of that time is the system's, in reading and writing the files. All of the grids are read
in step, a stripe of rows at a time, and the maps are written on the way. So a taller city takes
hardly any more memory.

A study takes longer, and up to a few bytes for each cell of each grid, if it has a mistake, a header
or a value of over 1,000 bytes, or more grids than the system lets a program have open. Its grids are
then loaded one at a time. Values with exponents, such as 5.53e1, are slow to read too.

`choose`, with `--below 55` on the same machine:

| Study | Allowed packages | Time | Memory |
|-|-|-|-|
| That city, with `--budget 1100000` | 573,864 | 2.0 s | 245 MB |
| The demo town, with 5 citywide proposals and 15 small ones | 1,048,576 | 0.1 to 1.3 s | 130 to 270 MB |
| The demo town, with 20 citywide proposals that all differ | 1,048,576 | 45 to 55 s | 165 MB |
| The demo town, with 1,400 small proposals that overlap | 980,701 | 32 to 52 s | 160 MB |

It keeps each inhabited cell that's at or above the level in memory, so a larger city does take more.
Cells that are in the same areas are tried together, once for each different set of targets and
reductions that the packages come to there. So each proposal can double the time for the cells that it
reaches. Twenty that all cover a large city could take over an hour, if the budget allows every mix.

**Areas that overlap slow `choose` down, even if each is small,** since few cells are then in just the same
ones. In the last row, each proposal costs 1 and takes 3 dB off the road within 20 cells of a random
place, and the budget is 2. `rank` takes 0.1 s on that study. `choose` shows no progress while it works.

## What's proved, and what's only tested

The proofs are about the code that an ordinary run uses. They start from the grids' values, once those
are read and rounded, and end at the counts and each cell's results, before those are written out.
**Reading the files, and writing the maps and tables, are only tested.** Each rule names the modules
that have its claims, and `stet prove --list-claims` lists them.

Bands and counts go by a cell's daily level as level.asc gives it. So a cell that the formula puts within
0.02 dB of a band's edge, or of `--below`, may be counted on either side.

Proved:
- **Every resident is counted once,** in the band of their own cell's level or as lacking data. (census,
  tiles, schedule)
- **A grid has exactly one value for each cell,** and the same rows and columns as the residents' grid,
  or it's refused. (schedule, grid, layers)
- **A measure changes only its own source, in its own periods and area.** A level that's above the
  lowest target there comes down to it, and then loses just the reductions, down to -200 dB. (quieting)
- **The order of the measures in a proposal or a package never changes a cell's level.** (quieting,
  credits)
- **Quieting never raises a cell's daily level, or moves it into a louder band,** even by rounding.
  (quieting, sounds)
- **A gap is never passed off as quiet,** unless its source has a `gaps_db`, which is then taken as the
  level there. A cell with any other gap has no level, band or loudest source, and its residents count
  as lacking data. No other cell lacks data, and no measure makes or fills a gap. Recognizing a grid's
  mark for no data is only tested. (rules, exposure, sounds, counts)
- **A cell's daily level is within 0.02 dB of the formula above,** worked out in 64-bit floats from the
  rounded levels. This takes the standard library's `pow` to be right. (proofs/accuracy)
- **Each cell gets its own level, band and loudest source.** The loudest is the one with the most daily
  energy by the program's own figures, so a near tie may go either way. (census, mixing)
- **A proposal is credited with exactly the residents that it brings below the level,** and so with no
  more than are at or above it today. The shortcuts that make `rank` quick never change a count.
  (ranking, sample, estimates)
- **The ranking lists each proposal once,** and never behind one that helps fewer residents. (ranking)
- **The chosen package is allowed, and no allowed package helps more residents, or as many for less
  money.** Any other tie is settled as described above. (choosing, packages, main)
- **A package is credited with exactly the residents that it brings below the level,** each once. A map
  of the package shows that many more below the level than today's does. The count for the package with
  any one proposal dropped is exact too. (choosing, credits, zones, homes, counts)
- **A table has the fewest decimal places that show its counts in full,** out of none, three and six.
  That's proved for the counts that the places are chosen from. That every printed count fits them is
  checked on every call. (report)

The city is shared among the processor's cores in stripes of rows, and a proof can't follow work from one
core to another. So two things that the rules above rely on are checked on every run. A failure would be
a bug, and stops the program before it prints a table or replaces a map.
- Every grid was read to its end, and every stripe was handed to a core.
- The stripes that are added up cover the city from its first cell to its last, with none repeated.

Only tested:
- That each value in a grid is found once and read rightly, and that an unreadable one is refused. The
  fast reader is compared with a plain one, and the counts of random censuses with exact arithmetic.
- That each piece of a grid that a core reads is put in the right place, in the right grid.
- That the proved code is given what you asked for: the study's grids, hours, penalties, `gaps_db`, bands
  and measures, the level for `--below`, and just the proposals that `map` is told to take. It's proved
  that the costs, groups, budget, `--with` and `--without` become the right terms for a package, but only
  tested that `choose` then uses those terms.
- That a measure with both entries, neither or a bad target is refused, and whatever else `choose` and
  `map` refuse.
- That the limits are exactly a million million residents and 1,048,576 packages.
- How near two grids' edges have to be for them to cover the same ground.
- That the maps, pictures and tables show what was worked out, with each cell in its place. That includes
  the subtractions for "Still at or above" and "Lost without it". Every cell of the demo town, and of a
  city of several stripes, is compared with a plain calculation.
- That the maps never overwrite the files of the mapped study, or of one in their folder. It's only proved
  that both are checked first.
- That one signal leaves the maps all old or all new, and ends the run promptly. It's only proved that maps
  are put in place while signals are being caught.
- That each map is replaced whole, despite a kill, a power cut or a failing disk.
- That a run finishes, that it accepts a valid study, and that `rank`'s shortcuts settle most cells.
