# noisemap

Adds road, rail and aircraft noise grids into one daily exposure map, and ranks quieting proposals by
how many residents they bring below a level that you choose.

## Try it

    stet build -o tmp/noisemap
    python3 demo/make_town.py tmp/town
    tmp/noisemap map tmp/town --out tmp/maps
    tmp/noisemap rank tmp/town --below 55
    tmp/noisemap map tmp/town --out tmp/barrier --proposal "Motorway barrier"

`map` writes the maps, which you can see by opening tmp/maps/maps.html, and counts the residents:

    Band  Level               Residents
       1  below 55 dB         3,491.950
       2  55 to under 60 dB  19,202.297
       3  60 to under 65 dB  14,744.375
       4  65 to under 70 dB   5,342.094
       5  70 to under 75 dB     788.723
       6  75 dB or more           0.000
          lacking data          120.279
          total              43,689.718

`rank` compares each proposal, by itself, with today:

    Residents at or above 55 dB today: 40,077.489
    Residents lacking data, who aren't counted here: 120.279

    Rank  Proposal             Brought below  Still at or above
       1  Quieter paving           6,112.067         33,965.422
       2  Motorway barrier         5,239.541         34,837.948
       3  Slower main streets      2,073.491         38,003.998
       4  Rail dampers             1,005.101         39,072.388
       5  No night flights           734.060         39,343.429

It exits with 1 for a mistake in the study, 2 for a wrong command line, and 3 if its output couldn't
be written.

## A study

A study is a folder with a study.json and the grids that it names. Grids are Esri ASCII files (.asc),
and all have to cover the same cells.

```json
{
  "residents": "residents.asc",
  "sources": {
    "road": { "day": "road-day.asc", "evening": "road-evening.asc", "night": "road-night.asc" },
    "aircraft": {
      "day": "aircraft-day.asc", "evening": "aircraft-evening.asc", "night": "aircraft-night.asc",
      "gaps_db": 0
    }
  },
  "penalties_db": { "day": 0, "evening": 5, "night": 10 },
  "hours": { "day": 12, "evening": 4, "night": 8 },
  "bands_db": [55, 60, 65, 70, 75],
  "proposals": [
    {
      "name": "Slower streets at night",
      "measures": [{ "source": "road", "reduction_db": 2.5, "periods": ["night"], "area": "streets.asc" }]
    }
  ]
}
```

- `sources` has one or more of `road`, `rail` and `aircraft`. A cell with no data in any of their
  grids lacks data, unless that source has a `gaps_db`, which is the level to assume there.
- `hours` and `bands_db` may be left out, and are then as above. Each number starts a band.
- A measure takes `reduction_db` off one source. It applies all day unless it lists `periods`, and
  everywhere unless it has an `area`, which is a grid with 1 where the change is heard and 0 elsewhere.

A cell's daily level is 10 log10 of the sum, over the sources and periods, of
hours / 24 × 10^((level + penalty) / 10). With the numbers above, that's Lden.

| `map` writes | With each cell's |
|-|-|
| level.asc | daily level, in dB |
| band.asc | band, numbered as in the table |
| loudest.asc | loudest source: 1 for road, 2 for rail and 3 for aircraft |
| band.png, loudest.png, maps.html | the last two as pictures, and a page with their legends |

## Speed

`python3 demo/make_city.py tmp/city` makes a city of 31 million cells, with 3.3 GB of grids and 40
proposals whose areas take 1.8 GB more. On four cores of an AMD EPYC, with the files in the system's
cache:

| | Time | Without AVX-512 | Memory |
|-|-|-|-|
| `map`, with or without a proposal | 0.24 s | 0.33 s | 21 MB |
| `rank` | 0.22 s | 0.34 s | 17 MB |

Nearly half of that time is the system's, in reading and writing the files. All of the grids are read
in step, a stripe of rows at a time, and the maps are written on the way. So a taller city takes no
more memory.

A study takes longer, and up to a few bytes for each cell of each grid, if it has a mistake, a header
or a value of over 1,000 bytes, or more grids than the system lets a program have open. Its grids are
then loaded one at a time. Values with exponents, such as 5.53e1, are slow to read too.

## What's proved, and what's only tested

Proved:
- In each tile of cells that's mapped, every resident is counted exactly once, in the band of their
  cell's level or as lacking data, and adding one tile's counts to another's loses nobody. Reading the
  grids, that each cell is in just one tile and each tile is added once, and printing the counts, are
  only tested.
- A lower level is never in a louder band.
- A measure never raises a source's level, and never makes or fills a gap in its data.
- The ranking lists each proposal once, and never behind one with a lower count of residents helped.
  Working out those counts is only tested.
- A grid that's loaded whole has exactly one value for each cell. For grids that are read in step, as
  they usually are, that's only tested.

Only tested:
- Levels are within a tenth of a decibel of a plain calculation. The tests ask for a hundredth, on
  random cities and on the demo town. Both conversions, to energy and back, are tried on their whole
  range.
- A quieter source never gives a louder daily level, which links the second and third proofs above.
  Both conversions are tried on their whole range for this too, and the sums on random cities.
- The loudest source, and that a gap in any grid leaves a cell lacking data.
- The fast grid reader agrees with a plain one, and damaged or mismatched grids are refused.
- Each cell of each grid is visited once, and the answers are the same on any number of cores.
- A proposal is credited with the change in its own map, though most cells of a citywide one are
  settled by a quicker estimate.
- The maps and pictures hold what was worked out, and never overwrite the study's grids.
