# noisemap

noisemap is a command for a city's noise unit. You give it grids of road, rail and aircraft noise by day,
evening and night, and a grid of residents. It adds the noise into one map of daily levels, and counts the
residents in each noise band. It also ranks proposals, such as quieter paving, by how many residents they
bring below a level that you choose, and finds the best package of proposals within a budget.

## Try it

You need Stet to build the program, and Python 3 to make up a town to try it on. Run these commands in this
folder:

    stet build -o tmp/noisemap
    python3 demo/make_town.py tmp/town

### Map the noise

    tmp/noisemap map tmp/town --out tmp/maps

This prints the residents in each band. The counts have fractions because the town's census is spread over
its cells.

    Band  Level               Residents
       1  below 55 dB         3,491.950
       2  55 to under 60 dB  19,202.297
       3  60 to under 65 dB  14,744.375
       4  65 to under 70 dB   5,342.094
       5  70 to under 75 dB     788.723
       6  75 dB or more           0.000
          lacking data          120.279
          total              43,689.718

It also writes six files. Open tmp/maps/maps.html to see the maps.

| File | What it has |
|-|-|
| level.asc | Each cell's daily level, in dB |
| band.asc | Each cell's band, numbered as in the table |
| loudest.asc | Each cell's loudest source: 1 for road, 2 for rail and 3 for aircraft |
| band.png, loudest.png | The last two grids as pictures |
| maps.html | A page with both pictures and their legends |

### Rank the proposals

    tmp/noisemap rank tmp/town --below 55

This compares each proposal, by itself, with today.

    Residents at or above 55 dB today: 40,077.489
    Residents lacking data, who aren't counted here: 120.279

    Rank  Proposal             Brought below  Still at or above
       1  Quieter paving           6,112.067         33,965.422
       2  Motorway barrier         5,239.541         34,837.948
       3  Slower main streets      2,073.491         38,003.998
       4  Rail dampers             1,005.101         39,072.388
       5  No night flights           734.060         39,343.429

### Choose a package

    tmp/noisemap choose tmp/town --below 55 --budget 4500000

The counts in a ranking don't add up, since proposals may help the same people, or help some only together.
So `choose` finds the package of proposals that brings the most residents below the level.

    Residents at or above 55 dB today: 40,077.489
    Residents lacking data, who aren't counted here: 120.279

    Proposal                  Cost      Alone  Lost without it
    Quieter paving       2,400,000  6,112.067        6,936.064
    Slower main streets    150,000  2,073.491        2,461.667
    Motorway barrier     1,800,000  5,239.541        5,675.362

    Cost: 4,350,000 of 4,500,000
    Brought below: 14,249.096
    Still at or above: 25,828.393

"Alone" is the count that `rank` gives. "Lost without it" is how many fewer the package would help with just
that proposal dropped.

A package is allowed if it's within the budget and has at most one proposal of each group of alternatives.
Add `--with NAME` for a proposal that it must have, and `--without NAME` for one that it mustn't. Both can be
repeated. A tie goes to the cheaper package, then to the one with fewer proposals, and then to the one that
has the study's earliest proposal on which they differ.

To map the town as it would be afterwards, name each of the proposals:

    tmp/noisemap map tmp/town --out tmp/after --proposal "Quieter paving" \
      --proposal "Slower main streets" --proposal "Motorway barrier"

## Write your own study

A study is a folder with a study.json and the grids that it names. The grids are Esri ASCII files (.asc), as
noise models and GIS programs export them, and they all have to cover the same cells. This study.json shows
every kind of entry. Before you rely on your own results, read [Limits and warnings](#limits-and-warnings).

```json
{
  "residents": "residents.asc",
  "sources": {
    "road": { "day": "road-day.asc", "evening": "road-evening.asc", "night": "road-night.asc" },
    "aircraft": {
      "day": "aircraft-day.asc", "evening": "aircraft-evening.asc", "night": "aircraft-night.asc",
      "gaps_db": 0
    }
  },
  "penalties_db": { "day": 0, "evening": 5, "night": 10 },
  "hours": { "day": 12, "evening": 4, "night": 8 },
  "bands_db": [55, 60, 65, 70, 75],
  "proposals": [
    {
      "name": "Slower streets at night",
      "cost": 150000,
      "group": "speed limits",
      "measures": [{ "source": "road", "reduction_db": 2.5, "periods": ["night"], "area": "streets.asc" }]
    },
    {
      "name": "Motorway deck",
      "cost": 9000000,
      "measures": [{ "source": "road", "target_db": 50, "periods": ["day"], "area": "deck.asc" }]
    }
  ]
}
```

- `sources` has one or more of `road`, `rail` and `aircraft`. A cell that one of their grids marks as having
  no data is a *gap*. Its residents count as lacking data, and the maps have -9999 there, unless that source
  has a `gaps_db`, which is the level to assume in its gaps.
- `penalties_db` is what's added to the levels of each period, since noise disturbs more at some times.
- `hours` gives each period's length, and each number in `bands_db` starts a band. Both may be left out, and
  are then as above.
- A proposal's measure either takes `reduction_db` off one source, or brings it down to `target_db`. It needs
  exactly one of the two. It applies all day unless it lists `periods`, and everywhere unless it has an
  `area`, which is a grid with 1 where the change is heard and 0 elsewhere.
- A target is a level like those in the source's grids, before the period's penalty. A level that's already
  lower stays as it is, and so does a gap.
- Where the measures of a proposal or a package overlap, the lowest target counts, and then all of the
  reductions come off. So a road at 70 dB, with that deck and 3 dB of quieter paving, comes to 47 dB.
- Only `choose` needs a proposal's `cost`. A `--without` proposal needs neither a cost nor its areas.
- Proposals with the same `group` are alternatives, such as a low and a high barrier, and are never chosen or
  mapped together. A proposal needn't have a group.

Decibels can't simply be added, so the program adds their sound energy. A cell's daily level is 10 log10 of
the sum, over the sources and periods, of hours / 24 × 10^((level + penalty) / 10). With the hours and
penalties above, that's the European measure Lden.

The program exits with 1 for a mistake in the study or too many packages, 2 for a wrong command line, and 3
if its output couldn't be written.

## What's proved, and what's only tested

Stet's compiler proves the rules below for every input, in the code that an ordinary run uses. The proofs
start from the grids' values, once those are read and rounded, and end at the counts and each cell's results,
before those are written out. **Reading the files, and writing the maps and tables, are only tested.**

These rules are proved:
- **Every resident is counted once,** in the band of their own cell's level or as lacking data.
- **A grid has exactly one value for each cell,** and the same rows and columns as the residents' grid, or
  it's refused.
- **A cell's daily level is within 0.02 dB of the formula above,** worked out in 64-bit floats from the
  rounded levels. This trusts the standard library's powers of ten. Bands and counts go by the level as
  level.asc gives it, so a cell that the formula puts within 0.02 dB of a band's edge, or of `--below`, may be
  counted on either side.
- **Each cell gets its own level, band and loudest source.** The loudest is the one with the most daily
  energy by the program's own figures, so a near tie may go either way.
- **A gap is never passed off as quiet,** unless its source has a `gaps_db`, which is then taken as the level
  there. A cell with any other gap has no level, band or loudest source, and its residents count as lacking
  data. No other cell lacks data, and no measure makes or fills a gap. Recognizing a grid's mark for no data
  is only tested.
- **A measure changes only its own source, in its own periods and area.** A level that's above the lowest
  target there comes down to it, and then loses just the reductions, down to -200 dB.
- **The order of the measures in a proposal or a package never changes a cell's level.**
- **Quieting never raises a cell's daily level, or moves it into a louder band,** even by rounding.
- **A proposal is credited with exactly the residents that it brings below the level,** and so with no more
  than are at or above it today. The shortcuts that make `rank` quick never change a count.
- **The ranking lists each proposal once,** and never behind one that helps fewer residents.
- **The chosen package is allowed, and no allowed package helps more residents, or as many for less money.**
  Any other tie is settled as described above.
- **A package is credited with exactly the residents that it brings below the level,** each once. A map of
  the package shows that many more below the level than today's does. The count for the package with any one
  proposal dropped is exact too.
- **A table has the fewest decimal places that show its counts in full,** out of none, three and six. That's
  proved for the counts that the places are chosen from. That every printed count fits them is checked on
  every call.

The processor's cores each work on different rows of the city, and a proof can't follow work from one core to
another. So every run checks what those rules rely on: that every grid was read to its end, and that every
row was given to a core and added into the totals exactly once. A failure would be a bug, and stops the
program before it prints a table or replaces a map.

These things are only tested:
- Each value in a grid is found once and read rightly, and an unreadable one is refused. The fast way of
  reading is compared with a plain one, and the counts of random censuses with exact arithmetic.
- The values that different cores read end up in the right cells of the right grids.
- The proved code is given what you asked for: the study's grids, hours, penalties, `gaps_db`, bands and
  measures, the level for `--below`, and just the proposals that `map` is told to take. It's proved that the
  costs, groups, budget, `--with` and `--without` become the right conditions on a package, but only tested
  that `choose` then goes by those conditions.
- A measure is refused if it has both a reduction and a target, neither, or a bad target. The other refusals
  of `choose` and `map` are only tested too.
- The limits are exactly a million million residents and 1,048,576 packages.
- Two grids cover the same ground only if their edges are within a hundredth of a cell.
- The maps, pictures and tables show what was worked out, with each cell in its place. That includes the
  subtractions for "Still at or above" and "Lost without it". Every cell of the demo town, and of a larger
  city, is compared with a plain calculation.
- The maps never overwrite the files of the mapped study, or of one in their folder. It's only proved that
  both studies are checked first.
- One Ctrl-C, SIGTERM or SIGHUP leaves the maps all old or all new, and ends the run promptly. It's only
  proved that maps are put in place while signals are being caught.
- Each map is replaced whole, despite a kill, a power cut or a failing disk.
- A run finishes, a valid study is accepted, and `rank`'s shortcuts settle most cells.

## Limits and warnings

### Grids

A value means "no data" if it's nan, or if it rounds to the same 32-bit float as the header's NODATA_value,
which is -9999 if there's none. So -99.90000152587890625 is a gap under a mark of -99.9. A mark that's too
large for a 32-bit float has to match as a 64-bit one. **Any other value is taken at its word:** -99 is a
very quiet level unless it's the mark, so check that the header has the right one.

**Two kinds of damage can't be noticed.** A grid needn't end with a line break, so a file that was cut off
inside its last value, as from 75 to 7, is accepted. And rows may be wrapped, so only a grid's number of
values is checked. If one row lacks a value and a later one has one too many, the cells between them move.

### Numbers

- Levels and targets are from -200 to 200 dB, reductions from 0 to 200 dB, and penalties from 0 to 50 dB.
  Decibels in study.json and `--below` have at most two places.
- The hours are whole numbers of at least 1 that add up to 24. There are at most 255 bands.
- Each cell's residents are rounded to a millionth of a person, with a half rounding up, and then have to be
  from 0 to 4,000,000. A study with more than a million million residents in all is refused.
- Every count is the exact sum of its cells. A table has no places if all of its counts are whole, three if
  they're all whole thousandths, and otherwise six.
- A cost or a budget is a whole number from 0 to a million million.
- **If more than 1,048,576 packages are allowed, `choose` refuses,** and never guesses. So any twenty
  proposals get an answer. For more, lower the budget or use `--with` and `--without`.

### The output folder

`map` exits with 2, and writes nothing, if a map would land where a study's file is or should be. That covers
the mapped study, and one whose valid study.json is in the `--out` folder itself, as far as its names and
links stay inside that folder. **Any other file with a map's name is replaced without a word,** even a grid
of a study whose study.json is in a folder above, or has a mistake.

After one Ctrl-C, SIGTERM or SIGHUP, the six files are all old or all new, and if they're old `map` doesn't
exit with 0. **A forced kill, a second Ctrl-C, a power cut or a failing disk may still leave some old and
some new,** and nothing in the folder says so. Run `map` again after one of those.

## Speed

`python3 demo/make_city.py tmp/city` makes a city of 31 million cells, with 3.3 GB of grids and 40
proposals whose areas take 1.8 GB more. On four cores of an Intel Xeon, with the grids in the system's
cache and the maps on a RAM disk:

| | Time | Without AVX-512 | Memory |
|-|-|-|-|
| `map`, with or without a proposal | 0.30 s | 0.41 s | 23 MB |
| `rank` | 0.41 s | 0.55 s | 19 MB |

Nearly half of that time is the system's, in reading and writing the files. All of the grids are read
in step, a few rows at a time, and the maps are written on the way. So a taller city takes
hardly any more memory.

A study takes longer, and up to a few bytes for each cell of each grid, if it has a mistake, a header
or a value of over 1,000 bytes, or more grids than the system lets a program have open. Its grids are
then loaded one at a time. Values with exponents, such as 5.53e1, are slow to read too.

These are the times for `choose`, with `--below 55` on the same machine:

| Study | Allowed packages | Time | Memory |
|-|-|-|-|
| That city, with `--budget 1100000` | 573,864 | 2.0 s | 245 MB |
| The demo town, with 5 citywide proposals and 15 small ones | 1,048,576 | 0.1 to 1.3 s | 130 to 270 MB |
| The demo town, with 20 citywide proposals that all differ | 1,048,576 | 45 to 55 s | 165 MB |
| The demo town, with 1,400 small proposals that overlap | 980,701 | 32 to 52 s | 160 MB |

It keeps each inhabited cell that's at or above the level in memory, so a larger city does take more.
Cells that are in the same areas are tried together, once for each different set of targets and
reductions that the packages come to there. So each proposal can double the time for the cells that it
reaches. Twenty that all cover a large city could take over an hour, if the budget allows every mix.

**Areas that overlap slow `choose` down, even if each is small,** since few cells are then in just the same
ones. In the last row, each proposal costs 1 and takes 3 dB off the road within 20 cells of a random
place, and the budget is 2. `rank` takes 0.1 s on that study. `choose` shows no progress while it works.

## Working on the code

The commands are in src/main.stet, and each module begins by saying what it's for. The tests in
src/end_to_end/ run whole commands on a simulated machine, and the scripts in test/ run the built program.
NOTES.md has the rules that a change has to keep.

`stet test --thorough --scripts` runs all of the tests, and `stet prove --thorough` checks the proofs.
`stet prove --list-claims` lists what's claimed, which is mostly in these modules:

| What's proved | Modules |
|-|-|
| Residents are counted once | census, tiles, schedule |
| A grid has one value for each cell | schedule, grid, layers |
| Levels, bands and loudest sources | proofs/accuracy, census, mixing |
| Gaps | rules, exposure, sounds, counts |
| What measures do, in any order | quieting, sounds, credits |
| A proposal's count and rank | ranking, sample, estimates |
| The chosen package and its counts | choosing, packages, main, credits, zones, homes, counts |
| A table's places | report |
