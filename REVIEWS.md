# Reviews

## 2027-01-08, at 97e9d44: one bug

This review looked where the one below didn't. What was tried, on the built program:
- The 31-million-cell city. Every cell of its maps and pictures agreed with a plain calculation (the worst
  level was 0.011 dB off), and the chosen package agreed with its map. Also with 1 to 256 cores
  (STET_CORES), a limit on open files, a mistake at the end of a grid, and a grid touched during a run.
- Without AVX-512: that city on a `--no-avx512` build, and the demo town under valgrind. The answers were
  the same.
- 600 random studies of up to 280,000 cells, on both builds and 1 to 24 cores, against a plain calculation.
  Their grids changed style midway, and had very long values, long blank stretches and sizes at the
  edges of a piece or a stripe. Each was then given a value too many or too few, or a grid twice over.
- 30 million cells in one row and in one column, 100,000 proposals, and 500 `--with` options.
- Links to folders, paths that aren't UTF-8, a removed working folder, closed or full standard output,
  the old maps' permissions, and names that look like options or drafts.

Not tried: a real processor without AVX-512, and grids that a real GIS program exported.

### Bug
1. **A link to nothing isn't refused if it stands for a folder, and a map can then take the place of a
   missing area.** It takes an unusual study, but the wrong answer comes with no warning.

   Input: the demo town with only its road source and its first three proposals, and with the Motorway
   barrier's `area` changed to `areas/loudest.asc`. Then, in the study's folder, which has no `maps` yet:

       ln -s maps areas
       noisemap rank . --below 55      # exits with 1: areas/loudest.asc: no such file or folder
       noisemap map . --out maps
       noisemap rank . --below 55

   The right answer: `map` refuses and writes nothing, so `rank` still refuses. NOTES.md says that a study
   is refused if it has a link to nothing, and its rule 7 that the maps never take the place of a missing
   file. `map` does refuse if the area is named `maps/loudest.asc`.

   What it did: `map` exited with 0. The second `rank` took the new map of loudest sources, which is all
   1s, as the barrier's area. It exited with 0 and ranked the barrier first, with 19,528.318 residents.

   The link is accepted with any area's name. With `ln -s gone areas`, and a proposal A whose area is
   `areas/a.asc`, both `map` and `choose --without A` exit with 0. They should exit with 1, since TICKET.md
   says that a link to nothing "is refused even for a `--without` proposal". They do if the link is the
   file itself.

### For the owner to decide
Neither breaks a written rule. The five points of the review below still stand.

1. **A mark for no data that differs at all from the header's passes as quiet, if it's from -200 to 200.**
   Take residents `1 100`, and levels `70 -99.90000152587890625` under `NODATA_value -99.9`. That value is
   -99.9 as a 32-bit float. `map` exits with 0, writes the level as -99.90, and puts the 100 residents below
   55 dB and not under lacking data. So it does for `-99` with no NODATA_value, and for `-200` under
   `NODATA_value -9999`. Should a value that rounds to the mark count as no data, and should a level far
   below 0 dB get a warning?
2. **`choose` can take over a minute when many areas overlap,** which adds to point 3 below. The city was
   make_city.py's at 2000 by 1500. Each road proposal cost 1, and took 1 dB off in each of ten nested
   round areas, out to 300 cells from a random place. With `--below 55` on four cores, 70 proposals and a
   budget of 4 took 30 s. 180 and a budget of 3 took 70 s, where `rank` took 0.9 s. That study needs 1,800
   area grids, so this isn't counted as a bug.

## 2027-01-08, at 9a55d7e: no bug found

What was tried, on the built program:
- About 4,500 random studies with oddly written grids (halves, long digits, exponents, runs, many marks
  for no data, line endings, one bad value), against exact arithmetic: the levels, bands, band picture
  and counts.
- About 2,600 random studies with targets, reductions, areas, gaps, groups and ties. Every package was
  mapped and compared with the formula, and `rank` and `choose` were compared with those maps.
- Every level from -200 to 200 dB, 255 bands, a million million residents and more, and odd JSON, names
  and options.
- Output folders reached by links and `..`, links and pipes in place of files, maps fed back in, a grid
  replaced, rewritten or cut during a run, six runs at once, kills, a limit on file size, few open
  files, and one core.

Not tried: the 31-million-cell city (the largest here had 9 million cells), and a processor without
AVX-512.

### For the owner to decide
None of these breaks a written rule, but each could hurt a user. The worst is first.

1. **A grid that's cut off inside its last value passes as quiet,** as README.md warns. Take residents
   `1 100`, levels `70 75` and no penalties. If the file ends at `70 7`, `map` exits with 0 and puts the
   100 residents below 55 dB. So it does if `70 -9999` is cut to `70 -99`, where they should lack data.
   Only the last cell can be wrong. Should a missing final line break get a warning?
2. **An interrupted `map` can leave maps of two different runs,** as NOTES.md says. The demo town was
   mapped as it is today, and then into the same folder with `--proposal "Quieter paving"` and a Ctrl-C
   at a random moment. In 31 of 400 tries some files were old and some new, though each was whole.
   Nothing in the maps says so, and the page may show one run's counts beside the other's picture.
3. **`choose` is slow when many small areas overlap,** which README.md's section on speed doesn't lead
   one to expect. Each of these road proposals costs 1, and has round areas at random places. With
   `--below 55` on four cores:

   | Study | Proposals | Budget | `choose` |
   |-|-|-|-|
   | The demo town | 180, each 3 dB within 30 cells | 3 | 5 s |
   | The demo town | 1,400, each 3 dB within 20 cells | 2 | 24 s (`rank`: 0.07 s) |
   | make_city.py, 1000 by 750 | 70, each 1 dB in five nested areas, out to 150 cells | 4 | 15 s |

   No case reached a minute, so this isn't counted as a bug. Twenty citywide proposals on the demo town
   took 53 s, as README.md says. Neither kind of run shows any progress.
4. **A grid's rows aren't checked, only its number of values.** With `ncols 2` and `nrows 2`, the lines
   `70 70 70` and `50` are accepted. So a value that's lost in one row and added in a later one moves
   every cell between them, with no warning. The format does allow rows to be wrapped.
5. **Only the study that's being mapped is protected from `--out`.** If another study in that folder has
   a grid named level.asc, it's replaced without a word.
