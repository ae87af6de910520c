# Reviews

## 2027-01-08, at 9a55d7e: no bug found

What was tried, on the built program:
- About 4,500 random studies with oddly written grids (halves, long digits, exponents, runs, many marks
  for no data, line endings, one bad value), against exact arithmetic: the levels, bands, band picture
  and counts.
- About 2,600 random studies with targets, reductions, areas, gaps, groups and ties. Every package was
  mapped and compared with the formula, and `rank` and `choose` were compared with those maps.
- Every level from -200 to 200 dB, 255 bands, a million million residents and more, and odd JSON, names
  and options.
- Output folders reached by links and `..`, links and pipes in place of files, maps fed back in, a grid
  replaced, rewritten or cut during a run, six runs at once, kills, a limit on file size, few open
  files, and one core.

Not tried: the 31-million-cell city (the largest here had 9 million cells), and a processor without
AVX-512.

### For the owner to decide
None of these breaks a written rule, but each could hurt a user. The worst is first.

1. **A grid that's cut off inside its last value passes as quiet,** as README.md warns. Take residents
   `1 100`, levels `70 75` and no penalties. If the file ends at `70 7`, `map` exits with 0 and puts the
   100 residents below 55 dB. So it does if `70 -9999` is cut to `70 -99`, where they should lack data.
   Only the last cell can be wrong. Should a missing final line break get a warning?
2. **An interrupted `map` can leave maps of two different runs,** as NOTES.md says. The demo town was
   mapped as it is today, and then into the same folder with `--proposal "Quieter paving"` and a Ctrl-C
   at a random moment. In 31 of 400 tries some files were old and some new, though each was whole.
   Nothing in the maps says so, and the page may show one run's counts beside the other's picture.
3. **`choose` is slow when many small areas overlap,** which README.md's section on speed doesn't lead
   one to expect. Each of these road proposals costs 1, and has round areas at random places. With
   `--below 55` on four cores:

   | Study | Proposals | Budget | `choose` |
   |-|-|-|-|
   | The demo town | 180, each 3 dB within 30 cells | 3 | 5 s |
   | The demo town | 1,400, each 3 dB within 20 cells | 2 | 24 s (`rank`: 0.07 s) |
   | make_city.py, 1000 by 750 | 70, each 1 dB in five nested areas, out to 150 cells | 4 | 15 s |

   No case reached a minute, so this isn't counted as a bug. Twenty citywide proposals on the demo town
   took 53 s, as README.md says. Neither kind of run shows any progress.
4. **A grid's rows aren't checked, only its number of values.** With `ncols 2` and `nrows 2`, the lines
   `70 70 70` and `50` are accepted. So a value that's lost in one row and added in a later one moves
   every cell between them, with no warning. The format does allow rows to be wrapped.
5. **Only the study that's being mapped is protected from `--out`.** If another study in that folder has
   a grid named level.asc, it's replaced without a word.
