# Notes

## Open questions about the spec
None.

## Rules that must always hold
1. Every resident is counted, to a millionth for each cell, in exactly one noise band or as lacking
   data. Every count is the exact sum of its cells, and is shown in full.
2. Quieting a source never moves a cell into a louder band.
3. Every level is within a tenth of a decibel of a plain calculation.
4. A proposal or a package is credited with just the residents that it brings below the chosen level,
   each once, as its own map shows them.
5. A gap in the data is never passed off as quiet.
6. A grid is refused if it has an unreadable value, too few or too many values, or covers other
   ground than the rest.
7. The maps never overwrite the files of the mapped study, or of one in the `--out` folder, or take the
   place of one that's missing.
8. The chosen package is allowed, and no allowed package helps more residents, or as many for less
   money.
9. A proposal never ranks behind one that helps fewer residents.
10. The order of the measures in a proposal or a package never changes a cell's level.
11. A target changes only its own source, in its own periods and area.
12. One Ctrl-C never leaves maps of two different runs.

## Other rules
These are the ones that neither SPEC.md nor README.md gives.

### Grids
- Residents are rounded from their digits, however many there are. Levels are read as 64-bit floats and
  rounded to hundredths of a decibel, and an area's 0s and 1s to thousandths. A negative half rounds
  away from 0, and a value's range applies once it's rounded.
- A value and the mark for no data are each rounded to 32 bits straight from their digits. They also
  match if they're the same 64-bit float.
- In the residents' grid no data is nobody, and in an area it's outside.

### Studies
- A null `reduction_db`, `target_db`, `area` or `cost` counts as left out.
- Every command refuses a study that has an unknown name, two proposals with the same name, a bad cost,
  an empty group or a measure for a source that it lacks. Names and groups are compared exactly.
- So it does for a path or a link that leads out of the study's folder, or a link to nothing anywhere
  along a grid's path, even in a `--without` proposal. An area that isn't needed may be missing, and so
  may its folder.

### Levels and ranks
- A cell that's exactly at a level isn't below it. 55.00 dB is in the band that starts at 55, and a
  proposal has to bring a cell to 54.99 dB for its residents to count as below 55.
- Penalties count toward the loudest source. A tie goes to road, and then to rail. Sources that are
  within 0.01 dB, from different levels, may come in either order.
- Reductions and targets both lower a `gaps_db`.
- Proposals that help the same number of residents share a rank, and stay in the study's order.

### Packages
- `choose` needs the cost and the areas of every proposal that isn't `--without`, even one that the
  budget or a group rules out. Like `rank`, it refuses a study with no proposals.
- `choose` reports the first mistake in this order: study.json, the names on the command line and their
  groups, a missing cost, `--with` proposals over the budget, too many packages, and then the grids.
- The limit of 1,048,576 counts every allowed package, even the empty one and those that help nobody.
- "Lost without it" is given for a `--with` proposal too, though the package isn't allowed without it.

### Maps
- The maps take their position from the residents' grid.
- A study.json in the `--out` folder is valid if its text is, whatever state its grids are in. One that
  can't be read, as when it's a link out of the folder, might be valid, so `map` exits with 2.
- Runs that share a folder take turns.
- A run that gets Ctrl-C, SIGTERM or SIGHUP ends by that signal, even if its maps are all new. If they're
  old, it may leave hidden drafts, as a killed run does, and the next run removes them.
- A study with a mistake replaces no map. If the run had made the output folder, it removes it again,
  but not any folders that it made above it.
