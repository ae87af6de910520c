# Notes

## Open questions about the spec
- **Is a thousandth of a person for each cell fine enough?** The spec doesn't mention fractions. Each
  cell is rounded by itself, so a census that's spread thinly and evenly is miscounted, with no
  warning: a million cells of 0.0125 count as 13,000 people and not 12,500, and of 0.0004 as nobody
  and not 400. Millionths would make that a thousand times smaller, but need six places in the tables,
  64-bit cells and a slower reader. Or such a grid could be refused.

## Rules that must always hold
1. Every resident is counted in exactly one noise band, or as lacking data.
2. Quieting a source never moves a cell into a louder band.
3. Every level is within a tenth of a decibel of a plain calculation.
4. A proposal is credited with just the residents that it brings below the chosen level, and never
   ranks behind one that helps fewer.
5. A gap in the data is never passed off as quiet.
6. A grid is refused if it has an unreadable value, too few or too many values, or covers other
   ground than the rest.
7. The maps never overwrite the study's own files, or take the place of one that's missing.

## Other rules
- A grid's levels are rounded to hundredths of a decibel, and its residents and an area's 0s and 1s to
  thousandths.
- Levels have to be from -200 to 200 dB, penalties from 0 to 50 dB, reductions from 0 to 200 dB, and a
  cell's residents from 0 to 4,000,000. Decibels in study.json and `--below` have at most two places.
- The day, evening and night last 12, 4 and 8 hours, unless the study says otherwise.
- Hours are whole numbers of at least 1 that add up to 24. There are at most 255 bands.
- A grid needn't end with a line break.
- A gap in a source's grid is unknown, so the cell lacks data even if the other sources are known
  there, unless that source has a `gaps_db`.
- A value means "no data" if it's the header's NODATA_value (-9999 if there's none), or nan. In the
  residents' grid that's nobody, and in an area it's outside. The maps write -9999 for it.
- Two grids cover the same ground if they have the same rows and columns, and their edges are within
  a hundredth of a cell. The maps take their position from the residents' grid.
- A cell that's exactly at a level isn't below it. 55.00 dB is in the band that starts at 55, and a
  proposal has to bring a cell to 54.99 dB for its residents to count as below 55.
- A cell's band comes from its level as level.asc gives it, so the two always agree.
- The loudest source is the one with the most daily energy, penalties included. A tie goes to road,
  and then to rail. Sources that are within 0.01 dB, from different levels, may come in either order.
- A proposal's measures add up where they overlap, and stop at -200 dB. They also lower a `gaps_db`.
- Proposals that help the same number of residents share a rank, and stay in the study's order.
- A study is refused if it has an unknown name, two proposals with the same name, a measure for a
  source that it lacks, a path or a link that leads out of its folder, or a link to nothing. `map`
  doesn't mind if an area that it has no use for is missing.
- Each map file is replaced whole and by itself, and runs that share a folder take turns. A run that
  fails or is killed while it writes may leave some files old and some new. A killed run also leaves
  hidden drafts, which the next run removes.
- A study with a mistake replaces no map. If the run had made the output folder, it removes it again,
  but not any folders that it made above it.
