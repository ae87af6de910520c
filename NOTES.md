# Notes

## Open questions about the spec
- **Is a gap in a source's grid silence, or unknown?** It's taken as unknown, so the cell lacks data
  even if the other sources are known there. Guessing silence would understate people's exposure.
- **Is a cell that's exactly at a level below it?** No. 55.00 dB is in the band that starts at 55,
  and a proposal has to bring a cell to 54.99 dB for its residents to count as below 55.
- **How long is each period?** The spec gives only their penalties. Unless a study says otherwise,
  they last 12, 4 and 8 hours, as in the European day-evening-night level, Lden.

## Rules that must always hold
1. Every resident is counted in exactly one noise band, or as lacking data.
2. Quieting a source never moves a cell into a louder band.
3. Every level is within a tenth of a decibel of a plain calculation.
4. A proposal is credited with just the residents that it brings below the chosen level, and never
   ranks behind one that helps fewer.
5. A gap in the data is never passed off as quiet.
6. A grid that's damaged, or that covers other ground than the rest, is refused and never combined.
7. The maps never overwrite the study's own files.
