// Quieting measures, and what they do to a source's levels.
import cpu/simd512
import ./exposure { City }
import ./levels { Decibels, Level, gap, silence }
import ./mixing { Period, Source }

pub type Reduction = Decibels where 0 <= it <= 200
pub type Periods = List<Period> where it.size > 0, "can't be empty"

// `area` names a grid of the cells where the measure is heard. Without one, that's all of them.
pub data Measure {
  source: Source,
  reduction_db: Reduction,
  periods: Periods = [:day, :evening, :night],
  area: Text?,
}

// Each area's grid by its name, with 1 for the cells inside it and 0 for the rest. It may be
// empty if no cell is inside.
pub type Areas = Map<Text, List<u8>>

inline fn lowered(level: Level, hundredths: i16) -> Level {
  require 0 <= hundredths <= 20_000

  if level == gap { gap } else { max(level, silence + hundredths) - hundredths }
}

simd fn lower_all(edit cells: [Level], reduction: Reduction) {
  simd512.enable()
  hundredths = i16(reduction.units)
  for i in 0..cells.size { cells[i] = lowered(cells[i], hundredths) }
}

simd fn lower_inside(edit cells: [Level], area: [u8], reduction: Reduction) {
  require area.size == cells.size

  simd512.enable()
  hundredths = i16(reduction.units)
  for i in 0..cells.size {
    cells[i] = lowered(cells[i], if area[i] != 0 { hundredths } else { 0 })
  }
}

// Applies the measures to one source's grid for one period. Where measures overlap, their
// reductions add up.
pub fn quiet(
  edit cells: [Level],
  source: Source,
  period: Period,
  measures: [Measure],
  areas: Areas,
) {
  // No level goes up, and no gap is made or filled.
  claim every i in 0..cells.size {
    cells[i] <= (old cells)[i] and (cells[i] == gap) == ((old cells)[i] == gap)
  }

  for measure in measures {
    if measure.source != source or not measure.periods.has(period) { continue }
    if measure.area is some(name) {
      area = areas[name]
      if not area.is_empty() { lower_inside(edit cells, area, measure.reduction_db) }
    } else {
      lower_all(edit cells, measure.reduction_db)
    }
  }
}

pub fn quiet_city(edit city: City, measures: [Measure], areas: Areas) {
  for source, edit grids in city.sources {
    quiet(edit grids.day, source, :day, measures, areas)
    quiet(edit grids.evening, source, :evening, measures, areas)
    quiet(edit grids.night, source, :night, measures, areas)
  }
}
