// Quieting measures, and what they do to a source's levels.
import cpu/simd512
import ./bands { Edges }
import ./exposure { City }
import ./levels { Decibels, GivenLevel, Level, gap, max_level, silence }
import ./mixing { ByPeriod, Period, Source, Weights }
import ./sounds { Heard, Sounds }

pub type Reduction = Decibels where 0 <= it <= 200
pub type Periods = List<Period> where it.size > 0, "can't be empty"

// `area` names a grid of the cells where the measure is heard. Without one, that's all of them.
pub data Measure {
  source: Source,
  reduction_db: Reduction? = none,
  target_db: GivenLevel? = none,
  periods: Periods = [:day, :evening, :night],
  area: Text?,
}
  where (reduction_db is none) != (target_db is none),
    "must have either reduction_db or target_db, but not both"

// A target in hundredths of a decibel. `max_level` lowers nothing, and so stands for no target.
pub type Target = i16 where silence <= it <= max_level

// Each area's grid by its name, with 1 for the cells inside it and 0 for the rest. It may be
// empty if no cell is inside.
pub type Areas = Map<Text, List<u8>>

pub spec fn Measure.reaches(self, areas: Areas, cell: Int) -> Bool {
  name = @area else return true
  areas.get(name) is some(flags) and flags.get(cell) == 1
}

pub spec fn Measure.applies(self, areas: Areas, source: Source, period: Period, cell: Int) -> Bool {
  @source == source and @periods.has(period) and @reaches(areas, cell)
}

// The lowest of the measures' targets for one source, in one period and one cell.
pub spec fn lowest_target(
  measures: [Measure],
  areas: Areas,
  source: Source,
  period: Period,
  cell: Int,
) -> Target {
  claim every measure in measures {
    if measure.applies(areas, source, period, cell) and measure.target_db is some(target) {
      result <= target.units
    }
  }

  claim result == max_level or any measure in measures {
    measure.applies(areas, source, period, cell)
      and measure.target_db is some(target)
      and result == target.units
  }

  last = measures.last() else return max_level
  earlier = lowest_target(measures[..measures.size - 1], areas, source, period, cell)
  target = last.target_db else return earlier
  if last.applies(areas, source, period, cell) { min(earlier, i16(target.units)) } else { earlier }
}

// How many hundredths of a decibel the reductions take off one source, in one period and one cell.
pub spec fn taken_off(
  measures: [Measure],
  areas: Areas,
  source: Source,
  period: Period,
  cell: Int,
) -> Int {
  claim result >= 0

  measures.sum(measure => {
    applies = measure.applies(areas, source, period, cell)
    if applies { measure.reduction_db?.units else 0 } else { 0 }
  })
}

pub spec fn at_most(level: Level, target: Target) -> Level {
  if level != gap and level > target { target } else { level }
}

pub spec fn less(level: Level, hundredths: Int) -> Level {
  require hundredths >= 0

  if level == gap { gap } else { i16(max(level - hundredths, silence)) }
}

// One source's level in one period and one cell. The lowest target counts, and then all of the
// reductions come off.
pub spec fn period_after(
  today: Level,
  measures: [Measure],
  areas: Areas,
  source: Source,
  period: Period,
  cell: Int,
) -> Level {
  target = lowest_target(measures, areas, source, period, cell)
  less(at_most(today, target), taken_off(measures, areas, source, period, cell))
}

pub spec fn heard_after(
  today: Heard,
  measures: [Measure],
  areas: Areas,
  source: Source,
  cell: Int,
) -> Heard {
  heard = try today
  ByPeriod<Level> {
    day: period_after(heard.day, measures, areas, source, :day, cell),
    evening: period_after(heard.evening, measures, areas, source, :evening, cell),
    night: period_after(heard.night, measures, areas, source, :night, cell),
  }
}

pub spec fn sounds_after(today: Sounds, measures: [Measure], areas: Areas, cell: Int) -> Sounds {
  Sounds {
    road: heard_after(today.road, measures, areas, :road, cell),
    rail: heard_after(today.rail, measures, areas, :rail, cell),
    aircraft: heard_after(today.aircraft, measures, areas, :aircraft, cell),
  }
}

pub spec fn level_after(city: City, measures: [Measure], areas: Areas, cell: Int) -> i16 {
  sounds_after(city.sounds(cell), measures, areas, cell).level(city.weights)
}

// A cell's residents are helped if they're known to be at or above the limit, and end up below it.
pub spec fn helped_at(city: City, measures: [Measure], areas: Areas, limit: Int, cell: Int) -> Int {
  before = city.level(cell)
  is_helped = before != gap and level_after(city, measures, areas, cell) < limit <= before
  if is_helped { Int(city.residents.get(cell) else 0) } else { 0 }
}

pub spec fn helped(
  city: City,
  measures: [Measure],
  areas: Areas,
  limit: Int,
  start: Int,
  end: Int,
) -> Int {
  range_list(start, end).sum(cell => helped_at(city, measures, areas, limit, cell))
}

// No measures raise a cell's daily level or move it into a louder band, and none make or fill a
// gap.
pub proof fn never_louder(city: City, measures: [Measure], areas: Areas, cell: Int, edges: Edges) {
  spec before = city.level(cell)
  spec after = level_after(city, measures, areas, cell)
  claim after <= before and (after == gap) == (before == gap)
  claim bands.band_of(after, edges) <= bands.band_of(before, edges)

  today = city.sounds(cell)
  sounds.quieter_has_a_lower_level(sounds_after(today, measures, areas, cell), today, city.weights)

  // The lower level can't be in a louder band.
  if before != gap {
    bands.quieter_is_never_in_a_louder_band(after, before, edges)
  }
}

// The order of the measures never changes what's heard in a cell, or its daily level.
pub proof fn order_is_ignored(
  city: City,
  measures: [Measure],
  same: [Measure],
  areas: Areas,
  cell: Int,
) {
  require is_permutation(measures, same)

  spec today = city.sounds(cell)
  claim sounds_after(today, measures, areas, cell) == sounds_after(today, same, areas, cell)
  claim level_after(city, measures, areas, cell) == level_after(city, same, areas, cell)

  prove every source: Source {
    every period: Period {
      lowest_target(measures, areas, source, period, cell)
        == lowest_target(same, areas, source, period, cell)
    }
  }

  prove every source: Source {
    every period: Period {
      taken_off(measures, areas, source, period, cell)
        == taken_off(same, areas, source, period, cell)
    }
  }
}

// Wherever a measure stands among others, it changes only its own source, periods and area.
pub proof fn nothing_else_changes(
  today: Level,
  earlier: [Measure],
  measure: Measure,
  later: [Measure],
  areas: Areas,
  source: Source,
  period: Period,
  cell: Int,
) {
  require source != measure.source
    or not measure.periods.has(period)
    or not measure.reaches(areas, cell)

  claim period_after(today, earlier + [measure] + later, areas, source, period, cell)
    == period_after(today, earlier + later, areas, source, period, cell)
}

pub proof fn unreached_source_stays(
  today: Heard,
  measures: [Measure],
  areas: Areas,
  source: Source,
  cell: Int,
) {
  require today is none
    or every measure in measures { measure.source != source or not measure.reaches(areas, cell) }

  claim heard_after(today, measures, areas, source, cell) == today
}

// A cell can be moved to another position, if its areas move with it.
pub proof fn only_reach_matters(
  today: Sounds,
  measures: [Measure],
  areas: Areas,
  cell: Int,
  other_areas: Areas,
  other: Int,
) {
  require every measure in measures {
    measure.reaches(areas, cell) == measure.reaches(other_areas, other)
  }

  claim sounds_after(today, measures, areas, cell)
    == sounds_after(today, measures, other_areas, other)

  prove every source: Source {
    every period: Period {
      lowest_target(measures, areas, source, period, cell)
        == lowest_target(measures, other_areas, source, period, other)
    }
  }

  prove every source: Source {
    every period: Period {
      taken_off(measures, areas, source, period, cell)
        == taken_off(measures, other_areas, source, period, other)
    }
  }
}

inline fn capped(level: Level, target: GivenLevel) -> Level {
  claim result == at_most(level, i16(target.units))

  if level == gap { gap } else { min(level, i16(target.units)) }
}

inline fn lowered(level: Level, reduction: Reduction) -> Level {
  claim result == less(level, reduction.units)

  hundredths = i16(reduction.units)
  if level == gap { gap } else { max(level, silence + hundredths) - hundredths }
}

// Changes the cells that a measure applies to, in one source's grid for one period.
inline fn Measure.change_cells(
  self,
  edit cells: [Level],
  source: Source,
  period: Period,
  areas: Areas,
  changed: fn(Level) -> Level,
) {
  claim every i in 0..cells.size {
    cells[i]
      == if @applies(areas, source, period, i) { changed((old cells)[i]) } else { (old cells)[i] }
  }

  if @source != source or not @periods.has(period) { return }
  if @area is some(name) {
    area = areas[name]
    if not area.is_empty() { change_inside(edit cells, area, changed) }
  } else {
    change_all(edit cells, changed)
  }
}

simd fn change_all(edit cells: [Level], changed: fn(Level) -> Level) {
  claim every i in 0..cells.size { cells[i] == changed((old cells)[i]) }

  simd512.enable()
  for i in 0..cells.size { cells[i] = changed(cells[i]) }
}

simd fn change_inside(edit cells: [Level], area: [u8], changed: fn(Level) -> Level) {
  require area.size == cells.size

  claim every i in 0..cells.size {
    cells[i] == if area[i] == 1 { changed((old cells)[i]) } else { (old cells)[i] }
  }

  simd512.enable()
  for i in 0..cells.size {
    after = changed(cells[i])
    cells[i] = if area[i] == 1 { after } else { cells[i] }
  }
}

// Applies the measures to one source's grid for one period. The targets go first, so that the
// measures' order doesn't matter.
pub fn quiet(
  edit cells: [Level],
  source: Source,
  period: Period,
  measures: [Measure],
  areas: Areas,
) {
  // No level goes up, and no gap is made or filled.
  claim every i in 0..cells.size {
    cells[i] <= (old cells)[i] and (cells[i] == gap) == ((old cells)[i] == gap)
  }

  // No known level is left above a target that applies to it.
  claim every measure in measures {
    every i in 0..cells.size {
      if measure.target_db is some(target) and measure.applies(areas, source, period, i) {
        cells[i] == gap or cells[i] <= target.units
      }
    }
  }

  // Each cell gets just what the measures do to this source, in this period and at that place.
  claim every i in 0..cells.size {
    cells[i] == period_after((old cells)[i], measures, areas, source, period, i)
  }

  for done, measure in measures {
    invariant every i in 0..cells.size {
      cells[i] == at_most((old cells)[i], lowest_target(measures[..done], areas, source, period, i))
    }

    target = measure.target_db else continue
    measure.change_cells(edit cells, source, period, areas, level => capped(level, target))
  }

  spec at_targets = cells
  for done, measure in measures {
    invariant every i in 0..cells.size {
      cells[i] == less(at_targets[i], taken_off(measures[..done], areas, source, period, i))
    }

    reduction = measure.reduction_db else continue
    measure.change_cells(edit cells, source, period, areas, level => lowered(level, reduction))
  }
}

pub fn quiet_city(edit city: City, measures: [Measure], areas: Areas) {
  // Every source is quieted in every period, and nothing else changes.
  claim city.residents == old city.residents and identical(city.weights, old city.weights)
  claim every source: Source { city.sources.has(source) == (old city.sources).has(source) }
  claim every cell in 0..city.residents.size {
    city.sounds(cell) == sounds_after((old city).sounds(cell), measures, areas, cell)
  }

  for source, edit grids in city.sources {
    quiet(edit grids.day, source, :day, measures, areas)
    quiet(edit grids.evening, source, :evening, measures, areas)
    quiet(edit grids.night, source, :night, measures, areas)
  }
}
