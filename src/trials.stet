// The exact way to try measures on a sample's cells: lower the levels, and add them up again.
import cpu/simd512
import ./bands { Residents }
import ./levels { Level, gap }
import ./mixing { ByPeriod, Period, Source }
import ./packing { max_cells }
import ./quieting { Areas, Measure }
import ./sample { Sample, resize }
import ./sounds

// The lists that are used again for each trial.
pub type Scratch {
  areas: Areas = Map(),
  quieted: ByPeriod<List<Level>> = ByPeriod<List<Level>> { day: [], evening: [], night: [] },
  road: List<F32> = [],
  rail: List<F32> = [],
  aircraft: List<F32> = [],
  after: List<i16> = [],
}

pub fn Scratch.new() -> Scratch { Scratch {} }

// The residents who are helped in one of a sample's cells. The areas are those of its first city.
pub spec fn helped_at(
  cells: Sample,
  measures: [Measure],
  areas: Areas,
  limit: Int,
  cell: Int,
) -> Int {
  position = cells.positions.get(cell) else return 0
  before = cells.levels[cell]
  after = quieting.sounds_after(cells.city.sounds(cell), measures, areas, position)
    .level(cells.city.weights)
  if before != gap and after < limit <= before { Int(cells.city.residents[cell]) } else { 0 }
}

pub spec fn helped_between(
  cells: Sample,
  measures: [Measure],
  areas: Areas,
  limit: Int,
  start: Int,
  end: Int,
) -> Int {
  range_list(start, end).sum(cell => helped_at(cells, measures, areas, limit, cell))
}

// Tries the measures on a range of the cells.
pub fn helped(
  cells: Sample,
  measures: [Measure],
  areas: Areas,
  limit: i16,
  start: Size,
  end: Size,
  edit scratch: Scratch,
) -> Int {
  require start <= end <= cells.positions.size

  claim result == helped_between(cells, measures, areas, limit, start, end)

  pack_areas(areas, measures, cells.positions[start..end], edit scratch.areas)
  packed = scratch.areas
  energy_after(cells, :road, measures, packed, start, end, edit scratch.quieted, edit scratch.road)
  energy_after(cells, :rail, measures, packed, start, end, edit scratch.quieted, edit scratch.rail)
  energy_after(
    cells,
    :aircraft,
    measures,
    packed,
    start,
    end,
    edit scratch.quieted,
    edit scratch.aircraft,
  )
  resize(edit scratch.after, end - start, 0)
  mixing.combine(scratch.road, scratch.rail, scratch.aircraft, edit scratch.after)

  (before, residents) = (cells.levels[start..end], cells.city.residents[start..end])

  prove every i in 0..end - start {
    helped_at(cells, measures, areas, limit, start + i)
      == crossing(before[i], scratch.after[i], residents[i], limit)
  } by {
    quieting.only_reach_matters(
      cells.city.sounds(start + i),
      measures,
      packed,
      i,
      areas,
      cells.positions[start + i],
    )
  }

  brought_below(before, scratch.after, residents, limit)
}

// Picks these positions out of each area that a measure names.
fn pack_areas(areas: Areas, measures: [Measure], positions: [u16], edit packed: Areas) {
  claim every measure in measures { is_packed(measure, areas, positions, packed) }

  for at, measure in measures {
    invariant every earlier in measures[..at] { is_packed(earlier, areas, positions, packed) }

    name = measure.area else continue
    if measures[..at].any(earlier => earlier.area == name) { continue }
    pack_area(areas[name], positions, edit packed.get_or_insert(name, []))
  }
}

spec fn is_packed(measure: Measure, areas: Areas, positions: [u16], packed: Areas) -> Bool {
  every i, position in positions {
    measure.reaches(packed, i) == measure.reaches(areas, position)
  }
}

fn pack_area(area: [u8], positions: [u16], edit flags: List<u8>) {
  claim every i, position in positions { flags.get(i) == area.get(position) }

  flags.clear()
  if area.is_empty() { return }
  for position in positions { flags.push(area[position]) }
}

// A source's daily energy in a range of the cells, with which the packed areas begin. A source that
// the measures leave alone keeps today's.
fn energy_after(
  cells: Sample,
  source: Source,
  measures: [Measure],
  packed: Areas,
  start: Size,
  end: Size,
  edit quieted: ByPeriod<List<Level>>,
  edit out: List<F32>,
) {
  require start <= end <= cells.levels.size

  claim out.size == end - start
  claim every i in 0..end - start {
    after = quieting.heard_after(cells.city.heard(source, start + i), measures, packed, source, i)
    identical(out[i], sounds.daily_energy(after, cells.city.weights))
  }

  today = cells.energies[Int(source)]
  if not cells.city.sources.has(source) or not measures.any(measure => measure.source == source) {
    prove every i in 0..end - start {
      quieting.heard_after(cells.city.heard(source, start + i), measures, packed, source, i)
        == cells.city.heard(source, start + i)
    }

    out.clear()
    out.extend(today.daily[start..end])
    return
  }

  grids = cells.city.sources[source]
  copy_quieted(grids.day[start..end], source, :day, measures, packed, edit quieted.day)
  copy_quieted(grids.evening[start..end], source, :evening, measures, packed, edit quieted.evening)
  copy_quieted(grids.night[start..end], source, :night, measures, packed, edit quieted.night)
  resize(edit out, end - start, 0.0)
  mixing.daily_energy(quieted.day, quieted.evening, quieted.night, cells.city.weights, edit out)
}

fn copy_quieted(
  today: [Level],
  source: Source,
  period: Period,
  measures: [Measure],
  areas: Areas,
  edit out: List<Level>,
) {
  claim out.size == today.size
  claim every i, level in today {
    out[i] == quieting.period_after(level, measures, areas, source, period, i)
  }

  out.clear()
  out.extend(today)
  quieting.quiet(edit out, source, period, measures, areas)
}

spec fn crossing(before: i16, after: i16, residents: Residents, limit: i16) -> Int {
  if before != gap and after < limit <= before { Int(residents) } else { 0 }
}

// Adds up the residents of the cells that were known to be at or above the limit, and are now
// below.
simd fn brought_below(before: [i16], after: [i16], residents: [Residents], limit: i16) -> Int {
  require before.size == residents.size, after.size == residents.size
  require residents.size <= max_cells

  claim result
    == range_list(0, residents.size).sum(i => crossing(before[i], after[i], residents[i], limit))

  simd512.enable()
  var total = 0
  for i in 0..residents.size {
    is_helped = (before[i] != gap) & (before[i] >= limit) & (after[i] < limit)
    total += if is_helped { Int(residents[i]) } else { 0 }
  }

  total
}
