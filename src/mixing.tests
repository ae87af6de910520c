import ./plain

type Known = i16 where levels.silence <= it <= levels.max_level
type ShortPeriod = Int where 1 <= it <= 11

// A cell's levels, for each source and then for each period.
type Cell = [[Known; 3]; 3]

const usual_hours = ByPeriod<Hours> { day: 12, evening: 4, night: 8 }
const usual_penalties = ByPeriod<Penalty> { day: 0, evening: 5, night: 10 }

// Returns a cell's level and the position of its loudest source.
fn mix(
  cell: [[Level; 3]; 3],
  weights: Weights = Weights(usual_hours, usual_penalties),
) -> (i16, u8) {
  var energies = [[F32(0)]; 3], level = [i16(0)], loudest = [u8(0)]
  for source, periods in cell {
    daily_energy([periods[0]], [periods[1]], [periods[2]], weights, edit energies[source])
  }

  combine(energies[0], energies[1], energies[2], edit level)
  label_loudest(energies[0], energies[1], energies[2], edit loudest)
  (level[0], loudest[0])
}

const quiet: [Level; 3] = [levels.silence; 3]
const at_60: [Level; 3] = [6000, 5500, 5000]

test "two equal sources are 3 dB louder than one, and a tie goes to the earlier source" {
  expect mix([quiet, quiet, at_60]) == (6000, 2)
  expect mix([quiet, at_60, at_60]) == (6301, 1)
  expect mix([at_60, quiet, at_60]) == (6301, 0)
  expect mix([at_60, at_60, at_60]) == (6477, 0)
}

test "a steady level gains 6.395 dB from the usual penalties" {
  expect (F64(mix([[6000, 6000, 6000], quiet, quiet]).0) / 100.0 - 66.395).abs() < 0.006
}

test "a level that's exactly on a round number stays on it" {
  for level in -10_000..=levels.max_level {
    road: [Level; 3] = [i16(level), i16(level - 500), i16(level - 1000)]
    expect mix([road, quiet, quiet]).0 == level
  }
}

test "a gap in any source and period leaves the level and the loudest source unknown" {
  var cell = [at_60; 3]
  cell[each(0..3)][each(0..3)] = levels.gap
  expect mix(cell) == (levels.gap, no_source)
}

test "the highest levels and penalties aren't taken for a gap" {
  weights = Weights(usual_hours, ByPeriod<Penalty> { day: 50, evening: 50, night: 50 })
  expect mix([[levels.max_level; 3]; 3], weights).0 == 25_477
}

// Levels from the whole range are usually so far apart that one drowns the rest, so this brings
// them closer together.
fn squeezed(cell: Cell, divisor: Int) -> [[Level; 3]; 3] {
  var result = [quiet; 3]
  for source in 0..3 {
    for period in 0..3 { result[source][period] = i16(cell[source][period] / divisor) }
  }

  result
}

test "a cell's level and loudest source match the plain calculation" (
  wide: Cell,
  evening: ShortPeriod,
  night: ShortPeriod,
  penalties: ByPeriod<Penalty>,
) {
  cell = squeezed(wide, each(1, 30))
  day = 24 - evening - night
  added = [penalties.day, penalties.evening, penalties.night].map(it => F64(it.units) / 100.0)
  by_source = cell.map(periods => {
    plain.daily_level(periods.map(level => F64(level) / 100.0), [day, evening, night], added)
  })

  (level, loudest) = mix(cell, Weights(ByPeriod<Hours> { day, evening, night }, penalties))
  expect (F64(level) / 100.0 - plain.combined_level(by_source)).abs() < 0.01
  expect by_source.all(other => other < by_source[loudest] + 0.003)
}

test "lowering one level never raises the cell's" (wide: Cell, penalties: ByPeriod<Penalty>) {
  weights = Weights(usual_hours, penalties)
  cell = squeezed(wide, each(1, 30))
  var quieter = copy cell
  edit level = quieter[each(0..3)][each(0..3)]
  level = i16(max(level - each(1, 300), levels.silence))
  expect mix(quieter, weights).0 <= mix(cell, weights).0
}

test "a stretch of one level, with a change anywhere in it, has each cell's own energy" {
  weights = Weights(usual_hours, usual_penalties)
  period = each(0..3)
  for changed in 0..200 {
    var grids: [[Level; 200]; 3] = [[0; 200]; 3], energies = [F32(0); 200]
    grids[period][changed] = 6000
    daily_energy(grids[0], grids[1], grids[2], weights, edit energies)
    for at, energy in energies {
      expect energy == weights.sum(grids[0][at], grids[1][at], grids[2][at])
    }
  }
}
