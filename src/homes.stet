// Tries many cuts on the cells whose residents are exposed today. It lowers their levels and adds
// them up again, exactly as a map does.
import cpu/simd512
import ./bands { Residents }
import ./cuts { Cut, Cuts }
import ./exposure { City }
import ./levels { Level, gap, silence }
import ./mixing { ByPeriod, Source, Weights }
import ./sounds { Heard }

// One cell's residents, and what they hear today.
pub data Home { residents: Residents, road: Heard, rail: Heard, aircraft: Heard }

pub fn Home.new(city: City, cell: Size) -> Home {
  Home {
    residents: city.residents[cell],
    road: heard_in(city, :road, cell),
    rail: heard_in(city, :rail, cell),
    aircraft: heard_in(city, :aircraft, cell),
  }
}

fn heard_in(city: City, source: Source, cell: Size) -> Heard {
  grids = try city.sources.get(source)
  ByPeriod<Level> { day: grids.day[cell], evening: grids.evening[cell], night: grids.night[cell] }
}

// Enough cuts to be worth laying the homes out for, and few enough to share among the cores.
const cuts_per_pass = 32

// How many of the homes' residents are below the limit after each of the cuts.
pub fn below_after_each(homes: [Home], tried: [Cuts], weights: Weights, limit: i16) -> List<Int> {
  var totals = List.filled(tried.size, 0)
  totals.parallel_chunks(cuts_per_pass, (start, edit part) => {
    count_below(homes, tried[start..start + part.size], weights, limit, edit part)
  })

  totals
}

const lanes = 32

simd fn count_below(
  homes: [Home],
  tried: [Cuts],
  weights: Weights,
  limit: i16,
  edit totals: [Int],
) {
  require totals.size == tried.size

  simd512.enable()
  var start: Size = 0
  while start < homes.size {
    end = min(start + lanes, homes.size)
    row = Row(homes[start..end])
    for at, less in tried { totals[at] += row.below_after(less, weights, limit) }
    start = end
  }
}

// One source's levels in each lane, or none if the city doesn't have that source.
type RowLevels = ByPeriod<[Level; lanes]>?

// Some homes, laid out for vector code. Nobody lives in the spare lanes.
type Row { residents: [Residents; lanes], road: RowLevels, rail: RowLevels, aircraft: RowLevels }

fn Row.new(homes: [Home]) -> Row {
  require 1 <= homes.size <= lanes

  var residents: [Residents; lanes] = [0; lanes]
  for lane, home in homes { residents[lane] = home.residents }
  Row {
    residents,
    road: lay_out(homes, home => home.road),
    rail: lay_out(homes, home => home.rail),
    aircraft: lay_out(homes, home => home.aircraft),
  }
}

inline fn lay_out(homes: [Home], heard_by: fn(Home) -> Heard) -> RowLevels {
  if homes.all(home => heard_by(home) is none) { return none }
  var row = ByPeriod<[Level; lanes]> { day: [0; lanes], evening: [0; lanes], night: [0; lanes] }
  for lane, home in homes {
    heard = heard_by(home) else panic("a city's cells all have the same sources")
    row.day[lane] = heard.day
    row.evening[lane] = heard.evening
    row.night[lane] = heard.night
  }

  row
}

inline fn Row.below_after(self, less: Cuts, weights: Weights, limit: i16) -> Int {
  road = energy_after(@road, less.road, weights)
  rail = energy_after(@rail, less.rail, weights)
  aircraft = energy_after(@aircraft, less.aircraft, weights)
  var total = 0
  for lane in 0..lanes {
    level = levels.from_energy(road[lane] + rail[lane] + aircraft[lane])
    total += if level < limit { Int(@residents[lane]) } else { 0 }
  }

  total
}

inline fn energy_after(today: RowLevels, less: ByPeriod<Cut>, weights: Weights) -> [F32; lanes] {
  var energies = [F32(0); lanes]
  row = today else return energies
  for lane in 0..lanes {
    energies[lane] = weights.sum(
      lowered(row.day[lane], less.day),
      lowered(row.evening[lane], less.evening),
      lowered(row.night[lane], less.night),
    )
  }

  energies
}

inline fn lowered(level: Level, less: Cut) -> Level {
  if level == gap { gap } else { i16(max(i32(level) - i32(less), silence)) }
}
