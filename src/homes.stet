// Tries many cuts on the cells whose residents are exposed today. It lowers their levels and adds
// them up again, exactly as a map does.
import cpu/simd512
import ./bands { Residents }
import ./cuts { Cut, Cuts }
import ./exposure { City }
import ./levels { Level, gap, silence }
import ./mixing { ByPeriod, Source, Weights }
import ./quieting
import ./sounds { Heard, Sounds }

// One cell's residents, and what they hear today.
pub data Home { residents: Residents, road: Heard, rail: Heard, aircraft: Heard }

spec fn period_after(today: Level, cut: Cut) -> Level {
  quieting.less(quieting.at_most(today, cut.target), cut.depth)
}

pub spec fn heard_after(today: Heard, cuts: ByPeriod<Cut>) -> Heard {
  heard = try today
  ByPeriod<Level> {
    day: period_after(heard.day, cuts.day),
    evening: period_after(heard.evening, cuts.evening),
    night: period_after(heard.night, cuts.night),
  }
}

pub spec fn Home.sounds_after(self, cuts: Cuts) -> Sounds {
  Sounds {
    road: heard_after(@road, cuts.road),
    rail: heard_after(@rail, cuts.rail),
    aircraft: heard_after(@aircraft, cuts.aircraft),
  }
}

pub spec fn Home.below(self, cuts: Cuts, weights: Weights, limit: Int) -> Int {
  opaque

  if @sounds_after(cuts).level(weights) < limit { @residents } else { 0 }
}

// How many of the homes' residents are below the limit after the cuts.
pub spec fn below(homes: [Home], cuts: Cuts, weights: Weights, limit: Int) -> Int {
  homes.sum(home => home.below(cuts, weights, limit))
}

pub fn Home.new(city: City, cell: Size) -> Home {
  claim result.residents == city.residents[cell] and result.road == city.heard(:road, cell)
  claim result.rail == city.heard(:rail, cell) and result.aircraft == city.heard(:aircraft, cell)

  Home {
    residents: city.residents[cell],
    road: heard_in(city, :road, cell),
    rail: heard_in(city, :rail, cell),
    aircraft: heard_in(city, :aircraft, cell),
  }
}

fn heard_in(city: City, source: Source, cell: Size) -> Heard {
  grids = try city.sources.get(source)
  ByPeriod<Level> { day: grids.day[cell], evening: grids.evening[cell], night: grids.night[cell] }
}

// Enough cuts to be worth laying the homes out for, and few enough to share among the cores.
const cuts_per_pass = 32

pub fn below_after_each(homes: [Home], tried: [Cuts], weights: Weights, limit: i16) -> List<Int> {
  claim result.size == tried.size
  claim every at, cuts in tried { result[at] == below(homes, cuts, weights, limit) }

  var totals = List.filled(tried.size, 0)
  totals.parallel_chunks(cuts_per_pass, (start, edit part) => {
    count_below(homes, tried[start..start + part.size], weights, limit, edit part)
  })

  totals
}

const lanes = 32

simd fn count_below(
  homes: [Home],
  tried: [Cuts],
  weights: Weights,
  limit: i16,
  edit totals: [Int],
) {
  require totals.size == tried.size

  claim every at, cuts in tried { totals[at] == below(homes, cuts, weights, limit) }

  simd512.enable()
  totals.fill(0)
  var start: Size = 0
  while start < homes.size {
    // Each cut has been tried on all the homes so far.
    invariant start <= homes.size
      and every at, cuts in tried { totals[at] == below(homes[..start], cuts, weights, limit) }

    end = min(start + lanes, homes.size)
    row = Row(homes[start..end])
    for at, cuts in tried {
      proof row_has_its_homes(row, homes[start..end], cuts, weights, limit)
      totals[at] += row.below_after(cuts, weights, limit)
    }

    start = end
  }
}

// One source's levels in each lane, or none if the city doesn't have that source.
type RowLevels = ByPeriod<[Level; lanes]>?

// Some homes, laid out for vector code. Nobody lives in the spare lanes.
type Row { residents: [Residents; lanes], road: RowLevels, rail: RowLevels, aircraft: RowLevels }

spec fn heard_at(row: RowLevels, lane: Int) -> Heard {
  if not 0 <= lane < lanes { return none }
  it = try row
  ByPeriod<Level> { day: it.day[lane], evening: it.evening[lane], night: it.night[lane] }
}

spec fn Row.home(self, lane: Int) -> Home {
  Home {
    residents: @residents.get(lane) else 0,
    road: heard_at(@road, lane),
    rail: heard_at(@rail, lane),
    aircraft: heard_at(@aircraft, lane),
  }
}

spec fn Row.below(self, end: Int, cuts: Cuts, weights: Weights, limit: Int) -> Int {
  range_list(0, end).sum(lane => @home(lane).below(cuts, weights, limit))
}

spec fn Row.holds(self, homes: [Home]) -> Bool {
  homes.size <= lanes
    and (every lane, home in homes { @home(lane) == home })
    and every lane in homes.size..lanes { @residents[lane] == 0 }
}

proof fn row_has_its_homes(row: Row, homes: [Home], cuts: Cuts, weights: Weights, limit: Int) {
  require row.holds(homes)

  claim row.below(lanes, cuts, weights, limit) == below(homes, cuts, weights, limit)

  prove every end in 0..=lanes {
    row.below(end, cuts, weights, limit)
      == below(homes[..min(end, homes.size)], cuts, weights, limit)
  }
}

fn Row.new(homes: [Home]) -> Row {
  require homes.size <= lanes

  claim result.holds(homes)

  var residents: [Residents; lanes] = [0; lanes]
  for lane, home in homes { residents[lane] = home.residents }
  Row {
    residents,
    road: lay_out(homes, :road),
    rail: lay_out(homes, :rail),
    aircraft: lay_out(homes, :aircraft),
  }
}

inline fn Home.heard(self, source: Source) -> Heard {
  match source {
    :road => @road
    :rail => @rail
    :aircraft => @aircraft
  }
}

inline fn lay_out(homes: [Home], source: Source) -> RowLevels {
  require homes.size <= lanes

  claim every lane, home in homes { heard_at(result, lane) == home.heard(source) }

  if homes.all(home => home.heard(source) is none) { return none }
  var row = ByPeriod<[Level; lanes]> { day: [0; lanes], evening: [0; lanes], night: [0; lanes] }
  for lane, home in homes {
    heard = home.heard(source) else panic("a city's cells all have the same sources")
    row.day[lane] = heard.day
    row.evening[lane] = heard.evening
    row.night[lane] = heard.night
  }

  row
}

inline fn Row.below_after(self, cuts: Cuts, weights: Weights, limit: i16) -> Int {
  claim result == @below(lanes, cuts, weights, limit)

  road = energy_after(@road, cuts.road, weights)
  rail = energy_after(@rail, cuts.rail, weights)
  aircraft = energy_after(@aircraft, cuts.aircraft, weights)
  var total = 0
  for lane in 0..lanes {
    invariant total == @below(lane, cuts, weights, limit)

    level = levels.from_energy(road[lane] + rail[lane] + aircraft[lane])
    total += if level < limit { Int(@residents[lane]) } else { 0 }
  }

  total
}

inline fn energy_after(today: RowLevels, cuts: ByPeriod<Cut>, weights: Weights) -> [F32; lanes] {
  claim every lane in 0..lanes {
    identical(result[lane], sounds.daily_energy(heard_after(heard_at(today, lane), cuts), weights))
  }

  var energies = [F32(0); lanes]
  row = today else return energies
  for lane in 0..lanes {
    energies[lane] = weights.sum(
      lowered(row.day[lane], cuts.day),
      lowered(row.evening[lane], cuts.evening),
      lowered(row.night[lane], cuts.night),
    )
  }

  energies
}

inline fn lowered(level: Level, cut: Cut) -> Level {
  claim result == period_after(level, cut)

  // This stays within 16 bits, so that one vector holds the whole row. A depth may not fit in an
  // i16, but the result does, so the wrapping is exact.
  silenced = i16(silence + Int(cut.depth))
  after = max(min(level, cut.target), silenced) -% i16.wrap(cut.depth)
  if level == gap { gap } else { after }
}
