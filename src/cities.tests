// Random cities for the tests, and their levels by the plain calculation.
import random
import ./bands { Residents }
import ./exposure { City }
import ./levels { Decibels, Level, gap }
import ./mixing { ByPeriod, Hours, Penalty, Period, Source, Weights }
import ./plain
import ./quieting { Areas, Measure }

// These fall on each side of a vector's width and of a tile's.
pub table CitySize | cells: Size {
  one_cell         | 1
  part_of_a_vector | 7
  some_vectors     | 75
  one_tile         | 2048
  over_two_tiles   | 4133
}

// Levels are from 30 to 70 dB, and one in 200 is a gap. Some cities lack a source or two.
pub fn random_city(size: CitySize, seed: u32) -> City {
  var rng = random.new(seed)
  var sources = Map<Source, ByPeriod<List<Level>>>()
  for source in Source.all {
    if source != Source.all[seed % 3] and rng.below(4) == 0 { continue }
    sources[source] = ByPeriod {
      day: random_levels(size, edit rng),
      evening: random_levels(size, edit rng),
      night: random_levels(size, edit rng),
    }
  }

  hours = ByPeriod<Hours> { day: 12, evening: 4, night: 8 }
  penalties = ByPeriod<Penalty> { day: 0, evening: 5, night: 10 }
  residents = List<Residents>.filled_by(size.cells, _ => rng.below(4_000_000_000_001))
  City { residents, sources, weights: Weights(hours, penalties) }
}

fn random_levels(size: CitySize, edit rng: random.Rng) -> List<Level> {
  List<Level>.filled_by(size.cells, _ => if rng.below(200) == 0 {
    gap
  } else {
    i16(3000 + rng.below(4000))
  })
}

// Each Source's daily level in a cell, or none if the cell has a gap. `quieted` says what each of
// its levels comes to first.
pub fn plain_source_levels(
  city: City,
  cell: Int,
  quieted: fn(F64, Source, Period) -> F64,
) -> List<F64>? {
  var by_source = List<F64>()
  for source in Source.all {
    grids = city.sources.get(source) else {
      by_source.push(-F64.infinity())
      continue
    }

    stored = [grids.day[cell], grids.evening[cell], grids.night[cell]]
    if stored.has(gap) { return none }
    decibels = List.filled_by(3, at => quieted(F64(stored[at]) / 100.0, source, Period.all[at]))
    by_source.push(plain.daily_level(decibels, [12, 4, 8], [0.0, 5.0, 10.0]))
  }

  by_source
}

// "scattered" has half of the cells, and "end" only the last 20, so that whole tiles are outside
// it.
pub fn random_areas(size: CitySize, seed: u32) -> Areas {
  var rng = random.new(Int(seed) + 1)
  var areas = Map<Text, List<u8>>()
  areas["scattered"] = List.filled_by(size.cells, _ => u8(rng.below(2)))
  areas["end"] = List.filled_by(size.cells, cell => u8(Int(cell >= size.cells - 20)))
  areas
}

pub type Where = everywhere | scattered | end
pub type Hundredths = Int where 0 <= it <= 1000

// These targets are below, among and above a random city's levels.
pub type TargetHundredths = Int where 2500 <= it <= 7500
pub type Effect = reduction(Hundredths) | target(TargetHundredths)
pub data Step { source: Source, effect: Effect, only_in: Period?, area: Where }

// A proposal that a test can generate.
pub data Plan { steps: List<Step> } where steps.size <= 4

pub fn Plan.measures(self) -> List<Measure> {
  @steps.map(step => Measure {
    source: step.source,
    reduction_db: if step.effect is :reduction(units) { Decibels.units(units) } else { none },
    target_db: if step.effect is :target(units) { Decibels.units(units) } else { none },
    periods: if step.only_in is some(period) { [period] } else { [:day, :evening, :night] },
    area: if step.area is :everywhere { none } else { step.area.name },
  })
}

pub fn Plan.plainly_quieted(
  self,
  today: F64,
  areas: Areas,
  cell: Int,
  source: Source,
  period: Period,
) -> F64 {
  var lowest = today, taken_off = 0.0
  for step in @steps {
    is_inside = step.area is :everywhere or areas[step.area.name][cell] == 1
    applies = is_inside and step.source == source and (step.only_in else period) == period
    if not applies { continue }
    match step.effect {
      :reduction(units) => taken_off += F64(units) / 100.0
      :target(units) => lowest = min(lowest, F64(units) / 100.0)
    }
  }

  lowest - taken_off
}
