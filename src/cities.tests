// Random cities for the tests, and their levels by the plain calculation.
import random
import ./exposure { City }
import ./levels { Level, gap }
import ./mixing { ByPeriod, Hours, Penalty, Period, Source, Weights }
import ./plain

// These fall on each side of a vector's width and of a tile's.
pub table CitySize | cells: Size {
  one_cell         | 1
  part_of_a_vector | 7
  some_vectors     | 75
  one_tile         | 2048
  over_two_tiles   | 4133
}

// Levels are from 30 to 70 dB, and one in 200 is a gap. Some cities lack a source or two.
pub fn random_city(size: CitySize, seed: u32) -> City {
  var rng = random.new(seed)
  var sources = Map<Source, ByPeriod<List<Level>>>()
  for source in Source.all {
    if source != Source.all[seed % 3] and rng.below(4) == 0 { continue }
    sources[source] = ByPeriod {
      day: random_levels(size, edit rng),
      evening: random_levels(size, edit rng),
      night: random_levels(size, edit rng),
    }
  }

  hours = ByPeriod<Hours> { day: 12, evening: 4, night: 8 }
  penalties = ByPeriod<Penalty> { day: 0, evening: 5, night: 10 }
  residents = List.filled_by(size.cells, _ => u32(rng.below(50_000)))
  City { residents, sources, weights: Weights(hours, penalties) }
}

fn random_levels(size: CitySize, edit rng: random.Rng) -> List<Level> {
  List<Level>.filled_by(size.cells, _ => if rng.below(200) == 0 {
    gap
  } else {
    i16(3000 + rng.below(4000))
  })
}

// Each Source's daily level in a cell, or none if the cell has a gap. `cut` says how many decibels
// to take off first.
pub fn plain_source_levels(city: City, cell: Int, cut: fn(Source, Period) -> F64) -> List<F64>? {
  var by_source = List<F64>()
  for source in Source.all {
    grids = city.sources.get(source) else {
      by_source.push(-F64.infinity())
      continue
    }

    stored = [grids.day[cell], grids.evening[cell], grids.night[cell]]
    if stored.has(gap) { return none }
    decibels = List.filled_by(3, at => F64(stored[at]) / 100.0 - cut(source, Period.all[at]))
    by_source.push(plain.daily_level(decibels, [12, 4, 8], [0.0, 5.0, 10.0]))
  }

  by_source
}
