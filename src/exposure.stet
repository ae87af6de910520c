// Combines a city's grids into its daily exposure. A large city comes here a tile at a time.
import ./bands { Edges, Residents, Tally }
import ./levels { Level }
import ./mixing { ByPeriod, Source, Weights }
import ./sounds { Heard, Sounds }

// Every list has an item for each cell. A source that the city doesn't have is left out.
pub data City {
  residents: List<Residents>,
  sources: Map<Source, ByPeriod<List<Level>>>,
  weights: Weights,
}

pub spec fn City.heard(self, source: Source, cell: Int) -> Heard {
  grids = try @sources.get(source)
  ByPeriod<Level> {
    day: grids.day.get(cell) else levels.gap,
    evening: grids.evening.get(cell) else levels.gap,
    night: grids.night.get(cell) else levels.gap,
  }
}

pub spec fn City.sounds(self, cell: Int) -> Sounds {
  Sounds { road: @heard(:road, cell), rail: @heard(:rail, cell), aircraft: @heard(:aircraft, cell) }
}

pub spec fn City.level(self, cell: Int) -> i16 { @sounds(cell).level(@weights) }

pub data Exposure { levels: List<i16>, bands: List<u8>, loudest: List<u8>, tally: Tally }

// A source's daily energy in each cell.
fn City.energy(self, source: Source) -> List<F32> {
  claim result.size == @residents.size
  claim every cell in 0..result.size {
    identical(result[cell], sounds.daily_energy(@heard(source, cell), @weights))
  }

  var energy = List<F32>.filled(@residents.size, 0.0)
  if @sources.get(source) is some(grids) {
    mixing.daily_energy(grids.day, grids.evening, grids.night, @weights, edit energy)
  }

  energy
}

pub fn survey(city: City, edges: Edges) -> Exposure {
  // Every resident is counted once, in the band of their cell's level or as lacking data.
  claim result.tally.by_band.sum() + result.tally.lacking_data == city.residents.sum()
  claim result.levels.size == city.residents.size, result.bands.size == city.residents.size
  claim every i, level in result.levels { result.bands[i] == bands.band_of(level, edges) }
  claim result.tally.by_band.size == edges.size + 1
  claim every band, count in result.tally.by_band {
    count == bands.residents_in(band, result.bands, city.residents)
  }

  claim result.tally.lacking_data == bands.residents_in(bands.no_band, result.bands, city.residents)

  // Each cell's level and loudest source are those of its own sounds.
  claim every cell, level in result.levels { level == city.level(cell) }
  claim result.loudest.size == city.residents.size
  claim every cell, source in result.loudest { source == city.sounds(cell).loudest(city.weights) }

  // A gap in any grid shows as no data on all three maps, and nothing else does.
  claim every cell in 0..city.residents.size {
    has_gap = city.sounds(cell).has_gap()
    (result.levels[cell] == levels.gap) == has_gap
      and (result.bands[cell] == bands.no_band) == has_gap
      and (result.loudest[cell] == mixing.no_source) == has_gap
  }

  count = city.residents.size
  var cell_levels = List<i16>.filled(count, 0), loudest = List<u8>.filled(count, 0)
  (road, rail, aircraft) = (city.energy(:road), city.energy(:rail), city.energy(:aircraft))
  mixing.combine(road, rail, aircraft, edit cell_levels)
  mixing.label_loudest(road, rail, aircraft, edit loudest)

  prove every cell in 0..count {
    has_gap = city.sounds(cell).has_gap()
    (cell_levels[cell] == levels.gap) == has_gap and (loudest[cell] == mixing.no_source) == has_gap
  } by {
    sounds.only_a_gap_lacks_data(city.sounds(cell), city.weights)
  }

  var labels = List<u8>.filled(count, 0)
  bands.label(cell_levels, edges, edit labels)
  tally = bands.tally(labels, city.residents, edges.size + 1)
  Exposure { levels: cell_levels, bands: labels, loudest, tally }
}
