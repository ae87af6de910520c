// Combines a whole city's grids into its daily exposure, a tile of cells at a time on every core.
import parallel
import ./bands { Edges, Residents, Tally }
import ./levels { Level }
import ./mixing { ByPeriod, Source, Weights }

// Small enough for a tile's energies to stay in the processor's cache between the loops.
pub const tile_size = 2048

// Every list has an item for each cell. A source that the city doesn't have is left out.
pub data City {
  residents: List<Residents>,
  sources: Map<Source, ByPeriod<List<Level>>>,
  weights: Weights,
}

pub data Exposure { levels: List<i16>, bands: List<u8>, loudest: List<u8>, tally: Tally }

// The cells from `start` up to `end`.
pub data Tile { start: Size, end: Size } where start <= end

pub fn Tile.size(self) -> Size { @end - @start }

pub fn City.tile_count(self) -> Size { @residents.size.ceil_div(tile_size) }

pub fn City.tile(self, index: Int) -> Tile {
  Tile { start: index * tile_size, end: min((index + 1) * tile_size, @residents.size) }
}

// A source's daily energy in each of a tile's cells.
pub fn City.energy(self, source: Source, tile: Tile) -> List<F32> {
  var energy = List<F32>.filled(tile.size(), 0.0)
  if @sources.get(source) is some(grids) {
    Tile { start, end } = tile
    (day, evening, night) =
      (grids.day[start..end], grids.evening[start..end], grids.night[start..end])
    mixing.daily_energy(day, evening, night, @weights, edit energy)
  }

  energy
}

pub fn survey(city: City, edges: Edges) -> Exposure {
  // Every resident is counted once, in the band of their cell's level or as lacking data.
  claim result.tally.by_band.sum() + result.tally.lacking_data == city.residents.sum()
  claim result.levels.size == city.residents.size, result.bands.size == city.residents.size
  claim every i, level in result.levels { result.bands[i] == bands.band_of(level, edges) }
  claim result.tally.by_band.size == edges.size + 1
  claim every band, count in result.tally.by_band {
    count == bands.residents_in(band, result.bands, city.residents)
  }

  count = city.residents.size
  var cell_levels = List<i16>.filled(count, 0), loudest = List<u8>.filled(count, 0)
  parallel.each_index(city.tile_count(), index => {
    tile = city.tile(index)
    road = city.energy(:road, tile)
    rail = city.energy(:rail, tile)
    aircraft = city.energy(:aircraft, tile)
    mixing.combine(road, rail, aircraft, edit cell_levels.chunk_up_to(index, tile_size))
    mixing.label_loudest(road, rail, aircraft, edit loudest.chunk_up_to(index, tile_size))
  })

  var labels = List<u8>.filled(count, 0)
  bands.label(cell_levels, edges, edit labels)
  tally = bands.tally(labels, city.residents, edges.size + 1)
  Exposure { levels: cell_levels, bands: labels, loudest, tally }
}
