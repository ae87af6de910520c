// Counts a whole city's residents by noise band, a stripe at a time.
import ./bands { Edges, Tally, no_band }
import ./coverage { Coverage, Part }
import ./exposure { Exposure }
import ./layers { Layers }
import ./mixing { Source }
import ./quieting { Measure }
import ./schedule { Stripe }
import ./tiles { Tile, Tiling, grid_of }

// The residents of a tile whose level is in a band, once the measures are taken.
pub spec fn residents_in(band: Int, tile: Tile, measures: [Measure], edges: Edges) -> Int {
  range_list(0, tile.city.residents.size).sum(cell => {
    level = quieting.level_after(tile.city, measures, tile.areas, cell)
    if bands.band_of(level, edges) == band { Int(tile.city.residents[cell]) } else { 0 }
  })
}

// Each of the tiles' residents is counted once, in the band of their own cell or as lacking data.
pub spec fn is_tally_of(tally: Tally, tiles: [Tile], measures: [Measure], edges: Edges) -> Bool {
  opaque

  tally.by_band.sum() + tally.lacking_data == grid_of(tiles, :residents).sum()
    and tally.lacking_data == tiles.sum(tile => residents_in(no_band, tile, measures, edges))
    and tally.by_band.size == edges.size + 1
    and every band, count in tally.by_band {
      count == tiles.sum(tile => residents_in(band, tile, measures, edges))
    }
}

pub spec fn is_stripes_tally(
  part: Part<Tally>,
  layers: Layers,
  measures: [Measure],
  edges: Edges,
) -> Bool {
  opaque

  part.tiling.is_whole(layers) and is_tally_of(part.found, part.tiling.tiles, measures, edges)
}

pub fn is_right(
  part: Part<Tally>,
  layers: Layers,
  measures: [Measure],
  edges: Edges,
) -> ProofOnly<Bool> {
  proof_only(is_stripes_tally(part, layers, measures, edges))
}

// The counts that `map` prints.
pub type Census {
  pub readonly tally: Tally,
  pub readonly edges: Edges,
  pub readonly measures: ProofOnly<List<Measure>>,
  pub readonly layers: ProofOnly<Layers>,
  coverage: Coverage,
}
  // They're the sum of tiles that hold each of the city's cells once.
  claim @coverage.is_whole(@layers) and is_tally_of(@tally, @coverage.tiles, @measures, @edges)

// Adds up all of a city's stripes, which have to be in order.
pub fn Census.new(
  parts: [Part<Tally>],
  layers: Layers,
  measures: [Measure],
  edges: Edges,
) -> Census {
  proved require every part in parts { is_stripes_tally(part, layers, measures, edges) }

  claim identical(result.layers, layers) and result.measures == measures and result.edges == edges

  var tally = Tally.empty(edges.size + 1), covered = Coverage()
  for part in parts {
    // The tally is that of just the tiles that are covered so far.
    invariant covered.holds_each_cell(layers) and is_tally_of(tally, covered.tiles, measures, edges)

    spec before = tally
    tally.add(part.found)
    proof tallies_add_up(
      before, covered.tiles, part.found, part.tiling.tiles, tally, measures, edges,
    )
    covered.add(part.tiling, layers)
  }

  covered.check_end(layers)
  Census {
    tally,
    edges,
    measures: proof_only(measures),
    layers: proof_only(layers),
    coverage: covered,
  }
}

// What the maps show for each cell of a stripe.
pub data Labels { levels: List<i16> = [], bands: List<u8> = [], loudest: List<u8> = [] }

spec fn levels_in(tile: Tile, measures: [Measure]) -> [Int] {
  range_list(0, tile.city.residents.size)
    .map(cell => Int(quieting.level_after(tile.city, measures, tile.areas, cell)))
}

spec fn loudest_in(tile: Tile, measures: [Measure]) -> [Int] {
  range_list(0, tile.city.residents.size).map(cell => {
    after = quieting.sounds_after(tile.city.sounds(cell), measures, tile.areas, cell)
    after.loudest(tile.city.weights)
  })
}

// Each of the tiles' cells has its own labels, in order, as they are once the measures are taken.
pub spec fn Labels.are_for(self, tiles: [Tile], measures: [Measure], edges: Edges) -> Bool {
  @levels == tiles.flat_map(tile => levels_in(tile, measures))
    and @loudest == tiles.flat_map(tile => loudest_in(tile, measures))
    and @bands == @levels.map(level => bands.band_of(level, edges))
}

fn clear_for<T: Plain>(edit cells: List<T>, count: Size) {
  cells.clear()
  cells.reserve_exact(count)
}

pub fn survey_stripe(
  stripe: Stripe,
  layers: Layers,
  measures: [Measure],
  edges: Edges,
  edit tile: Tile,
  edit out: Labels,
) -> Part<Tally> {
  claim identical(result.tiling.stripe, stripe)
    and is_stripes_tally(result, layers, measures, edges)

  // The maps are given the same cells that were counted.
  claim out.are_for(result.tiling.tiles, measures, edges)

  clear_for(edit out.levels, stripe.size())
  clear_for(edit out.bands, stripe.size())
  clear_for(edit out.loudest, stripe.size())
  tile.reuse_for(layers)
  var tiling = Tiling(stripe, layers)
  var tally = Tally.empty(edges.size + 1)
  loop {
    invariant out.are_for(tiling.tiles, measures, edges)

    spec (earlier, before) = (tiling.tiles, tally)
    if not tiling.next(stripe, layers, edit tile) { return Part { tiling, found: tally } }
    spec today = tile
    found = survey_tile(edit tile, measures, edges)
    out.levels.extend(found.levels)
    out.bands.extend(found.bands)
    out.loudest.extend(found.loudest)
    tally.add(found.tally)
    proof tallies_add_up(before, earlier, found.tally, [today], tally, measures, edges)
  }
}

// Leaves the tile as it would be after the measures.
fn survey_tile(edit tile: Tile, measures: [Measure], edges: Edges) -> Exposure {
  spec today = old tile
  claim is_tally_of(result.tally, [today], measures, edges)

  claim result.levels.size == today.city.residents.size and result.bands.size == result.levels.size
  claim every cell, level in result.levels {
    level == quieting.level_after(today.city, measures, today.areas, cell)
  }

  claim result.bands == result.levels.map(level => bands.band_of(level, edges))
  claim result.loudest == loudest_in(today, measures)

  // No cell is mapped in a louder band than it's in today.
  claim every cell, band in result.bands { band <= bands.band_of(today.city.level(cell), edges) }

  claim identical(tile.city.weights, today.city.weights)
  claim every source: Source {
    tile.city.sources.has(source) == today.city.sources.has(source)
  }

  quieting.quiet_city(edit tile.city, measures, tile.areas)
  found = exposure.survey(tile.city, edges)
  prove every cell, band in found.bands {
    band == bands.band_of(quieting.level_after(today.city, measures, today.areas, cell), edges)
  }

  prove every band: Int {
    bands.residents_in(band, found.bands, today.city.residents)
      == residents_in(band, today, measures, edges)
  }

  prove every cell, band in found.bands {
    band <= bands.band_of(today.city.level(cell), edges)
  } by {
    quieting.never_louder(today.city, measures, today.areas, cell, edges)
  }

  found
}

proof fn tallies_add_up(
  first: Tally,
  tiles: [Tile],
  second: Tally,
  more: [Tile],
  total: Tally,
  measures: [Measure],
  edges: Edges,
) {
  require is_tally_of(first, tiles, measures, edges), is_tally_of(second, more, measures, edges)
  require total.by_band.size == first.by_band.size,
    total.lacking_data == first.lacking_data + second.lacking_data
  require every band, count in total.by_band { count == first.by_band[band] + second.by_band[band] }

  claim is_tally_of(total, tiles + more, measures, edges)
}
