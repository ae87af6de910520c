// Cuts a stripe of a city into tiles.
import ./bands { Residents }
import ./exposure { City }
import ./layers { Cells, Kind, Layers, Piece, joined, joined_as, joined_splits }
import ./levels { Level }
import ./mixing { ByPeriod, Source }
import ./quieting { Areas }
import ./runs { Runs }
import ./schedule { Stripe }

// Small enough for a tile's levels and energies to stay in the processor's cache between the loops.
const tile_size = 2048

// Some neighboring cells, as a small city of their own.
pub data Tile { city: City, areas: Areas }

// What a tile has of one grid, with a value for each cell.
pub spec fn Tile.grid(self, kind: Kind) -> [Int] {
  match kind {
    :residents => @city.residents
    :levels(source, period, _) => if @city.sources.get(source) is some(grids) {
      grids.at(period)
    } else {
      []
    }
    :area(name) => spelled_out(@areas.get(name) else [], @city.residents.size)
  }
}

spec fn spelled_out(flags: [u8], size: Int) -> [Int] {
  if flags.size == 0 { range_list(0, size).map(_ => 0) } else { flags }
}

// It has the layers' weights, and no source that they lack.
pub spec fn Tile.is_for(self, layers: Layers) -> Bool {
  identical(@city.weights, layers.weights)
    and every source, _ in @city.sources { has_source(layers, source) }
}

spec fn has_source(layers: Layers, source: Source) -> Bool {
  any layer in layers.all {
    layer.kind is :levels(its_source, _, _) and its_source == source
  }
}

pub fn Tile.empty(layers: Layers) -> Tile {
  claim result.is_for(layers)

  var city = City { residents: [], sources: Map(), weights: layers.weights }, areas: Areas = Map()
  for layer in layers.all {
    match layer.kind {
      :residents => {}
      :levels(source, _, _) => city.sources[source] = ByPeriod<List<Level>> {
        day: [],
        evening: [],
        night: [],
      }
      :area(name) => areas[name] = []
    }
  }

  Tile { city, areas }
}

// Readies a tile that's been used before, whose lists are likely to be in the cache.
pub fn Tile.reuse_for(edit self, layers: Layers) {
  claim @is_for(layers)

  @city.weights = layers.weights
  @city.sources.retain(
    (source, _) => layers.all.any(
      layer => layer.kind is :levels(its_source, _, _) and its_source == source
    )
  )
}

// As many of the cells from `start` up to `end` as there are.
spec fn window<T: Plain>(cells: [T], start: Size, end: Size) -> [T] {
  require start <= end

  cells[min(start, cells.size)..min(end, cells.size)]
}

// Replaces `out` with the cells of some pieces, from `start` up to `end`. `runs_of` picks their
// kind.
fn copy_cells<T: Plain + Equal>(
  pieces: [Piece],
  runs_of: fn(Cells) -> read Runs<T>?,
  start: Size,
  end: Size,
  edit out: List<T>,
) {
  require start <= end

  claim every piece in pieces { runs_of(piece) is not none }
  claim out == window(joined_as(pieces, runs_of), start, end)

  out.clear()
  var passed = 0
  for at, piece in pieces {
    invariant passed == joined_as(pieces[..at], runs_of).size

    runs = runs_of(piece) else panic("a layer's pieces are of its kind")
    runs.unpack((start - passed).clamp(0, runs.size), (end - passed).clamp(0, runs.size), edit out)
    passed += runs.size
  }
}

// Whether the cells are plainly all outside an area.
fn is_outside(pieces: [Piece], start: Size, end: Size) -> Bool {
  claim if result {
    every cell in start..end { joined(pieces).get(cell) == 0 }
  }

  var passed = 0
  for at, piece in pieces {
    invariant passed == joined(pieces[..at]).size

    proof joined_splits(pieces, at + 1)
    :area(runs) = piece else panic("a layer's pieces are of its kind")
    if start < passed + runs.size { return runs.repeats(0, start - passed, end - passed) }
    passed += runs.size
  }

  false
}

spec fn Tile.is_cleared(self, kind: Kind) -> Bool {
  kind is not :area(_) or @grid(kind) == spelled_out([], @city.residents.size)
}

fn Tile.set_grid(edit self, kind: Kind, pieces: [Piece], start: Size, end: Size) {
  proved require start < end <= joined(pieces).size
  proved require kind is :residents or @city.residents.size == end - start
  proved require @is_cleared(kind)

  claim @grid(kind) == joined(pieces)[start..end]
  claim every other: Kind {
    kind is :residents or other.clashes(kind) or @grid(other) == (old self).grid(other)
  }

  claim kind is :area(_) or identical(@areas, old @areas)
  claim identical(@city.weights, old @city.weights)
  claim every source: Source { @city.sources.has(source) == (old @city.sources).has(source) }

  proof layers.joined_as_agrees(pieces)
  match kind {
    :residents => copy_cells(pieces, layers.resident_runs, start, end, edit @city.residents)
    :levels(source, period, _) =>
      copy_cells(pieces, layers.level_runs, start, end, edit @city.sources[source].at(period))
    :area(name) => if not is_outside(pieces, start, end) {
      copy_cells(pieces, layers.area_runs, start, end, edit @areas[name])
    }
  }
}

fn Tile.load(edit self, stripe: Stripe, layers: Layers, start: Size, end: Size) {
  require stripe.shares.size == layers.all.size, start < end <= stripe.size()
  proved require @is_for(layers)

  claim @is_for(layers) and @city.residents.size == end - start
  claim every at, layer in layers.all { @grid(layer.kind) == stripe.shares[at].cells()[start..end] }

  // Most areas stay empty, and then needn't be looked up.
  for _, edit flags in @areas { flags.clear() }
  for at, layer in layers.all {
    invariant at > 0 or every _, flags in @areas { flags.is_empty() }
    invariant every i in at..layers.all.size { @is_cleared(layers.all[i].kind) }
    invariant @is_for(layers) and (at == 0 or @city.residents.size == end - start)
    invariant every i in 0..at {
      @grid(layers.all[i].kind) == stripe.shares[i].cells()[start..end]
    }

    share = stripe.shares[at]
    @set_grid(layer.kind, share.pieces, share.skipped + start, share.skipped + end)
  }
}

// What some tiles have of one grid, laid end to end.
pub spec fn grid_of(tiles: [Tile], kind: Kind) -> [Int] { tiles.flat_map(tile => tile.grid(kind)) }

// It has as many cells of one grid as of another.
pub spec fn Tile.is_in_step(self, layers: Layers) -> Bool {
  @is_for(layers) and every layer in layers.all { @grid(layer.kind).size == @city.residents.size }
}

// The tiles that have been cut from a stripe so far, which are the city's cells from `start` up to
// `end`.
pub type Tiling {
  pub readonly start: Size,
  pub readonly end: Size,
  pub readonly stripe: ProofOnly<Stripe>,
  pub readonly tiles: ProofOnly<List<Tile>>,
}
  claim @stripe.start == @start and @start <= @end <= @stripe.end

// The tiles hold each of those cells once, and in order, in every grid.
pub spec fn Tiling.holds_each_cell(self, layers: Layers) -> Bool {
  @stripe.shares.size == layers.all.size
    and (every tile in @tiles { tile.is_in_step(layers) })
    and every at, layer in layers.all {
      grid_of(@tiles, layer.kind) == @stripe.shares[at].cells()[..@end - @start]
    }
}

pub spec fn Tiling.is_whole(self, layers: Layers) -> Bool {
  @end == @stripe.end and @holds_each_cell(layers)
}

pub fn Tiling.new(stripe: Stripe, layers: Layers) -> Tiling {
  require stripe.shares.size == layers.all.size

  claim identical(result.stripe, stripe)
    and result.tiles.size == 0
    and result.holds_each_cell(layers)

  Tiling {
    start: stripe.start,
    end: stripe.start,
    stripe: proof_only(stripe),
    tiles: proof_only([]),
  }
}

// Fills `tile` with the stripe's next cells, or returns false if there are none.
pub fn Tiling.next(edit self, stripe: Stripe, layers: Layers, edit tile: Tile) -> Bool {
  proved require identical(@stripe, stripe), @holds_each_cell(layers), tile.is_for(layers)

  claim identical(@stripe, stripe) and @holds_each_cell(layers) and tile.is_for(layers)
  claim identical(@tiles, if result { old @tiles + [tile] } else { old @tiles })
  claim result or @is_whole(layers)

  if @end == stripe.end { return false }
  end = min(@end + tile_size, stripe.end)
  tile.load(stripe, layers, @end - @start, end - @start)

  (@end, @tiles) = (end, proof_only(@tiles + [tile]))
  true
}
