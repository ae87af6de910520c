// Cuts a stripe of a city into tiles.
import ./exposure { City }
import ./layers { Kind, Layers, Piece }
import ./levels { Level }
import ./mixing { ByPeriod }
import ./quieting { Areas }
import ./schedule { Stripe }

// Small enough for a tile's levels and energies to stay in the processor's cache between the loops.
const tile_size = 2048

// Some neighboring cells, as a small city of their own.
pub data Tile { city: City, areas: Areas }

pub fn Tile.empty(layers: Layers) -> Tile {
  var city = City { residents: [], sources: Map(), weights: layers.weights }, areas: Areas = Map()
  for layer in layers.all {
    match layer.kind {
      :residents => {}
      :levels(source, _, _) => city.sources[source] = ByPeriod<List<Level>> {
        day: [],
        evening: [],
        night: [],
      }
      :area(name) => areas[name] = []
    }
  }

  Tile { city, areas }
}

// Replaces `out` with the cells of some pieces, from `start` up to `end`.
fn copy_residents(pieces: [Piece], start: Size, end: Size, edit out: List<u32>) {
  out.clear()
  var passed = 0
  for piece in pieces {
    :residents(runs) = piece else panic("a layer's pieces are of its kind")
    runs.unpack((start - passed).clamp(0, runs.size), (end - passed).clamp(0, runs.size), edit out)
    passed += runs.size
  }
}

fn copy_levels(pieces: [Piece], start: Size, end: Size, edit out: List<Level>) {
  out.clear()
  var passed = 0
  for piece in pieces {
    :levels(runs) = piece else panic("a layer's pieces are of its kind")
    runs.unpack((start - passed).clamp(0, runs.size), (end - passed).clamp(0, runs.size), edit out)
    passed += runs.size
  }
}

fn copy_area(pieces: [Piece], start: Size, end: Size, edit out: List<u8>) {
  out.clear()
  var passed = 0
  for piece in pieces {
    :area(runs) = piece else panic("a layer's pieces are of its kind")
    runs.unpack((start - passed).clamp(0, runs.size), (end - passed).clamp(0, runs.size), edit out)
    passed += runs.size
  }
}

// Whether the cells are plainly all outside an area.
fn is_outside(pieces: [Piece], start: Size, end: Size) -> Bool {
  var passed = 0
  for piece in pieces {
    :area(runs) = piece else panic("a layer's pieces are of its kind")
    if start < passed + runs.size { return runs.repeats(0, start - passed, end - passed) }
    passed += runs.size
  }

  false
}

fn Tile.set_grid(edit self, kind: Kind, pieces: [Piece], start: Size, end: Size) {
  match kind {
    :residents => copy_residents(pieces, start, end, edit @city.residents)
    :levels(source, period, _) =>
      copy_levels(pieces, start, end, edit @city.sources[source].at(period))
    :area(name) => {
      edit flags = @areas[name]
      if is_outside(pieces, start, end) {
        flags.clear()
      } else {
        copy_area(pieces, start, end, edit flags)
      }
    }
  }
}

fn Tile.load(edit self, stripe: Stripe, layers: Layers, start: Size, end: Size) {
  for at, layer in layers.all {
    share = stripe.shares[at]
    @set_grid(layer.kind, share.pieces, share.skipped + start, share.skipped + end)
  }
}

pub fn each_tile(stripe: Stripe, layers: Layers, visit: fn(edit Tile)) {
  var tile = Tile.empty(layers)
  for start in 0..stripe.size() by tile_size {
    tile.load(stripe, layers, start, min(start + tile_size, stripe.size()))
    visit(edit tile)
  }
}
