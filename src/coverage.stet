// Accounts for a city's stripes, from north to south, so that a total can say which cells are in
// it.
import ./layers { Layers }
import ./schedule { Stripe }
import ./tiles { Tile, Tiling, grid_of }

// What was found in one stripe, and in which tiles.
pub data Part<T> { tiling: Tiling, found: T }

// The stripes that have the city's cells up to `end`, and their tiles.
pub type Coverage {
  pub readonly end: Size = 0,
  pub readonly stripes: ProofOnly<List<Stripe>> = proof_only([]),
  pub readonly tiles: ProofOnly<List<Tile>> = proof_only([]),
}
  // Each stripe starts where the one before it ends.
  claim every at, stripe in @stripes {
    stripe.start == if at == 0 { 0 } else { @stripes[at - 1].end }
  }
  claim @end == if @stripes.size == 0 { 0 } else { @stripes[@stripes.size - 1].end }

spec fn cells_of(stripes: [Stripe], grid: Int) -> [Int] {
  stripes.flat_map(stripe => stripe.grid(grid))
}

// The tiles hold each of the stripes' cells once, and in order, in every grid.
pub spec fn Coverage.holds_each_cell(self, layers: Layers) -> Bool {
  (every tile in @tiles { tile.is_in_step(layers) }) and every at, layer in layers.all {
    grid_of(@tiles, layer.kind) == cells_of(@stripes, at) and cells_of(@stripes, at).size == @end
  }
}

pub spec fn Coverage.is_whole(self, layers: Layers) -> Bool {
  @end == layers.frame.columns * layers.frame.rows and @holds_each_cell(layers)
}

pub fn Coverage.new() -> Coverage { Coverage {} }

// A proof can't follow a stripe from the schedule to a core, so this tests that none was lost or
// repeated on the way.
pub fn Coverage.add(edit self, next: Tiling, layers: Layers) {
  require next.start == @end, next.end <= layers.frame.cell_count()
  proved require @holds_each_cell(layers), next.is_whole(layers)

  claim @holds_each_cell(layers)
  claim identical(@stripes, old @stripes + [next.stripe])
    and identical(@tiles, old @tiles + next.tiles)

  @end = next.end
  @stripes = proof_only(@stripes + [next.stripe])
  @tiles = proof_only(@tiles + next.tiles)
}

pub fn Coverage.check_end(self, layers: Layers) {
  if @end != layers.frame.cell_count() { panic("the stripes reach the city's last cell") }
}
