// Goes through a city from north to south on every core, reading its grids on the way.
import cores
import tasks
import ./exposure { City }
import ./grid { Unusual }
import ./heads { Gathering }
import ./layers { Layers, Piece, size_of }
import ./levels { Level }
import ./mixing { ByPeriod }
import ./quieting { Areas }
import ./runs { Cursor }
import ./schedule { Job, Schedule, Share }

// A stripe is whole rows, and about this many cells.
const stripe_cells = 64 * 1024

// Small enough for a tile's levels and energies to stay in the processor's cache between the loops.
const tile_size = 2048

// A core isn't worth starting for fewer cells than this.
const cells_per_core = 8 * 1024

locked port Jobs = Board

port type Board {
  schedule: Schedule<Piece>,
  progress: tasks.Notify,
  has_waiters: Bool = false,
  has_failed: Bool = false,
}

pub fn Board.next(edit self, core: Size) -> Job<Piece> {
  if @has_failed { return :finish }
  job = @schedule.next_job(core)
  if job is :wait { @has_waiters = true }
  job
}

// Also returns the core's next job, to take the lock only once.
pub fn Board.deliver(
  edit self,
  core: Size,
  grid: Size,
  index: Size,
  take piece: Piece,
) -> Job<Piece> fails Unusual uses tasks {
  size = size_of(piece)
  if not @schedule.deliver(grid, index, piece, size) { fail Unusual {} }
  if @has_waiters {
    @has_waiters = false
    @progress.wake_all()
  }

  @next(core)
}

pub fn Board.give_up(edit self) { @has_failed = true }

// A place in one grid's share of a stripe.
type Reader { pieces: List<Piece>, at: Size, cursor: Cursor }

fn Reader.new(take share: Share<Piece>) -> Reader {
  var reader = Reader { pieces: take share.pieces, at: 0, cursor: Cursor() }
  reader.advance(share.skipped, (piece, edit cursor, count) => match piece {
    :residents(runs) => runs.skip(edit cursor, count)
    :levels(runs) => runs.skip(edit cursor, count)
    :area(runs) => runs.skip(edit cursor, count)
  })

  reader
}

// `step` moves past as many of the cells as it can in one piece, and returns how many.
inline fn Reader.advance(edit self, count: Size, step: fn(Piece, edit Cursor, Size) -> Size) {
  var left = count - step(@pieces[@at], edit @cursor, count)
  while left > 0 {
    (@at, @cursor) = (@at + 1, Cursor())
    left -= step(@pieces[@at], edit @cursor, left)
  }
}

// Some neighboring cells, as a small city of their own.
pub data Tile { city: City, areas: Areas }

pub type Stripe {
  pub readonly index: Size,
  pub readonly size: Size,
  readers: List<Reader>,
  tile: Tile,
}

pub fn Tile.empty(layers: Layers) -> Tile {
  var city = City { residents: [], sources: Map(), weights: layers.weights }
  for layer in layers.all {
    if layer.kind is :levels(source, _, _) {
      city.sources[source] = ByPeriod<List<Level>> { day: [], evening: [], night: [] }
    }
  }

  areas = Map.of(layers.area_names, name => (copy name, List<u8>()))
  Tile { city, areas }
}

fn Reader.take_residents(edit self, count: Size, edit out: List<u32>) {
  out.clear()
  @advance(count, (piece, edit cursor, left) => {
    :residents(runs) = piece else panic("a layer's pieces are of its kind")
    runs.unpack(edit cursor, left, edit out)
  })
}

fn Reader.take_levels(edit self, count: Size, edit out: List<Level>) {
  out.clear()
  @advance(count, (piece, edit cursor, left) => {
    :levels(runs) = piece else panic("a layer's pieces are of its kind")
    runs.unpack(edit cursor, left, edit out)
  })
}

// Leaves `out` empty if the cells are plainly all outside the area.
fn Reader.take_area(edit self, count: Size, edit out: List<u8>) {
  out.clear()
  @advance(count, (piece, edit cursor, left) => {
    :area(runs) = piece else panic("a layer's pieces are of its kind")
    is_outside = left == count and runs.repeats(cursor, 0, count)
    if is_outside { runs.skip(edit cursor, left) } else { runs.unpack(edit cursor, left, edit out) }
  })
}

pub fn Stripe.each_tile(edit self, layers: Layers, visit: fn(edit Tile)) {
  for start in 0..@size by tile_size {
    count = min(tile_size, @size - start)
    for at, layer in layers.all {
      edit reader = @readers[at]
      match layer.kind {
        :residents => reader.take_residents(count, edit @tile.city.residents)
        :levels(source, period, _) =>
          reader.take_levels(count, edit @tile.city.sources[source].at(period))
        :area => {}
      }
    }

    var next = layers.all.size - layers.area_names.size
    for _, edit area in @tile.areas {
      @readers[next].take_area(count, edit area)
      next += 1
    }

    visit(edit @tile)
  }
}

// Passes every stripe to `visit` once, along with the state of the core that it's on, and returns
// each core's state. Stripes begin in order, so one may wait for an earlier one.
pub fn each_stripe<S: Owned + Copy, E: Copy>(
  layers: Layers,
  initial: S,
  visit: concurrent fn(edit S, edit Stripe) fails E,
) -> List<S> {
  (cells, columns) = (layers.frame.cell_count(), layers.frame.columns)
  workers = min(cores.count(), cells.ceil_div(cells_per_core))
  stripe = max(stripe_cells / columns, 1) * columns
  on_cores(layers, workers, stripe, initial, visit)
}

fn on_cores<S: Owned + Copy, E: Copy>(
  layers: Layers,
  workers: Size,
  stripe: Size,
  initial: S,
  visit: concurrent fn(edit S, edit Stripe) fails E,
) -> List<S> {
  piece_counts = layers.all.map(layer => layer.piece_count())
  progress = tasks.Notify.new()
  schedule = Schedule.new<Piece>(piece_counts, layers.frame.cell_count(), stripe, workers)
  states = with Jobs = Board { schedule, progress } {
    cores.map(List<Size>.filled_by(workers, core => core), core => {
      var state = copy initial
      work(core, layers, progress, (edit next) => visit(edit state, edit next)) catch e {
        Jobs.give_up()
        fail e
      }

      state
    })
  }

  if layers.all.any(layer => layer.has_changed()) { fail Unusual {} }
  states
}

fn work<E>(core: Size, layers: Layers, progress: tasks.Notify, visit: fn(edit Stripe) fails E) {
  gathering = Gathering.quickest()
  var stripe = Stripe { index: 0, size: 0, readers: [], tile: Tile.empty(layers) }
  var buffer = List<u8>(), job: Job<Piece> = :wait
  loop {
    match replace(edit job, :wait) {
      :read(grid, index) =>
        job = Jobs.deliver(core, grid, index, layers.all[grid].piece(index, gathering, edit buffer))
      :stripe(index, size, shares) => {
        (stripe.index, stripe.size) = (index, size)
        for share in take shares { stripe.readers.push(Reader(share)) }
        visit(edit stripe)
        stripe.readers.clear()
      }
      :wait => {
        has_job = progress.wait_until(() => {
          job = Jobs.next(core)
          job is not :wait
        })

        // The wait is canceled if another core fails.
        if not has_job { fail Unusual {} }
      }
      :finish => return
    }
  }
}
