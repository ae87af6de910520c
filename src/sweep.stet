// Goes through a city from north to south on every core, reading its grids on the way.
import cores
import tasks
import ./bands
import ./coverage { Part }
import ./grid { Unusual }
import ./heads { Gathering }
import ./layers { Layers, Piece, residents_of }
import ./schedule { Job, Schedule, Stripe }

// A stripe is whole rows, and about this many cells.
const stripe_cells = 64 * 1024

// A core isn't worth starting for fewer cells than this.
const cells_per_core = 8 * 1024

locked port Jobs = Board

port type Board {
  schedule: Schedule,
  progress: tasks.Notify,
  residents: i128 = 0,
  has_waiters: Bool = false,
  has_failed: Bool = false,
}

pub fn Board.next(edit self, core: Size) -> Job {
  if @has_failed { return :finish }
  job = @schedule.next_job(core)
  if job is :wait { @has_waiters = true }
  job
}

// A piece's residents are added before it's delivered, so no stripe's counts can overflow.
pub fn Board.add_residents(edit self, millionths: i128) fails Unusual {
  @residents += millionths
  if @residents > bands.max_residents { fail Unusual {} }
}

// Also returns the core's next job, to take the lock only once.
pub fn Board.deliver(edit self, core: Size, grid: Size, index: Size, take piece: Piece) -> Job
    fails Unusual uses tasks {
  // A core fails if its piece leaves a whole grid with too many values, or too few.
  claim if succeeds and @schedule.lineups.get(grid) is some(lineup) and lineup.has_all_pieces() {
    lineup.cells().size == @schedule.cells
  }

  if not @schedule.deliver(grid, index, piece) { fail Unusual {} }
  if @has_waiters {
    @has_waiters = false
    @progress.wake_all()
  }

  @next(core)
}

pub fn Board.is_complete(self) -> Bool { @schedule.is_complete() }

pub fn Board.give_up(edit self) { @has_failed = true }

// Passes every stripe to `visit` once, along with the scratch space of the core that it's on, and
// returns what it found in each, from north to south. Stripes begin in order, so one may wait for
// an earlier one.
//
// `is_right` is only for proofs. It says what `visit` ensures, which is then known of every part.
pub inline fn each_stripe<S: Owned + Copy, T: Owned + Copy, E: Copy>(
  layers: Layers,
  scratch: S,
  is_right: concurrent fn(Part<T>) -> ProofOnly<Bool>,
  visit: concurrent fn(edit S, Stripe) -> Part<T> fails E,
) -> List<Part<T>> {
  (cells, columns) = (layers.frame.cell_count(), layers.frame.columns)
  workers = min(cores.count(), cells.ceil_div(cells_per_core))
  stripe = max(stripe_cells / columns, 1) * columns
  on_cores(layers, workers, stripe, scratch, is_right, visit)
}

inline fn on_cores<S: Owned + Copy, T: Owned + Copy, E: Copy>(
  layers: Layers,
  workers: Size,
  stripe: Size,
  scratch: S,
  is_right: concurrent fn(Part<T>) -> ProofOnly<Bool>,
  visit: concurrent fn(edit S, Stripe) -> Part<T> fails E,
) -> List<Part<T>> {
  // Nothing is returned unless every grid had one value for each cell.
  claim if succeeds { Board.is_complete returned true }
  claim if succeeds {
    every part in result { is_right(part) }
  }

  piece_counts = layers.all.map(layer => layer.piece_count())
  progress = tasks.Notify.new()
  schedule = Schedule(piece_counts, layers.frame.cell_count(), stripe, workers)
  by_core = with Jobs = Board { schedule, progress } {
    found = cores.map(List<Size>.filled_by(workers, core => core), core => {
      var own = copy scratch
      work(core, layers, progress, is_right, next => visit(edit own, next)) catch e {
        Jobs.give_up()
        fail e
      }
    })

    if not Jobs.is_complete() { panic("the cores only finish once every grid is read") }
    found
  }

  if layers.all.any(layer => layer.has_changed()) { fail Unusual {} }
  prove every found in by_core {
    every part in found { is_right(part) }
  }

  var parts = by_core.flatten()
  prove every part in parts { is_right(part) }
  parts.sort_by(part => part.tiling.start)
  prove every part in parts { is_right(part) }
  parts
}

inline fn work<T: Owned, E>(
  core: Size,
  layers: Layers,
  progress: tasks.Notify,
  is_right: fn(T) -> ProofOnly<Bool>,
  visit: fn(Stripe) -> T fails E,
) -> List<T> {
  gathering = Gathering.quickest()
  var buffer = List<u8>(), job: Job = :wait, found = List<T>()
  loop {
    invariant every part in found { is_right(part) }

    match replace(edit job, :wait) {
      :read(grid, index) => {
        piece = layers.all[grid].piece(index, gathering, edit buffer)
        if piece is :residents(_) { Jobs.add_residents(residents_of(piece)) }
        job = Jobs.deliver(core, grid, index, piece)
      }
      :stripe(stripe) => found.push(visit(stripe))
      :wait => {
        has_job = progress.wait_until(() => {
          job = Jobs.next(core)
          job is not :wait
        })

        // The wait is canceled if another core fails.
        if not has_job { fail Unusual {} }
      }
      :finish => return found
    }
  }
}
