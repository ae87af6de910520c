// Goes through a city from north to south on every core, reading its grids on the way.
import cores
import tasks
import ./grid { Unusual }
import ./heads { Gathering }
import ./layers { Layers, Piece }
import ./schedule { Job, Schedule, Stripe }

// A stripe is whole rows, and about this many cells.
const stripe_cells = 64 * 1024

// A core isn't worth starting for fewer cells than this.
const cells_per_core = 8 * 1024

locked port Jobs = Board

port type Board {
  schedule: Schedule,
  progress: tasks.Notify,
  has_waiters: Bool = false,
  has_failed: Bool = false,
}

pub fn Board.next(edit self, core: Size) -> Job {
  if @has_failed { return :finish }
  job = @schedule.next_job(core)
  if job is :wait { @has_waiters = true }
  job
}

// Also returns the core's next job, to take the lock only once.
pub fn Board.deliver(edit self, core: Size, grid: Size, index: Size, take piece: Piece) -> Job
    fails Unusual uses tasks {
  if not @schedule.deliver(grid, index, piece) { fail Unusual {} }
  if @has_waiters {
    @has_waiters = false
    @progress.wake_all()
  }

  @next(core)
}

pub fn Board.is_complete(self) -> Bool { @schedule.is_complete() }

pub fn Board.give_up(edit self) { @has_failed = true }

// Passes every stripe to `visit` once, along with the state of the core that it's on, and returns
// each core's state. Stripes begin in order, so one may wait for an earlier one.
pub fn each_stripe<S: Owned + Copy, E: Copy>(
  layers: Layers,
  initial: S,
  visit: concurrent fn(edit S, Stripe) fails E,
) -> List<S> {
  (cells, columns) = (layers.frame.cell_count(), layers.frame.columns)
  workers = min(cores.count(), cells.ceil_div(cells_per_core))
  stripe = max(stripe_cells / columns, 1) * columns
  on_cores(layers, workers, stripe, initial, visit)
}

fn on_cores<S: Owned + Copy, E: Copy>(
  layers: Layers,
  workers: Size,
  stripe: Size,
  initial: S,
  visit: concurrent fn(edit S, Stripe) fails E,
) -> List<S> {
  piece_counts = layers.all.map(layer => layer.piece_count())
  progress = tasks.Notify.new()
  schedule = Schedule(piece_counts, layers.frame.cell_count(), stripe, workers)
  states = with Jobs = Board { schedule, progress } {
    by_core = cores.map(List<Size>.filled_by(workers, core => core), core => {
      var state = copy initial
      work(core, layers, progress, (next) => visit(edit state, next)) catch e {
        Jobs.give_up()
        fail e
      }

      state
    })

    if not Jobs.is_complete() { panic("the cores only finish once every grid is read") }
    by_core
  }

  if layers.all.any(layer => layer.has_changed()) { fail Unusual {} }
  states
}

fn work<E>(core: Size, layers: Layers, progress: tasks.Notify, visit: fn(Stripe) fails E) {
  gathering = Gathering.quickest()
  var buffer = List<u8>(), job: Job = :wait
  loop {
    match replace(edit job, :wait) {
      :read(grid, index) =>
        job = Jobs.deliver(core, grid, index, layers.all[grid].piece(index, gathering, edit buffer))
      :stripe(stripe) => visit(stripe)
      :wait => {
        has_job = progress.wait_until(() => {
          job = Jobs.next(core)
          job is not :wait
        })

        // The wait is canceled if another core fails.
        if not has_job { fail Unusual {} }
      }
      :finish => return
    }
  }
}
