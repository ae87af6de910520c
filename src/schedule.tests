import random
import ./bands { Residents }
import ./runs { Runs }

// The numbers from `start` on.
fn numbered(start: Int, size: Size) -> Piece {
  var cells = Runs.new<Residents>()
  cells.extend(List<Residents>.filled_by(size, offset => start + offset))
  Frozen.of<layers.Cells>(:residents(cells))
}

fn numbers_in(pieces: [Piece]) -> List<Int> {
  var all = List<Residents>()
  for piece in pieces {
    :residents(cells) = piece else panic("they're all numbered")
    cells.unpack(0, cells.size, edit all)
  }

  all.map(number => Int(number))
}

// Cuts the numbers below `cells` into pieces, some of them empty.
fn random_pieces(cells: Size, edit rng: random.Rng) -> List<Piece> {
  var pieces = List<Piece>(), at = 0
  longest = 2 + rng.below(30)
  while at < cells or rng.below(3) == 0 {
    size = min(rng.below(longest), cells - at)
    pieces.push(numbered(at, size))
    at += size
  }

  pieces
}

test "each cell of each grid is in one stripe, however the cores take turns" (seed: u32) {
  var rng = random.new(seed)
  (cells, stripe) = (1 + rng.below(100), 1 + rng.below(20))
  grids = List.filled_by(1 + rng.below(4), _ => random_pieces(cells, edit rng))
  var jobs = List<Job>.filled(1 + rng.below(5), :wait), covered = List<Int>()
  var schedule = Schedule(grids.map(pieces => Size(pieces.size)), cells, stripe, jobs.size)
  while jobs.any(job => job is not :finish) {
    core = rng.below(jobs.size)
    if jobs[core] is :finish { continue }
    if jobs[core] is :read(grid, index) {
      expect not schedule.is_complete()
      expect schedule.deliver(grid, index, grids[grid][index])
    }

    job = schedule.next_job(core)
    jobs[core] = job
    match job {
      :stripe(given) => {
        expected = List.filled_by(given.size(), at => given.index * stripe + at)
        expect given.shares.size == grids.size
        for share in given.shares {
          expect numbers_in(share.pieces)[share.skipped..][..given.size()] == expected
        }

        covered.extend(expected)
      }
      :wait => expect jobs.any(other => other is :read(_, _))
      :read(_, _) | :finish => {}
    }
  }

  expect schedule.is_complete()
  expect covered.sorted() == List.filled_by(cells, cell => cell)
}

test "a grid with too few or too many cells is noticed" {
  var schedule = Schedule([1], 4, 2, 1)
  expect schedule.next_job(0) is :read(0, 0)
  size = each(3, 4, 5)
  expect schedule.deliver(0, 0, numbered(0, size)) == (size == 4)
}

test "the other cores don't read far ahead of one that's held up" {
  var schedule = Schedule([100, 100], 1000, 10, 2)
  _ = schedule.next_job(0)
  var pieces_read = 0
  while schedule.next_job(1) is :read(grid, index) {
    expect schedule.deliver(grid, index, numbered(0, 10))
    pieces_read += 1
  }

  expect pieces_read == 5
}
