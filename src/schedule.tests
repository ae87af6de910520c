import random

// Cuts the numbers below `cells` into pieces, some of them empty.
fn random_pieces(cells: Size, edit rng: random.Rng) -> List<List<Int>> {
  var pieces = List<List<Int>>(), at = 0
  longest = 2 + rng.below(30)
  while at < cells or rng.below(3) == 0 {
    size = min(rng.below(longest), cells - at)
    pieces.push(List.filled_by(size, offset => at + offset))
    at += size
  }

  pieces
}

test "each cell of each grid is in one stripe, however the cores take turns" (seed: u32) {
  var rng = random.new(seed)
  (cells, stripe) = (1 + rng.below(100), 1 + rng.below(20))
  grids = List.filled_by(1 + rng.below(4), _ => random_pieces(cells, edit rng))
  var jobs = List<Job<List<Int>>>.filled(1 + rng.below(5), :wait), covered = List<Int>()
  var schedule =
    Schedule.new<List<Int>>(grids.map(pieces => Size(pieces.size)), cells, stripe, jobs.size)
  while jobs.any(job => job is not :finish) {
    core = rng.below(jobs.size)
    if jobs[core] is :finish { continue }
    if jobs[core] is :read(grid, index) {
      expect schedule.deliver(grid, index, grids[grid][index], grids[grid][index].size)
    }

    job = schedule.next_job(core)
    jobs[core] = job
    match job {
      :stripe(index, size, shares) => {
        expected = List.filled_by(size, at => index * stripe + at)
        expect shares.size == grids.size
        for share in shares {
          expect share.pieces.flatten()[share.skipped..][..size] == expected
        }

        covered.extend(expected)
      }
      :wait => expect jobs.any(other => other is :read(_, _))
      :read(_, _) | :finish => {}
    }
  }

  expect covered.sorted() == List.filled_by(cells, cell => cell)
}

test "a grid with too few or too many cells is noticed" {
  var schedule = Schedule.new<Int>([1], 4, 2, 1)
  expect schedule.next_job(0) == :read(0, 0)
  size = each(3, 4, 5)
  expect schedule.deliver(0, 0, 0, size) == (size == 4)
}

test "the other cores don't read far ahead of one that's held up" {
  var schedule = Schedule.new<Int>([100, 100], 1000, 10, 2)
  _ = schedule.next_job(0)
  var pieces_read = 0
  while schedule.next_job(1) is :read(grid, index) {
    expect schedule.deliver(grid, index, 0, 10)
    pieces_read += 1
  }

  expect pieces_read == 5
}
