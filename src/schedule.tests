import random

// Cuts the numbers below `cells` into pieces, some of them empty.
fn random_pieces(cells: Size, edit rng: random.Rng) -> List<List<Int>> {
  var pieces = List<List<Int>>(), at = 0
  longest = 2 + rng.below(30)
  while at < cells or rng.below(3) == 0 {
    size = min(rng.below(longest), cells - at)
    pieces.push(List.filled_by(size, offset => at + offset))
    at += size
  }

  pieces
}

test "each cell of each grid is in one stripe, however the cores take turns" (seed: u32) {
  var rng = random.new(seed)
  (cells, stripe) = (1 + rng.below(100), 1 + rng.below(20))
  grids = List.filled_by(1 + rng.below(4), _ => random_pieces(cells, edit rng))
  sizes = Sizes { cells, stripe, lead: stripe * (1 + rng.below(3)) }
  var schedule = Schedule.new<List<Int>>(grids.map(pieces => Size(pieces.size)), sizes)
  var jobs = List<Job<List<Int>>>.filled(1 + rng.below(5), :wait), covered = 0
  while not jobs.is_empty() {
    core = rng.below(jobs.size)
    if jobs[core] is :read(grid, index) {
      expect schedule.deliver(grid, index, grids[grid][index], grids[grid][index].size)
    }

    job = schedule.next_job()
    jobs[core] = job
    match job {
      :stripe(index, size, shares) => {
        expect (index * stripe, shares.size) == (covered, grids.size)
        for share in shares {
          expect share.pieces.flatten()[share.skipped..][..size]
            == List.filled_by(size, at => covered + at)
        }

        covered += size
      }
      :wait => expect jobs.any(other => other is :read(_, _))
      :finish => jobs.remove(core)
      :read(_, _) => {}
    }
  }

  expect covered == cells
}

test "a grid with too few or too many cells is noticed" {
  var schedule = Schedule.new<Int>([1], Sizes { cells: 4, stripe: 2, lead: 2 })
  expect schedule.next_job() == :read(0, 0)
  size = each(3, 4, 5)
  expect schedule.deliver(0, 0, 0, size) == (size == 4)
}

test "the other cores don't read far ahead of one that's held up" {
  var schedule = Schedule.new<Int>([100, 100], Sizes { cells: 1000, stripe: 10, lead: 30 })
  _ = schedule.next_job()
  var pieces_read = 0
  while schedule.next_job() is :read(grid, index) {
    expect schedule.deliver(grid, index, 0, 10)
    pieces_read += 1
  }

  expect pieces_read == 5
}
