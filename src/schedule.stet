// Decides what each core does next, so that all of a study's grids are read in step and little of
// them is in memory at once.
//
// Nobody knows which cells a piece of a file has until those before it have been read. So pieces
// are read in any order and lined up here, and a *stripe* of cells is handed out as soon as every
// grid has reached its end.
//
// Moving cells between cores' caches is slow. So a core claims a stripe first, and then reads the
// pieces that are likely to fall in it. It only reads others when it would have nothing to do.
import ./layers { Piece }
import ./lineups { Lineup, Share }

// Some whole rows, which are the city's cells from `start` up to `end`, with each grid's share.
pub type Stripe {
  pub readonly index: Size,
  pub readonly start: Size,
  pub readonly end: Size,
  pub readonly shares: List<Share>,
}
  claim @start <= @end and every share in @shares { share.size == @end - @start }

pub fn Stripe.size(self) -> Size { @end - @start }

pub spec fn Stripe.grid(self, at: Int) -> [Int] {
  if 0 <= at < @shares.size { @shares[at].cells() } else { [] }
}

// It has just its own cells of each grid.
pub spec fn Stripe.is_cut_from(self, grids: [Lineup]) -> Bool {
  @shares.size == grids.size
    and every at, grid in grids { is_share_of(@shares[at], grid, @start, @end) }
}

spec fn is_share_of(share: Share, grid: Lineup, start: Int, end: Int) -> Bool {
  0 <= start <= end <= grid.cells().size and share.cells() == grid.cells()[start..end]
}

pub spec fn Stripe.is_in_place(self, stripe_size: Int, cells: Int) -> Bool {
  @start == @index * stripe_size and @end == min(@start + stripe_size, cells)
}

pub type Job = read(grid: Size, piece: Size) | stripe(Stripe) | wait | finish

// `claims` has each core's stripe, and `ready` those that are waiting for their core.
pub type Schedule {
  pub readonly cells: Size,
  pub readonly stripe_size: Size where it > 0,
  pub readonly lineups: List<Lineup>,
  claims: List<Size?>,
  claimed: Size = 0,
  ready: List<Stripe?>,
  next_to_cut: Size = 0,
  pub readonly given: ProofOnly<List<Size>> = proof_only([]),
}
  // A stripe that's been claimed is either waiting for one core, or has been given out once.
  claim every stripe: Size {
    @claims.count(held => held == stripe) + @given.count(index => index == stripe)
      == Int(stripe < @claimed)
  }
  claim @ready.size == @claims.size
  claim every core, waiting in @ready {
    if waiting is some(stripe) {
      @claims[core] == stripe.index and stripe.is_in_place(@stripe_size, @cells)
    }
  }
  claim every waiting in @ready {
    if waiting is some(stripe) { stripe.is_cut_from(@lineups) }
  }
  claim every method { @cells == old @cells and @stripe_size == old @stripe_size }

pub fn Schedule.new(piece_counts: [Size], cells: Size, stripe_size: Size, cores: Size) -> Schedule {
  claim result.cells == cells
    and result.given.size == 0
    and result.lineups.size == piece_counts.size
  claim every at, lineup in result.lineups {
    lineup.piece_count == piece_counts[at] and lineup.handed_out() == 0
  }

  Schedule {
    cells,
    stripe_size,
    lineups: piece_counts.map(piece_count => Lineup(piece_count)),
    claims: List<Size?>.filled(cores, none),
    ready: List<Stripe?>.filled_by(cores, _ => none),
  }
}

fn Schedule.bounds(self, stripe: Size) -> (Size, Size) {
  start = stripe * @stripe_size
  (start, min(start + @stripe_size, @cells))
}

spec fn have_same_pieces(now: [Lineup], before: [Lineup]) -> Bool {
  now.size == before.size
    and every at, lineup in now { identical(lineup.pieces(), before[at].pieces()) }
}

// Sets aside each claimed stripe that every grid has reached the end of.
fn Schedule.cut_stripes(edit self) {
  claim have_same_pieces(@lineups, old @lineups)

  while @claims.find(@next_to_cut) is some(core) {
    (start, end) = @bounds(@next_to_cut)
    for lineup in reverse @lineups {
      if lineup.end < end { return }
    }

    @ready[core] = cut_stripe(edit @lineups, @next_to_cut, start, end)
    @next_to_cut += 1
  }
}

fn cut_stripe(edit grids: [Lineup], index: Size, start: Size, end: Size) -> Stripe {
  require start <= end

  claim have_same_pieces(grids, old grids) and result.is_cut_from(grids)
  claim result.index == index and result.start == start and result.end == end

  var shares = List<Share>()
  for at in 0..grids.size {
    invariant shares.size == at and have_same_pieces(grids, old grids)

    shares.push(grids[at].take_share(start, end))
  }

  Stripe { index, start, end, shares }
}

// A core is only told to wait while another is reading, and should ask again after a delivery.
pub fn Schedule.next_job(edit self, core: Size) -> Job {
  // A stripe has just its own cells of each grid, and is never given out twice.
  claim if result is :stripe(stripe) {
    stripe.is_in_place(@stripe_size, @cells)
      and stripe.is_cut_from(@lineups)
      and not (old @given).has(stripe.index)
  }

  claim @given == if result is :stripe(stripe) { old @given + [stripe.index] } else { old @given }
  claim have_same_pieces(@lineups, old @lineups)

  // No core finishes while a piece or a stripe is left for it.
  claim if result is :finish {
    @claims[core] is none
      and @claimed * @stripe_size >= @cells
      and every lineup in @lineups { lineup.handed_out() == lineup.piece_count }
  }

  if @claims[core] is none and @claimed * @stripe_size < @cells {
    @claims[core] = @claimed
    @claimed += 1
  }

  @cut_stripes()
  index = @claims[core] else return @read_before(Int.max_value(), Int.max_value()) else :finish
  if @ready[core].take() is some(stripe) {
    @claims[core] = none
    @given = proof_only(@given + [index])
    return :stripe(stripe)
  }

  (start, end) = @bounds(index)
  @read_before(start, end) else @read_before(end, end + @stripe_size) else :wait
}

// Hands out a piece of a grid that's short of `end`: the first that has reached `start`, or else
// the one that's nearest to it.
fn Schedule.read_before(edit self, start: Int, end: Int) -> Job? {
  claim have_same_pieces(@lineups, old @lineups)
  claim if result is some(job) { job is :read(_, _) }
  claim if result is none and end == Int.max_value() {
    every lineup in @lineups { lineup.handed_out() == lineup.piece_count }
  }

  var nearest: Size? = none, furthest = -1
  for at, lineup in @lineups {
    invariant if nearest is none and end == Int.max_value() {
      furthest == -1
        and every earlier in @lineups[..at] { earlier.handed_out() == earlier.piece_count }
    }

    reached = lineup.likely_end()
    if furthest < reached < end and lineup.handed_out() < lineup.piece_count {
      (nearest, furthest) = (at, reached)
      if reached >= start { break }
    }
  }

  grid = try nearest
  :read(grid, @lineups[grid].hand_out())
}

// Returns false if the grid turns out to have too many cells, or too few.
pub fn Schedule.deliver(edit self, grid: Size, index: Size, take piece: Piece) -> Bool {
  require grid < @lineups.size

  claim @lineups.size == old @lineups.size and identical(@lineups[grid].arrived(index), some(piece))
  claim every at, lineup in @lineups { at == grid or identical(lineup, (old @lineups)[at]) }

  // The last of a grid's pieces to arrive is accepted only if they have one value for each cell.
  claim result
    == if @lineups[grid].has_all_pieces() {
      @lineups[grid].cells().size == @cells
    } else {
      @lineups[grid].cells().size <= @cells
    }

  edit lineup = @lineups[grid]
  lineup.deliver(index, piece)
  if lineup.is_complete() { lineup.end == @cells } else { lineup.end <= @cells }
}

pub fn Schedule.is_complete(self) -> Bool {
  // Every grid has been read whole, and has exactly one value for each cell.
  claim if result {
    every lineup in @lineups { lineup.has_all_pieces() and lineup.cells().size == @cells }
  }

  // Every stripe has been given out exactly once.
  claim every stripe: Size {
    if result and stripe * @stripe_size < @cells { @given.count(index => index == stripe) == 1 }
  }

  @lineups.all(lineup => lineup.is_complete() and lineup.end == @cells)
    and @claims.all(held => held is none)
    and @claimed * @stripe_size >= @cells
}
