// Decides what each core does next, so that all of a study's grids are read in step and little of
// them is in memory at once.
//
// Nobody knows which cells a piece of a file has until those before it have been read. So pieces
// are read in any order and lined up here, and a *stripe* of cells is handed out as soon as every
// grid has reached its end.
//
// Moving cells between cores' caches is slow. So a core claims a stripe first, and then reads the
// pieces that are likely to fall in it. It only reads others when it would have nothing to do.

// The pieces of one grid that cover a stripe, which starts after `skipped` of the first one's
// cells.
pub data Share<P> { pieces: List<P>, skipped: Size }

pub type Job<P> =
  | read(grid: Size, piece: Size)
  | stripe(index: Size, size: Size, shares: List<Share<P>>)
  | wait
  | finish

data Arrived<P> { piece: P, size: Size }

// One grid's progress. `pieces` has a place for each that's been handed out and isn't used up. The
// first `lined_up` of those have arrived, and have the cells from `start` up to `end`.
type Lane<P> {
  piece_count: Size,
  pieces: Deque<Arrived<P>?>,
  used_up: Size = 0,
  lined_up: Size = 0,
  start: Size = 0,
  end: Size = 0,
  latest_size: Size = 1,
}

fn Lane.handed_out<P: Owned>(self) -> Size { @used_up + @pieces.size }

// Where `end` is likely to be once the pieces that are being read have arrived.
fn Lane.likely_end<P: Owned>(self) -> Int { @end + (@pieces.size - @lined_up) * @latest_size }

fn Lane.take_share<P: Owned + Copy>(edit self, start: Size, end: Size) -> Share<P> {
  var share = Share<P> { pieces: [], skipped: start - @start }
  while @start < end {
    first = @pieces[0] else panic("the stripe's pieces have arrived")
    share.pieces.push(first.piece)
    if @start + first.size > end { break }
    @start += first.size
    _ = @pieces.pop_front()
    @used_up += 1
    @lined_up -= 1
  }

  share
}

// `claims` has each core's stripe, and `ready` the shares of those that are waiting for their core.
pub type Schedule<P> {
  cells: Size,
  stripe_size: Size where it > 0,
  lanes: List<Lane<P>>,
  claims: List<Size?>,
  claimed: Size = 0,
  ready: List<List<Share<P>>?>,
  next_to_cut: Size = 0,
}

pub fn Schedule.new<P: Owned>(
  piece_counts: [Size],
  cells: Size,
  stripe_size: Size,
  cores: Size,
) -> Schedule<P> {
  Schedule {
    cells,
    stripe_size,
    lanes: piece_counts.map(piece_count => Lane<P> { piece_count, pieces: Deque() }),
    claims: List<Size?>.filled(cores, none),
    ready: List<List<Share<P>>?>.filled_by(cores, _ => none),
  }
}

fn Schedule.bounds<P: Owned>(self, stripe: Size) -> (Size, Size) {
  (stripe * @stripe_size, min((stripe + 1) * @stripe_size, @cells))
}

// Sets aside the shares of each claimed stripe that every grid has reached the end of.
fn Schedule.cut_stripes<P: Owned + Copy>(edit self) {
  while @claims.find(@next_to_cut) is some(core) {
    (start, end) = @bounds(@next_to_cut)
    for lane in reverse @lanes {
      if lane.end < end { return }
    }

    var shares = List<Share<P>>()
    for edit lane in @lanes { shares.push(lane.take_share(start, end)) }
    @ready[core] = shares
    @next_to_cut += 1
  }
}

// A core is only told to wait while another is reading, and should ask again after a delivery.
pub fn Schedule.next_job<P: Owned + Copy>(edit self, core: Size) -> Job<P> {
  if @claims[core] is none and @claimed * @stripe_size < @cells {
    @claims[core] = @claimed
    @claimed += 1
  }

  @cut_stripes()
  stripe = @claims[core] else return @read_before(Int.max_value(), Int.max_value()) else :finish
  (start, end) = @bounds(stripe)
  if @ready[core].take() is some(shares) {
    @claims[core] = none
    return :stripe(stripe, end - start, shares)
  }

  @read_before(start, end) else @read_before(end, end + @stripe_size) else :wait
}

// Hands out a piece of a grid that's short of `end`: the first that has reached `start`, or else
// the one that's nearest to it.
fn Schedule.read_before<P: Owned>(edit self, start: Int, end: Int) -> Job<P>? {
  var nearest: Size? = none, furthest = -1
  for at, lane in @lanes {
    reached = lane.likely_end()
    if furthest < reached < end and lane.handed_out() < lane.piece_count {
      (nearest, furthest) = (at, reached)
      if reached >= start { break }
    }
  }

  grid = try nearest
  @lanes[grid].pieces.push_back(none)
  :read(grid, @lanes[grid].handed_out() - 1)
}

// Returns false if the grid turns out to have too many cells, or too few.
pub fn Schedule.deliver<P: Owned>(
  edit self,
  grid: Size,
  index: Size,
  take piece: P,
  size: Size,
) -> Bool {
  edit lane = @lanes[grid]
  lane.pieces[index - lane.used_up] = Arrived { piece, size }
  lane.latest_size = size
  while lane.lined_up < lane.pieces.size and lane.pieces[lane.lined_up] is some(next) {
    lane.end += next.size
    lane.lined_up += 1
  }

  is_complete = lane.used_up + lane.lined_up == lane.piece_count
  if is_complete { lane.end == @cells } else { lane.end <= @cells }
}
