// Decides what each core does next, so that all of a study's grids are read in step and little of
// them is in memory at once.
//
// Nobody knows which cells a piece of a file has until those before it have been read. So pieces
// are read in any order and lined up here, and a *stripe* of cells is handed out as soon as every
// grid has reached its end.

// The pieces of one grid that cover a stripe, which starts after `skipped` of the first one's
// cells.
pub data Share<P> { pieces: List<P>, skipped: Size }

pub type Job<P> =
  | read(grid: Size, piece: Size)
  | stripe(index: Size, size: Size, shares: List<Share<P>>)
  | wait
  | finish

data Arrived<P> { piece: P, size: Size }

// One grid's progress. `pieces` has a place for each that's been handed out and isn't used up. The
// first `lined_up` of those have arrived, and have the cells from `start` up to `end`.
type Lane<P> {
  piece_count: Size,
  pieces: Deque<Arrived<P>?>,
  used_up: Size = 0,
  lined_up: Size = 0,
  start: Size = 0,
  end: Size = 0,
  latest_size: Size = 1,
}

fn Lane.handed_out<P: Owned>(self) -> Size { @used_up + @pieces.size }

// Where `end` is likely to be once the pieces that are being read have arrived.
fn Lane.likely_end<P: Owned>(self) -> Int { @end + (@pieces.size - @lined_up) * @latest_size }

fn Lane.take_share<P: Owned + Copy>(edit self, start: Size, end: Size) -> Share<P> {
  var share = Share<P> { pieces: [], skipped: start - @start }
  while @start < end {
    first = @pieces[0] else panic("the stripe's pieces have arrived")
    share.pieces.push(first.piece)
    if @start + first.size > end { break }
    @start += first.size
    _ = @pieces.pop_front()
    @used_up += 1
    @lined_up -= 1
  }

  share
}

// No grid is read much more than `lead` cells past the next stripe's start, even if a core is held
// up.
pub data Sizes { cells: Size, stripe: Size, lead: Size } where 0 < stripe <= lead

pub type Schedule<P> { sizes: Sizes, lanes: List<Lane<P>>, next_cell: Size = 0 }

pub fn Schedule.new<P: Owned>(piece_counts: [Size], sizes: Sizes) -> Schedule<P> {
  Schedule {
    sizes,
    lanes: piece_counts.map(piece_count => Lane<P> { piece_count, pieces: Deque() }),
  }
}

// After `finish`, any stripes that are left go to the cores that are still reading.
pub fn Schedule.next_job<P: Owned + Copy>(edit self) -> Job<P> {
  start = @next_cell
  end = min(start + @sizes.stripe, @sizes.cells)
  if start < end and @lanes.all(lane => lane.end >= end) {
    var shares = List<Share<P>>()
    for edit lane in @lanes { shares.push(lane.take_share(start, end)) }
    @next_cell = end
    return :stripe(start / @sizes.stripe, end - start, shares)
  }

  var furthest_behind: Size? = none, least_end = Int.max_value()
  for at, lane in @lanes {
    if lane.handed_out() < lane.piece_count and lane.likely_end() < least_end {
      (furthest_behind, least_end) = (at, lane.likely_end())
    }
  }

  grid = furthest_behind else return :finish
  if least_end >= start + @sizes.lead { return :wait }
  @lanes[grid].pieces.push_back(none)
  :read(grid, @lanes[grid].handed_out() - 1)
}

// Returns false if the grid turns out to have too many cells, or too few.
pub fn Schedule.deliver<P: Owned>(
  edit self,
  grid: Size,
  index: Size,
  take piece: P,
  size: Size,
) -> Bool {
  edit lane = @lanes[grid]
  lane.pieces[index - lane.used_up] = Arrived { piece, size }
  lane.latest_size = size
  while lane.lined_up < lane.pieces.size and lane.pieces[lane.lined_up] is some(next) {
    lane.end += next.size
    lane.lined_up += 1
  }

  is_complete = lane.used_up + lane.lined_up == lane.piece_count
  if is_complete { lane.end == @sizes.cells } else { lane.end <= @sizes.cells }
}
