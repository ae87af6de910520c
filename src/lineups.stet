// Lines up the pieces of one grid, which arrive in any order, and cuts shares of its cells from
// them.
import ./layers { Piece, joined, size_of }

// `size` cells in a row, which start after `skipped` of the pieces' cells.
pub type Share {
  pub readonly pieces: List<Piece>,
  pub readonly skipped: Size,
  pub readonly size: Size,
}
  claim @skipped + @size <= joined(@pieces).size

pub spec fn Share.cells(self) -> [Int] {
  all = joined(@pieces)
  if @skipped + @size <= all.size { all[@skipped..@skipped + @size] } else { [] }
}

// One grid's progress. Its first `in_order` pieces have arrived. Those that aren't used up are
// `lined_up`, and have the cells from `start` up to `end`. `later` has a place for each other piece
// that's been handed out.
pub type Lineup {
  pub readonly piece_count: Size,
  in_order: Size = 0,
  used_up: ProofOnly<List<Piece>> = proof_only([]),
  lined_up: List<Piece> = [],
  later: List<Piece?> = [],
  start: Size = 0,
  pub readonly end: Size = 0,
  latest_size: Size = 1,
}
  claim @in_order == @used_up.size + @lined_up.size and @in_order + @later.size <= @piece_count
  claim @later.size == 0 or @later[0] is none
  claim @start == joined(@used_up).size and @end == @start + joined(@lined_up).size
  claim every method { @piece_count == old @piece_count }

// The pieces that have arrived, up to the first that hasn't.
pub spec fn Lineup.pieces(self) -> [Piece] { @used_up + @lined_up }

// The grid's values, as far as they're known.
pub spec fn Lineup.cells(self) -> [Int] {
  claim result.size == @end

  joined(@pieces())
}

pub spec fn Lineup.arrived(self, index: Int) -> Piece? {
  if index < @in_order {
    @pieces().get(index)
  } else if index < @in_order + @later.size {
    @later[index - @in_order]
  } else {
    none
  }
}

pub spec fn Lineup.has_all_pieces(self) -> Bool {
  every index in 0..@piece_count { @arrived(index) is not none }
}

pub fn Lineup.new(piece_count: Size) -> Lineup {
  claim result.piece_count == piece_count and result.handed_out() == 0

  Lineup { piece_count }
}

pub fn Lineup.handed_out(self) -> Size { @in_order + @later.size }

pub fn Lineup.is_complete(self) -> Bool {
  claim result == @has_all_pieces() and result == (@pieces().size == @piece_count)

  @in_order == @piece_count
}

// Where `end` is likely to be once the pieces that are being read have arrived.
pub fn Lineup.likely_end(self) -> Size { @end + @later.size * @latest_size }

// Returns the next piece to read.
pub fn Lineup.hand_out(edit self) -> Size {
  require @handed_out() < @piece_count

  claim result == (old self).handed_out() and @handed_out() == result + 1
  claim identical(@pieces(), (old self).pieces())
  claim every at: Int { identical(@arrived(at), (old self).arrived(at)) }

  @later.push(none)
  @handed_out() - 1
}

pub fn Lineup.deliver(edit self, index: Size, take piece: Piece) {
  require @in_order <= index < @handed_out(), @later[index - @in_order] is none

  // The piece takes its own place, and moves no other.
  claim every at: Int {
    identical(@arrived(at), if at == index { some(piece) } else { (old self).arrived(at) })
  }

  claim (old self).cells().is_prefix_of(@cells())

  @latest_size = size_of(piece)
  @later[index - @in_order] = piece
  spec before = @lined_up
  var count: Size = 0
  while count < @later.size and @later[count] is some(next) {
    invariant count <= @later.size and @lined_up.size == before.size + count
    invariant identical(@lined_up[..before.size], before)

    @end += size_of(next)
    @lined_up.push(next)
    count += 1
  }

  @later.remove_range(0, count)
  @in_order += count
}

// Shares have to be taken in order, since each lets go of the pieces that it finishes.
pub fn Lineup.take_share(edit self, start: Size, end: Size) -> Share {
  require @start <= start <= end <= @end

  claim result.size == end - start and result.cells() == @cells()[start..end]
  claim identical(@pieces(), (old self).pieces())
  claim every at: Int { identical(@arrived(at), (old self).arrived(at)) }

  var finished: Size = 0, reached = @start
  while reached < end and reached + size_of(@lined_up[finished]) <= end {
    invariant finished <= @lined_up.size and reached == @start + joined(@lined_up[..finished]).size

    reached += size_of(@lined_up[finished])
    finished += 1
  }

  needed = if reached < end { finished + 1 } else { finished }

  // The cells of the pieces that are used up come just before the rest.
  proof { layers.joined_splits(@lined_up, finished) }

  share = Share { pieces: @lined_up[..needed], skipped: start - @start, size: end - start }
  @used_up = proof_only(@used_up + @lined_up[..finished])
  @lined_up.remove_range(0, finished)
  @start = reached
  share
}
