// Cells in a row, in which a long run of one value takes no room. Most of a grid is often no data,
// no residents or outside an area.

// Some cells that are all `repeated`, or else are the next ones in `listed`.
type Span<T> { size: Size, repeated: T? }

pub type Runs<T> { pub readonly size: Size, spans: List<Span<T>>, listed: List<T> }

pub fn Runs.new<T: Plain>() -> Runs<T> { Runs { size: 0, spans: [], listed: [] } }

pub fn Runs.repeat<T: Plain + Equal>(edit self, cell: T, count: Size) { @add_span(count, cell) }

// `room` is how many cells are likely to be listed in all.
pub fn Runs.extend<T: Plain + Equal>(edit self, cells: [T], room: Size) {
  if @listed.is_empty() { @listed.reserve_exact(room) }
  @listed.extend(cells)
  @add_span(cells.size, none)
}

fn Runs.add_span<T: Plain + Equal>(edit self, size: Size, repeated: T?) {
  @size += size
  if @spans.last() is some(last) and last.repeated == repeated {
    @spans[@spans.size - 1].size += size
  } else {
    @spans.push(Span { size, repeated })
  }
}

// Adds the cells from `start` up to `end` to `out`.
pub simd fn Runs.unpack<T: Plain>(self, start: Size, end: Size, edit out: List<T>) {
  require start <= end <= @size

  var at = 0, listed_at = 0
  for span in @spans {
    if at >= end { break }
    skipped = max(start - at, 0)
    count = min(span.size, end - at) - skipped
    if span.repeated is some(cell) {
      if count > 0 { out.grow_by(count, cell) }
    } else {
      if count > 0 { out.extend(@listed[listed_at + skipped..][..count]) }
      listed_at += span.size
    }

    at += span.size
  }
}
