// Cells in a row, in which a long run of one value takes no room. Most of a grid is often no data,
// no residents or outside an area.

// Some cells that are all `repeated`, or else are the next ones in `listed`.
type Span<T> { size: Size, repeated: T? }

pub type Runs<T> { pub readonly size: Size, spans: List<Span<T>>, listed: List<T> }

pub fn Runs.new<T: Plain>() -> Runs<T> { Runs { size: 0, spans: [], listed: [] } }

pub fn Runs.repeat<T: Plain + Equal>(edit self, cell: T, count: Size) { @add_span(count, cell) }

// `room` is how many cells are likely to be listed in all.
pub fn Runs.extend<T: Plain + Equal>(edit self, cells: [T], room: Size) {
  if @listed.is_empty() { @listed.reserve_exact(room) }
  @listed.extend(cells)
  @add_span(cells.size, none)

  // The next cells' room may be in another core's cache.
  for ahead in 0..cells.size by 32 { @listed.prefetch(@listed.size + ahead) }
}

fn Runs.add_span<T: Plain + Equal>(edit self, size: Size, repeated: T?) {
  @size += size
  if @spans.last() is some(last) and last.repeated == repeated {
    @spans[@spans.size - 1].size += size
  } else {
    @spans.push(Span { size, repeated })
  }
}

// A place among the cells: a span, how far into it, and how many listed cells come before the span.
pub type Cursor { span: Size = 0, offset: Size = 0, listed: Size = 0 }

pub fn Cursor.new() -> Cursor { Cursor {} }

// Moves past `count` cells or as many as are left, and returns how many that was. `visit` gets
// each span's share of them: the cell that it repeats, their number, and any that are listed.
inline fn Runs.advance<T: Plain>(
  self,
  edit cursor: Cursor,
  count: Size,
  visit: fn(T?, Size, [T]),
) -> Size {
  var passed = 0
  while passed < count and cursor.span < @spans.size {
    span = @spans[cursor.span]
    size = min(span.size - cursor.offset, count - passed)
    listed = @listed[cursor.listed..][..if span.repeated is none { span.size } else { 0 }]
    visit(
      span.repeated,
      size,
      if span.repeated is none { listed[cursor.offset..][..size] } else { listed },
    )
    passed += size
    cursor.offset += size
    if cursor.offset == span.size {
      cursor = Cursor { span: cursor.span + 1, listed: cursor.listed + listed.size }
    }
  }

  passed
}

pub fn Runs.skip<T: Plain>(self, edit cursor: Cursor, count: Size) -> Size {
  @advance(edit cursor, count, (_, _, _) => {})
}

// Like `skip`, and adds the cells to `out`.
pub simd fn Runs.unpack<T: Plain>(
  self,
  edit cursor: Cursor,
  count: Size,
  edit out: List<T>,
) -> Size {
  @advance(edit cursor, count, (repeated, size, listed) => {
    if repeated is some(cell) { out.grow_by(size, cell) } else { out.extend(listed) }
  })
}

// Whether the next `count` cells are all in one run of `cell`.
pub fn Runs.repeats<T: Plain + Equal>(self, cursor: Cursor, cell: T, count: Size) -> Bool {
  span = @spans.get(cursor.span) else return false
  span.repeated == cell and span.size - cursor.offset >= count
}
