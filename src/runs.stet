// Cells in a row, in which a long run of one value takes no room. Most of a grid is often no data,
// no residents or outside an area.

// Some cells that are all `repeated`, or else are listed from `start` in one of the pages.
type Span<T> { size: Size, repeated: T?, page: Size = 0, start: Size = 0 }

// Pages have one size, so that the memory of each can be used for a later one.
const page_cells = 16 * 1024

pub type Runs<T> { pub readonly size: Size, spans: List<Span<T>>, pages: List<List<T>> }

pub fn Runs.new<T: Plain>() -> Runs<T> { Runs { size: 0, spans: [], pages: [] } }

pub fn Runs.repeat<T: Plain + Equal>(edit self, cell: T, count: Size) {
  @size += count
  @add_span(Span<T> { size: count, repeated: cell })
}

pub fn Runs.extend<T: Plain + Equal>(edit self, cells: [T]) {
  @size += cells.size
  var at = 0
  while at < cells.size {
    if (@pages.last()?.size else page_cells) == page_cells {
      var fresh = List<T>()
      fresh.reserve_exact(page_cells)
      @pages.push(fresh)
    }

    page = @pages.size - 1
    start = @pages[page].size
    part = cells[at..].first_items(page_cells - start)
    @pages[page].extend(part)
    @add_span(Span<T> { size: part.size, repeated: none, page, start })
    at += part.size
  }
}

fn Runs.add_span<T: Plain + Equal>(edit self, span: Span<T>) {
  if @spans.last() is some(last) and last.repeated == span.repeated and last.page == span.page {
    @spans[@spans.size - 1].size += span.size
  } else {
    @spans.push(span)
  }
}

// A place among the cells.
pub type Cursor { span: Size = 0, offset: Size = 0 }

pub fn Cursor.new() -> Cursor { Cursor {} }

// Moves past `count` cells or as many as are left, and returns how many that was. `visit` gets
// each span's share of them: the cell that it repeats, their number, and any that are listed.
inline fn Runs.advance<T: Plain>(
  self,
  edit cursor: Cursor,
  count: Size,
  visit: fn(T?, Size, [T]),
) -> Size {
  var passed = 0
  while passed < count and cursor.span < @spans.size {
    span = @spans[cursor.span]
    size = min(span.size - cursor.offset, count - passed)
    if span.repeated is none {
      visit(none, size, @pages[span.page][span.start + cursor.offset..][..size])
    } else {
      visit(span.repeated, size, [])
    }

    passed += size
    cursor.offset += size
    if cursor.offset == span.size { cursor = Cursor { span: cursor.span + 1 } }
  }

  passed
}

pub fn Runs.skip<T: Plain>(self, edit cursor: Cursor, count: Size) -> Size {
  @advance(edit cursor, count, (_, _, _) => {})
}

// Like `skip`, and adds the cells to `out`.
pub simd fn Runs.unpack<T: Plain>(
  self,
  edit cursor: Cursor,
  count: Size,
  edit out: List<T>,
) -> Size {
  @advance(edit cursor, count, (repeated, size, listed) => {
    if repeated is some(cell) { out.grow_by(size, cell) } else { out.extend(listed) }
  })
}

// Whether the next `count` cells are all in one run of `cell`.
pub fn Runs.repeats<T: Plain + Equal>(self, cursor: Cursor, cell: T, count: Size) -> Bool {
  span = @spans.get(cursor.span) else return false
  span.repeated == cell and span.size - cursor.offset >= count
}
