// Cells in a row, in which a long run of one value takes no room. Most of a grid is often no data,
// no residents or outside an area.
import cpu/simd512

// The cells from `start` up to `end`. They're all `repeated`, or else are listed from `offset` in
// one of the pages.
data Span<T> { start: Size, end: Size, repeated: T?, page: Size = 0, offset: Size = 0 }

spec fn Span.agrees<T: Plain + Equal>(self, pages: [List<T>], cells: [T]) -> Bool {
  if not (@start <= @end <= cells.size) { return false }
  if @repeated is some(cell) {
    return every at in @start..@end { cells[at] == cell }
  }

  @page < pages.size
    and @offset + @end - @start <= pages[@page].size
    and every at in @start..@end { cells[at] == pages[@page][@offset + at - @start] }
}

// Pages have one size, so that the memory of each can be used for a later one.
const page_cells = 16 * 1024

pub type Runs<T: Plain + Equal> {
  pub readonly size: Size,
  pub readonly cells: ProofOnly<List<T>>,
  spans: List<Span<T>>,
  pages: List<List<T>>,
}
  // The spans follow each other, and hold just the cells that were added.
  claim @cells.size == @size
  claim if @spans.size == 0 {
    @size == 0
  } else {
    @spans[0].start == 0 and @spans[@spans.size - 1].end == @size
  }
  claim every at in 1..@spans.size { @spans[at].start == @spans[at - 1].end }
  claim every span in @spans { span.agrees(@pages, @cells) }

pub fn Runs.new<T: Plain + Equal>() -> Runs<T> {
  claim result.size == 0

  Runs { size: 0, cells: proof_only([]), spans: [], pages: [] }
}

pub fn Runs.repeat<T: Plain + Equal>(edit self, cell: T, count: Size) {
  claim @cells == old @cells + range_list(0, count).map(_ => cell)

  start = @size
  @size += count
  @cells = proof_only(@cells + range_list(0, count).map(_ => cell))
  if @spans.last() is some(last) and last.repeated == cell {
    @spans[@spans.size - 1].end = @size
  } else {
    @spans.push(Span<T> { start, end: @size, repeated: cell })
  }
}

pub fn Runs.extend<T: Plain + Equal>(edit self, cells: [T]) {
  claim @cells == old @cells + cells

  var at = 0
  while at < cells.size {
    if (@pages.last()?.size else page_cells) == page_cells { @add_page() }
    part = cells[at..].first_items(page_cells - @pages[@pages.size - 1].size)
    @extend_last_page(part)
    at += part.size
  }
}

fn Runs.add_page<T: Plain + Equal>(edit self) {
  var fresh = List<T>()
  fresh.reserve_exact(page_cells)
  @pages.push(fresh)
}

fn Runs.extend_last_page<T: Plain + Equal>(edit self, cells: [T]) {
  claim @cells == old @cells + cells

  (start, page) = (@size, @pages.size - 1)
  offset = @pages[page].size
  @pages[page].extend(cells)
  @size += cells.size
  @cells = proof_only(@cells + cells)
  if @spans.last() is some(last)
      and last.repeated is none
      and last.page == page
      and last.offset + last.end - last.start == offset {
    @spans[@spans.size - 1].end = @size
  } else {
    @spans.push(Span<T> { start, end: @size, repeated: none, page, offset })
  }
}

// The position of the span that has a cell.
inline fn Runs.span_of<T: Plain + Equal>(self, cell: Size) -> Size {
  require cell < @size

  claim result < @spans.size and @spans[result].start <= cell < @spans[result].end

  // This search has no branch to mispredict.
  var first: Size = 0, count = @spans.size
  while count > 1 {
    invariant @spans[first].start <= cell < @spans[first + count - 1].end

    half = count / 2
    first += half * Int(@spans[first + half].start <= cell)
    count -= half
  }

  first
}

// Adds the cells from `start` up to `end` to `out`.
pub simd fn Runs.unpack<T: Plain + Equal>(self, start: Size, end: Size, edit out: List<T>) {
  require start <= end <= @size

  claim out == old out + @cells[start..end]

  simd512.enable()
  if start == end { return }
  var at = start, index = @span_of(start)
  while at < end {
    span = @spans[index]
    size = min(span.end, end) - at
    span.unpack(@pages, at, size, @cells, edit out)
    at += size
    index += 1
  }
}

inline fn Span.unpack<T: Plain + Equal>(
  self,
  pages: [List<T>],
  at: Size,
  size: Size,
  cells: ProofOnly<List<T>>,
  edit out: List<T>,
) {
  proved require @agrees(pages, cells), @start <= at, at + size <= @end

  claim out == old out + cells[at..at + size]

  if @repeated is some(cell) {
    out.grow_by(size, cell)
  } else {
    out.extend(pages[@page][@offset + at - @start..][..size])
  }
}

// Whether the cells from `start` up to `end` are all in one run of `cell`.
pub fn Runs.repeats<T: Plain + Equal>(self, cell: T, start: Size, end: Size) -> Bool {
  claim if result {
    end <= @size and every at in start..end { @cells[at] == cell }
  }

  if start >= @size { return false }
  span = @spans[@span_of(start)]
  span.repeated == cell and span.end >= end
}

// Adds up all of the cells. `sum_of` is given at most a page of them at a time.
pub fn Runs.total<T: Plain + Equal>(self, sum_of: fn([T]) -> Int) -> i128 {
  var total = i128(0)
  for page in @pages { total += sum_of(page) }
  for span in @spans {
    if span.repeated is some(cell) { total += i128(sum_of([cell])) * (span.end - span.start) }
  }

  total
}
