type Addition = run(u8, u8) | cells(u16)

test "any range comes back as it was added" (additions: [Addition; 6], first: u16, second: u16) {
  var runs = Runs.new<u8>(), all = List<u8>()
  for addition in additions {
    match addition {
      :run(cell, count) => {
        runs.repeat(cell % 2, count)
        all.grow_by(count, cell % 2)
      }
      :cells(count) => {
        cells = List.filled_by(count % 5000, at => u8(at % 251))
        runs.extend(cells)
        all.extend(cells)
      }
    }
  }

  expect runs.size == all.size
  expect runs.total(cells => cells.sum(cell => Int(cell))) == all.sum(cell => Int(cell))
  start = Int(first) % (all.size + 1)
  end = all.size - Int(second) % (all.size - start + 1)
  var found = List<u8>()
  if runs.repeats(0, start, end) { expect all[start..end].all(cell => cell == 0) }
  runs.unpack(start, end, edit found)
  expect found == all[start..end]
  runs.unpack(end, all.size, edit found)
  expect found == all[start..]
}
