test "every level is written so that it reads back the same" {
  all = List.filled_by(levels.gap - levels.silence + 1, at => levels.silence + at)
  frame = Frame { columns: all.size / 2, rows: 2, west: -0.1, south: 5e6, cell_size: 0.000_001 }
  var text = List<u8>()
  grid_writing.write(frame, level_spellings(), at => all[at], bytes => text.extend(bytes))
  back = grid.read<Decibels, Int>(text, "", value => value?.units else levels.gap)
  expect back == grid.Grid { frame, cells: all }
}
