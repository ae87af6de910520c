import random
import ./bands
import ./levels { Decibels }
import ./mixing

expect unknown_label == bands.no_band and unknown_label == mixing.no_source

fn plain_lines(words: [Text], columns: Size) -> Text {
  words.chunks(columns).map(row => row.join(" ") + "\n").join("")
}

fn plain_level(level: i16) -> Text {
  if level == gap { "-9999" } else { Decibels.units(level).text() }
}

test "every level is written as a Decimal prints, and reads back the same" {
  all = List.filled_by(gap - levels.silence + 1, at => i16(levels.silence + at))
  frame = Frame { columns: all.size / 2, rows: 2, west: -0.1, south: 5e6, cell_size: 0.000_001 }
  var lines = Lines()
  lines.set_levels(all, frame.columns)
  expect lines.bytes() == plain_lines(all.map(level => plain_level(level)), frame.columns).bytes
  text = concat([header(frame), lines.bytes()])
  back = grid.read<Decibels, i16>(text, "", value => i16(value?.units else gap))
  expect back == grid.Grid { frame, cells: all }
}

test "any mix of words is written as the plain way does" (seed: u32) {
  var rng = random.new(seed), picks = List<Int>(), lines = Lines()
  columns = 1 + rng.below(130)
  while picks.size < 3 * columns { picks.grow_by(1 + rng.below(50), rng.below(6)) }
  picks.truncate(3 * columns)

  cells = picks.map(pick => i16([1000, 9999, gap, 5507, 999, -5][pick]))
  lines.set_levels(cells, columns)
  expect lines.bytes() == plain_lines(cells.map(level => plain_level(level)), columns).bytes

  lines.set_labels(picks.map(pick => u8([0, 2, 8, 9, 254, 255][pick])), columns)
  words: List<Text> = ["1", "3", "9", "10", "255", "-9999"]
  expect lines.bytes() == plain_lines(picks.map(pick => words[pick]), columns).bytes
}
