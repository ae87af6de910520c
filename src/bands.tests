fn labels_of(cell_levels: [i16], edges: Edges) -> List<u8> {
  var labels = List<u8>.filled(cell_levels.size, 7)
  label(cell_levels, edges, edit labels)
  labels
}

test "a band starts exactly at its edge" {
  expect labels_of([-20_000, 5499, 5500, 5999, 6000, 25_000, gap], [55, 60])
    == [0, 0, 1, 1, 2, 2, no_band]
}

test "the last of the most bands isn't taken for lacking data" {
  edges: Edges = List.filled_by(254, i => levels.Decibels.units(i))
  expect labels_of([252, 253, gap], edges) == [253, 254, no_band]
}

test "residents are counted under their cell's label" {
  expect tally([2, 0, no_band, 2], [1000, 250, 40, 3], 3)
    == Tally { by_band: [250, 0, 1003], lacking_data: 40 }
}

test "residents are counted in full when they don't fit in 32 bits together" {
  expect tally([0, 0, 1], [4_000_000_000, 4_000_000_000, 1], each(2, 200)).by_band[..2]
    == [8_000_000_000, 1]
}
