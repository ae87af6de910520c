import ./cities { CitySize }
import ./plain

test "a city's maps and counts match the plain calculation" (size: CitySize, seed: u32) {
  city = cities.random_city(size, seed)
  found = survey(city, [60, 65.5, 70])
  var expected = Tally { by_band: [0, 0, 0, 0], lacking_data: 0 }
  for cell, residents in city.residents {
    (level, band, loudest) = (found.levels[cell], found.bands[cell], found.loudest[cell])
    by_source = cities.plain_source_levels(city, cell, (today, _, _) => today) else {
      expect (level, band, loudest) == (levels.gap, bands.no_band, mixing.no_source)
      expected.lacking_data += residents
      continue
    }

    expect (F64(level) / 100.0 - plain.combined_level(by_source)).abs() < 0.01
    expect by_source.all(other => other < by_source[loudest] + 0.003)
    expect band
      == if level < 6000 { 0 } else if level < 6550 { 1 } else if level < 7000 { 2 } else { 3 }
    expected.by_band[band] += residents
  }

  expect found.tally == expected
}
