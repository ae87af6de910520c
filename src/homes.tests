import ./cities { CitySize }
import ./levels { Decibels }
import ./quieting { Measure }

test "each cut leaves as many residents below the limit as its own map does" (
  size: CitySize,
  seed: u32,
) {
  city = cities.random_city(size, seed)
  plans = List<List<Measure>>.filled_by(cuts_per_pass + 2, step => [
    Measure { source: :road, reduction_db: Decibels.units(step * 31), area: none },
    Measure { source: Source.all[step % 3], reduction_db: 7, periods: [:night], area: none },
    Measure { source: Source.all[step / 3 % 3], reduction_db: 4, periods: [:day], area: none },
    Measure {
      source: Source.all[step / 2 % 3],
      target_db: Decibels.units(7500 - step * 97),
      area: none,
    },
  ])
  expected = plans.map(measures => {
    var quieter = copy city
    quieting.quiet_city(edit quieter, measures, Map())
    exposure.survey(quieter, [68]).tally.by_band[0]
  })

  homes = List.filled_by(size.cells, cell => Home(city, cell))
  tried = plans.map(measures => Cuts(measures, []))
  expect below_after_each(homes, tried, city.weights, 6800) == expected
}

test "a cut is exact at the ends of every range" {
  (level, target) = (each(silence, 0, 20_000), each(silence, -1, 19_999, 20_000))
  depth = each(0, 1, 32_767, 32_768, 39_999, 40_000)
  cut = Cut { target: i16(target), depth: u16(depth) }
  expect lowered(i16(level), cut) == max(min(level, target) - depth, silence)
  expect lowered(gap, cut) == gap
}
