import ./cities
import ./exposure
import ./levels { Decibels }

test "an estimate is never wrong about a cell that ends at the limit, or just under it" (
  seed: u32,
  reduction: u8,
) {
  measures = Source.all.map(source => Measure {
    source,
    reduction_db: Decibels.units(10 + Int(reduction) * 3),
    area: none,
  })

  scaled = factors(measures) else panic("they're citywide")
  for offset in 0..40 {
    var city = cities.random_city(:one_cell, seed ^ u32(offset))
    city.residents = [7]
    var cells = Sample(city)
    cells.take_inhabited(city)
    quieting.quiet_city(edit city, measures, Map())
    after = exposure.survey(city, [55]).levels[0]
    if after == levels.gap {
      expect brought_below(cells, 0, scaled, Bounds(5500)) == 0
      continue
    }

    expect brought_below(cells, 0, scaled, Bounds(after)) != 7
    expect brought_below(cells, 0, scaled, Bounds(after + 1)) != 0

    // A hundredth of a decibel further off, it has to be sure.
    expect brought_below(cells, 0, scaled, Bounds(after - 1)) == 0
    expect brought_below(cells, 0, scaled, Bounds(after + 2)) == 7
  }
}
