import ./cities { CitySize, Plan }

test "measures are credited with the change in the quietest band of their own map" (
  size: CitySize,
  seed: u32,
  plan: Plan,
) {
  var tile = Tile { city: cities.random_city(size, seed), areas: cities.random_areas(size, seed) }
  if each(false, true) { tile.areas["end"] = [] }
  var found: HomesByAreas = Map()
  gather_tile(tile, 68, edit found)
  zones = found.map((inside, homes) => Zone { inside, homes })
  helped = Zoning { zones, weights: tile.city.weights, limit: 6800, coverage: Coverage() }.helped(
    plan.measures()
  )

  today = exposure.survey(tile.city, [68]).tally
  expect zones.sum(zone => zone.homes.sum(home => home.residents)) == today.by_band[1]
  quieting.quiet_city(edit tile.city, plan.measures(), tile.areas)
  expect helped == exposure.survey(tile.city, [68]).tally.by_band[0] - today.by_band[0]
}
