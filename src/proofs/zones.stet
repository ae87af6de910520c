// Why trying measures on the zones gives the counts of the tiles that they came from.
part of zones

// All that a count depends on, besides the homes.
spec data Trial { measures: List<Measure>, weights: Weights, limit: Int }

spec fn Trial.on_zone(self, inside: [Text], homes: [Home]) -> Int {
  below(homes, cuts.of(@measures, inside), @weights, @limit)
}

spec fn Trial.on(self, found: HomesByAreas) -> Int {
  opaque

  found.entry_list().sum(entry => @on_zone(entry.key, entry.value))
}

spec fn stand_for(found: HomesByAreas, tiles: [Tile], weights: Weights, limit: Int) -> Bool {
  every plan: Plan {
    Trial { measures: plan.measures, weights, limit }.on(found)
      == helped_in(tiles, plan.measures, limit)
  }
}

spec fn are_stripes_homes(part: Part<HomesByAreas>, layers: Layers, limit: Int) -> Bool {
  opaque

  part.tiling.is_whole(layers) and stand_for(part.found, part.tiling.tiles, layers.weights, limit)
}

// `after` stands for the tile's cells up to `end` as well.
spec fn has_added(
  before: HomesByAreas,
  after: HomesByAreas,
  tile: Tile,
  limit: Int,
  end: Int,
) -> Bool {
  every plan: Plan {
    trial = Trial { measures: plan.measures, weights: tile.city.weights, limit }
    trial.on(after)
      == trial.on(before) + quieting.helped(tile.city, plan.measures, tile.areas, limit, 0, end)
  }
}

spec fn are_areas_at(inside: [Text], areas: Areas, cell: Int) -> Bool {
  every name: Text {
    inside.has(name) == (areas.get(name) is some(flags) and flags.get(cell) == 1)
  }
}

spec fn home_at(city: City, cell: Int) -> Home {
  Home {
    residents: city.residents.get(cell) else 0,
    road: city.heard(:road, cell),
    rail: city.heard(:rail, cell),
    aircraft: city.heard(:aircraft, cell),
  }
}

spec fn is_exposed(city: City, limit: Int, cell: Int) -> Bool {
  counts.exposed_at(city, limit, cell) > 0
}

spec fn exposed_between(city: City, limit: Int, start: Int, end: Int) -> [Home] {
  decreases end - start

  if end <= start { return [] }
  before = exposed_between(city, limit, start, end - 1)
  if is_exposed(city, limit, end - 1) { before + [home_at(city, end - 1)] } else { before }
}

proof fn cut_is_what_reaches(
  today: Heard,
  measures: [Measure],
  areas: Areas,
  inside: [Text],
  source: Source,
  cell: Int,
) {
  require are_areas_at(inside, areas, cell)

  claim heard_after(today, cuts.of_source(measures, inside, source))
    == quieting.heard_after(today, measures, areas, source, cell)

  prove every measure in measures {
    cuts.reaches(measure, inside) == measure.reaches(areas, cell)
  }
}

proof fn run_is_like_its_homes(
  tile: Tile,
  measures: [Measure],
  inside: [Text],
  limit: Int,
  start: Int,
  end: Int,
) {
  require start <= end, every cell in start..end { are_areas_at(inside, tile.areas, cell) }
  decreases end - start

  claim below(
    exposed_between(tile.city, limit, start, end),
    cuts.of(measures, inside),
    tile.city.weights,
    limit,
  ) == quieting.helped(tile.city, measures, tile.areas, limit, start, end)

  if start == end { return }
  last = end - 1
  home = home_at(tile.city, last)
  run_is_like_its_homes(tile, measures, inside, limit, start, last)
  cut_is_what_reaches(home.road, measures, tile.areas, inside, :road, last)
  cut_is_what_reaches(home.rail, measures, tile.areas, inside, :rail, last)
  cut_is_what_reaches(home.aircraft, measures, tile.areas, inside, :aircraft, last)
  prove home.sounds_after(cuts.of(measures, inside))
    == quieting.sounds_after(tile.city.sounds(last), measures, tile.areas, last)
}
