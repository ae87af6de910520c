// Gathers a city's exposed homes into zones. A zone's homes are all inside the same areas, so any
// measures take the same off each of them.
part proofs/zones

import ./bands { Limit }
import ./counts
import ./coverage { Coverage, Part }
import ./cuts { Cuts }
import ./exposure { City }
import ./homes { Home, below, below_after_each, heard_after }
import ./layers { Layers }
import ./levels { gap }
import ./mixing { Period, Source, Weights }
import ./quieting { Areas, Measure }
import ./schedule { Stripe }
import ./sounds { Heard }
import ./sweep
import ./tiles { Tile, Tiling }

// `inside` has the names of the areas.
pub data Zone { inside: List<Text>, homes: List<Home> }

type HomesByAreas = Map<List<Text>, List<Home>>

// Any measures at all, for a claim to range over.
pub spec data Plan { measures: List<Measure> }

pub spec fn Zone.helped(self, measures: [Measure], weights: Weights, limit: Int) -> Int {
  below(@homes, cuts.of(measures, @inside), weights, limit)
}

// The residents that the measures bring below the limit, by the rule that `rank` is held to.
pub spec fn helped_in(tiles: [Tile], measures: [Measure], limit: Int) -> Int {
  tiles.sum(tile => counts.helped_in(tile, measures, limit))
}

// All the homes that are known to be at or above the limit today.
pub type Zoning {
  pub readonly zones: List<Zone>,
  pub readonly weights: Weights,
  pub readonly limit: i16,
  pub readonly coverage: Coverage,
}

pub spec fn Zoning.credit(self, measures: [Measure]) -> Int {
  @zones.sum(zone => zone.helped(measures, @weights, @limit))
}

fn is_right(part: Part<HomesByAreas>, layers: Layers, limit: Limit) -> ProofOnly<Bool> {
  proof_only(are_stripes_homes(part, layers, limit.units))
}

pub fn gather(layers: Layers, limit: Limit) -> Zoning {
  // Any measures help as many in the zones as in tiles that hold each of the city's cells once.
  claim if succeeds { result.coverage.is_whole(layers) }
  claim if succeeds {
    every plan: Plan {
      result.credit(plan.measures) == helped_in(result.coverage.tiles, plan.measures, limit.units)
    }
  }

  parts = sweep.each_stripe(
    layers,
    Tile.empty(layers),
    part => is_right(part, layers, limit),
    (edit tile, stripe) => gather_stripe(stripe, layers, limit, edit tile),
  )

  var found: HomesByAreas = Map(), covered = Coverage()
  for part in take parts {
    invariant stand_for(found, covered.tiles, layers.weights, limit.units)

    prove are_stripes_homes(part, layers, limit.units)
    covered.add(part.tiling, layers)
    add_zones(edit found, part.found)
  }

  covered.check_end(layers)
  Zoning {
    zones: listed(found),
    weights: layers.weights,
    limit: i16(limit.units),
    coverage: covered,
  }
}

fn listed(take found: HomesByAreas) -> List<Zone> {
  claim every trial: Trial {
    result.sum(zone => zone.helped(trial.measures, trial.weights, trial.limit))
      == trial.on(old found)
  }

  var zones = List<Zone>()
  for inside, homes in take found { zones.push(Zone { inside, homes }) }
  zones
}

fn add_zones(edit found: HomesByAreas, more: HomesByAreas) {
  claim every trial: Trial { trial.on(found) == trial.on(old found) + trial.on(more) }

  for inside, homes in more { add_homes(edit found, inside, homes) }
}

fn add_homes(edit found: HomesByAreas, inside: List<Text>, homes: [Home]) {
  claim every trial: Trial {
    trial.on(found) == trial.on(old found) + trial.on_zone(inside, homes)
  }

  found.get_or_insert(inside, []).extend(homes)
}

fn gather_stripe(
  stripe: Stripe,
  layers: Layers,
  limit: Limit,
  edit tile: Tile,
) -> Part<HomesByAreas> {
  claim identical(result.tiling.stripe, stripe)
  claim are_stripes_homes(result, layers, limit.units)

  tile.reuse_for(layers)
  var tiling = Tiling(stripe, layers), found: HomesByAreas = Map()
  while tiling.next(stripe, layers, edit tile) {
    invariant stand_for(found, tiling.tiles, layers.weights, limit.units)

    gather_tile(tile, limit, edit found)
  }

  Part { tiling, found }
}

fn gather_tile(tile: Tile, limit: Limit, edit found: HomesByAreas) {
  claim has_added(old found, found, tile, limit.units, tile.city.residents.size)

  today = exposure.survey(tile.city, [limit]).levels
  var start: Size = 0
  while start < today.size {
    invariant start <= today.size and has_added(old found, found, tile, limit.units, start)

    end = next_edge(tile.areas, start, today.size)
    inside = areas_at(tile.areas, start)
    homes = exposed_homes(tile.city, today, i16(limit.units), start, end)
    prove every plan: Plan {
      below(homes, cuts.of(plan.measures, inside), tile.city.weights, limit.units)
        == quieting.helped(tile.city, plan.measures, tile.areas, limit.units, start, end)
    } by {
      run_is_like_its_homes(tile, plan.measures, inside, limit.units, start, end)
    }

    if not homes.is_empty() { add_homes(edit found, inside, homes) }
    start = end
  }
}

// The first cell after `start` where an area begins or ends, or else `size`.
fn next_edge(areas: Areas, start: Size, size: Size) -> Size {
  require start < size

  claim start < result <= size
  claim every _, flags in areas {
    every cell in start..result { flags.get(cell) == flags.get(start) }
  }

  var end = size
  for _, flags in areas {
    if flags.is_empty() { continue }
    if flags[start..end].find_where(flag => flag != flags[start]) is some(same) {
      end = start + same
    }
  }

  end
}

fn areas_at(areas: Areas, cell: Size) -> List<Text> {
  claim are_areas_at(result, areas, cell)

  var inside = List<Text>()
  for name, flags in areas {
    if flags.get(cell) == 1 { inside.push(name) }
  }

  inside
}

fn exposed_homes(city: City, today: [i16], limit: i16, start: Size, end: Size) -> List<Home> {
  require start <= end <= today.size
  proved require every cell, level in today { level == city.level(cell) }

  claim result == exposed_between(city, limit, start, end)

  var homes = List<Home>()
  for cell in start..end {
    if city.residents[cell] > 0 and today[cell] != gap and today[cell] >= limit {
      homes.push(Home(city, cell))
    }
  }

  homes
}

// How many residents the measures bring below the limit.
pub fn Zoning.helped(self, measures: [Measure]) -> Int {
  claim result == @credit(measures)

  var total = 0
  for zone in @zones {
    total += below_after_each(zone.homes, [Cuts(measures, zone.inside)], @weights, @limit)[0]
  }

  total
}
