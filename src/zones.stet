// Gathers a city's exposed homes into zones. A zone's homes are all inside the same areas, so any
// measures take the same off each of them.
import ./bands { Limit }
import ./coverage { Coverage, Part }
import ./cuts { Cuts }
import ./exposure { City }
import ./homes { Home, below_after_each }
import ./layers { Layers }
import ./levels { gap }
import ./mixing { Weights }
import ./quieting { Areas, Measure }
import ./schedule { Stripe }
import ./sweep
import ./tiles { Tile, Tiling }

// `inside` has the names of the areas.
pub data Zone { inside: List<Text>, homes: List<Home> }

type HomesByAreas = Map<List<Text>, List<Home>>

// All the homes that are known to be at or above the limit today.
pub type Zoning {
  pub readonly zones: List<Zone>,
  pub readonly weights: Weights,
  pub readonly limit: i16,
}

fn is_right(part: Part<HomesByAreas>, layers: Layers) -> ProofOnly<Bool> {
  proof_only(part.tiling.is_whole(layers))
}

pub fn gather(layers: Layers, limit: Limit) -> Zoning {
  parts = sweep.each_stripe(
    layers,
    Tile.empty(layers),
    part => is_right(part, layers),
    (edit tile, stripe) => gather_stripe(stripe, layers, limit, edit tile),
  )

  var found: HomesByAreas = Map(), covered = Coverage()
  for part in take parts {
    covered.add(part.tiling, layers)
    for inside, homes in part.found { found.get_or_insert(inside, []).extend(homes) }
  }

  covered.check_end(layers)
  var zones = List<Zone>()
  for inside, homes in take found { zones.push(Zone { inside, homes }) }
  Zoning { zones, weights: layers.weights, limit: i16(limit.units) }
}

fn gather_stripe(
  stripe: Stripe,
  layers: Layers,
  limit: Limit,
  edit tile: Tile,
) -> Part<HomesByAreas> {
  tile.reuse_for(layers)
  var tiling = Tiling(stripe, layers), found: HomesByAreas = Map()
  while tiling.next(stripe, layers, edit tile) { gather_tile(tile, limit, edit found) }
  Part { tiling, found }
}

fn gather_tile(tile: Tile, limit: Limit, edit found: HomesByAreas) {
  today = exposure.survey(tile.city, [limit]).levels
  var start: Size = 0
  while start < today.size {
    end = next_edge(tile.areas, start, today.size)
    homes = exposed_homes(tile.city, today, i16(limit.units), start, end)
    if not homes.is_empty() {
      found.get_or_insert(areas_at(tile.areas, start), []).extend(homes)
    }

    start = end
  }
}

// The first cell after `start` where an area begins or ends, or else `size`.
fn next_edge(areas: Areas, start: Size, size: Size) -> Size {
  var end = size
  for _, flags in areas {
    if flags.is_empty() { continue }
    if flags[start..end].find_where(flag => flag != flags[start]) is some(same) {
      end = start + same
    }
  }

  end
}

fn areas_at(areas: Areas, cell: Size) -> List<Text> {
  var inside = List<Text>()
  for name, flags in areas {
    if flags.get(cell) == 1 { inside.push(name) }
  }

  inside
}

fn exposed_homes(city: City, today: [i16], limit: i16, start: Size, end: Size) -> List<Home> {
  var homes = List<Home>()
  for cell in start..end {
    if city.residents[cell] > 0 and today[cell] != gap and today[cell] >= limit {
      homes.push(Home(city, cell))
    }
  }

  homes
}

// How many residents the measures bring below the limit.
pub fn Zoning.helped(self, measures: [Measure]) -> Int {
  var total = 0
  for zone in @zones {
    total += below_after_each(zone.homes, [Cuts(measures, zone.inside)], @weights, @limit)[0]
  }

  total
}
