// Compares proposals by the residents that each brings below a chosen level.
import cpu/simd512
import ./bands { Limit, Residents }
import ./estimates { Bounds, Factors }
import ./layers { Layers }
import ./packing { max_cells }
import ./sample { Sample, resize }
import ./sweep { Tile }
import ./levels { Level, gap }
import ./mixing { ByPeriod, Period, Source }
import ./quieting { Areas, Measure }

pub data Proposal { name: Text, measures: List<Measure> }

// Thousandths of a resident. `exposed` are at or above the limit today, and `helped` has how many
// of those each proposal brings below it.
pub data Counts { exposed: Int, lacking_data: Int, helped: List<Int> }

// A proposal's position in the study, and its rank. Proposals that tie have the same rank.
pub data Place { proposal: Size, rank: Int }

// Adds up the residents of the cells that were known to be at or above the limit, and are now
// below.
simd fn brought_below(before: [i16], after: [i16], residents: [Residents], limit: i16) -> Int {
  require before.size == residents.size, after.size == residents.size
  require residents.size <= max_cells

  claim result == range_list(0, residents.size).sum(i => {
    if before[i] != gap and after[i] < limit <= before[i] { Int(residents[i]) } else { 0 }
  })

  simd512.enable()
  var total = 0
  for i in 0..residents.size {
    is_helped = (before[i] != gap) & (before[i] >= limit) & (after[i] < limit)
    total += if is_helped { Int(residents[i]) } else { 0 }
  }

  total
}

// Returns the residents who are at or above the limit, and those who lack data.
simd fn count_today(today: [i16], residents: [Residents], limit: i16) -> (Int, Int) {
  require today.size == residents.size, residents.size <= max_cells

  simd512.enable()
  var exposed = 0, lacking_data = 0
  for i in 0..residents.size {
    exposed += if (today[i] != gap) & (today[i] >= limit) { Int(residents[i]) } else { 0 }
    lacking_data += if today[i] == gap { Int(residents[i]) } else { 0 }
  }

  (exposed, lacking_data)
}

// How a proposal is tried: by estimates, in the areas at these positions, or exactly in every cell.
type Method = citywide(Factors) | local(List<Size>) | mixed

fn method_for(measures: [Measure], area_names: [Text]) -> Method {
  if estimates.factors(measures) is some(factors) { return :citywide(factors) }
  areas = measures.filter_map(measure => Size.of(try area_names.find(try measure.area)))
  if areas.size == measures.size { :local(areas) } else { :mixed }
}

// One core's counts so far, and the lists that it uses again for each tile.
type Counter {
  counts: Counts,
  limit: i16,
  bounds: Bounds,
  methods: List<Method>,
  inhabited: Sample,
  areas: Areas,
  quieted: ByPeriod<List<Level>> = ByPeriod<List<Level>> { day: [], evening: [], night: [] },
  energies: [List<F32>; 3] = [[], [], []],
  after: List<i16> = [],
}

// Every tile will have the same sources and areas as `like`.
fn Counter.new(like: Tile, proposals: [Proposal], below: Limit) -> Counter {
  (names, limit) = (like.areas.keys(), i16(below.units))
  Counter {
    counts: Counts { exposed: 0, lacking_data: 0, helped: List.filled(proposals.size, 0) },
    limit,
    bounds: Bounds(limit),
    methods: proposals.map(proposal => method_for(proposal.measures, names)),
    inhabited: Sample(like.city),
    areas: like.areas,
  }
}

fn Counter.add(edit self, tile: Tile, proposals: [Proposal]) {
  @inhabited.take_inhabited(tile.city)
  (exposed, lacking_data) = count_today(@inhabited.levels, @inhabited.city.residents, @limit)
  @counts.exposed += exposed
  @counts.lacking_data += lacking_data
  if exposed == 0 { return }

  extents = tile.areas.map((_, area) => @inhabited.extent(area))
  for at, proposal in proposals {
    helped = match @methods[at] {
      :citywide(factors) => @helped_citywide(proposal.measures, factors)
      :mixed => @helped(proposal.measures, tile.areas, 0, @inhabited.positions.size)
      :local(areas) => {
        (start, end) = covering(areas, extents)
        if start < end { @helped(proposal.measures, tile.areas, start, end) } else { 0 }
      }
    }

    @counts.helped[at] += helped
  }
}

simd fn Counter.helped_citywide(edit self, measures: [Measure], factors: Factors) -> Int {
  var total = 0
  for start in 0..@inhabited.levels.size by sample.group_size {
    total += (estimates.brought_below(@inhabited, start, factors, @bounds)
      else @helped(measures, Map(), start, start + sample.group_size))
  }

  total
}

fn covering(areas: [Size], extents: [(Size, Size)]) -> (Int, Int) {
  var start = max_cells, end = 0
  for area in areas {
    (first, after) = extents[area]
    if first < after { (start, end) = (min(start, first), max(end, after)) }
  }

  (start, end)
}

// Tries the measures on a range of the inhabited cells. A source that they leave alone keeps its
// energy.
fn Counter.helped(edit self, measures: [Measure], areas: Areas, start: Size, end: Size) -> Int {
  for at, measure in measures {
    name = measure.area else continue
    if measures[..at].any(earlier => earlier.area == name) { continue }
    area = areas[name]
    edit flags = @areas[name]
    flags.clear()
    if area.is_empty() { continue }
    for position in @inhabited.positions[start..end] { flags.push(area[position]) }
  }

  city = @inhabited.city
  var is_changed = [false; 3]
  for source, grids in city.sources {
    if not measures.any(measure => measure.source == source) { continue }
    for period in Period.all {
      edit cells = @quieted.at(period)
      cells.clear()
      cells.extend(grids.at(period)[start..end])
      quieting.quiet(edit cells, source, period, measures, @areas)
    }

    edit energy = @energies[Int(source)]
    resize(edit energy, end - start, 0.0)
    mixing.daily_energy(@quieted.day, @quieted.evening, @quieted.night, city.weights, edit energy)
    is_changed[Int(source)] = true
  }

  resize(edit @after, end - start, 0)
  mixing.combine(
    either(is_changed[0], @energies[0], @inhabited.energies[0].daily[start..end]),
    either(is_changed[1], @energies[1], @inhabited.energies[1].daily[start..end]),
    either(is_changed[2], @energies[2], @inhabited.energies[2].daily[start..end]),
    edit @after,
  )

  brought_below(@inhabited.levels[start..end], @after, city.residents[start..end], @limit)
}

fn either(is_changed: Bool, changed: [F32], today: [F32]) -> [F32] {
  if is_changed { changed } else { today }
}

// Each proposal is compared with today's levels, and not on top of the others.
pub fn count(layers: Layers, proposals: [Proposal], limit: Limit) -> Counts {
  fresh = Counter(Tile.empty(layers), proposals, limit)
  by_core = sweep.each_stripe(layers, fresh, (edit counter, edit stripe) => {
    stripe.each_tile(layers, (edit tile) => counter.add(tile, proposals))
  })

  Counts {
    exposed: by_core.sum(core => core.counts.exposed),
    lacking_data: by_core.sum(core => core.counts.lacking_data),
    helped: List.filled_by(proposals.size, at => by_core.sum(core => core.counts.helped[at])),
  }
}

// Puts the proposals in order, best first. Those that tie stay in the study's order.
pub fn places(helped: [Int]) -> List<Place> {
  // Every proposal is listed once, and never behind one that helps fewer residents.
  claim result.size == helped.size
  claim every place in result { place.proposal < helped.size }
  claim every i in 0..result.size {
    every j in 0..i {
      result[j].proposal != result[i].proposal
        and helped[result[j].proposal] >= helped[result[i].proposal]
    }
  }

  // A rank is one more than the number of proposals that do better.
  claim every place in result {
    place.rank == 1 + helped.count(other => other > helped[place.proposal])
  }

  var order = List<Size>.filled_by(helped.size, at => at)
  order.sort_by(at => -helped[at])
  order.map(at => Place { proposal: at, rank: 1 + helped.count(other => other > helped[at]) })
}
