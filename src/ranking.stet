// Compares proposals by the residents that each brings below a chosen level.
part proofs/ranking

import cpu/simd512
import ./bands { Limit }
import ./counts { Counts }
import ./coverage { Coverage, Part }
import ./estimates { Bounds, Factors }
import ./exposure { City }
import ./layers { Layers }
import ./levels { gap }
import ./packing { max_cells }
import ./proposals { Proposal }
import ./quieting { Areas, Measure }
import ./sample { Sample, group_size }
import ./schedule { Stripe }
import ./sweep
import ./tiles { Tile, Tiling }
import ./trials { Scratch, helped_between }

// A proposal's position in the study, and its rank. Proposals that tie have the same rank.
pub data Place { proposal: Size, rank: Int }

// Returns the residents who are at or above the limit, and those who lack data.
simd fn count_today(cells: Sample, limit: i16) -> (Int, Int) {
  require cells.levels.size == cells.city.residents.size, cells.levels.size <= max_cells

  claim result.0 == counts.exposed_in(cells.city, limit)
  claim result.1 == counts.lacking_data_in(cells.city)

  simd512.enable()
  (today, residents) = (cells.levels[..], cells.city.residents[..])
  var exposed = 0, lacking_data = 0
  for i in 0..residents.size {
    invariant lacking_data == range_list(0, i).sum(cell => counts.lacking_data_at(cells.city, cell))

    exposed += if (today[i] != gap) & (today[i] >= limit) { Int(residents[i]) } else { 0 }
    lacking_data += if today[i] == gap { Int(residents[i]) } else { 0 }
  }

  (exposed, lacking_data)
}

// A proposal's measures, with their factors if they can be estimated.
type Candidate { measures: List<Measure>, factors: Factors? }
  claim if @factors is some(factors) { estimates.are_factors_for(factors, @measures) }

fn Candidate.new(proposal: Proposal) -> Candidate {
  Candidate { measures: proposal.measures, factors: estimates.factors(proposal.measures) }
}

// What's worked out once, for all the tiles.
type Counter { proposals: ProofOnly<List<Proposal>>, candidates: List<Candidate>, bounds: Bounds }
  claim @candidates.size == @proposals.size
  claim every at, proposal in @proposals { identical(@candidates[at].measures, proposal.measures) }

fn Counter.new(proposals: [Proposal], below: Limit) -> Counter {
  claim identical(result.proposals, proposals) and result.bounds.limit == below.units

  Counter {
    proposals: proof_only(proposals),
    candidates: proposals.map(proposal => Candidate(proposal)),
    bounds: Bounds(i16(below.units)),
  }
}

// The lists that one core uses again for each tile.
type Room { inhabited: Sample, scratch: Scratch }

// Every tile will have the same sources as `like`.
fn Room.new(like: Tile) -> Room { Room { inhabited: Sample(like.city), scratch: Scratch() } }

fn Counter.count_tile(self, tile: Tile, edit room: Room) -> Counts {
  claim result.exposed == counts.exposed_in(tile.city, @bounds.limit)
  claim result.lacking_data == counts.lacking_data_in(tile.city)
  claim result.helped.size == @candidates.size
  claim every at, candidate in @candidates {
    result.helped[at] == counts.helped_in(tile, candidate.measures, @bounds.limit)
  }

  limit = @bounds.limit
  room.inhabited.take_inhabited(tile.city)
  (exposed, lacking_data) = count_today(room.inhabited, limit)
  proof sample_has_todays_counts(room.inhabited, tile.city, limit)
  prove every candidate in @candidates {
    0 <= counts.helped_in(tile, candidate.measures, limit) <= exposed
  } by {
    counts.only_the_exposed_are_helped(tile, candidate.measures, limit)
  }

  var helped = List.filled(@candidates.size, 0)
  if exposed == 0 { return Counts(exposed, lacking_data, helped) }
  for at, candidate in @candidates {
    helped[at] = if candidate.factors is some(factors) {
      helped_citywide(
        room.inhabited,
        candidate.measures,
        tile.areas,
        factors,
        @bounds,
        edit room.scratch,
      )
    } else {
      helped_nearby(room.inhabited, candidate.measures, tile.areas, limit, edit room.scratch)
    }

    proof sample_has_the_helped(room.inhabited, tile, candidate.measures, limit)
  }

  Counts(exposed, lacking_data, helped)
}

// Only the groups of cells that an estimate leaves in doubt are tried the exact way.
simd fn helped_citywide(
  cells: Sample,
  measures: [Measure],
  areas: Areas,
  factors: Factors,
  bounds: Bounds,
  edit scratch: Scratch,
) -> Int {
  proved require estimates.are_factors_for(factors, measures)

  claim result == helped_between(cells, measures, areas, bounds.limit, 0, cells.positions.size)

  var total = 0, start: Size = 0
  while start < cells.positions.size {
    end = min(start + group_size, cells.positions.size)
    total += (estimates.brought_below(cells, start, factors, bounds)
      else trials.helped(cells, measures, areas, bounds.limit, start, end, edit scratch))
    proof citywide_needs_no_positions(
      cells,
      measures,
      areas,
      bounds.limit,
      start,
      start + group_size,
    )
    start = end
  }

  total
}

// Only the cells within the extent of the measures' areas are tried.
fn helped_nearby(
  cells: Sample,
  measures: [Measure],
  areas: Areas,
  limit: i16,
  edit scratch: Scratch,
) -> Int {
  claim result == helped_between(cells, measures, areas, limit, 0, cells.positions.size)

  (start, end) = covering(cells, measures, areas)
  proof {
    nobody_is_helped_out_of_reach(cells, measures, areas, limit, 0, start)
    nobody_is_helped_out_of_reach(cells, measures, areas, limit, end, cells.positions.size)
  }

  if start < end {
    trials.helped(cells, measures, areas, limit, start, end, edit scratch)
  } else {
    0
  }
}

// A range of the cells that has all those that any measure reaches.
fn covering(cells: Sample, measures: [Measure], areas: Areas) -> (Size, Size) {
  claim result.0 <= result.1 <= cells.positions.size
  claim every measure in measures {
    every cell, position in cells.positions {
      if measure.reaches(areas, position) { result.0 <= cell < result.1 }
    }
  }

  var start: Size = cells.positions.size, end: Size = 0
  for at, measure in measures {
    name = measure.area else return (0, cells.positions.size)
    if at > 0 and measures[at - 1].area == name { continue }
    (first, after) = cells.extent(areas[name])
    if first < after { (start, end) = (min(start, first), max(end, after)) }
  }

  (min(start, end), end)
}

spec fn are_stripes_counts(
  part: Part<Counts>,
  layers: Layers,
  proposals: [Proposal],
  limit: Int,
) -> Bool {
  opaque

  part.tiling.is_whole(layers) and part.found.are_for(part.tiling.tiles, proposals, limit)
}

fn Counter.is_right(self, part: Part<Counts>, layers: Layers) -> ProofOnly<Bool> {
  proof_only(are_stripes_counts(part, layers, @proposals, @bounds.limit))
}

fn Counter.count_stripe(
  self,
  stripe: Stripe,
  layers: Layers,
  edit tile: Tile,
  edit room: Room,
) -> Part<Counts> {
  claim identical(result.tiling.stripe, stripe)
  claim are_stripes_counts(result, layers, @proposals, @bounds.limit)

  tile.reuse_for(layers)
  var tiling = Tiling(stripe, layers)
  var found = Counts.zero(@candidates.size)
  while tiling.next(stripe, layers, edit tile) {
    invariant found.are_for(tiling.tiles, @proposals, @bounds.limit)

    found.add(@count_tile(tile, edit room))
  }

  Part { tiling, found }
}

// The counts that `rank` prints.
pub type Comparison {
  pub readonly counts: Counts,
  pub readonly proposals: List<Proposal>,
  pub readonly limit: Limit,
  layers: ProofOnly<Layers>,
  coverage: Coverage,
}
  // They're the sum of tiles that hold each of the city's cells once.
  claim @coverage.is_whole(@layers) and @counts.are_for(@coverage.tiles, @proposals, @limit.units)

// Each proposal is compared with today's levels, and not on top of the others.
pub fn count(layers: Layers, proposals: [Proposal], limit: Limit) -> Comparison {
  claim if succeeds {
    identical(result.layers, layers) and result.proposals == proposals and result.limit == limit
  }

  (counter, empty) = (Counter(proposals, limit), Tile.empty(layers))
  parts = sweep.each_stripe(
    layers,
    (empty, Room(empty)),
    part => counter.is_right(part, layers),
    (edit own, stripe) => counter.count_stripe(stripe, layers, edit own.0, edit own.1),
  )

  var total = Counts.zero(proposals.size), covered = Coverage()
  for part in parts {
    invariant total.are_for(covered.tiles, proposals, limit.units)

    prove are_stripes_counts(part, layers, proposals, limit.units)
    total.add(part.found)
    covered.add(part.tiling, layers)
  }

  covered.check_end(layers)
  Comparison { counts: total, proposals, limit, layers: proof_only(layers), coverage: covered }
}

// Puts the proposals in order, best first. Those that tie stay in the study's order.
pub fn places(helped: [Int]) -> List<Place> {
  // Every proposal is listed once, and never behind one that helps fewer residents.
  claim result.size == helped.size
  claim every place in result { place.proposal < helped.size }
  claim every i in 0..result.size {
    every j in 0..i {
      result[j].proposal != result[i].proposal
        and helped[result[j].proposal] >= helped[result[i].proposal]
    }
  }

  // A rank is one more than the number of proposals that do better.
  claim every place in result {
    place.rank == 1 + helped.count(other => other > helped[place.proposal])
  }

  var order = List<Size>.filled_by(helped.size, at => at)
  order.sort_by(at => -helped[at])
  sorted = helped.sorted()
  order.map(at => Place { proposal: at, rank: 1 + count_above(sorted, helped[at]) })
}

fn count_above(sorted: [Int], value: Int) -> Int {
  proved require sorted.is_sorted()

  claim result == sorted.count(other => other > value)

  sorted.size - sorted.partition_point(other => other <= value)
}
