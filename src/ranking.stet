// Compares proposals by the residents that each brings below a chosen level.
import ./bands { Limit, Residents }
import ./exposure { City, Tile }
import ./layers { Layers }
import ./sweep
import ./levels { gap }
import ./mixing { Source }
import ./quieting { Areas, Measure }

pub data Proposal { name: Text, measures: List<Measure> }

// Thousandths of a resident. `exposed` are at or above the limit today, and `helped` has how many
// of those each proposal brings below it.
pub data Counts { exposed: Int, lacking_data: Int, helped: List<Int> }

// A proposal's position in the study, and its rank. Proposals that tie have the same rank.
pub data Place { proposal: Size, rank: Int }

// Adds up the residents of the cells that were known to be at or above the limit, and are now
// below.
simd fn brought_below(before: [i16], after: [i16], residents: [Residents], limit: i16) -> Int {
  require before.size == residents.size, after.size == residents.size
  require residents.size < 1 << 30

  claim result == range_list(0, residents.size).sum(i => {
    if before[i] != gap and after[i] < limit <= before[i] { Int(residents[i]) } else { 0 }
  })

  var total = 0
  for i in 0..residents.size {
    is_helped = (before[i] != gap) & (before[i] >= limit) & (after[i] < limit)
    total += if is_helped { Int(residents[i]) } else { 0 }
  }

  total
}

// Returns the residents who are at or above the limit, and those who lack data.
simd fn count_today(today: [i16], residents: [Residents], limit: i16) -> (Int, Int) {
  require today.size == residents.size, residents.size < 1 << 30

  var exposed = 0, lacking_data = 0
  for i in 0..residents.size {
    exposed += if (today[i] != gap) & (today[i] >= limit) { Int(residents[i]) } else { 0 }
    lacking_data += if today[i] == gap { Int(residents[i]) } else { 0 }
  }

  (exposed, lacking_data)
}

// A source's daily energy in a tile after the measures, or none if they don't change it.
fn quieted_energy(city: City, source: Source, measures: [Measure], areas: Areas) -> List<F32>? {
  if not measures.any(measure => measure.reaches(source, areas)) { return none }
  grids = try city.sources.get(source)
  var day = copy grids.day
  var evening = copy grids.evening
  var night = copy grids.night
  quieting.quiet(edit day, source, :day, measures, areas)
  quieting.quiet(edit evening, source, :evening, measures, areas)
  quieting.quiet(edit night, source, :night, measures, areas)
  var energy = List<F32>.filled(day.size, 0.0)
  mixing.daily_energy(day, evening, night, city.weights, edit energy)
  energy
}

fn either(changed: List<F32>?, today: [F32]) -> [F32] {
  if changed is some(energy) { energy } else { today }
}

// Every proposal is tried while the tile is in the cache, and reuses the energy of the sources that
// it leaves alone.
fn count(city: City, proposals: [Proposal], areas: Areas, below: Limit) -> Counts {
  (residents, limit) = (city.residents, i16(below.units))
  tile = Tile { start: 0, end: residents.size }
  today = Source.all.map(source => city.energy(source, tile))
  var before = List<i16>.filled(tile.size(), 0), after = List<i16>.filled(tile.size(), 0)
  mixing.combine(today[0], today[1], today[2], edit before)
  (exposed, lacking_data) = count_today(before, residents, limit)
  helped = proposals.map(proposal => {
    if exposed == 0 { return 0 }
    changed = Source.all.map(source => quieted_energy(city, source, proposal.measures, areas))
    if changed.all(energy => energy is none) { return 0 }
    mixing.combine(
      either(changed[0], today[0]),
      either(changed[1], today[1]),
      either(changed[2], today[2]),
      edit after,
    )

    brought_below(before, after, residents, limit)
  })

  Counts { exposed, lacking_data, helped }
}

// Each proposal is compared with today's levels, and not on top of the others.
pub fn count_all(layers: Layers, proposals: [Proposal], limit: Limit) -> Counts {
  var total = Counts { exposed: 0, lacking_data: 0, helped: List.filled(proposals.size, 0) }
  by_core = sweep.each_stripe(layers, total, (edit counts, edit stripe) => {
    stripe.each_tile(
      layers,
      (edit tile) => counts.add(count(tile.city, proposals, tile.areas, limit)),
    )
  })

  for counts in by_core { total.add(counts) }
  total
}

fn Counts.add(edit self, more: Counts) {
  @exposed += more.exposed
  @lacking_data += more.lacking_data
  for at, helped in more.helped { @helped[at] += helped }
}

// Puts the proposals in order, best first. Those that tie stay in the study's order.
pub fn places(helped: [Int]) -> List<Place> {
  // Every proposal is listed once, and never behind one that helps fewer residents.
  claim result.size == helped.size
  claim every place in result { place.proposal < helped.size }
  claim every i in 0..result.size {
    every j in 0..i {
      result[j].proposal != result[i].proposal
        and helped[result[j].proposal] >= helped[result[i].proposal]
    }
  }

  // A rank is one more than the number of proposals that do better.
  claim every place in result {
    place.rank == 1 + helped.count(other => other > helped[place.proposal])
  }

  var order = List<Size>.filled_by(helped.size, at => at)
  order.sort_by(at => -helped[at])
  order.map(at => Place { proposal: at, rank: 1 + helped.count(other => other > helped[at]) })
}
