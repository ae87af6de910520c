// How many residents are exposed to a level, and how many of those each proposal helps.
import ./bands { Limit }
import ./census
import ./exposure { City }
import ./levels { gap }
import ./proposals { Proposal }
import ./quieting { Measure }
import ./tiles { Tile }

pub spec fn exposed_at(city: City, limit: Int, cell: Int) -> Int {
  if city.level(cell) != gap and city.level(cell) >= limit {
    Int(city.residents.get(cell) else 0)
  } else {
    0
  }
}

pub spec fn lacking_data_at(city: City, cell: Int) -> Int {
  if city.level(cell) == gap { Int(city.residents.get(cell) else 0) } else { 0 }
}

pub spec fn exposed_in(city: City, limit: Int) -> Int {
  range_list(0, city.residents.size).sum(cell => exposed_at(city, limit, cell))
}

pub spec fn lacking_data_in(city: City) -> Int {
  range_list(0, city.residents.size).sum(cell => lacking_data_at(city, cell))
}

pub spec fn helped_in(tile: Tile, measures: [Measure], limit: Int) -> Int {
  quieting.helped(tile.city, measures, tile.areas, limit, 0, tile.city.residents.size)
}

pub proof fn only_the_exposed_are_helped(tile: Tile, measures: [Measure], limit: Int) {
  claim 0 <= helped_in(tile, measures, limit) <= exposed_in(tile.city, limit)
}

// Those who are helped are what the measures add to the quieter band of a map that's divided at the
// limit.
pub proof fn the_map_shows_the_helped(tile: Tile, measures: [Measure], limit: Limit) {
  claim helped_in(tile, measures, limit.units) + census.residents_in(0, tile, [], [limit])
    == census.residents_in(0, tile, measures, [limit])

  prove every cell in 0..tile.city.residents.size {
    (before, after) =
      (tile.city.level(cell), quieting.level_after(tile.city, measures, tile.areas, cell))
    quieting.level_after(tile.city, [], tile.areas, cell) == before
      and after <= before
      and (after == gap) == (before == gap)
  } by {
    quieting.never_louder(tile.city, measures, tile.areas, cell, [limit])
    prove quieting.sounds_after(tile.city.sounds(cell), [], tile.areas, cell)
      == tile.city.sounds(cell)
  }
}

// Millionths of a resident. `exposed` are at or above the limit today, and `helped` has how many
// of those each proposal brings below it.
pub type Counts {
  pub readonly exposed: Int,
  pub readonly lacking_data: Int,
  pub readonly helped: List<Int>,
}
  // No proposal helps more residents than are exposed.
  claim every count in @helped { 0 <= count <= @exposed }

pub fn Counts.new(exposed: Int, lacking_data: Int, take helped: List<Int>) -> Counts {
  proved require every count in helped { 0 <= count <= exposed }

  Counts { exposed, lacking_data, helped }
}

pub fn Counts.zero(proposal_count: Size) -> Counts { Counts(0, 0, List.filled(proposal_count, 0)) }

// Each count is the sum of what the model gives for every cell of the tiles.
pub spec fn Counts.are_for(self, tiles: [Tile], proposals: [Proposal], limit: Int) -> Bool {
  @exposed == tiles.sum(tile => exposed_in(tile.city, limit))
    and @lacking_data == tiles.sum(tile => lacking_data_in(tile.city))
    and @helped.size == proposals.size
    and every at, proposal in proposals {
      @helped[at] == tiles.sum(tile => helped_in(tile, proposal.measures, limit))
    }
}

pub fn Counts.add(edit self, more: Counts) {
  require more.helped.size == @helped.size

  claim @exposed == old @exposed + more.exposed
  claim @lacking_data == old @lacking_data + more.lacking_data
  claim @helped.size == more.helped.size
  claim every at, count in @helped { count == (old @helped)[at] + more.helped[at] }

  @exposed += more.exposed
  @lacking_data += more.lacking_data
  for at, count in more.helped { @helped[at] += count }
}
