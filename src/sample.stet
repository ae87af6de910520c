// Packs together the cells where somebody lives, so that vector loops needn't visit the others.
import cpu/simd512
import ./exposure { City }
import ./levels { Level }
import ./mixing { ByPeriod, Period, Source }
import ./packing { Choice, inhabited, max_cells }
import ./sounds

// A sample is filled out to whole groups with cells that have no residents, and no position.
pub const group_size = 128

// One source's energy in each cell: in each Period, and in all three.
pub data Energies { by_period: [List<F32>; 3] = [[], [], []], daily: List<F32> = [] }

pub spec fn Energies.are_for(self, city: City, source: Source) -> Bool {
  size = city.residents.size
  @daily.size == size
    and @by_period[0].size == size
    and @by_period[1].size == size
    and @by_period[2].size == size
    and every cell in 0..size {
      heard = city.heard(source, cell)
      identical(@daily[cell], sounds.daily_energy(heard, city.weights))
        and identical(@by_period[0][cell], sounds.period_energy(heard, :day, city.weights))
        and identical(@by_period[1][cell], sounds.period_energy(heard, :evening, city.weights))
        and identical(@by_period[2][cell], sounds.period_energy(heard, :night, city.weights))
    }
}

fn Energies.work_out(edit self, city: City, source: Source) {
  claim @are_for(city, source)

  size = city.residents.size
  grids = city.sources.get(source) else {
    silence(edit @by_period[0], size)
    silence(edit @by_period[1], size)
    silence(edit @by_period[2], size)
    silence(edit @daily, size)
    return
  }

  resize(edit @by_period[0], size, 0.0)
  resize(edit @by_period[1], size, 0.0)
  resize(edit @by_period[2], size, 0.0)
  resize(edit @daily, size, 0.0)
  mixing.period_energy(grids.day, :day, city.weights, edit @by_period[0])
  mixing.period_energy(grids.evening, :evening, city.weights, edit @by_period[1])
  mixing.period_energy(grids.night, :night, city.weights, edit @by_period[2])
  mixing.add_periods(@by_period[0], @by_period[1], @by_period[2], edit @daily)
}

fn silence(edit energies: List<F32>, size: Size) {
  energies.clear()
  energies.grow_to(size, 0.0)
}

// `positions` has where each cell was in the first city, and `energies` has each Source's. Its
// lists are used again for each tile.
pub type Sample {
  pub readonly city: City,
  pub readonly positions: List<u16> = [],
  pub readonly energies: [Energies; 3] = [Energies {}, Energies {}, Energies {}],
  pub readonly levels: List<i16> = [],
  choice: Choice = Choice(),
  scratch: List<u16> = [],
}
  claim @levels.size == @city.residents.size and @positions.size <= @levels.size
  claim every j in 0..@positions.size {
    every i in 0..j { @positions[i] < @positions[j] }
  }
  claim every cell in @positions.size..@city.residents.size { @city.residents[cell] == 0 }
  // Its energies and levels are never left over from other cells.
  claim @energies[0].are_for(@city, :road)
  claim @energies[1].are_for(@city, :rail)
  claim @energies[2].are_for(@city, :aircraft)
  claim every cell, level in @levels { level == @city.level(cell) }

// It will take cells from cities that have the same sources as this one.
pub fn Sample.new(like: City) -> Sample { Sample { city: City { ..like, residents: [] } } }

// It has each of the city's inhabited cells once, with its own residents and sounds, and nobody
// else.
pub spec fn Sample.is_of(self, city: City) -> Bool {
  cells = inhabited(city.residents, city.residents.size)
  identical(@city.weights, city.weights)
    and @positions.size == cells.size
    and (every i, at in cells { @positions[i] == at })
    and (every i, at in cells { @city.residents[i] == city.residents[at] })
    and (every i, at in cells { @city.sounds(i) == city.sounds(at) })
}

// Any count that needs residents is the same in the sample as in its city.
pub proof fn loses_nobody(
  cells: Sample,
  city: City,
  in_sample: fn(Int) -> Int,
  in_city: fn(Int) -> Int,
) {
  require cells.is_of(city)
  require every cell, position in cells.positions { in_sample(cell) == in_city(position) }
  require every cell in cells.positions.size..cells.levels.size { in_sample(cell) == 0 }
  require every cell, people in city.residents { people > 0 or in_city(cell) == 0 }

  spec total = range_list(0, city.residents.size).sum(in_city)
  claim range_list(0, cells.positions.size).sum(in_sample) == total
  claim range_list(0, cells.levels.size).sum(in_sample) == total

  chosen = inhabited(city.residents, city.residents.size)
  prove every end in 0..=city.residents.size {
    inhabited(city.residents, end).sum(in_city) == range_list(0, end).sum(in_city)
  }

  prove every end in 0..=chosen.size {
    range_list(0, end).sum(in_sample) == chosen[..end].sum(in_city)
  }

  prove range_list(0, chosen.size).sum(in_sample) == total
  prove every end in chosen.size..=cells.levels.size { range_list(0, end).sum(in_sample) == total }
}

pub simd fn Sample.take_inhabited(edit self, city: City) {
  require city.residents.size <= max_cells

  claim @is_of(city)

  simd512.enable()
  @choice.choose(city.residents)
  @choice.pack_positions(city.residents.size, edit @positions)
  pack_city(city, @choice, @positions, edit @scratch, edit @city)
  @energies[0].work_out(@city, :road)
  @energies[1].work_out(@city, :rail)
  @energies[2].work_out(@city, :aircraft)
  resize(edit @levels, @city.residents.size, 0)
  mixing.combine(@energies[0].daily, @energies[1].daily, @energies[2].daily, edit @levels)
}

fn pack_city(
  from: City,
  choice: Choice,
  positions: [u16],
  edit scratch: List<u16>,
  edit out: City,
) {
  proved require choice.residents == from.residents, positions.size == choice.cells().size
  proved require every i, at in choice.cells() { positions[i] == at }

  spec cells = choice.cells()
  claim identical(out.weights, from.weights) and out.residents.size >= cells.size
  claim every i, at in cells { out.residents[i] == from.residents[at] }
  claim every i, at in cells { out.sounds(i) == from.sounds(at) }
  claim every i in cells.size..out.residents.size { out.residents[i] == 0 }

  out.weights = from.weights
  packing.pack_residents(from.residents, positions, edit out.residents)
  out.residents.grow_to(out.residents.size.round_up(group_size), 0)
  pack_source(from, :road, choice, edit scratch, edit out)
  pack_source(from, :rail, choice, edit scratch, edit out)
  pack_source(from, :aircraft, choice, edit scratch, edit out)
}

fn pack_source(
  from: City,
  source: Source,
  choice: Choice,
  edit scratch: List<u16>,
  edit out: City,
) {
  require out.sources.has(source) == from.sources.has(source)
  proved require choice.residents == from.residents

  claim every i, at in choice.cells() { out.heard(source, i) == from.heard(source, at) }
  claim every other: Source {
    other == source or out.sources.get(other) == (old out).sources.get(other)
  }

  all = from.sources.get(source) else return
  (size, padded) = (from.residents.size, out.residents.size)
  if all.day.size != size or all.evening.size != size or all.night.size != size {
    panic("a city's grids are all of one size")
  }

  edit grids = out.sources[source]
  choice.pack_levels(all.day, edit scratch, edit grids.day)
  choice.pack_levels(all.evening, edit scratch, edit grids.evening)
  choice.pack_levels(all.night, edit scratch, edit grids.night)
  grids.day.grow_to(padded, 0)
  grids.evening.grow_to(padded, 0)
  grids.night.grow_to(padded, 0)
}

pub fn resize<T: Plain>(edit list: List<T>, size: Size, filler: T) {
  list.grow_to(size, filler)
  list.truncate(size)
}

// The range of this sample's cells outside which none is in an area of the first city.
pub simd fn Sample.extent(self, area: [u8]) -> (Size, Size) {
  claim result.1 <= @positions.size
  claim every i, at in @positions {
    if area.get(at) == 1 { result.0 <= i < result.1 }
  }

  (some(first), some(last)) = (area.find(1), area.find_last(1)) else return (0, 0)
  (@positions.partition_point(at => at < first), @positions.partition_point(at => at <= last))
}
