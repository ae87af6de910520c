// Packs together the cells where somebody lives, so that vector loops needn't visit the others.
import masks
import cpu/filters
import cpu/simd512
import ./exposure { City }
import ./levels { Level }
import ./mixing { Period, Source }

pub const max_cells = 1 << 16

// A sample is filled out to whole groups with cells that have no residents, and no position.
pub const group_size = 128

// `positions` has where each cell was in the first city, and `energies` has each Source's, which is
// the sum of its `by_period`. Its lists are used again for each tile.
pub type Sample {
  pub readonly city: City,
  pub readonly positions: List<u16> = [],
  pub readonly by_period: [[List<F32>; 3]; 3] = [[[], [], []], [[], [], []], [[], [], []]],
  pub readonly energies: [List<F32>; 3] = [[], [], []],
  pub readonly levels: List<i16> = [],
  chosen: List<u32> = [],
  packed: List<u16> = [],
}

// It will take cells from cities that have the same sources and weights as this one.
pub fn Sample.new(like: City) -> Sample { Sample { city: like } }

// Sets a bit for each cell that has residents, 32 cells to an item.
inline fn choose(cells: [u32], edit chosen: List<u32>) {
  chosen.clear()
  for group in 0..cells.size / 32 {
    chosen.push(masks.bitmask_x32(lane => cells[group * 32 + lane] > 0))
  }

  var last: u32 = 0
  for lane, cell in cells[chosen.size * 32..] { last |= u32(Int(cell > 0)) << lane }
  chosen.push(last)
}

// Stores the chosen ones of `size` values at the start of `out`, and returns how many there are.
inline fn pack(size: Size, value_at: fn(Int) -> u16, chosen: [u32], edit out: List<u16>) -> Size {
  require chosen.size == size / 32 + 1

  out.grow_to(size + 32, 0)
  var count = 0
  for group in 0..size / 32 {
    var row = [u16(0); 32]
    for lane in 0..32 { row[lane] = value_at(group * 32 + lane) }
    count = filters.append_selected_u16(row, chosen[group], edit out, count)
  }

  for at in size / 32 * 32..size {
    out[count] = value_at(at)
    count += Int((chosen[size / 32] >> (at % 32)) & 1)
  }

  count
}

simd fn pack_levels(from: [Level], chosen: [u32], edit packed: List<u16>, edit out: List<Level>) {
  simd512.enable()
  count = pack(from.size, at => u16.wrap(from[at]), chosen, edit packed)
  out.clear()
  for bits in packed[..count] { out.push(i16.wrap(bits)) }
}

simd fn pack_residents(from: [u32], chosen: [u32], edit out: List<u32>) {
  require chosen.size == from.size / 32 + 1

  simd512.enable()
  out.grow_to(chosen.sum(bits => bits.count_ones()) + 16, 0)
  var count = 0
  for half in 0..from.size / 16 {
    var row = [u32(0); 16]
    for lane in 0..16 { row[lane] = from[half * 16 + lane] }
    count = filters.append_selected_u32(
      row,
      u16.wrap(chosen[half / 2] >> (half % 2 * 16)),
      edit out,
      count,
    )
  }

  for at in from.size / 16 * 16..from.size {
    out[count] = from[at]
    count += Int((chosen[at / 32] >> (at % 32)) & 1)
  }

  out.truncate(count)
}

pub simd fn Sample.take_inhabited(edit self, city: City) {
  require city.residents.size <= max_cells

  simd512.enable()
  choose(city.residents, edit @chosen)
  count = pack(city.residents.size, at => u16(at), @chosen, edit @positions)
  @take_chosen(city, count)
  @work_out_levels(count.round_up(group_size))
}

fn Sample.take_chosen(edit self, from: City, count: Size) {
  @positions.truncate(count)
  pack_residents(from.residents, @chosen, edit @city.residents)
  for source, edit grids in @city.sources {
    all = from.sources[source]
    for period in Period.all {
      pack_levels(all.at(period), @chosen, edit @packed, edit grids.at(period))
    }
  }
}

fn Sample.work_out_levels(edit self, count: Size) {
  @city.residents.grow_to(count, 0)

  // The energies of a source that the city lacks are never set, and so stay 0.
  for source in 0..3 {
    resize(edit @energies[source], count, 0.0)
    for edit energy in @by_period[source] { resize(edit energy, count, 0.0) }
  }

  for source, edit grids in @city.sources {
    edit parts = @by_period[Int(source)]
    for period in Period.all {
      grids.at(period).grow_to(count, 0)
      mixing.period_energy(grids.at(period), period, @city.weights, edit parts[Int(period)])
    }

    mixing.add_periods(parts[0], parts[1], parts[2], edit @energies[Int(source)])
  }

  resize(edit @levels, count, 0)
  mixing.combine(@energies[0], @energies[1], @energies[2], edit @levels)
}

pub fn resize<T: Plain>(edit list: List<T>, size: Size, filler: T) {
  list.grow_to(size, filler)
  list.truncate(size)
}

// The range of this sample's cells outside which none is in an area of the first city.
pub simd fn Sample.extent(self, area: [u8]) -> (Size, Size) {
  (some(first), some(last)) = (area.find(1), area.find_last(1)) else return (0, 0)
  (@positions.partition_point(at => at < first), @positions.partition_point(at => at <= last))
}
