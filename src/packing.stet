// Picks the inhabited cells out of a grid, mostly a vector at a time.
import masks
import cpu/filters
import cpu/simd512
import ./bands { Residents }
import ./levels { Level }

pub const max_cells = 1 << 16

// The positions before `end` where somebody lives, in order.
pub spec fn inhabited(residents: [Residents], end: Int) -> [Int] {
  require 0 <= end <= residents.size

  claim result == range_list(0, end).filter(at => residents[at] > 0)
  claim result.size <= end and every at in result { 0 <= at < end }
  claim every j in 0..result.size {
    every i in 0..j { result[i] < result[j] }
  }

  if end == 0 { return [] }
  inhabited(residents, end - 1) + if residents[end - 1] > 0 { [end - 1] } else { [] }
}

// A bit for each cell that has residents, 32 cells to an item.
pub type Choice {
  bits: List<u32> = [0],
  pub readonly residents: ProofOnly<List<Residents>> = proof_only([]),
}
  claim @bits.size == @residents.size / 32 + 1
  claim every at, people in @residents { has_bit(@bits[at / 32], at % 32) == (people > 0) }

pub fn Choice.new() -> Choice { Choice {} }

pub spec fn Choice.cells(self) -> [Int] { inhabited(@residents, @residents.size) }

pub inline fn Choice.choose(edit self, residents: [Residents]) {
  claim @residents == residents

  @bits.clear()
  for group in 0..residents.size / 32 {
    invariant @bits.size == group
    invariant every at in 0..group * 32 { has_bit(@bits[at / 32], at % 32) == (residents[at] > 0) }

    @bits.push(masks.bitmask_x32(lane => residents[group * 32 + lane] > 0))
  }

  @bits.push(last_bits(residents[@bits.size * 32..]))
  @residents = proof_only(residents)
}

inline fn last_bits(residents: [Residents]) -> u32 {
  require residents.size < 32

  claim every lane, people in residents { has_bit(result, lane) == (people > 0) }

  if residents.is_empty() { return 0 }
  masks.bitmask_x32(lane => lane < residents.size and residents[lane] > 0)
}

// Stores the chosen ones of `size` values at the start of `out`, and returns how many there are.
inline fn Choice.pack(self, size: Size, value_at: fn(Int) -> u16, edit out: List<u16>) -> Size {
  require @bits.size == size / 32 + 1
  proved require size == @residents.size

  claim result == @cells().size and result <= out.size
  claim every i, at in @cells() { out[i] == value_at(at) }

  out.grow_to(size + 32, 0)
  var count = 0
  for group in 0..size / 32 {
    invariant count == inhabited(@residents, group * 32).size
    invariant every i, at in inhabited(@residents, group * 32) { out[i] == value_at(at) }

    var row = [u16(0); 32]
    for lane in 0..32 { row[lane] = value_at(group * 32 + lane) }
    proof selects_inhabited(@residents, group * 32, row, @bits[group], 32)
    count = filters.append_selected_u16(row, @bits[group], edit out, count)
  }

  for at in size / 32 * 32..size {
    invariant count == inhabited(@residents, at).size

    out[count] = value_at(at)
    count += @bit(at)
  }

  count
}

inline fn Choice.bit(self, at: Size) -> Int {
  proved require at < @residents.size

  claim result == Int(@residents[at] > 0)

  Int((u64(@bits[at / 32]) >> (at % 32)) & 1)
}

pub simd fn Choice.pack_positions(self, size: Size, edit out: List<u16>) {
  require size <= max_cells
  proved require size == @residents.size

  claim out.size == @cells().size and every i, at in @cells() { out[i] == at }

  simd512.enable()
  count = @pack(size, at => u16(at), edit out)
  out.truncate(count)
}

// `scratch` is only kept for its memory.
pub simd fn Choice.pack_levels(
  self,
  from: [Level],
  edit scratch: List<u16>,
  edit out: List<Level>,
) {
  proved require from.size == @residents.size

  claim out.size == @cells().size and every i, at in @cells() { out[i] == from[at] }

  simd512.enable()
  count = @pack(from.size, at => u16.wrap(from[at]), edit scratch)
  out.clear()
  for bits in scratch[..count] { out.push(i16.wrap(bits)) }
}

// There's no vector filter for 64-bit lanes, so this goes by the packed positions.
pub fn pack_residents(from: [Residents], positions: [u16], edit out: List<Residents>) {
  claim out.size == positions.size and every i, at in positions { from.get(at) == out[i] }

  out.clear()
  for at in positions { out.push(from[at]) }
}

// The lanes that are selected from a row are the next inhabited cells.
proof fn selects_inhabited<T: Plain>(
  residents: [Residents],
  start: Int,
  row: [T],
  mask: u64,
  lanes: Int,
) {
  require 0 <= lanes <= row.size <= 32, 0 <= start, start + lanes <= residents.size
  require every lane in 0..lanes { has_bit(mask, lane) == (residents[start + lane] > 0) }

  spec before = inhabited(residents, start)
  spec after = inhabited(residents, start + lanes)
  spec selected = filters.selected(row, mask, lanes)
  claim after.size == before.size + selected.size
  claim every i in 0..before.size { after[i] == before[i] }
  claim every i in before.size..after.size {
    start <= after[i] and identical(selected[i - before.size], row[after[i] - start])
  }

  if lanes > 0 { selects_inhabited(residents, start, row, mask, lanes - 1) }
}
