// Converts a batch of words from their heads, 32 at a time. A word is left unread if its head
// doesn't settle its value, or if it may be refused. A value with six places needs its neck too.
part of grid

import masks
import cpu/simd512
import ./heads { Batch }

const group_size = 32
const max_groups = heads.max_words / group_size

// Half of each head in a group. The first byte is the lowest.
type Halves = [u32; group_size]

// These pick out the same bits of all four codes in a half. A symbol is any byte that's neither a
// digit nor a blank.
const each_byte = 0x0101_0101
const value_bits = 0x0f * each_byte
const kind_bits = 0xf0 * each_byte
const blank_bits = heads.blank * each_byte
const symbol_bits = (heads.minus | heads.point) * each_byte

// `unread` has a bit for each word whose cell is still to be worked out.
type Converted<T> { cells: [T; heads.max_words], unread: [u32; max_groups] }

inline fn load_group(batch: Batch, group: Int, edit fronts: Halves, edit backs: Halves) {
  require 0 <= group < max_groups

  for lane in 0..group_size {
    head = batch.heads.load_le64((group * group_size + lane) * 8)
    (fronts[lane], backs[lane]) = (u32.wrap(head), u32(head >> 32))
  }
}

// Clears the bytes after the first blank, which then count as zeros.
inline fn through_blank(codes: u32) -> u32 {
  ends = codes & blank_bits
  codes & (ends ^ (ends -% 1))
}

// Joins neighboring digits into pairs, and then all four. Any other code counts as 0.
inline fn join_four(codes: u32) -> i32 {
  pairs = (((codes & value_bits) *% 2561) >> 8) & 0x00ff_00ff
  i32((pairs *% 6_553_601) >> 16)
}

inline fn units_in_one<D: Decimal>() -> i32 {
  if D.places == 2 { 100 } else if D.places == 3 { 1000 } else { 1_000_000 }
}

// Stores a group's cells. A word that's spelled like the mark has no data. Any other is left unread
// if it has a fault, is near the mark or is refused by the rule.
inline fn store_group<R: Rule>(
  group: Int,
  fronts: Halves,
  backs: Halves,
  units: [i32; group_size],
  edit faults: Halves,
  rule: R,
  no_data: NoData<R.Value>,
  edit out: Converted<R.Cell>,
) {
  require 0 <= group < max_groups

  absent = rule.absent()
  no_data.fault_near(units, edit faults)
  from_mark = no_data.differences(fronts, backs)
  for lane in 0..group_size {
    fault = if rule.small_cell(units[lane]) is none { 1 } else { faults[lane] }
    faults[lane] = min(fault, from_mark[lane])
  }

  for lane in 0..group_size {
    cell = rule.small_cell(units[lane]) else absent
    out.cells[group * group_size + lane] = if from_mark[lane] == 0 { absent } else { cell }
  }

  out.unread[group] = masks.bitmask_x32(lane => faults[lane] != 0)
}

// The kinds of the first four bytes of a usual level.
const usual_front = u32(heads.codes_of("00.0"))

// A head such as 55.12499 may go on with enough nines to be 55.125 as a float, and so round up.
const possible_tie = u32(heads.codes_of("499"))

// Nearly every level has two whole digits and a point, and those take half of the work.
simd fn convert_usual<R: Rule>(
  batch: Batch,
  rule: R,
  no_data: NoData<R.Value>,
  edit out: Converted<R.Cell>,
) {
  simd512.enable()
  for group in 0..batch.count.ceil_div(group_size) {
    var fronts: Halves = [0; group_size], backs: Halves = [0; group_size]
    var faults: Halves = [0; group_size], units = [i32(0); group_size]
    load_group(batch, group, edit fronts, edit backs)
    for lane in 0..group_size { backs[lane] = through_blank(backs[lane]) }
    for lane in 0..group_size {
      // The two digits on each side of the point are joined, and the next one rounds them.
      (front, back) = (fronts[lane], backs[lane])
      kept = join_four((front & 0xffff) | ((front >> 8) & 0xff_0000) | (back <<% 24))
      units[lane] = if back & 0x0f00 >= 0x0500 { kept + 1 } else { kept }
    }

    for lane in 0..group_size {
      // The usual front has to be followed by nothing but digits.
      (front, back) = (fronts[lane], backs[lane])
      fault = ((front & kind_bits) ^ usual_front) | (back & symbol_bits)
      faults[lane] = if back >> 8 == possible_tie { 1 } else { fault }
    }

    store_group(group, fronts, backs, units, edit faults, rule, no_data, edit out)
  }
}

// Picks by how many bytes come before a word's point or its end.
inline fn by_whole_size(front: u32, one: u32, two: u32, three: u32) -> u32 {
  longer = if front & 0xc0_0000 != 0 { two } else { three }
  if front & 0xc000 != 0 { one } else { longer }
}

// In a front half: a point that's first or a minus that isn't, and a later point or blank.
const misplaced_bits = u32(heads.codes_of(".---"))
const whole_end_bits = (heads.point | heads.blank) * 0x0101_0100

const last_digit_bit = heads.digit << 24
const four_nines = u32(heads.codes_of("9999"))

// Takes words with up to three bytes before the point, in each group that has any unread.
simd fn convert_rest<R: Rule>(
  batch: Batch,
  rule: R,
  no_data: NoData<R.Value>,
  edit out: Converted<R.Cell>,
) {
  require R.Value.places is 2 | 3 | 6

  simd512.enable()

  // Of six places, the first four are joined to the whole part, and the rest are rounded like two.
  has_six = R.Value.places == 6
  kept_bits = R.Value.places % 4 * 8
  scale: i32 = if R.Value.places == 3 { 1000 } else { 100 }
  for group in 0..batch.count.ceil_div(group_size) {
    if out.unread[group] == 0 { continue }
    var fronts: Halves = [0; group_size], backs: Halves = [0; group_size]
    var wholes: Halves = [0; group_size], fractions: Halves = [0; group_size]
    var necks: Halves = [0; group_size], later_places: Halves = [0; group_size]
    var faults: Halves = [0; group_size], units = [i32(0); group_size]
    load_group(batch, group, edit fronts, edit backs)
    for lane in 0..group_size {
      backs[lane] = if fronts[lane] & blank_bits != 0 { 0 } else { through_blank(backs[lane]) }
      fronts[lane] = through_blank(fronts[lane])
    }

    if has_six {
      for lane in 0..group_size {
        neck = through_blank(batch.necks.load_le32((group * group_size + lane) * 4))
        necks[lane] = if (fronts[lane] | backs[lane]) & blank_bits != 0 { 0 } else { neck }
      }
    }

    for lane in 0..group_size {
      (front, back) = (fronts[lane], backs[lane])
      shift = Int(by_whole_size(front, 16, 8, 0))
      wholes[lane] = (front <<% 8) <<% shift
      fractions[lane] = (back <<% shift) | ((front >> 16) >> (16 - shift))
      later_places[lane] = (necks[lane] <<% shift) | ((back >> 16) >> (16 - shift))

      // As in `quick_number`, a 4 to round by may be a tie if all that's seen after it is nines.
      seen = ((u32(0xff) << kept_bits) | 0xff00_0000) >> shift
      tie = four_nines ^ ((u32(9 ^ 4) << kept_bits) >> shift)
      last = if has_six { necks[lane] } else { back }
      faults[lane] = if (last ^ tie) & (seen | (0 -% seen)) == 0 { 1 } else { 0 }
    }

    for lane in 0..group_size {
      // Nine digits fit in an i32, so nothing wraps.
      whole = join_four(wholes[lane])
      leading = if has_six { whole *% 10_000 +% join_four(fractions[lane]) } else { whole }
      fraction = if has_six { later_places[lane] } else { fractions[lane] }
      kept = leading *% scale +% join_four(fraction <<% (32 - kept_bits))
      rounded = if (fraction >> kept_bits) & 0x0f >= 5 { kept +% 1 } else { kept }
      units[lane] = if fronts[lane] & heads.minus != 0 { 0 -% rounded } else { rounded }
    }

    for lane in 0..group_size {
      // A minus has to be first, and the whole part has to end in a digit, within the front half.
      (front, back) = (fronts[lane], backs[lane])
      var fault = faults[lane] | (front & misplaced_bits) | (~wholes[lane] & last_digit_bit)
      fault |= (fractions[lane] | back) & symbol_bits
      faults[lane] = if front & whole_end_bits == 0 { 1 } else { fault }
    }

    store_group(group, fronts, backs, units, edit faults, rule, no_data, edit out)
  }
}

inline fn convert<R: Rule>(
  batch: Batch,
  rule: R,
  no_data: NoData<R.Value>,
  edit out: Converted<R.Cell>,
) {
  // The last group's spare lanes hold whatever was there before.
  (last_group, in_use) = (batch.count / group_size, (u32(1) << (batch.count % group_size)) - 1)
  if R.Value.places == 2 {
    convert_usual(batch, rule, no_data, edit out)
  } else {
    out.unread.fill(u32.max_value())
  }

  out.unread[last_group] &= in_use
  convert_rest(batch, rule, no_data, edit out)
  out.unread[last_group] &= in_use
  batch.each_odd_tail(word => {
    out.unread[word / group_size] |= u32(1) << (word % group_size)
  })
}

// Converts groups of lone digits, as in an area, straight from the text. Returns how many words.
simd fn convert_digits<R: Rule>(
  text: [u8],
  rule: R,
  no_data: NoData<R.Value>,
  edit out: Converted<R.Cell>,
) -> Size {
  simd512.enable()
  absent = rule.absent()
  scale = units_in_one<R.Value>()
  groups = min(text.size / (2 * group_size), max_groups)
  for group in 0..groups {
    var faults: Halves = [0; group_size], units = [i32(0); group_size]
    for lane in 0..group_size {
      word = u32(text.load_le16((group * group_size + lane) * 2) ^ 0x2030)
      units[lane] = i32(word & 0x0f) * scale
      fault: u32 = if word > 9 { 1 } else { 0 }
      faults[lane] = if rule.small_cell(units[lane]) is none { 1 } else { fault }
    }

    no_data.fault_near(units, edit faults)
    if masks.bitmask_x32(lane => faults[lane] != 0) != 0 { return group * group_size }
    for lane in 0..group_size {
      out.cells[group * group_size + lane] = rule.small_cell(units[lane]) else absent
    }
  }

  groups * group_size
}
