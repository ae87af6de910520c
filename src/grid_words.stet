// The fast way to read a grid's values, which is where nearly all of a run's time goes. Vector code
// finds where the words start, and a word of plain digits is converted eight bytes at once. Any
// other word is left to `read_cell`.
part of grid

import masks

const block_size = 64

// How far past a word's start `quick_number` may look without checking.
const margin = 24

const decimal_digits = ascii_set("0123456789")

inline fn is_blank(byte: u8) -> Bool {
  (byte == ' ') | (byte == '\n') | (byte == '\r') | (byte == '\t')
}

// Returns the eight bytes from `at` with 0 to 9 for each digit, and how many digits they start
// with.
inline fn load_digits(text: [u8], at: Int) -> (u64, Int) {
  require 0 <= at, at + 8 <= text.size

  values = text.load_le64(at) ^ 0x3030_3030_3030_3030
  others = ((values +% 0x7676_7676_7676_7676) | values) & 0x8080_8080_8080_8080
  (values, others.trailing_zeros() / 8)
}

inline fn first_bytes(bytes: u64, count: Int) -> u64 {
  require 0 <= count < 8

  bytes & ((u64(1) << (count * 8)) - 1)
}

// Joins neighboring digits into pairs, then fours, then all eight.
inline fn join_digits(digits: u64) -> Int {
  pairs = ((digits *% 2561) >> 8) & 0x00ff_00ff_00ff_00ff
  fours = ((pairs *% 6_553_601) >> 16) & 0x0000_ffff_0000_ffff
  Int((fours *% 42_949_672_960_001) >> 32)
}

// Reads a word such as -55.25, or returns none if it has another form or too many whole digits.
inline fn quick_number<D: Decimal>(text: [u8], start: Int) -> D? {
  require 0 <= start, start + margin <= text.size

  is_negative = text[start] == '-'
  first = start + Int(is_negative)
  (whole, whole_size) = load_digits(text, first)
  if whole_size == 0 or whole_size + D.places >= 8 { return none }

  var digits = first_bytes(whole, whole_size), end = first + whole_size
  if text[end] == '.' {
    (fraction, fraction_size) = load_digits(text, end + 1)
    digits |= first_bytes(fraction, min(fraction_size, 7)) <<% (whole_size * 8)
    end += 1 + fraction_size
    if fraction_size == 8 {
      // A long .00499…9 is read as a float, which may be the same as .005.
      if (fraction >> (D.places * 8)) & 0xff == 4 and fraction >> 56 == 9 { return none }
      end = text.skip(end, decimal_digits)
      if end == text.size { return none }
    }
  }

  if not is_blank(text[end]) { return none }

  // One digit more than D's places is kept, to round by.
  units = (join_digits(digits <<% ((7 - whole_size - D.places) * 8)) + 5) / 10
  D.units(if is_negative { -units } else { units })
}

// The last word that needed `read_cell`. It's usually the mark for no data, and comes again.
type Remembered<T> { word: [u8], cell: T? }

fn read_slowly<D: Decimal, T: Plain>(
  text: [u8],
  start: Size,
  no_data: F64,
  to_cell: fn(D?) -> T?,
  edit last: Remembered<T>,
) -> T? {
  from text

  end = start + last.word.size
  if text[start..].starts_with(last.word) and end < text.size and is_blank(text[end]) {
    return last.cell
  }

  var at = start
  word = next_word(text, edit at)
  last = Remembered { word, cell: read_cell(word, no_data, to_cell) }
  last.cell
}

// Returns the cell for every word of the text, or none if one is refused.
simd fn read_cells<D: Decimal, T: Plain>(
  text: [u8],
  no_data: F64,
  to_cell: fn(D?) -> T?,
) -> List<T>? {
  // A value that only rounds to the mark for no data isn't that mark, so these are read slowly.
  near_no_data = D.from_float(no_data, :half_up)
  var cells = List<T>(), last = Remembered<T> { word: text[..0], cell: none }
  cells.reserve(text.size / 2 + 1)
  var at: Size = 0, follows_blank: u64 = 1
  while at + block_size + margin <= text.size {
    blank = masks.bitmask_x64(lane => is_blank(text[at + lane]))
    var starts = ~blank & ((blank <<% 1) | follows_blank)
    while starts != 0 {
      start = at + masks.first_set_bit(starts)
      cell = if quick_number<D>(text, start) is some(number) and near_no_data != number {
        to_cell(number)
      } else {
        read_slowly(text, start, no_data, to_cell, edit last)
      }

      cells.push(try cell)
      starts = masks.clear_first_set_bit(starts)
    }

    follows_blank = blank >> 63
    at += block_size
  }

  // A word that began in the last block has been read already.
  if follows_blank == 0 and not is_blank(text[at]) { _ = next_word(text, edit at) }
  loop {
    word = next_word(text, edit at)
    if word.is_empty() { return cells }
    cells.push(try read_cell(word, no_data, to_cell))
  }
}
