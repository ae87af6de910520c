// The fast way to read a grid's values. A run of one word is passed over by comparing the text with
// itself, and other words are converted in batches. Any that a batch leaves are read one at a time,
// by `quick_number` if they're plain digits, and otherwise by `read_cell`.
part of grid

import ./heads { Gathering, is_blank }
import ./runs { Runs }

// How far past a word's start `quick_number` may look without checking.
const margin = 24

// With more than this, a float may be wrong in the eighth place.
const max_whole_digits = 7

const decimal_digits = ascii_set("0123456789")

// Returns the eight bytes from `at` with 0 to 9 for each digit, and how many digits they start
// with.
inline fn load_digits(text: [u8], at: Int) -> (u64, Int) {
  require 0 <= at, at + 8 <= text.size

  values = text.load_le64(at) ^ 0x3030_3030_3030_3030
  others = ((values +% 0x7676_7676_7676_7676) | values) & 0x8080_8080_8080_8080
  (values, others.trailing_zeros() / 8)
}

inline fn first_bytes(bytes: u64, count: Int) -> u64 {
  require 0 <= count < 8

  bytes & ((u64(1) << (count * 8)) - 1)
}

// Joins neighboring digits into pairs, then fours, then all eight.
inline fn join_digits(digits: u64) -> Int {
  pairs = ((digits *% 2561) >> 8) & 0x00ff_00ff_00ff_00ff
  fours = ((pairs *% 6_553_601) >> 16) & 0x0000_ffff_0000_ffff
  Int((fours *% 42_949_672_960_001) >> 32)
}

// Reads a word such as -55.25, or returns none if it has another form or too many whole digits.
inline fn quick_number<D: Decimal>(text: [u8], start: Int) -> D? {
  require 0 <= start, start + margin <= text.size

  is_negative = text[start] == '-'
  first = start + Int(is_negative)
  (whole, whole_size) = load_digits(text, first)
  if whole_size == 0 or whole_size > max_whole_digits { return none }

  var places: u64 = 0, end = first + whole_size
  if text[end] == '.' {
    (fraction, fraction_size) = load_digits(text, end + 1)
    places = first_bytes(fraction, min(fraction_size, 7))
    end += 1 + fraction_size
    if fraction_size == 8 {
      // A long .00499…9 is read as a float, which may be the same as .005.
      if (fraction >> (D.places * 8)) & 0xff == 4 and fraction >> 56 == 9 { return none }
      end = text.skip(end, decimal_digits)
      if end == text.size { return none }
    }
  }

  if not is_blank(text[end]) { return none }

  // One digit more than D's places is kept, to round by.
  rounded = (join_digits(places <<% ((7 - D.places) * 8)) + 5) / 10
  units = join_digits(whole <<% ((8 - whole_size) * 8)) * units_in_one<D>() + rounded
  D.units(if is_negative { -units } else { units })
}

// The last word that needed `read_cell`. It's usually the mark for no data, and comes again.
type Remembered<T> { bytes: [u8; 32], size: Int where 0 <= it < 32, cell: T? }

fn Remembered.new<T: Plain>(word: [u8], cell: T?) -> Remembered<T> {
  var bytes = [u8(0); 32]
  size = if word.size < 32 { word.size } else { 0 }
  bytes[..size].copy_from(word[..size])
  Remembered { bytes, size, cell }
}

inline fn read_word<R: Rule>(
  text: [u8],
  rule: R,
  no_data: NoData<R.Value>,
  edit last: Remembered<R.Cell>,
) -> R.Cell? {
  require text.size > heads.padding

  matched = masks.bitmask_x32(lane => text[lane] != last.bytes[lane]).trailing_zeros()
  if matched >= last.size and is_blank(text[last.size]) { return last.cell }
  if quick_number<R.Value>(text, 0) is some(number) and not no_data.is_near(number.units) {
    return rule.cell(number)
  }

  var at: Size = 0
  word = next_word(text, edit at)
  last = Remembered(word, read_cell<R.Value, R.Cell>(word, no_data, value => cell_of(rule, value)))
  last.cell
}

// How many bytes from the start come again `period` bytes later. It may miss the last few.
simd fn repeated_size(text: [u8], period: Size) -> Size {
  require period <= text.size

  simd512.enable()
  later = text[period..]
  var at: Size = 0
  while at + 64 <= later.size {
    changes = masks.bitmask_x64(lane => text[at + lane] != later[at + lane])
    if changes != 0 { return at + masks.first_set_bit(changes) }
    at += 64
    while at + 256 <= later.size {
      var differences = [u8(0); 64]
      for row in 0..4 {
        for lane in 0..64 {
          differences[lane] |= text[at + row * 64 + lane] ^ later[at + row * 64 + lane]
        }
      }

      if masks.bitmask_x64(lane => differences[lane] != 0) != 0 { break }
      at += 256
    }
  }

  at
}

// The size of the first word, with the blanks after it.
inline fn first_period(text: [u8]) -> Size {
  require text.size > heads.padding

  ends = masks.bitmask_x32(lane => is_blank(text[lane]))
  starts = ~ends & (ends <<% 1)
  if starts != 0 { return starts.trailing_zeros() }
  var at: Size = 0
  _ = next_word(text, edit at)
  text.skip(at, blanks)
}

// A batch is quicker than passing over runs that are shorter than this, in bytes.
const long_run = 384

inline fn starts_long_run(text: [u8]) -> Bool {
  (nearby, period) = (text.first_items(2 * long_run), first_period(text))
  period <= nearby.size and repeated_size(nearby, period) >= long_run
}

// Fills in the cells that a batch left unread, and returns how many words are done. That's not all
// of them if the batch went on into a run, as of a long mark for no data.
inline fn read_unread<T: Plain>(
  text: [u8],
  batch: Batch,
  edit out: Converted<T>,
  read_first: fn([u8]) -> T?,
) -> Size? {
  for group in 0..batch.count.ceil_div(group_size) {
    first = group * group_size
    var unread = u64(out.unread[group])
    if unread == u32.max_value() and starts_long_run(text[batch.start_of(first)..]) { return first }
    while unread != 0 {
      word = first + masks.first_set_bit(unread)
      out.cells[word] = try read_first(text[batch.start_of(word)..])
      unread = masks.clear_first_set_bit(unread)
    }
  }

  batch.count
}

// Returns the cell for every word of a text that ends with `heads.padding`, or none if one is
// refused.
simd fn read_cells<R: Rule>(
  text: [u8],
  no_data: NoData<R.Value>,
  rule: R,
  gathering: Gathering,
) -> Runs<R.Cell>? {
  simd512.enable()
  var cells = Runs.new<R.Cell>(), last = Remembered.new<R.Cell>(no_data.word, rule.absent())
  var batch = Batch()
  var out = Converted { cells: [rule.absent(); heads.max_words], unread: [0; max_groups] }
  var at: Size = 0, short_runs_allowed = 1
  loop {
    if at < text.size and is_blank(text[at]) { at = text.skip(at, blanks) }
    if at == text.size { return cells }
    rest = text[at..]

    // The end of a row is a short run between two long ones.
    period = first_period(rest)
    repeated = repeated_size(rest, period)
    if repeated >= long_run or short_runs_allowed > 0 {
      count = 1 + repeated / period
      cells.repeat(try read_word(rest, rule, no_data, edit last), count)
      at += count * period
      short_runs_allowed = if repeated >= long_run { 2 } else { short_runs_allowed - 1 }
      continue
    }

    var count = convert_digits(rest, rule, no_data, edit out), size = 2 * count
    if count == 0 {
      batch_size = batch.fill(rest, gathering)
      if R.Value.places == 6 { batch.fill_necks(rest) }
      convert(batch, rule, no_data, edit out)
      count = try read_unread(rest, batch, edit out, from_word => {
        read_word(from_word, rule, no_data, edit last)
      })

      size = if count < batch.count { batch.start_of(count) } else { batch_size }
    }

    // A word that's too long for a batch is taken as a run.
    if count == 0 {
      short_runs_allowed = 1
    } else {
      cells.extend(out.cells[..count])
      at += size
    }
  }
}
