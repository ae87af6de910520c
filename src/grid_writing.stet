// Writes grids in the Esri ASCII format, some rows at a time.
import masks
import cpu/simd512
import ./grid { Frame }
import ./levels { gap }

const no_data = "-9999"

// The label that's written as no data.
const unknown_label = 255

pub fn header(frame: Frame) -> Text {
  """
    ncols {frame.columns}
    nrows {frame.rows}
    xllcorner {frame.west}
    yllcorner {frame.south}
    cellsize {frame.cell_size}
    NODATA_value {no_data}

    """
}

// A cell's text and the space after it, packed into eight bytes so that one store writes it.
data Word { bytes: u64, size: Int } where 0 <= size <= 8

fn pack(text: Str) -> Word {
  Word { bytes: text.pad_end(8).bytes.load_le64(0), size: text.size + 1 }
}

const no_data_word = pack(no_data)

// People count bands and sources from 1.
const label_words: List<Word> = List.filled_by(256, label => if label == unknown_label {
  no_data_word
} else {
  pack("{label + 1}")
})

inline fn two_digits(number: u16) -> u16 {
  tens = number / 10
  0x3030 | tens | ((number - tens * 10) <<% 8)
}

inline fn level_word(level: i16) -> Word {
  if level == gap { return no_data_word }

  // This is "000.00 ", from which the zeros that aren't needed are dropped.
  units = u16(Int(level).abs())
  padded = 0x20_0000_2e00_0030
    | u64(units / 10_000)
    | (u64(two_digits(units / 100 % 100)) << 8)
    | (u64(two_digits(units % 100)) << 32)
  zeros = Int(units < 10_000) + Int(units < 1000)
  bytes = padded >> (zeros * 8)
  if level < 0 {
    Word { bytes: (bytes <<% 8) | '-', size: 8 - zeros }
  } else {
    Word { bytes, size: 7 - zeros }
  }
}

// A group whose words all have one size is written by vector code.
const group_size = 32

// The lines of some rows. Its room is kept for the next ones.
pub type Lines { room: List<u8> = [], pub readonly size: Size = 0 }

pub fn Lines.new() -> Lines { Lines {} }

pub fn Lines.bytes(self) -> [u8] { @room[..@size] }

// `write_group` returns how many bytes it wrote, or 0 to leave the group to `word_of`.
inline fn Lines.set<T: Plain>(
  edit self,
  cells: [T],
  columns: Size,
  write_group: fn([T], edit [u8]) -> Size,
  word_of: fn(T) -> Word,
) {
  // Room that's reserved takes no memory until it's used.
  if @room.is_empty() { @room.reserve_exact(cells.size * 8) }
  var size = 0
  for row in cells.chunks(columns) {
    @room.grow_to(size + columns * 8, 0)
    edit out = @room[..]
    for start in 0..row.size by group_size {
      if start + group_size <= row.size {
        written = write_group(row[start..start + group_size], edit out[size..size + group_size * 8])
        size += written
        if written > 0 { continue }
      }

      size += write_words(row[start..].first_items(group_size), word_of, edit out[size..])
    }

    out[size - 1] = '\n'
  }

  @size = size
}

fn write_words<T: Plain>(cells: [T], word_of: fn(T) -> Word, edit out: [u8]) -> Size {
  var size = 0
  for cell in cells {
    word = word_of(cell)
    out.store_le64(size, word.bytes)
    size += word.size
  }

  size
}

// Levels from 10.00 to 99.99 dB take six bytes, and so does a gap.
inline fn write_level_group(group: [i16], edit out: [u8]) -> Size {
  require group.size == group_size, out.size == group_size * 8

  var units = [u16(0); group_size], pairs = [u16(0); 3 * group_size]
  for lane in 0..group_size { units[lane] = u16.wrap(group[lane]) }
  if masks.bitmask_x32(lane => (units[lane] -% 1000 >= 9000) & (units[lane] != gap)) != 0 {
    return 0
  }

  var wholes = [u16(0); group_size], tenths = [u16(0); group_size], ends = [u16(0); group_size]
  for lane in 0..group_size {
    (is_gap, whole) = (units[lane] == gap, units[lane] / 100)
    fraction = two_digits(units[lane] - whole * 100)
    wholes[lane] = if is_gap { u16.wrap(no_data_word.bytes) } else { two_digits(whole) }
    tenths[lane] = if is_gap { u16.wrap(no_data_word.bytes >> 16) } else { (fraction <<% 8) | 0x2e }
    ends[lane] = if is_gap { u16.wrap(no_data_word.bytes >> 32) } else { (fraction >> 8) | 0x2000 }
  }

  for lane in 0..group_size {
    pairs[3 * lane] = wholes[lane]
    pairs[3 * lane + 1] = tenths[lane]
    pairs[3 * lane + 2] = ends[lane]
  }

  for at in 0..3 * group_size { out.store_le16(2 * at, pairs[at]) }
  6 * group_size
}

const unknown_group = "{no_data} ".repeat(group_size)

inline fn write_label_group(group: [u8], edit out: [u8]) -> Size {
  require group.size == group_size, out.size == group_size * 8

  if masks.bitmask_x32(lane => group[lane] >= 9) == 0 {
    for lane in 0..group_size { out.store_le16(2 * lane, 0x2031 + u16(group[lane])) }
    return 2 * group_size
  }

  if masks.bitmask_x32(lane => group[lane] != unknown_label) != 0 { return 0 }
  out[..6 * group_size].copy_from(unknown_group)
  6 * group_size
}

pub simd fn Lines.set_levels(edit self, cells: [i16], columns: Size) {
  simd512.enable()
  @set(
    cells,
    columns,
    (group, edit out) => write_level_group(group, edit out),
    level => level_word(level),
  )
}

pub simd fn Lines.set_labels(edit self, cells: [u8], columns: Size) {
  simd512.enable()
  @set(
    cells,
    columns,
    (group, edit out) => write_label_group(group, edit out),
    label => label_words[label],
  )
}
