// Writes grids in the Esri ASCII format.
import ./grid { Frame }

pub const no_data = "-9999"

// A cell's text and the space after it, packed into eight bytes so that one store writes it.
type Word { bytes: u64, size: u8 }

// The text of each value that a cell can have, from `lowest` up.
pub type Spellings { lowest: Int, words: List<Word> }

// `spell` returns at most seven bytes.
pub fn Spellings.new(lowest: Int, highest: Int, spell: fn(Int) -> Text) -> Spellings {
  Spellings { lowest, words: List.filled_by(highest - lowest + 1, at => pack(spell(lowest + at))) }
}

fn pack(text: Str) -> Word {
  require text.size < 8

  Word { bytes: text.pad_end(8).bytes.load_le64(0), size: u8(text.size + 1) }
}

// Passes the grid's text to `add`, a row at a time. `value_at` takes a cell's position.
pub fn write<E>(
  frame: Frame,
  spellings: Spellings,
  value_at: fn(Int) -> Int,
  add: fn([u8]) fails E,
) {
  add("""
    ncols {frame.columns}
    nrows {frame.rows}
    xllcorner {frame.west}
    yllcorner {frame.south}
    cellsize {frame.cell_size}
    NODATA_value {no_data}

    """)

  var line = List<u8>.filled(frame.columns * 8, 0)
  for row in 0..frame.rows {
    var size = 0
    for cell in row * frame.columns..(row + 1) * frame.columns {
      word = spellings.words[value_at(cell) - spellings.lowest]
      line.store_le64(size, word.bytes)
      size += word.size
    }

    line[size - 1] = '\n'
    add(line[..size])
  }
}
