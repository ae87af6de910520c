// Reads a grid's file in pieces on every core, without ever holding all of its text.
part of grid

import cores
import io

// A piece fits in one core's cache.
const usual_piece_size = 256 * 1024

// How far to look for the end of the header, or of a word that runs past the end of its piece.
const lookahead = 1024

// Gives what `read` would for the file's text. That's also what reads the file if it's at all
// unusual, and so what says what's wrong with it.
pub fn read_file<R: Rule + Plain>(path: Path, rule: R) -> Grid<R.Cell> {
  claim if succeeds {
    result.cells.size == result.frame.columns * result.frame.rows
  }

  file = io.open(path)
  read_in_pieces(file, usual_piece_size, rule, Chip.vector_width())
    else read<R.Value, R.Cell>(file.read_all(), rule.expected(), value => cell_of(rule, value))
}

fn read_in_pieces<R: Rule + Plain>(
  file: io.File,
  piece_size: Size,
  rule: R,
  width: VectorWidth,
) -> Grid<R.Cell>? {
  stat = file.stat()
  if stat.kind is not :file { return none }
  size = stat.size
  header = try whole_header(try file.read_exact(0, min(size, lookahead)))

  // Every value takes at least two bytes, so a false header can't ask for much memory.
  count = header.frame.cell_count()
  if count > size / 2 { return none }
  var room = List<R.Cell>()
  room.reserve(count)

  starts =
    List.filled_by((size - header.size).ceil_div(piece_size), at => header.size + at * piece_size)
  cells = cores.fold(
    starts,
    :in_order,
    room,
    start => {
      text = file.read_exact(start, min(piece_size + lookahead, size - start)) else fail Unusual {}
      words = whole_words(text, piece_size, start + text.size == size) else fail Unusual {}
      read_cells(concat([words, " ".repeat(heads.padding)]), header.no_data, rule, width)
        else fail Unusual {}
    },
    (edit all, take piece) => piece.unpack(0, piece.size, edit all),
  ) catch Unusual(_) {
    return none
  }

  if cells.size != count or file.stat().modified != stat.modified { return none }
  Grid { frame: header.frame, cells }
}

data Unusual {}

// Returns none unless the start of a file has a header, and all of the word after it.
fn whole_header(text: [u8]) -> Header? {
  header = read_header(text) catch _ { return none }
  var at = header.size
  _ = next_word(text, edit at)
  if at < text.size { header } else { none }
}

// A piece runs from its first blank to the next piece's, so that each word is in exactly one.
fn whole_words(text: [u8], piece_size: Size, ends_file: Bool) -> [u8]? {
  next_piece = min(piece_size, text.size)
  end = next_piece + (text[next_piece..].find_in(blanks) else text.size - next_piece)
  if end == text.size and not ends_file { return none }
  text[(text[..end].find_in(blanks) else end)..end]
}
