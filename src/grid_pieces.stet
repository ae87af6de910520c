// Reads a grid's file in pieces, in any order and on any core, without ever holding all of its
// text.
part of grid

import cores
import io

// A piece fits in one core's cache, with room to spare.
pub const usual_piece_size = 256 * 1024

// How far to look for the end of the header, or of a word that runs past the end of its piece.
const lookahead = 1024

// The file can't be read in pieces. If something is wrong with it, `read_file` says what.
pub data Unusual {}

pub type GridFile { file: io.File, stat: io.Stat, header: Header, piece_size: Size }

pub fn GridFile.open(path: Path, piece_size: Size = usual_piece_size) -> GridFile {
  file = io.open(path)
  stat = file.stat()
  if stat.kind is not :file { fail Unusual {} }
  start = file.read_exact(0, min(stat.size, lookahead)) else fail Unusual {}
  header = whole_header(start) else fail Unusual {}

  // Every value takes at least two bytes, so a false header can't ask for much memory.
  if header.frame.cell_count() > stat.size / 2 { fail Unusual {} }
  GridFile { file, stat, header, piece_size }
}

pub fn GridFile.frame(self) -> Frame { @header.frame }

pub fn GridFile.piece_count(self) -> Size { @stat.size.ceil_div(@piece_size) }

pub fn GridFile.has_changed(self) -> Bool {
  now = @file.stat() catch _ { fail Unusual {} }
  now.modified != @stat.modified
}

// `buffer` is only scratch space, to keep from one piece to the next.
pub fn GridFile.read_piece<R: Rule>(
  self,
  index: Size,
  rule: R,
  gathering: Gathering,
  edit buffer: List<u8>,
) -> Runs<R.Cell> {
  start = max(index * @piece_size, @header.size)
  next_start = max((index + 1) * @piece_size, @header.size)
  size = min(next_start + lookahead, @stat.size) - start
  buffer.grow_to(size + heads.padding, 0)
  if Disk.read_at(@file.handle, start, edit buffer[..size]) != :ok(size) { fail Unusual {} }

  // A piece runs from its first blank to the next piece's, so that each word is in exactly one.
  first = next_blank(buffer[..size], 0)
  end = next_blank(buffer[..size], min(next_start - start, size))
  if end == size and start + size < @stat.size { fail Unusual {} }
  buffer[end..end + heads.padding].fill(' ')
  no_data = NoData.new<R.Value>(@header.mark)
  read_cells(buffer[first..end + heads.padding], no_data, rule, gathering) else fail Unusual {}
}

fn next_blank(text: [u8], from: Size) -> Size {
  from + (text[from..].find_in(blanks) else text.size - from)
}

// Returns none unless the start of a file has a header, and all of the word after it.
fn whole_header(text: [u8]) -> Header? {
  header = read_header(text) catch _ { return none }
  var at = header.size
  _ = next_word(text, edit at)
  if at < text.size { header } else { none }
}

pub data InPieces<T: Plain + Equal> { frame: Frame, pieces: List<Runs<T>> }

// Gives what `read` would for the file's text. That's also what reads the file if it's at all
// unusual, and so what says what's wrong with it.
pub fn read_file<R: Rule + Plain>(path: Path, rule: R) -> InPieces<R.Cell> {
  claim if succeeds {
    result.pieces.sum(piece => piece.size) == result.frame.columns * result.frame.rows
  }

  if read_in_pieces(path, usual_piece_size, rule) is some(found) { return found }
  text = io.open(path).read_all()
  Grid { frame, cells } =
    read<R.Value, R.Cell>(text, rule.expected(), value => cell_of(rule, value))
  var whole = Runs.new<R.Cell>()
  whole.extend(cells)
  InPieces { frame, pieces: [whole] }
}

fn read_in_pieces<R: Rule + Plain>(path: Path, piece_size: Size, rule: R) -> InPieces<R.Cell>? {
  {
    file = GridFile.open(path, piece_size)
    gathering = Gathering.quickest()
    pieces = cores.map(List<Size>.filled_by(file.piece_count(), index => index), index => {
      var buffer = List<u8>()
      file.read_piece(index, rule, gathering, edit buffer)
    })

    frame = file.frame()
    if pieces.sum(piece => piece.size) != frame.cell_count() or file.has_changed() { return none }
    InPieces { frame, pieces }
  } catch _ {
    return none
  }
}
