import random
import system { FakeDisk }

type Hundredths = Decimal(2)
type Millionths = Decimal(6)

const header = "ncols 2\nnrows 2\nxllcorner 100\nyllcorner 200\ncellsize 10\n"
const frame = Frame { columns: 2, rows: 2, west: 100.0, south: 200.0, cell_size: 10.0 }
const no_value = 999_999

// Reads values of up to 1,000 as hundredths.
fn read_grid(text: [u8]) -> Grid<Int> {
  read<Hundredths, Int>(text, "small", value => {
    number = value else return no_value
    if -1000 <= number <= 1000 { number.units } else { none }
  })
}

fn problem(text: [u8]) -> Text {
  _ = read_grid(text) catch e { return e.message }
  "nothing"
}

test "values are rounded to the nearest, however they're written" {
  expect read_grid(header + "55 -3.5\n+.25 7.\n") == Grid { frame, cells: [5500, -350, 25, 700] }
  expect read_grid(header + "55.005 55.0049 -0.005 5.53e1").cells == [5501, 5500, -1, 5530]
  expect read_grid(header + "55.299999237060546875 1e-30 0 -0").cells == [5530, 0, 0, 0]
}

fn millionths_in(text: Str) -> List<Int>? { plain_cells<Millionths>(text, usual_mark) }

test "six places are rounded from the digits, and fewer from the float" {
  nines = "9".repeat(30)
  expect millionths_in("0.0000004{nines} 4.{nines}e-7 5E-7 -.0000005 +2.")
    == [0, 0, 1, -1, 2_000_000]
  expect read_grid(header + "0.004{nines} 0 0 0").cells[0] == 1
}

test "an exponent may be any size" {
  (nines, zeros) = ("9".repeat(each(18, 30)), "0".repeat(2000))
  expect millionths_in("0e{nines} 1e-{nines} 9e-300 9e-8") == [0, 0, 0, 0]
  expect millionths_in("0.{zeros}25e+2001 25{zeros}e-2001 25e-{zeros}1")
    == [2_500_000, 2_500_000, 2_500_000]
  expect millionths_in(each("1e{nines}", "1e300", "1e13", "9223372036854.7758075", "1e")) is none
}

test "a header may be in any order and case, and from Windows" {
  text = "\u{feff}NROWS\t2\r\nNCOLS 2\r\nCellSize 10.0\r\nXLLCENTER 105\r\nYLLCENTER 205\r\n"
  expect read_grid(text + " 1 2\r\n 3 4\r\n") == Grid { frame, cells: [100, 200, 300, 400] }
}

test "a cell has no data if it has the header's value for that, or isn't a number" {
  expect read_grid(header + "-9999 -9999.0 NaN -nan").cells == [no_value; 4]
  expect read_grid(header + "NODATA_value 0\n0 0.00 0.001 1").cells == [no_value, no_value, 0, 100]
  expect read_grid(header + "NODATA_value nan\nnan 1 1 1").cells[0] == no_value
  expect read_grid(header + "NODATA_value -3.4028235e+38\n-3.4028235E38 1 1 1").cells[0] == no_value
  expect problem(header + "NODATA_value -1\n-9999 1 1 1")
    == `row 1, column 1 is "-9999", but must be small`
}

test "a wrong value, or a wrong number of them, is refused" {
  word = each("x", "1,5", "1.2.3", "-", ".", "1-", "inf", "1e99", "1000.01")
  expect problem(header + "1 2 {word} 4") == "row 2, column 1 is \"{word}\", but must be small"
  expect problem(header + "1 2 3\n") == "it ends before row 2, column 2"
  expect problem(header + "1 2 3 4 5") == "it has more values than 2 rows of 2"
}

test "a wrong header is refused" {
  expect problem("") == "expected an Esri ASCII grid, with ncols in its header"
  expect problem(header + "nrows 2") == "the header has nrows twice"
  expect problem(header + "xllcenter 2") == "the header has both xllcorner and xllcenter"
  expect problem(header.replace("200", "north")) == `yllcorner is "north", which isn't a number`
  expect problem(header.replace("200", "nan")) == "yllcorner must be a finite number"
  expect problem(header.replace("size 10", "size 0")) == "cellsize must be above 0"
  expect problem(header.replace("ncols 2", each("ncols 0", "ncols 1.5", "ncols 3e9")))
    == "ncols must be a whole number from 1 to 2,147,483,647"
}

test "a header that promises a huge grid takes no memory for it" {
  expect problem(header.replace("s 2\n", "s 2000000000\n") + "1")
    == "it ends before row 1, column 2"
}

test "frames match only if their cells line up" {
  expect frame.matches(Frame { ..frame, west: 100.001, cell_size: 10.000_001 })
  expect not frame.matches(Frame { ..frame, west: 105.0 })
  expect not frame.matches(Frame { ..frame, south: 199.0 })
  expect not frame.matches(Frame { ..frame, cell_size: 10.1 })
  expect not frame.matches(Frame { ..frame, columns: 4, rows: 1 })
}

test "damage to a grid never causes a panic" (position: u8, new_byte: u8?) {
  var text = concat([header, "NODATA_value -1\n55.25 -1\n1e1 -0.5\n"])
  index = Int(position) % text.size
  if new_byte is some(byte) { text[index] = byte } else { text.truncate(index) }
  _ = problem(text)
}

// The next tests compare the fast reader with `read`.

type Thousandths = Decimal(3)

fn units<D: Decimal>(value: D?) -> Int? { value?.units else no_value }

fn plain_cells<D: Decimal>(text: [u8], mark: Str) -> List<Int>? {
  no_data = NoData.new<D>(mark)
  var cells = List<Int>(), at: Size = 0
  loop {
    word = next_word(text, edit at)
    if word.is_empty() { return cells }
    cells.push(try read_cell<D, Int>(word, no_data, value => units(value)))
  }
}

data AnyValue<D> {}

AnyValue<D: Decimal> is Rule {
  Value = D
  Cell = Int

  fn expected(self) -> Text { "" }
  fn absent(self) -> Int { no_value }
  fn cell(self, value: D) -> Int? { value.units }
  fn small_cell(self, small: i32) -> Int? { Int(small) }
}

fn all_of(piece: Runs<Int>) -> List<Int> {
  var cells = List<Int>()
  piece.unpack(0, piece.size, edit cells)
  cells
}

fn padded(text: [u8]) -> List<u8> { concat([text, " ".repeat(heads.padding)]) }

fn expect_same_cells(text: [u8], mark: Str = "-9999") {
  expect_same_values<Hundredths>(text, mark)
  expect_same_values<Thousandths>(text, mark)
  expect_same_values<Millionths>(text, mark)
}

fn expect_same_values<D: Decimal>(text: [u8], mark: Str) {
  no_data = NoData.new<D>(mark)
  expected = plain_cells<D>(text, mark)
  for gathering in Gathering.all {
    expect read_cells(padded(text), no_data, AnyValue<D> {}, gathering).map(it => all_of(it))
      == expected
  }
}

// Digits that are at or beside a tie are the likeliest to be rounded wrongly.
fn random_digits(count: Int, edit rng: random.Rng) -> Text {
  choices = ["0123456789", "0459", "49", "09", "9", "0"][rng.below(6)]
  var digits = ""
  for _ in 0..count { digits.push_char(Char(choices[rng.below(choices.size)])) }
  digits
}

fn random_word(edit rng: random.Rng) -> Text {
  if rng.below(8) == 0 {
    return ["-9999", "-9999.0", "-9999.0001", "-99990", "nan", "1e2", "+5", ".5", "0"][rng.below(9)]
  }

  whole = ["", "", "-"][rng.below(3)] + random_digits(1 + rng.below(7), edit rng)
  if rng.below(5) == 0 { return whole }
  "{whole}.{random_digits(rng.below(5), edit rng)}{random_digits(rng.below(2) * rng.below(30), edit rng)}"
}

fn random_words(count: Int, seed: u32) -> List<u8> {
  var rng = random.new(seed), text = List<u8>()
  for _ in 0..count {
    text.extend([" ", " ", "\n", "\r\n", "\t  "][rng.below(5)] + random_word(edit rng))
  }

  text
}

test "the fast reader gives the same values" (seed: u32, count: u8) {
  text = random_words(count, seed)
  expect plain_cells<Thousandths>(text, "0") is not none
  expect_same_cells(text, each("-9999", "0", "9", "-3.4e38", "nan"))
}

test "the fast reader refuses the same damage" (seed: u32, position: u16, new_byte: u8) {
  var text = random_words(30, seed)
  text[Int(position) % text.size] = new_byte
  expect_same_cells(text)
}

test "the fast reader agrees about every byte in every part of a word" {
  set_time_limit(120s)
  word = each("-12.3456", "1.23456789012", "55.299999", "123.4", "123.456789012", "7")
  for position in 0..=word.size {
    for byte in 0..=255 {
      var text = concat([word, " ".repeat(100)])
      text[position] = u8(byte)
      expect_same_cells(text)

      // The first word is read by itself, and the next goes into a batch.
      expect_same_cells(concat(["1 ", text]))
    }
  }
}

test "the fast reader takes a word across blocks, or one that ends the text" {
  trailing = " ".repeat(each(0, 1, 30, 90))
  for indent in 0..140 {
    expect_same_cells(" ".repeat(indent) + "55.125" + trailing)
    expect_same_cells(" ".repeat(indent) + "1." + "3".repeat(100))
    expect_same_cells("1 2 " + " ".repeat(indent) + "55.125" + trailing)
    expect_same_cells("1 2 " + " ".repeat(indent) + "1." + "3".repeat(100) + "e1")
  }
}

test "the fast reader agrees about long words that are almost ties" {
  whole = each("1", "55", "123", "-7", "-55")
  for zeros in 1..=7 {
    for nines in 0..20 {
      expect_same_cells("1 {whole}.{"0".repeat(zeros)}4{"9".repeat(nines)}")
    }
  }
}

const lowest_float = "-3.4028234663852885981e+38"

test "the fast reader agrees about runs, and about damage to one" (seed: u32, damage: u8?) {
  words = ["0", "1", "9", "00", "55.3", "55.30", "55.301", "-9999", "-99990", lowest_float]
  var rng = random.new(seed), text = List<u8>()
  for _ in 0..12 {
    word = words[rng.below(3 + Int(seed % 8))] + [" ", " ", " ", "\r\n"][rng.below(4)]
    text.extend(word.repeat(1 + rng.below([2, 40, 300][rng.below(3)])))
  }

  if damage is some(byte) { text[rng.below(text.size)] = byte }
  expect_same_cells(text[..text.size - 1], words[rng.below(words.size)])
}

test "the fast reader takes a word that's longer than a batch" {
  expect_same_cells("1 2 3." + "0".repeat(9000) + each(" 4", "x 4", ""))
}

test "the fast reader gives the same values over several batches" (seed: u32) {
  expect_same_cells(random_words(2500, seed))
}

test "a word that only looks like the mark for no data isn't taken for it" {
  expect_same_cells("1 2 +an 3", "nan")
  mark = each("nan", "-nan", "-9999", "1e30", "+5", "-99.0")
  for position in 0..=mark.size {
    for byte in "+-.09eEx ".bytes {
      var text = concat(["1 2 ", mark, " 3"])
      text[4 + position] = byte
      expect_same_cells(text, mark)
    }
  }
}

test "a batch converts ordinary words itself" {
  var batch = Batch(), out = Converted { cells: [0; heads.max_words], unread: [0; max_groups] }
  _ = batch.fill(padded("55.299999237060546875 55.3 -9999 0 -7.125 101.5"), :by_loads)
  mark = NoData.new<Hundredths>(usual_mark)
  convert_usual(batch, AnyValue<Hundredths> {}, mark, edit out)
  expect out.unread[0] & 0b11_1111 == 0b11_1000
  convert(batch, AnyValue<Hundredths> {}, mark, edit out)
  expect out.unread[0] == 0
  expect out.cells[..6] == [5530, 5530, no_value, 0, -713, 10_150]
}

test "a batch converts long words to six places itself" {
  var batch = Batch(), out = Converted { cells: [0; heads.max_words], unread: [0; max_groups] }
  text = padded("0.012500000186264514923 7 0.000001 12.3456785 999.9999995 -9999")
  _ = batch.fill(text, each(Gathering.all))
  batch.fill_necks(text)
  convert(batch, AnyValue<Millionths> {}, NoData.new<Millionths>(usual_mark), edit out)
  expect out.unread[0] == 0
  expect out.cells[..6] == [12_500, 7_000_000, 1, 12_345_679, 1_000_000_000, no_value]
}

test "ordinary words don't need the slow reader" {
  padding = " ".repeat(margin)
  expect quick_number<Hundredths>("55.299999237060546875" + padding, 0) == 55.3
  expect quick_number<Hundredths>("-7\n" + padding, 0) == -7
  expect quick_number<Thousandths>("1234.5675" + padding, 0) == 1234.568
  expect quick_number<Millionths>("3999999.9999985" + padding, 0) == 3_999_999.999_999
}

with Fs, Disk, FileInfo, FileControl = FakeDisk.new()

fn in_pieces(text: [u8], piece_size: Size) -> Grid<Int>? {
  Fs.files["grid.asc"] = text
  found = try read_in_pieces("grid.asc", piece_size, AnyValue<Hundredths> {})
  Grid { frame: found.frame, cells: found.pieces.flat_map(piece => all_of(piece)) }
}

test "a file reads the same wherever its pieces are cut" (seed: u32, piece_size: u8) {
  text = concat([header.replace("nrows 2", "nrows 100"), random_words(200, seed), each("", "\n")])
  expect in_pieces(text, Int(piece_size) + 1)
    == read<Hundredths, Int>(text, "", value => units(value))
}

test "pieces aren't trusted with a wrong count, or with a word or header that they might cut" {
  expect in_pieces(header + "1 2 3 4", 4) is not none
  expect in_pieces(header + each("1 2 3", "1 2 3 4 5", "1 2 3 x"), 4) is none
  expect in_pieces(header + "1 2 3 4." + "0".repeat(2000), 4) is none
  expect in_pieces(header.pad_end(lookahead - each(0..20)) + "NODATA_value 12345 1 2 3 4", 4)
    is none
}

test "a file that the pieces give up on is still read" {
  Fs.files["grid.asc"] = concat([" ".repeat(2000), header, "1 2 3 4"])
  expect read_file("grid.asc", AnyValue<Hundredths> {}).pieces.flat_map(piece => all_of(piece))
    == [100, 200, 300, 400]
}

// The rest of this file draws marks for no data, and says from the floats themselves what's a gap.

// Many of these are where a value's last place is rounded, or are lone digits.
fn random_float(edit rng: random.Rng) -> F32 {
  size = match rng.below(7) {
    0 => F32(rng.below(10))
    1 => F32(F64(rng.below(2000)) / 10.0)
    2 => F32(F64(rng.below(20_000) * 10 + 5) / 1000.0)
    3 => F32(F64(rng.below(20_000) * 10 + 5) / 10_000.0)
    4 => F32(F64(rng.below(400_000_000)) / 100.0)
    5 => F32.max_value()
    else => F32.from_bits(u32(rng.below(0x7f80_0000)))
  }

  if rng.below(3) == 0 { -size } else { size }
}

// A number that's this many steps from a float, in one of the ways that programs write one.
fn spelled(float: F32, steps: F64, edit rng: random.Rng) -> Text {
  next = float.nextafter(if steps < 0.0 { -F32.infinity() } else { F32.infinity() })
  step = if next.is_finite() { (F64(next) - F64(float)).abs() } else { (2.0).powi(104) }
  number = F64(float) + steps * step
  if steps == 0.0 and rng.below(2) == 0 { return "{float}" }
  if number.abs() > 0.001 and rng.below(2) == 0 { number.to_fixed(20) } else { "{number}" }
}

fn grid_of(words: [Text], mark: Str) -> Text {
  frame_lines = header.replace("ncols 2\nnrows 2", "ncols {words.size}\nnrows 1")
  "{frame_lines}NODATA_value {mark}\n{words.join(" ")}\n"
}

// Both readers have to agree, even about refusing the grid.
fn cells_in<D: Decimal>(text: Str) -> List<Int>? {
  Fs.files["grid.asc"] = text.bytes
  found = read_in_pieces("grid.asc", usual_piece_size, AnyValue<D> {})
  cells = read<D, Int>(text, "", value => units(value)).cells catch _ {
    expect found is none
    return none
  }

  expect found.map(it => it.pieces.flat_map(piece => all_of(piece))) == cells
  cells
}

// A word that isn't a gap is read just as in a grid that has no mark.
fn expect_gaps<D: Decimal>(mark: Str, gaps: [Text], others: [Text], edit rng: random.Rng) {
  var known = gaps.map(word => (word, no_value))
  for word in others {
    if cells_in<D>(grid_of([word], "nan")) is some(cells) {
      known.push((word, cells[0]))
    } else {
      expect cells_in<D>(grid_of([word], mark)) is none
    }
  }

  var row = List<(Text, Int)>()
  for _ in 0..100 {
    row.grow_by(if rng.below(20) == 0 { 150 } else { 1 }, known[rng.below(known.size)])
  }

  expect cells_in<D>(grid_of(row.map(it => it.0), mark)) == row.map(it => it.1)
}

test "a value is a gap just if it's the same 32-bit float as the mark" (seed: u32) {
  set_time_limit(120s)
  var rng = random.new(seed)
  float = random_float(edit rng)
  gaps = [0.0, 0.0, -0.49, -0.2, 0.2, 0.49].map(steps => spelled(float, steps, edit rng))
  others = [-3.0, -1.0, -0.51, 0.51, 1.0, 3.0].map(steps => spelled(float, steps, edit rng))
  mark = gaps[rng.below(gaps.size)]
  expect_gaps<Hundredths>(mark, gaps, others, edit rng)
  expect_gaps<Thousandths>(mark, gaps, others, edit rng)
  expect_gaps<Millionths>(mark, gaps, others, edit rng)
}

test "a lone digit is a gap if the mark rounds to it" {
  words = List<Text>.filled_by(200, at => "{at % 10}")
  expect cells_in<Millionths>(grid_of(words, each("9.0000004", "8.9999996")))
    == List.filled_by(200, at => if at % 10 == 9 { no_value } else { at % 10 * 1_000_000 })
}

test "a mark that's too large for a 32-bit float only matches itself" {
  expect cells_in<Hundredths>(grid_of(["1e39", "10.0e38"], "1e39")) == [no_value, no_value]
  expect cells_in<Hundredths>(grid_of([each("1.00000001e39", "2e39", "3.4028235e38")], "1e39"))
    is none
}

test "a value is rounded to 32 bits from its digits, but the same 64-bit float is always a gap" {
  // The floats next to 64 + 2^-18 are 64 and 64 + 2^-17.
  (below, above) = ("64.00000381469726562499999", "64.00000381469726562500001")
  expect cells_in<Hundredths>(grid_of([below, above], "64")) == [no_value, 6400]
  expect cells_in<Hundredths>(grid_of([below, above], below)) == [no_value, no_value]
}
