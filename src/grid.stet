// Reads grids in the Esri ASCII format, which noise models and GIS programs export. A header of
// names and numbers is followed by the cells' values, a row at a time from the north-west corner.
part grid_batches, grid_no_data, grid_pieces, grid_words

pub type Side = Int where 1 <= it < 1 << 31

// The ground that a grid covers.
pub data Frame { columns: Side, rows: Side, west: F64, south: F64, cell_size: F64 }

pub data Grid<T> { frame: Frame, cells: List<T> }

pub data Invalid { message: Text }

// What a grid's values may be, and the cells that they become.
pub trait Rule {
  // It has two, three or six places. With six, it's rounded from the digits as they're written, and
  // otherwise from the nearest float.
  type Value: Decimal
  type Cell: Plain + Equal

  // Says what's allowed, for a message.
  expected(self) -> Text

  // The cell for a value that's marked as no data.
  absent(self) -> Self.Cell

  // Returns none to refuse the value.
  cell(self, value: Self.Value) -> Self.Cell?

  // The same for a value's units, in the 32 bits that vector code works with.
  small_cell(self, units: i32) -> Self.Cell?
}

fn cell_of<R: Rule>(rule: R, value: R.Value?) -> R.Cell? {
  if value is some(number) { rule.cell(number) } else { rule.absent() }
}

pub fn Frame.cell_count(self) -> Int { @columns * @rows }

// Programs round coordinates differently, so edges may be a hundredth of a cell apart.
pub fn Frame.matches(self, other: Frame) -> Bool {
  claim if result { @columns == other.columns and @rows == other.rows }

  tolerance = @cell_size / 100.0
  growth = other.cell_size - @cell_size
  (eastward, northward) = (other.west - @west, other.south - @south)
  shifts = [eastward, northward, eastward + growth * F64(@columns), northward + growth * F64(@rows)]
  @columns == other.columns
    and @rows == other.rows
    and shifts.all(shift => shift.abs() <= tolerance)
}

pub fn Frame.describe(self) -> Text {
  "{@columns} by {@rows} cells of size {@cell_size} from ({@west}, {@south})"
}

// The names in a header.
type Field = ncols | nrows | xllcorner | xllcenter | yllcorner | yllcenter | cellsize | nodata_value

// `mark` is the word for no data, and `size` is in bytes.
data Header { frame: Frame, mark: Text, size: Size }

const usual_mark = "-9999"
const blanks = ascii_set(" \t\r\n")

// Returns the next word, and moves `at` past it. The word is empty at the end of the text.
fn next_word(text: [u8], edit at: Size) -> [u8] {
  start = text.skip(at, blanks)
  at = start + (text[start..].find_in(blanks) else text.size - start)
  text[start..at]
}

// Quotes the start of a word for a message.
fn quoted(word: [u8]) -> Text { "\"{word.first_items(40).utf8_lossy()}\"" }

// C programs write a float that isn't a number as nan or -nan.
fn to_number(word: [u8]) -> F64? {
  if word.equals_no_case_ascii("nan") or word.equals_no_case_ascii("-nan") { return F64.nan() }
  word.to_float()
}

fn read_header(text: [u8]) -> Header {
  var fields = Map<Field, F64>(), mark: Text = usual_mark
  var at: Size = if text.starts_with("\u{feff}") { 3 } else { 0 }
  loop {
    var after = at
    name = next_word(text, edit after).first_items(20).utf8_lossy().lower_ascii()
    field = Field.from_name(name) else break
    word = next_word(text, edit after)
    if fields.has(field) { fail Invalid { message: "the header has {name} twice" } }
    fields[field] = to_number(word)
      else fail Invalid { message: "{name} is {quoted(word)}, which isn't a number" }
    if field is :nodata_value { mark = word.utf8_lossy() }
    at = after
  }

  (columns, rows) = (read_side(fields, :ncols), read_side(fields, :nrows))
  cell_size = read_finite(fields, :cellsize)
  if cell_size <= 0.0 { fail Invalid { message: "cellsize must be above 0" } }
  west = read_edge(fields, :xllcorner, :xllcenter, cell_size)
  south = read_edge(fields, :yllcorner, :yllcenter, cell_size)
  Header { frame: Frame { columns, rows, west, south, cell_size }, mark, size: at }
}

fn read_finite(fields: Map<Field, F64>, field: Field) -> F64 {
  value = fields.get(field)
    else fail Invalid { message: "expected an Esri ASCII grid, with {field.name} in its header" }
  if not value.is_finite() {
    fail Invalid { message: "{field.name} must be a finite number" }
  }

  value
}

fn read_side(fields: Map<Field, F64>, field: Field) -> Side {
  value = read_finite(fields, field)
  if value == value.floor() and value.to_int() is some(n) and Side.of(n) is some(side) {
    return side
  }

  fail Invalid { message: "{field.name} must be a whole number from 1 to 2,147,483,647" }
}

// A header places the south-west cell either by its corner or by its center.
fn read_edge(fields: Map<Field, F64>, corner: Field, center: Field, cell_size: F64) -> F64 {
  if not fields.has(center) { return read_finite(fields, corner) }
  if fields.has(corner) {
    fail Invalid { message: "the header has both {corner.name} and {center.name}" }
  }

  read_finite(fields, center) - cell_size / 2.0
}

// Reads a grid whose values are rounded to D's places. `to_cell` gets each value, or none for a
// cell that has no data, and returns none to refuse it. `expected` then says what's allowed.
pub fn read<D: Decimal, T: Plain>(text: [u8], expected: Str, to_cell: fn(D?) -> T?) -> Grid<T> {
  claim if succeeds {
    result.cells.size == result.frame.columns * result.frame.rows
  }

  header = read_header(text)
  (frame, no_data) = (header.frame, NoData.new<D>(header.mark))
  var cells = List<T>(), at = header.size
  while cells.size < frame.cell_count() {
    word = next_word(text, edit at)
    cell = read_cell(word, no_data, to_cell) else fail refusal(word, cells.size, frame, expected)
    cells.push(cell)
  }

  if not next_word(text, edit at).is_empty() {
    fail Invalid { message: "it has more values than {frame.rows} rows of {frame.columns}" }
  }

  Grid { frame, cells }
}

fn read_cell<D: Decimal, T: Plain>(word: [u8], no_data: NoData<D>, to_cell: fn(D?) -> T?) -> T? {
  number = try to_number(word)
  if no_data.matches(word, number) { return to_cell(none) }
  if D.places == 6 and number != 0.0 { return to_cell(try round_digits<D>(word)) }
  to_cell(try D.from_float(number, :half_up))
}

const signs = ascii_set("+-")
const exponent_letters = ascii_set("eE")

// Rounds a word that `to_float` accepts, with halves going away from 0. A float wouldn't do, since
// it can't tell a long 0.00000049…9 from a half. The float mustn't be 0, whose exponent may be any
// size.
fn round_digits<D: Decimal>(word: [u8]) -> D? {
  end = word.find_in(exponent_letters) else word.size
  exponent = if end < word.size { try word[end + 1..].to_int() } else { 0 }
  (whole, after_point) = word[word.skip(0, signs)..end].cut('.')
  fraction = after_point else []
  kept = whole.size + exponent + D.places
  var units = 0
  for at in 0..=kept {
    written = if at < whole.size { whole[at] } else { fraction.get(at - whole.size) else '0' }
    units = if at < kept {
      try (try units.checked_mul(10)).checked_add(written - '0')
    } else {
      try units.checked_add(Int(written >= '5'))
    }
  }

  D.units(if word[0] == '-' { -units } else { units })
}

fn refusal(word: [u8], index: Size, frame: Frame, expected: Str) -> Invalid {
  place = "row {index / frame.columns + 1}, column {index % frame.columns + 1}"
  if word.is_empty() { return Invalid { message: "it ends before {place}" } }
  Invalid { message: "{place} is {quoted(word)}, but must be {expected}" }
}
