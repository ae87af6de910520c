// The mark for no data. `NoData.matches` is the rule, and the plain reader asks it about every
// word.
//
// The fast reader skips it for two kinds of word, and so gets the same answers:
// - One that's spelled just like the mark is the same number, and so matches.
// - One of plain digits that isn't near the mark doesn't match. It isn't nan, and any other match
//   lies between the mark's neighbors. Rounding keeps numbers in order, so a match's units lie
//   between theirs. A mark that's too large to have those is far beyond `max_whole_digits`.
part of grid

// A grid's mark, for values that are rounded to D. A field that's none matches nothing.
type NoData<D> {
  word: Text,
  value: F64,
  // Programs keep the mark as a 32-bit float, and write that with more or fewer digits. These are
  // that float and the two beside it, unless the mark is too large for one.
  float: F32?,
  neighbors: (F64, F64)?,
  // The neighbors in D's units, unless they're too large for D, and the same in the 32 bits that
  // vector code works with.
  near: (Int, Int)?,
  small_near: (i32, i32)?,
  // The word's head, unless that can't tell it from other words.
  head: u64?,
}

fn NoData.new<D: Decimal>(word: Str) -> NoData<D> {
  value = to_number(word) else panic("a header's mark has been read as a number")
  float = word.to_f32()
  neighbors =
    float.map(it => (F64(it.nextafter(-F32.infinity())), F64(it.nextafter(F32.infinity()))))
  near = in_units<D>(neighbors)
  small_near = near.map(((least, most)) => (nearest_i32(least), nearest_i32(most)))
  NoData<D> { word, value, float, neighbors, near, small_near, head: own_head(word) }
}

fn in_units<D: Decimal>(neighbors: (F64, F64)?) -> (Int, Int)? {
  (below, above) = try neighbors
  ((try D.from_float(below, :half_up)).units, (try D.from_float(above, :half_up)).units)
}

// Any i32 that's between two numbers is still between them after this.
fn nearest_i32(units: Int) -> i32 { i32(units.clamp(i32.min_value(), i32.max_value())) }

// A head belongs to just one word if it has the word's end, and each byte has a code of its own.
fn own_head(word: Str) -> u64? {
  is_own = word.size < 8 and word.bytes.all(byte => byte is '0'..='9' | '-' | '.')
  if is_own { heads.codes_of("{word} ") } else { none }
}

// `number` is the word as a 64-bit float. Few are near enough to need reading again as 32 bits.
fn NoData.matches<D: Decimal>(self, word: [u8], number: F64) -> Bool {
  if number == @value or number.is_nan() { return true }
  (below, above) = @neighbors else return false
  below < number < above and word.to_f32() == @float
}

// Whether a value that rounds to these units might match. Only `matches` can then tell.
inline fn NoData.is_near<D: Decimal>(self, units: Int) -> Bool {
  (least, most) = @near else return false
  least <= units <= most
}

// Gives a fault to each of a group's words that `is_near`.
inline fn NoData.fault_near<D: Decimal>(self, units: [i32; group_size], edit faults: Halves) {
  (least, most) = @small_near else return
  for lane in 0..group_size {
    faults[lane] = if (least <= units[lane]) & (units[lane] <= most) { 1 } else { faults[lane] }
  }
}

// The bits in which each of a group's heads differs from the mark's. There are none only for a word
// that's spelled just like it.
inline fn NoData.differences<D: Decimal>(self, fronts: Halves, backs: Halves) -> Halves {
  var bits: Halves = [1; group_size]
  if @head is some(head) {
    for lane in 0..group_size {
      bits[lane] = (fronts[lane] ^ u32.wrap(head)) | (backs[lane] ^ u32(head >> 32))
    }
  }

  bits
}
