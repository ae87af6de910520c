// Noise bands, and the count of the residents in each.
import cpu/simd512
import ./levels { GivenLevel, gap }

// The label of a cell that lacks data. Any other label is a band's position, from 0 for the
// quietest.
pub const no_band = 255

// A daily level that divides quieter cells from louder ones: a band's edge, or `--below`.
pub type Limit = GivenLevel

// The level at which each band starts, apart from the quietest.
pub type Edges = List<Limit>
  where 1 <= it.size < no_band, "must have 1 to 254 levels",
    every i in 1..it.size { it[i - 1] < it[i] }, "must be in rising order"

// A census is often spread over cells in fractions of a person.
pub type People = Decimal(6)

// The people who live in one cell, in millionths.
pub type Residents = Int where 0 <= it <= 4_000_000 * 1_000_000

// The most that a whole study may have, in millionths. It keeps every count within an Int.
pub const max_residents = 1_000_000_000_000 * 1_000_000

// A cell's band is the number of edges that its level has reached.
pub spec fn band_of(level: Int, edges: [Limit]) -> Int {
  if level == gap { no_band } else { edges.count(edge => edge.units <= level) }
}

pub simd fn label(cell_levels: [i16], edges: Edges, edit out: [u8]) {
  require cell_levels.size == out.size

  claim every i in 0..out.size { out[i] == band_of(cell_levels[i], edges) }

  simd512.enable()
  out.fill(0)
  for edge in edges {
    start = i16(edge.units)
    for i in 0..out.size {
      out[i] += if cell_levels[i] >= start { 1 } else { 0 }
    }
  }

  for i in 0..out.size {
    out[i] = if cell_levels[i] == gap { no_band } else { out[i] }
  }
}

// A cell that has data is in one of the bands, and a lower level is never in a louder band.
pub proof fn quieter_is_never_in_a_louder_band(quieter: i16, louder: i16, edges: Edges) {
  require quieter <= louder, louder != gap

  claim 0 <= band_of(quieter, edges) <= band_of(louder, edges) <= edges.size
}

// Millionths of a resident.
pub data Tally { by_band: List<Int>, lacking_data: Int }

pub fn Tally.empty(band_count: Size) -> Tally {
  Tally { by_band: List.filled(band_count, 0), lacking_data: 0 }
}

pub fn Tally.add(edit self, more: Tally) {
  require more.by_band.size == @by_band.size

  claim @by_band.size == more.by_band.size
  claim every band, count in @by_band { count == (old @by_band)[band] + more.by_band[band] }
  claim @lacking_data == old @lacking_data + more.lacking_data

  for band, count in more.by_band { @by_band[band] += count }
  @lacking_data += more.lacking_data
}

pub spec fn residents_in(band: Int, labels: [u8], residents: [Residents]) -> Int {
  range_list(0, min(labels.size, residents.size)).sum(i => {
    if labels[i] == band { Int(residents[i]) } else { 0 }
  })
}

// The sum of this many cells can't overflow.
const max_pass = 1 << 21

pub simd fn all_residents(residents: [Residents]) -> Int {
  require residents.size <= max_pass

  claim result == residents.sum()

  simd512.enable()
  var total = 0
  for i in 0..residents.size { total += residents[i] }
  total
}

simd fn residents_labeled(band: Int, labels: [u8], residents: [Residents]) -> Int {
  require labels.size == residents.size, residents.size <= max_pass

  claim result == residents_in(band, labels, residents)

  simd512.enable()
  var total = 0
  for i in 0..labels.size {
    total += if Int(labels[i]) == band { residents[i] } else { 0 }
  }

  total
}

pub fn tally(labels: [u8], residents: [Residents], band_count: Size) -> Tally {
  require labels.size == residents.size, band_count <= no_band

  // Nobody is left out or counted twice.
  claim result.by_band.sum() + result.lacking_data == residents.sum()

  // Everybody is counted under their own cell's label.
  claim result.by_band.size == band_count
  claim every band in 0..band_count {
    result.by_band[band] == residents_in(band, labels, residents)
  }

  claim result.lacking_data == residents_in(no_band, labels, residents)

  // A vector pass for each band is quicker than one plain pass, unless there are very many.
  if band_count <= 40 and labels.size <= max_pass {
    all = all_residents(residents)
    counts = List.filled_by(band_count, band => residents_labeled(band, labels, residents))
    unknown = residents_labeled(no_band, labels, residents)

    // They only fail to add up if a label is out of range, which the plain pass won't let by.
    if counts.sum() + unknown == all { return Tally { by_band: counts, lacking_data: unknown } }
  }

  var by_band = List.filled(band_count, 0), lacking_data = 0
  for i, band in labels {
    if band == no_band { lacking_data += residents[i] } else { by_band[band] += residents[i] }
  }

  Tally { by_band, lacking_data }
}
