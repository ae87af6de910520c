// A quick way to try citywide measures. It scales each period's energy, where the exact way lowers
// the level and converts it again. The two differ a little, so it gives no answer for cells that
// end up very close to the limit.
import cpu/simd512
import ./levels
import ./mixing { Period, Source }
import ./quieting { Measure }
import ./sample { Sample, group_size }

// What's left of the energy of each Source in each Period.
pub type Factors = [[F32; 3]; 3]

// Returns none if a measure has an area, or a factor would be too small for an F32 to hold well.
pub fn factors(measures: [Measure]) -> Factors? {
  if measures.any(measure => measure.area is not none) { return none }
  var found: Factors = [[1.0; 3]; 3]
  for source in Source.all {
    for period in Period.all {
      applied = measures.filter(measure => measure.source == source and measure.periods.has(period))
      hundredths = applied.sum(measure => measure.reduction_db.units)
      if hundredths > 30_000 { return none }
      found[Int(source)][Int(period)] = F32(F64(10.0).pow(F64(-hundredths) / 1000.0))
    }
  }

  found
}

// An estimate under `surely_below` is below the limit, and one from `surely_not` up isn't.
pub type Bounds { limit: i16, surely_below: F32, surely_not: F32 }

// Each way has one conversion, which is within 0.002 dB, or 0.046%, of the true energy.
const margin: F32 = 0.001

// The exact way stops at silence, which with the highest penalties leaves up to 3e-15 in all.
const left_at_silence: F32 = 4e-15

pub fn Bounds.new(limit: i16) -> Bounds {
  var low: u32 = 0, high = F32.infinity().bits()
  while low < high {
    middle = low + (high - low) / 2
    if levels.from_energy(F32.from_bits(middle)) < limit { low = middle + 1 } else { high = middle }
  }

  at_limit = F32.from_bits(low)
  Bounds {
    limit,
    surely_below: at_limit * (1.0 - margin) - left_at_silence,
    surely_not: at_limit * (1.0 + margin),
  }
}

// How many residents are brought below the limit in the group of cells from `start`, if that's
// sure.
pub inline fn brought_below(cells: Sample, start: Size, factors: Factors, bounds: Bounds) -> Int? {
  simd512.enable()
  var after = [F32(0); group_size]
  for source in 0..3 {
    for period in 0..3 {
      energies = cells.energies[source].by_period[period][start..start + group_size]
      for lane in 0..group_size { after[lane] += energies[lane] * factors[source][period] }
    }
  }

  before = cells.levels[start..start + group_size]
  residents = cells.city.residents[start..start + group_size]
  var helped = 0, in_doubt: u32 = 0
  for lane in 0..group_size {
    // A gap's estimate is infinite.
    may_be_helped = (i32(before[lane]) >= bounds.limit) & (after[lane] < bounds.surely_not)
    people = if may_be_helped { residents[lane] } else { 0 }
    helped += people
    in_doubt |= if after[lane] < bounds.surely_below { 0 } else { people }
  }

  if in_doubt == 0 { helped } else { none }
}
