// A quick way to try citywide reductions. It scales each period's energy, where the exact way
// lowers the level and converts it again. The two differ a little, so it gives no answer for cells
// that end up very close to the limit.
part proofs/estimates

import cpu/simd512
import ./bands { Residents }
import ./levels { Level, gap, is_energy, plain_energy }
import ./mixing { Period, Source, Weight, Weights }
import ./quieting { Areas, Measure }
import ./sample { Sample, group_size }
import ./sounds { Heard, Sounds }

// What's left of the energy of each Source in each Period.
pub type Factors = [[F32; 3]; 3]

spec fn citywide_reduction(measures: [Measure], source: Source, period: Period) -> Int {
  measures
    .filter(measure => measure.source == source and measure.periods.has(period))
    .sum(measure => measure.reduction_db?.units else 0)
}

spec fn is_factor_for(factor: F32, reduction: Int) -> Bool {
  0 <= reduction <= max_reduction and identical(factor, F32(plain_energy(-reduction)))
}

pub spec fn are_factors_for(found: Factors, measures: [Measure]) -> Bool {
  (every measure in measures { measure.area is none and measure.target_db is none })
    and every source in 0..3 {
      every period in 0..3 {
        is_factor_for(
          found[source][period],
          citywide_reduction(measures, Source.all[source], Period.all[period]),
        )
      }
    }
}

// A deeper reduction's factor would be too small for an F32 to hold well.
const max_reduction = 30_000

// Returns none if a measure has an area or a target, or a reduction is too deep.
pub fn factors(measures: [Measure]) -> Factors? {
  claim if result is some(found) { are_factors_for(found, measures) }

  if measures.any(measure => measure.area is not none or measure.target_db is not none) {
    return none
  }

  var found: Factors = [[1.0; 3]; 3]
  for source in Source.all {
    for period in Period.all {
      found[Int(source)][Int(period)] = try factor(measures, source, period)
    }
  }

  found
}

fn factor(measures: [Measure], source: Source, period: Period) -> F32? {
  claim if result is some(found) {
    is_factor_for(found, citywide_reduction(measures, source, period))
  }

  applied = measures.filter(measure => measure.source == source and measure.periods.has(period))
  hundredths = applied.sum(measure => measure.reduction_db?.units else 0)
  if hundredths > max_reduction { none } else { F32(plain_energy(-hundredths)) }
}

// An estimate under `surely_below` is below the limit, and one from `surely_not` up isn't.
pub type Bounds { pub readonly limit: i16, surely_below: F32, surely_not: F32 }
  claim every estimate: F32 {
    every exact: F32 {
      if is_close(estimate, exact) {
        judges_rightly(@limit, @surely_below, @surely_not, estimate, exact)
      }
    }
  }

// Each way has one conversion, which is within 0.04% of the true energy.
const margin: F32 = 0.001

// The exact way stops at silence, which with the highest weight leaves 1e-15 of each of nine parts.
const left_at_silence: F32 = 1e-14

pub fn Bounds.new(limit: i16) -> Bounds {
  require limit <= levels.max_level

  claim result.limit == limit

  at_limit = least_energy(limit)
  surely_below = at_limit * (1.0 - margin) - left_at_silence
  surely_not = at_limit * (1.0 + margin)
  prove every estimate: F32 {
    every exact: F32 {
      if is_close(estimate, exact) {
        judges_rightly(limit, surely_below, surely_not, estimate, exact)
      }
    }
  } by {
    margin_is_enough(at_limit, estimate, exact)
  }

  Bounds { limit, surely_below, surely_not }
}

// The least energy whose level isn't below the limit.
fn least_energy(limit: i16) -> F32 {
  require limit <= levels.max_level

  claim every energy: F32 {
    if is_energy(energy) { (levels.from_energy(energy) < limit) == (energy < result) }
  }

  claim 0.0 <= result <= 1e26 and (limit <= levels.silence or result >= 1e-21)

  var low: u32 = 0, high = F32.infinity().bits()
  while low < high {
    middle = low + (high - low) / 2
    if levels.from_energy(F32.from_bits(middle)) < limit { low = middle + 1 } else { high = middle }
  }

  least = F32.from_bits(low)
  prove every energy: F32 {
    if is_energy(energy) { (levels.from_energy(energy) < limit) == (energy < least) }
  } by {
    divides_energies(low, limit, energy)
  }

  least
}

// How many residents are brought below the limit in the group of cells from `start`, if that's
// sure.
pub inline fn brought_below(cells: Sample, start: Size, factors: Factors, bounds: Bounds) -> Int? {
  require start + group_size <= cells.levels.size

  // Any answer is the one that lowering the levels would give.
  claim every measures: List<Measure> {
    every areas: Areas {
      if result is some(helped) and are_factors_for(factors, measures) {
        helped
          == quieting.helped(cells.city, measures, areas, bounds.limit, start, start + group_size)
      }
    }
  }

  simd512.enable()
  var after = [F32(0); group_size]
  add_source(edit after, cells.energies[0].by_period, start, factors[0])
  add_source(edit after, cells.energies[1].by_period, start, factors[1])
  add_source(edit after, cells.energies[2].by_period, start, factors[2])

  before = cells.levels[start..start + group_size]
  residents = cells.city.residents[start..start + group_size]
  found = try count_if_sure(before, after, residents, bounds)
  prove every measures: List<Measure> {
    every areas: Areas {
      if are_factors_for(factors, measures) {
        found
          == quieting.helped(cells.city, measures, areas, bounds.limit, start, start + group_size)
      }
    }
  } by {
    sure_count_is_exact(cells, start, after, factors, bounds, measures, areas, group_size)
  }

  found
}

inline fn add_source(
  edit sums: [F32; group_size],
  by_period: [List<F32>; 3],
  start: Size,
  left: [F32; 3],
) {
  require start + group_size <= by_period[0].size,
    start + group_size <= by_period[1].size,
    start + group_size <= by_period[2].size

  claim every lane in 0..group_size {
    at = start + lane
    identical(
      sums[lane],
      (old sums)[lane]
        + by_period[0][at] * left[0]
        + by_period[1][at] * left[1]
        + by_period[2][at] * left[2],
    )
  }

  add_scaled(edit sums, by_period[0][start..start + group_size], left[0])
  add_scaled(edit sums, by_period[1][start..start + group_size], left[1])
  add_scaled(edit sums, by_period[2][start..start + group_size], left[2])
}

// A loop this short is unrolled, which keeps the sums in registers.
inline fn add_scaled(edit sums: [F32; group_size], energies: [F32], left: F32) {
  require energies.size == group_size

  claim every lane in 0..group_size {
    identical(sums[lane], (old sums)[lane] + energies[lane] * left)
  }

  for lane in 0..group_size { sums[lane] += energies[lane] * left }
}

spec fn Bounds.may_help(self, before: i16, estimate: F32) -> Bool {
  before != gap and before >= @limit and estimate < @surely_not
}

inline fn count_if_sure(
  before: [i16],
  after: [F32; group_size],
  residents: [Residents],
  bounds: Bounds,
) -> Int? {
  require before.size == group_size, residents.size == group_size

  claim if result is some(helped) {
    helped == range_list(0, group_size)
      .sum(i => if bounds.may_help(before[i], after[i]) { Int(residents[i]) } else { 0 })
  }

  claim every i in 0..group_size {
    if result is not none and residents[i] > 0 and bounds.may_help(before[i], after[i]) {
      after[i] < bounds.surely_below
    }
  }

  // The choices are made in 32-bit lanes, and only the sum takes 64. A cell that counts has all
  // ones.
  var counted = [i32(0); group_size], in_doubt: i32 = 0
  for lane in 0..group_size {
    level = i32(before[lane])
    may_be_helped = (level != gap) & (level >= bounds.limit) & (after[lane] < bounds.surely_not)
    counted[lane] = if may_be_helped { -1 } else { 0 }
    in_doubt |= if after[lane] < bounds.surely_below { 0 } else { counted[lane] }
  }

  if in_doubt != 0 { return none }
  var helped = 0
  for lane in 0..group_size { helped += residents[lane] & Int(counted[lane]) }
  helped
}
