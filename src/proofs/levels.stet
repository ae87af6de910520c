// What other proofs know of the conversions: they keep levels in order, and stay near the formula.
part of levels

// From the deepest reduction that's estimated, taken off silence, to just above the highest total.
const lowest = -50_000
const highest = 26_100

// What a hundredth of a decibel multiplies an energy by.
const growth: F64 = 1.002_305_238_077_899_6

fn follows_the_formula(level: Int) -> Bool {
  require lowest <= level <= highest

  energy = plain_energy(level)
  1e-51 <= energy <= 1e27
    and (plain_energy(level - 1) * growth - energy).abs() <= energy * 1e-12
    and (level < lowest - silence or energy >= 9e-31)
    and (level > 0 or energy <= 1.0)
    and (level < 0 or energy >= 1.0)
    and (level > 5000 or energy <= 1.01e5)
    and (level >= silence or energy <= 0.997_8e-20)
    and (level < silence or (energy >= 9e-21 and from_energy(F32(energy)) == level))
}

fn converts_well(level: Level) -> Bool {
  require level != gap

  (energy, plain) = (to_energy(level), plain_energy(level))
  9.9e-21 <= energy <= 1.01e20
    and 0.999_9e-20 <= plain <= 1.01e20
    and plain * 0.999_6 <= F64(energy) <= plain * 1.000_4
    and if level == silence { energy <= 1.01e-20 } else { to_energy(level - 1) < energy }
}

// The prover can't follow `pow`, so the compiler tries every level, as it works out a constant.
type Trial { has_passed: Bool }
  claim if @has_passed {
    every level in lowest..=highest { follows_the_formula(level) }
  }
  claim if @has_passed {
    every level in silence..=max_level { converts_well(i16(level)) }
  }

fn Trial.new() -> Trial {
  is_formula = every level in lowest..=highest { follows_the_formula(level) }
  is_close = every level in silence..=max_level { converts_well(i16(level)) }
  Trial { has_passed: is_formula and is_close }
}

const trial = Trial()

pub proof fn plain_energy_is_sound(level: Int) {
  require lowest <= level <= highest

  claim follows_the_formula(level)

  prove trial.has_passed
}

pub proof fn energy_is_sound(level: Level) {
  claim if level == gap { to_energy(level) == F32.infinity() } else { converts_well(level) }

  prove trial.has_passed
}

pub proof fn lower_level_has_less_energy(lower: Level, higher: Level) {
  require lower <= higher, higher != gap
  decreases higher - lower

  claim to_energy(lower) <= to_energy(higher)

  energy_is_sound(higher)
  if lower < higher { lower_level_has_less_energy(lower, higher - 1) }
}

// This leaves out -0.0, whose bits aren't in order with the rest.
pub spec fn is_energy(energy: F32) -> Bool { energy > 0.0 or identical(energy, 0.0) }

pub proof fn less_energy_has_a_lower_level(less: F32, more: F32) {
  require is_energy(less), is_energy(more), less <= more

  claim from_energy(less) <= from_energy(more)

  // Positive floats are in the same order as their bits.
  prove less.bits() <= more.bits() <= 0x7f80_0000

  (low, high) = (i32(less.bits() >> 11), i32(more.bits() >> 11))
  if low >> 12 == high >> 12 {
    logarithm_rises(low & 0xfff, high & 0xfff)
  } else {
    logarithm_rises(low & 0xfff, 0xfff)
  }
}

// Taking decibels off a level scales its energy.
pub proof fn a_reduction_scales_energy(level: Int, reduction: Int) {
  require silence <= level <= max_level, 0 <= reduction <= silence - lowest

  spec scaled = plain_energy(level) * plain_energy(-reduction)
  spec after = plain_energy(level - reduction)
  claim after * 0.999_999 <= scaled <= after * 1.000_001

  scales_step_by_step(level, reduction)
  energy_is_sound(i16(level))
  plain_energy_is_sound(-reduction)
  plain_energy_is_sound(level - reduction)
  error_stays_small(scaled, after, reduction + 1)
}

proof fn error_stays_small(scaled: F64, plain: F64, steps: Int) {
  require 0.0 <= scaled <= 1e22, 1e-51 <= plain <= 1e27, 0 <= steps <= 30_001
  require (scaled - plain).abs() <= plain * F64(steps) * 1e-11

  claim plain * 0.999_999 <= scaled <= plain * 1.000_001

  cases scaled - plain >= 0.0
}

proof fn scales_step_by_step(level: Int, reduction: Int) {
  require silence <= level <= max_level, 0 <= reduction <= silence - lowest
  decreases reduction

  spec after = plain_energy(level - reduction)
  claim (plain_energy(level) * plain_energy(-reduction) - after).abs()
    <= after * F64(reduction + 1) * 1e-11

  energy_is_sound(i16(level))
  plain_energy_is_sound(-reduction)
  plain_energy_is_sound(level - reduction)
  if reduction == 0 {
    prove identical(plain_energy(-reduction), 1.0)
    return
  }

  scales_step_by_step(level, reduction - 1)
  plain_energy_is_sound(1 - reduction)
  plain_energy_is_sound(level - reduction + 1)
  (energy, factor, next_factor) =
    (plain_energy(level), plain_energy(1 - reduction), plain_energy(-reduction))
  scaling_keeps_a_step(energy, factor, next_factor)
  error_grows_slowly(
    energy * factor,
    energy * next_factor,
    plain_energy(level - reduction + 1),
    after,
    reduction,
  )
}

proof fn scaling_keeps_a_step(energy: F64, factor: F64, next: F64) {
  require 0.99e-20 <= energy <= 1.01e20, 9e-31 <= factor <= 1.0, 9e-31 <= next <= 1.0
  require (next * growth - factor).abs() <= factor * 1e-12

  claim (energy * next * growth - energy * factor).abs() <= energy * factor * 2e-12
  claim 1e-52 <= energy * factor <= 1e22, 1e-52 <= energy * next <= 1e22
}

proof fn error_grows_slowly(
  scaled: F64,
  next_scaled: F64,
  plain: F64,
  next_plain: F64,
  steps: Int,
) {
  require 1e-52 <= scaled <= 1e22, 1e-52 <= next_scaled <= 1e22, 0 <= steps <= 30_000
  require 1e-51 <= plain <= 1e27, 1e-51 <= next_plain <= 1e27
  require (next_scaled * growth - scaled).abs() <= scaled * 2e-12
  require (next_plain * growth - plain).abs() <= plain * 1e-12
  require (scaled - plain).abs() <= plain * F64(steps) * 1e-11

  claim (next_scaled - next_plain).abs() <= next_plain * F64(steps + 1) * 1e-11
}

// If an energy is nearly a plain one, its level is within 0.02 dB of that one's.
pub proof fn level_is_near(energy: F32, plain: F64) {
  require 0.998e-20 <= energy <= 1e26, 0.0 <= plain <= 1e26
  require (F64(energy) - plain).abs() <= plain * 0.000_7

  spec level = Int(from_energy(energy))
  claim plain_energy(level - 2) <= plain <= plain_energy(level + 2)

  less_energy_has_a_lower_level(energy, 1e26)
  prove silence <= level <= 26_000
  plain_energy_is_sound(level - 2)
  plain_energy_is_sound(level - 1)
  plain_energy_is_sound(level + 1)
  plain_energy_is_sound(level + 2)
  (below, above) = (F32(plain_energy(level - 1)), F32(plain_energy(level + 1)))
  if energy <= below { less_energy_has_a_lower_level(energy, below) }
  if 0.0 < above <= energy { less_energy_has_a_lower_level(above, energy) }
  prove below < energy < above
  a_step_outweighs_the_error(energy, plain, plain_energy(level - 2), plain_energy(level - 1))
  a_step_outweighs_the_error(energy, plain, plain_energy(level + 1), plain_energy(level + 2))
}

proof fn a_step_outweighs_the_error(energy: F32, plain: F64, lower: F64, higher: F64) {
  require 0.998e-20 <= energy <= 1e26, 0.0 <= plain <= 1e26
  require (F64(energy) - plain).abs() <= plain * 0.000_7
  require 1e-51 <= lower <= 1e27, 1e-51 <= higher <= 1e27
  require (lower * growth - higher).abs() <= higher * 1e-12

  claim if F32(higher) < energy { lower <= plain }
  claim if energy < F32(lower) { plain <= higher }
}

proof fn logarithm_rises(low: i32, high: i32) {
  require 0 <= low <= high <= 0xfff
  decreases high - low

  claim logarithm(low) <= logarithm(high)

  if low < high {
    prove logarithm(high - 1) <= logarithm(high)
    logarithm_rises(low, high - 1)
  }
}
