// Sound levels, and their conversion to sound energy and back.
//
// Both conversions are a few multiplications with no table and no call, so that a loop over cells
// becomes vector code. Each has few enough inputs for the tests to try them all.
part proofs/levels

pub type Decibels = Decimal(2)

// A level as a study or the command line gives it.
pub type GivenLevel = Decibels where -200 <= it <= 200

// Levels are kept in hundredths of a decibel. These limits are far beyond any real sound, and keep
// every energy well inside an F32.
pub const silence = -20_000
pub const max_level = 20_000

// Stands for a level that isn't known.
pub const gap = 32_767

// One source's level in one period.
pub type Level = i16 where silence <= it <= max_level or it == gap

// The energy of a level, relative to 0 dB: 10^(decibels / 10).
pub fn plain_energy(hundredths: Int) -> F64 { F64(10.0).pow(F64(hundredths) / 1000.0) }

// Nearly the same, for vector code. A gap's energy is infinite, so that any total that it goes into
// is a gap too.
pub inline fn to_energy(level: Level) -> F32 {
  // The level as a power of two, with 24 bits after the point. 55,733 is 2^24 * log2(10) / 1000.
  octaves = i32(level) * 55_733
  whole = F32.from_bits(u32((octaves >> 24) + 127) << 23)
  fraction = F32(octaves & 0xff_ffff) * (1.0 / 16_777_216.0)

  // A cubic that's within 0.0007 dB of 2^fraction.
  rest = 1.0 + fraction * (0.695_792_36 + fraction * (0.225_159_06 + fraction * 0.079_048_58))
  if level == gap { F32.infinity() } else { whole * rest }
}

// The level of 1 + fraction / 4096, in 1024ths of a hundredth of a decibel, of which an octave has
// 308,255. The quartic is within 0.0005 dB.
inline fn logarithm(fraction: i32) -> i32 {
  require 0 <= fraction <= 0xfff

  var rest: i32 = -24_438
  rest = 97_235 + ((rest * fraction) >> 12)
  rest = -207_847 + ((rest * fraction) >> 12)
  rest = 443_304 + ((rest * fraction) >> 12)
  (rest * fraction) >> 12
}

// The level of an energy in hundredths of a decibel, or `gap` if the energy is infinite.
pub inline fn from_energy(energy: F32) -> i16 {
  // Only the exponent and the first 12 bits of the fraction are read.
  bits = i32(energy.bits() >> 11)
  octaves = (bits >> 12) - 127

  // An infinite energy comes out at 385 dB, and so stops at `gap`. No real total is above 255 dB.
  i16(((octaves * 308_255 + logarithm(bits & 0xfff) + 512) >> 10).clamp(silence, gap))
}
