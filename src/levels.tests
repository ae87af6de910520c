// The margin in estimates.stet relies on this.
test "every level's energy is within 0.002 dB of the plain formula's" {
  for level in silence..=max_level {
    error = 10.0 * F64(to_energy(i16(level))).log10() - F64(level) / 100.0
    expect error.abs() < 0.002
  }
}

test "every level has more energy than the one below it" {
  for level in silence..max_level { expect to_energy(i16(level)) < to_energy(i16(level + 1)) }
}

test "every level comes back from its energy" {
  for level in silence..=max_level { expect from_energy(to_energy(i16(level))) == level }
}

// `from_energy` ignores a float's last 11 bits, so the first and last floats of each run of 2,048
// stand for all of it.
const run = 1 << 11

test "every energy's level is within 0.007 dB of the plain formula's" {
  for first in Int(F32(1e-20).bits()) / run * run..Int(F32(1e26).bits()) by run {
    for bits in [first, first + run - 1] {
      energy = F32.from_bits(u32(bits))
      error = F64(from_energy(energy)) / 100.0 - 10.0 * F64(energy).log10()
      expect error.abs() < 0.007
    }
  }
}

test "more energy never has a lower level, from none to infinity" {
  var previous = from_energy(0.0)
  for bits in 0..=Int(F32.infinity().bits()) by run {
    level = from_energy(F32.from_bits(u32(bits)))
    expect level >= previous
    previous = level
  }
}

expect to_energy(gap) == F32.infinity()
expect from_energy(F32.infinity()) == gap
