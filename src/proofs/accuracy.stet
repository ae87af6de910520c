// A cell's level is close to the plain calculation's.
part of sounds

// One period's part of the daily energy, as README.md defines it, in F64.
spec fn plain_part(level: Level, hours: Hours, penalty: Penalty) -> F64 {
  F64(hours) / 24.0 * plain_energy(penalty.units) * plain_energy(level)
}

spec fn plain_daily(heard: Heard, hours: ByPeriod<Hours>, penalties: ByPeriod<Penalty>) -> F64 {
  by_period = heard else return 0.0
  plain_part(by_period.day, hours.day, penalties.day)
    + plain_part(by_period.evening, hours.evening, penalties.evening)
    + plain_part(by_period.night, hours.night, penalties.night)
}

// The plain total lies between the energies of the levels 0.02 dB below and above the cell's.
pub proof fn level_is_accurate(
  sounds: Sounds,
  hours: ByPeriod<Hours>,
  penalties: ByPeriod<Penalty>,
  weights: Weights,
) {
  require weights.are_for(hours, penalties)
  require hours.day + hours.evening + hours.night == 24, not sounds.has_gap()
  require sounds.road is not none or sounds.rail is not none or sounds.aircraft is not none

  spec level = sounds.level(weights)
  spec road = plain_daily(sounds.road, hours, penalties)
  spec rail = plain_daily(sounds.rail, hours, penalties)
  spec aircraft = plain_daily(sounds.aircraft, hours, penalties)
  claim plain_energy(level - 2) <= road + rail + aircraft <= plain_energy(level + 2)

  daily_is_accurate(sounds.road, hours, penalties, weights)
  daily_is_accurate(sounds.rail, hours, penalties, weights)
  daily_is_accurate(sounds.aircraft, hours, penalties, weights)
  sources_add_up(
    daily_energy(sounds.road, weights),
    daily_energy(sounds.rail, weights),
    daily_energy(sounds.aircraft, weights),
    road,
    rail,
    aircraft,
  )
  levels.level_is_near(sounds.energy(weights), road + rail + aircraft)
}

spec fn is_near(energy: F32, plain: F64, tolerance: F64) -> Bool {
  0.0 <= energy <= 1e26
    and 0.0 <= plain <= 1e26
    and plain * (1.0 - tolerance) - tolerance * 1e-30 <= F64(energy)
    and F64(energy) <= plain * (1.0 + tolerance) + tolerance * 1e-30
}

proof fn daily_is_accurate(
  heard: Heard,
  hours: ByPeriod<Hours>,
  penalties: ByPeriod<Penalty>,
  weights: Weights,
) {
  require weights.are_for(hours, penalties)
  require hours.day + hours.evening + hours.night == 24, not lacks_data(heard)

  spec plain = plain_daily(heard, hours, penalties)
  claim is_near(daily_energy(heard, weights), plain, 0.000_6) and plain <= 3.1e25
  claim heard is none or plain >= 0.999e-20

  if heard is some(it) {
    // Each period's part is accurate, and so is their sum.
    part_is_accurate(it.day, hours.day, penalties.day, weights.day)
    part_is_accurate(it.evening, hours.evening, penalties.evening, weights.evening)

    // The prover can do without this last part, but the sum rests on all three.
    part_is_accurate(it.night, hours.night, penalties.night, weights.night)
    periods_add_up(
      weights.day * levels.to_energy(it.day),
      weights.evening * levels.to_energy(it.evening),
      weights.night * levels.to_energy(it.night),
      plain_part(it.day, hours.day, penalties.day),
      plain_part(it.evening, hours.evening, penalties.evening),
      plain_part(it.night, hours.night, penalties.night),
      hours,
    )
  }
}

spec fn is_part(energy: F32, plain: F64, hours: Hours) -> Bool {
  is_near(energy, plain, 0.000_5) and F64(hours) * 4.165e-22 <= plain <= 1e25
}

proof fn part_is_accurate(level: Level, hours: Hours, penalty: Penalty, weight: Weight) {
  require level != gap, mixing.is_weight_for(weight, hours, penalty)

  claim is_part(weight * levels.to_energy(level), plain_part(level, hours, penalty), hours)

  levels.energy_is_sound(level)
  levels.plain_energy_is_sound(penalty.units)
  weighting_is_accurate(
    levels.to_energy(level),
    plain_energy(level),
    hours,
    plain_energy(penalty.units),
  )
}

proof fn weighting_is_accurate(energy: F32, plain: F64, hours: Hours, penalty: F64) {
  require 0.999_9e-20 <= plain <= 1.01e20, 1.0 <= penalty <= 1.01e5, 9.9e-21 <= energy <= 1.01e20
  require plain * 0.999_6 <= F64(energy) <= plain * 1.000_4

  spec weight = F64(hours) / 24.0 * penalty
  claim is_part(F32(weight) * energy, weight * plain, hours)
}

proof fn periods_add_up(
  a: F32,
  b: F32,
  c: F32,
  day: F64,
  evening: F64,
  night: F64,
  hours: ByPeriod<Hours>,
) {
  require hours.day + hours.evening + hours.night == 24
  require is_part(a, day, hours.day),
    is_part(b, evening, hours.evening),
    is_part(c, night, hours.night)

  claim is_near(a + b + c, day + evening + night, 0.000_6)
  claim 0.999e-20 <= day + evening + night <= 3.1e25
}

proof fn sources_add_up(a: F32, b: F32, c: F32, road: F64, rail: F64, aircraft: F64) {
  require is_near(a, road, 0.000_6), is_near(b, rail, 0.000_6), is_near(c, aircraft, 0.000_6)
  require road <= 3.1e25, rail <= 3.1e25, aircraft <= 3.1e25
  require road >= 0.999e-20 or rail >= 0.999e-20 or aircraft >= 0.999e-20

  spec plain = road + rail + aircraft
  claim 0.998e-20 <= a + b + c <= 1e26 and 0.0 <= plain <= 1e26
  claim (F64(a + b + c) - plain).abs() <= plain * 0.000_7
}
