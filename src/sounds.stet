// What's heard in one cell, and the level that it adds up to. None of this runs: it's the model
// that the claims hold the vector code to.
part proofs/accuracy

import ./levels { Level, gap, plain_energy }
import ./mixing { ByPeriod, Hours, Penalty, Period, Weight, Weights }

// One source's levels, or none if the city doesn't have that source.
pub type Heard = ByPeriod<Level>?

pub spec data Sounds { road: Heard, rail: Heard, aircraft: Heard }

pub spec fn period_energy(heard: Heard, period: Period, weights: Weights) -> F32 {
  by_period = heard else return 0.0
  weights.at(period) * levels.to_energy(by_period.at(period))
}

pub spec fn daily_energy(heard: Heard, weights: Weights) -> F32 {
  by_period = heard else return 0.0
  weights.day * levels.to_energy(by_period.day)
    + weights.evening * levels.to_energy(by_period.evening)
    + weights.night * levels.to_energy(by_period.night)
}

pub spec fn Sounds.energy(self, weights: Weights) -> F32 {
  daily_energy(@road, weights) + daily_energy(@rail, weights) + daily_energy(@aircraft, weights)
}

pub spec fn Sounds.level(self, weights: Weights) -> i16 { levels.from_energy(@energy(weights)) }

pub spec fn Sounds.loudest(self, weights: Weights) -> Int {
  if @has_gap() { return mixing.no_source }
  mixing.first_greatest([
    daily_energy(@road, weights),
    daily_energy(@rail, weights),
    daily_energy(@aircraft, weights),
  ])
}

pub spec fn lacks_data(heard: Heard) -> Bool {
  heard is some(it) and (it.day == gap or it.evening == gap or it.night == gap)
}

pub spec fn Sounds.has_gap(self) -> Bool {
  lacks_data(@road) or lacks_data(@rail) or lacks_data(@aircraft)
}

// A cell's level is unknown if any source has a gap in any period, and only then.
pub proof fn only_a_gap_lacks_data(sounds: Sounds, weights: Weights) {
  claim (sounds.level(weights) == gap) == sounds.has_gap()
  claim if sounds.has_gap() {
    sounds.energy(weights) == F32.infinity()
  } else {
    0.0 <= sounds.energy(weights) <= 9.5e25
  }

  daily_energy_is_in_range(sounds.road, weights)
  daily_energy_is_in_range(sounds.rail, weights)
  daily_energy_is_in_range(sounds.aircraft, weights)
  sum_is_in_range(
    daily_energy(sounds.road, weights),
    daily_energy(sounds.rail, weights),
    daily_energy(sounds.aircraft, weights),
  )
}

pub spec fn is_quieter(quieter: Heard, louder: Heard) -> Bool {
  (some(low), some(high)) = (quieter, louder) else return quieter == louder
  low.day <= high.day
    and low.evening <= high.evening
    and low.night <= high.night
    and lacks_data(low) == lacks_data(high)
}

// No conversion, weight, sum or rounding turns lower levels into a higher daily one.
pub proof fn quieter_has_a_lower_level(quieter: Sounds, louder: Sounds, weights: Weights) {
  require is_quieter(quieter.road, louder.road), is_quieter(quieter.rail, louder.rail)
  require is_quieter(quieter.aircraft, louder.aircraft)

  claim quieter.level(weights) <= louder.level(weights)
  claim (quieter.level(weights) == gap) == (louder.level(weights) == gap)

  only_a_gap_lacks_data(quieter, weights)
  only_a_gap_lacks_data(louder, weights)
  if louder.has_gap() or quieter == louder { return }
  quieter_has_less_energy(quieter.road, louder.road, weights)
  quieter_has_less_energy(quieter.rail, louder.rail, weights)
  quieter_has_less_energy(quieter.aircraft, louder.aircraft, weights)
  adding_keeps_order(
    daily_energy(quieter.road, weights),
    daily_energy(quieter.rail, weights),
    daily_energy(quieter.aircraft, weights),
    daily_energy(louder.road, weights),
    daily_energy(louder.rail, weights),
    daily_energy(louder.aircraft, weights),
  )
  levels.less_energy_has_a_lower_level(quieter.energy(weights), louder.energy(weights))
}

proof fn quieter_has_less_energy(quieter: Heard, louder: Heard, weights: Weights) {
  require is_quieter(quieter, louder), not lacks_data(louder)

  claim 0.0 <= daily_energy(quieter, weights) <= daily_energy(louder, weights) <= 3.1e25
  claim quieter is none or daily_energy(quieter, weights) >= 1e-22

  daily_energy_is_in_range(quieter, weights)
  daily_energy_is_in_range(louder, weights)
  if quieter is some(low) and louder is some(high) {
    weighting_keeps_order(low.day, high.day, weights.day)
    weighting_keeps_order(low.evening, high.evening, weights.evening)
    weighting_keeps_order(low.night, high.night, weights.night)

    // The prover can find this by itself, but takes half a minute.
    adding_keeps_order(
      period_energy(low, :day, weights),
      period_energy(low, :evening, weights),
      period_energy(low, :night, weights),
      period_energy(high, :day, weights),
      period_energy(high, :evening, weights),
      period_energy(high, :night, weights),
    )
  }
}

proof fn weighting_keeps_order(low: Level, high: Level, weight: Weight) {
  require low <= high, high != gap

  claim 0.0 <= weight * levels.to_energy(low) <= weight * levels.to_energy(high) <= 1.1e25

  levels.energy_is_sound(low)
  levels.energy_is_sound(high)
  levels.lower_level_has_less_energy(low, high)
}

proof fn adding_keeps_order(a: F32, b: F32, c: F32, more_a: F32, more_b: F32, more_c: F32) {
  require 0.0 <= a <= more_a <= 3.1e25, 0.0 <= b <= more_b <= 3.1e25, 0.0 <= c <= more_c <= 3.1e25

  claim a + b + c <= more_a + more_b + more_c
  claim if a >= 1e-22 or b >= 1e-22 or c >= 1e-22 { 0.0 < a + b + c }
}

proof fn sum_is_in_range(road: F32, rail: F32, aircraft: F32) {
  require road >= 0.0, rail >= 0.0, aircraft >= 0.0

  spec total = road + rail + aircraft
  claim total >= road, total >= rail, total >= aircraft
  claim if road <= 3.1e25 and rail <= 3.1e25 and aircraft <= 3.1e25 { total <= 9.5e25 }
}

pub proof fn periods_make_a_day(heard: Heard, weights: Weights) {
  claim identical(
    daily_energy(heard, weights),
    period_energy(heard, :day, weights)
      + period_energy(heard, :evening, weights)
      + period_energy(heard, :night, weights),
  )
}

pub proof fn daily_energy_is_in_range(heard: Heard, weights: Weights) {
  spec energy = daily_energy(heard, weights)
  claim if lacks_data(heard) {
    energy == F32.infinity()
  } else {
    heard is none or 1e-22 <= energy <= 3.1e25
  }

  if heard is some(it) {
    levels.energy_is_sound(it.day)
    levels.energy_is_sound(it.evening)
    levels.energy_is_sound(it.night)
  }
}
