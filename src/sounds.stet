// What's heard in one cell, and the level that it adds up to. None of this runs: it's the model
// that the claims hold the vector code to.
import ./levels { Level, gap }
import ./mixing { ByPeriod, Weights }

// One source's levels, or none if the city doesn't have that source.
pub type Heard = ByPeriod<Level>?

pub spec data Sounds { road: Heard, rail: Heard, aircraft: Heard }

pub spec fn daily_energy(heard: Heard, weights: Weights) -> F32 {
  by_period = heard else return 0.0
  weights.day * levels.to_energy(by_period.day)
    + weights.evening * levels.to_energy(by_period.evening)
    + weights.night * levels.to_energy(by_period.night)
}

pub spec fn Sounds.energy(self, weights: Weights) -> F32 {
  daily_energy(@road, weights) + daily_energy(@rail, weights) + daily_energy(@aircraft, weights)
}

pub spec fn Sounds.level(self, weights: Weights) -> i16 { levels.from_energy(@energy(weights)) }

pub spec fn lacks_data(heard: Heard) -> Bool {
  heard is some(it) and (it.day == gap or it.evening == gap or it.night == gap)
}

pub spec fn Sounds.has_gap(self) -> Bool {
  lacks_data(@road) or lacks_data(@rail) or lacks_data(@aircraft)
}

// A cell's level is unknown if any source has a gap in any period, and only then.
pub proof fn only_a_gap_lacks_data(sounds: Sounds, weights: Weights) {
  claim (sounds.level(weights) == gap) == sounds.has_gap()
  claim if sounds.has_gap() {
    sounds.energy(weights) == F32.infinity()
  } else {
    0.0 <= sounds.energy(weights) <= 9.5e25
  }

  daily_energy_is_in_range(sounds.road, weights)
  daily_energy_is_in_range(sounds.rail, weights)
  daily_energy_is_in_range(sounds.aircraft, weights)
  sum_is_in_range(
    daily_energy(sounds.road, weights),
    daily_energy(sounds.rail, weights),
    daily_energy(sounds.aircraft, weights),
  )
  if 0.0 < sounds.energy(weights) <= 1e26 {
    levels.less_energy_has_a_lower_level(sounds.energy(weights), 1e26)
  }
}

proof fn sum_is_in_range(road: F32, rail: F32, aircraft: F32) {
  require road >= 0.0, rail >= 0.0, aircraft >= 0.0

  spec total = road + rail + aircraft
  claim total >= road, total >= rail, total >= aircraft
  claim if road <= 3.1e25 and rail <= 3.1e25 and aircraft <= 3.1e25 { total <= 9.5e25 }
}

proof fn daily_energy_is_in_range(heard: Heard, weights: Weights) {
  spec energy = daily_energy(heard, weights)
  claim if lacks_data(heard) {
    energy == F32.infinity()
  } else {
    heard is none or 1e-22 <= energy <= 3.1e25
  }

  if heard is some(it) {
    levels.energy_is_sound(it.day)
    levels.energy_is_sound(it.evening)
    levels.energy_is_sound(it.night)
  }
}
