// The vector loops that weight a source's periods, and add the sources together.
//
// They only add energies and multiply them by positive weights, in a fixed order. Rounding can't
// make such a total grow when one of its parts shrinks, which is why quieting never raises a level.
import masks
import cpu/simd512
import ./levels { Decibels, Level }
import ./sounds

pub type Source = road | rail | aircraft
pub type Period = day | evening | night

pub data ByPeriod<T> { day: T, evening: T, night: T }

pub fn ByPeriod.at<T: Any>(self, period: Period) -> edit T {
  match period {
    :day => @day
    :evening => @evening
    :night => @night
  }
}

pub type Hours = Int where 1 <= it <= 22
pub type Penalty = Decibels where 0 <= it <= 50

// What a period's energy is multiplied by: its share of the 24 hours, and its penalty.
pub type Weight = F32 where 0.04 <= it <= 100_000.0

pub type Weights {
  pub readonly day: Weight,
  pub readonly evening: Weight,
  pub readonly night: Weight,
}

pub spec fn is_weight_for(found: F32, hours: Hours, penalty: Penalty) -> Bool {
  identical(found, F32(F64(hours) / 24.0 * levels.plain_energy(penalty.units)))
}

pub spec fn Weights.are_for(self, hours: ByPeriod<Hours>, penalties: ByPeriod<Penalty>) -> Bool {
  is_weight_for(@day, hours.day, penalties.day)
    and is_weight_for(@evening, hours.evening, penalties.evening)
    and is_weight_for(@night, hours.night, penalties.night)
}

pub fn Weights.new(hours: ByPeriod<Hours>, penalties: ByPeriod<Penalty>) -> Weights {
  claim result.are_for(hours, penalties)

  Weights {
    day: weight(hours.day, penalties.day),
    evening: weight(hours.evening, penalties.evening),
    night: weight(hours.night, penalties.night),
  }
}

fn weight(hours: Hours, penalty: Penalty) -> Weight {
  F32(F64(hours) / 24.0 * levels.plain_energy(penalty.units))
}

pub fn Weights.at(self, period: Period) -> Weight {
  match period {
    :day => @day
    :evening => @evening
    :night => @night
  }
}

// Works out one source's energy in each cell, over the whole day.
pub simd fn daily_energy(
  day: [Level],
  evening: [Level],
  night: [Level],
  weights: Weights,
  edit out: [F32],
) {
  require day.size == out.size, evening.size == out.size, night.size == out.size

  claim every i in 0..out.size {
    identical(
      out[i],
      sounds.daily_energy(
        ByPeriod<Level> { day: day[i], evening: evening[i], night: night[i] },
        weights,
      ),
    )
  }

  simd512.enable()
  var at = 0
  while at + group_size <= out.size {
    (days, evenings, nights) =
      (day[at..at + group_size], evening[at..at + group_size], night[at..at + group_size])

    // A source often has no data, or the level that's assumed for none, in wide stretches.
    if at > 0
        and is_all(days, day[at - 1])
        and is_all(evenings, evening[at - 1])
        and is_all(nights, night[at - 1]) {
      same = out[at - 1]
      for i in 0..group_size { out[at + i] = same }
    } else {
      var sums = [F32(0); group_size]
      for i in 0..group_size { sums[i] = weights.day * levels.to_energy(days[i]) }
      for i in 0..group_size { sums[i] += weights.evening * levels.to_energy(evenings[i]) }
      for i in 0..group_size {
        out[at + i] = sums[i] + weights.night * levels.to_energy(nights[i])
      }
    }

    at += group_size
  }

  for i in at..out.size { out[i] = weights.sum(day[i], evening[i], night[i]) }
}

// Works out one period's part of that.
pub simd fn period_energy(cells: [Level], period: Period, weights: Weights, edit out: [F32]) {
  require cells.size == out.size

  claim every i in 0..out.size {
    identical(out[i], weights.at(period) * levels.to_energy(cells[i]))
  }

  simd512.enable()
  factor = weights.at(period)
  for i in 0..out.size { out[i] = factor * levels.to_energy(cells[i]) }
}

// Adds up those parts, to give exactly what `daily_energy` does.
pub simd fn add_periods(day: [F32], evening: [F32], night: [F32], edit out: [F32]) {
  require day.size == out.size, evening.size == out.size, night.size == out.size

  claim every i in 0..out.size { identical(out[i], day[i] + evening[i] + night[i]) }

  simd512.enable()
  for i in 0..out.size { out[i] = day[i] + evening[i] + night[i] }
}

const group_size = 64

inline fn is_all(group: [Level], level: Level) -> Bool {
  require group.size == group_size

  claim if result {
    every lane in 0..group_size { group[lane] == level }
  }

  masks.bitmask_x64(lane => group[lane] != level) == 0
}

pub inline fn Weights.sum(self, day: Level, evening: Level, night: Level) -> F32 {
  @day * levels.to_energy(day)
    + @evening * levels.to_energy(evening)
    + @night * levels.to_energy(night)
}

// Works out each cell's level from the daily energy of its sources.
pub simd fn combine(road: [F32], rail: [F32], aircraft: [F32], edit out: [i16]) {
  require road.size == out.size, rail.size == out.size, aircraft.size == out.size

  claim every i in 0..out.size {
    out[i] == levels.from_energy(road[i] + rail[i] + aircraft[i])
  }

  simd512.enable()
  for i in 0..out.size { out[i] = levels.from_energy(road[i] + rail[i] + aircraft[i]) }
}

// The label of a cell whose loudest source isn't known.
pub const no_source = 255

// The position of the first energy that no other exceeds.
pub spec fn first_greatest(energies: [F32]) -> Int {
  energies.find_where(energy => energies.all(other => other <= energy)) else no_source
}

// Labels each cell with the position of its loudest Source. A tie goes to the earlier one.
pub simd fn label_loudest(road: [F32], rail: [F32], aircraft: [F32], edit out: [u8]) {
  require road.size == out.size, rail.size == out.size, aircraft.size == out.size

  claim every i in 0..out.size {
    (out[i] == no_source) == (road[i] + rail[i] + aircraft[i] == F32.infinity())
  }

  claim every i in 0..out.size {
    if road[i] + rail[i] + aircraft[i] < F32.infinity() {
      out[i] == first_greatest([road[i], rail[i], aircraft[i]])
    }
  }

  simd512.enable()
  for i in 0..out.size {
    is_road = (road[i] >= rail[i]) & (road[i] >= aircraft[i])
    loudest: u8 = if is_road { 0 } else if rail[i] >= aircraft[i] { 1 } else { 2 }
    out[i] = if road[i] + rail[i] + aircraft[i] == F32.infinity() { no_source } else { loudest }
  }
}
