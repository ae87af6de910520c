// What some measures come to, in a place that's inside some of their areas.
import ./levels { max_level, silence }
import ./mixing { ByPeriod, Period, Source }
import ./quieting { Measure }

// This takes any level down to silence, so a deeper cut does no more.
const deepest = max_level - silence

// Hundredths of a decibel.
pub type Cut = u16 where it <= deepest

pub data Cuts { road: ByPeriod<Cut>, rail: ByPeriod<Cut>, aircraft: ByPeriod<Cut> }

pub spec fn reaches(measure: Measure, inside: [Text]) -> Bool {
  name = measure.area else return true
  inside.has(name)
}

pub spec fn taken_off(measures: [Measure], inside: [Text], source: Source, period: Period) -> Int {
  claim result >= 0

  measures.sum(measure => {
    applies = measure.source == source and measure.periods.has(period) and reaches(measure, inside)
    if applies { measure.reduction_db.units } else { 0 }
  })
}

pub spec fn of_source(measures: [Measure], inside: [Text], source: Source) -> ByPeriod<Cut> {
  ByPeriod<Cut> {
    day: u16(min(taken_off(measures, inside, source, :day), deepest)),
    evening: u16(min(taken_off(measures, inside, source, :evening), deepest)),
    night: u16(min(taken_off(measures, inside, source, :night), deepest)),
  }
}

pub spec fn of(measures: [Measure], inside: [Text]) -> Cuts {
  opaque

  Cuts {
    road: of_source(measures, inside, :road),
    rail: of_source(measures, inside, :rail),
    aircraft: of_source(measures, inside, :aircraft),
  }
}

pub fn Cuts.new(measures: [Measure], inside: [Text]) -> Cuts {
  claim result == of(measures, inside)

  Cuts {
    road: for_source(measures, inside, :road),
    rail: for_source(measures, inside, :rail),
    aircraft: for_source(measures, inside, :aircraft),
  }
}

fn for_source(measures: [Measure], inside: [Text], source: Source) -> ByPeriod<Cut> {
  ByPeriod<Cut> {
    day: for_period(measures, inside, source, :day),
    evening: for_period(measures, inside, source, :evening),
    night: for_period(measures, inside, source, :night),
  }
}

fn for_period(measures: [Measure], inside: [Text], source: Source, period: Period) -> Cut {
  claim result == min(taken_off(measures, inside, source, period), deepest)

  var total: Cut = 0
  for measure in measures {
    if measure.source != source or not measure.periods.has(period) { continue }
    if measure.area is some(name) and not inside.has(name) { continue }
    total = add(total, u16(measure.reduction_db.units))
  }

  total
}

pub fn Cuts.plus(self, more: Cuts) -> Cuts {
  Cuts {
    road: add_periods(@road, more.road),
    rail: add_periods(@rail, more.rail),
    aircraft: add_periods(@aircraft, more.aircraft),
  }
}

fn add_periods(first: ByPeriod<Cut>, second: ByPeriod<Cut>) -> ByPeriod<Cut> {
  ByPeriod<Cut> {
    day: add(first.day, second.day),
    evening: add(first.evening, second.evening),
    night: add(first.night, second.night),
  }
}

fn add(first: Cut, second: Cut) -> Cut { u16(min(Int(first) + second, deepest)) }

pub proof fn measures_add_up(first: [Measure], second: [Measure], inside: [Text]) {
  claim of(first + second, inside) == of(first, inside).plus(of(second, inside))
}
