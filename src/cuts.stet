// What some measures come to, in a place that's inside some of their areas.
import ./levels { max_level, silence }
import ./mixing { ByPeriod, Period, Source }
import ./quieting { Measure, Target }

// This takes any level down to silence, so a deeper cut does no more.
const deepest = max_level - silence

// Hundredths of a decibel.
pub type Depth = u16 where it <= deepest

// A level is brought down to `target`, and then `depth` comes off.
pub data Cut { target: Target = max_level, depth: Depth = 0 }

pub data Cuts { road: ByPeriod<Cut>, rail: ByPeriod<Cut>, aircraft: ByPeriod<Cut> }

pub spec fn reaches(measure: Measure, inside: [Text]) -> Bool {
  name = measure.area else return true
  inside.has(name)
}

pub spec fn applies(measure: Measure, inside: [Text], source: Source, period: Period) -> Bool {
  measure.source == source and measure.periods.has(period) and reaches(measure, inside)
}

pub spec fn lowest_target(
  measures: [Measure],
  inside: [Text],
  source: Source,
  period: Period,
) -> Target {
  claim every measure in measures {
    if applies(measure, inside, source, period) and measure.target_db is some(target) {
      result <= target.units
    }
  }

  claim result == max_level or any measure in measures {
    applies(measure, inside, source, period)
      and measure.target_db is some(target)
      and result == target.units
  }

  last = measures.last() else return max_level
  earlier = lowest_target(measures[..measures.size - 1], inside, source, period)
  target = last.target_db else return earlier
  if applies(last, inside, source, period) { min(earlier, i16(target.units)) } else { earlier }
}

pub spec fn taken_off(measures: [Measure], inside: [Text], source: Source, period: Period) -> Int {
  claim result >= 0

  measures.sum(measure => {
    if applies(measure, inside, source, period) { measure.reduction_db?.units else 0 } else { 0 }
  })
}

pub spec fn of_period(measures: [Measure], inside: [Text], source: Source, period: Period) -> Cut {
  Cut {
    target: lowest_target(measures, inside, source, period),
    depth: u16(min(taken_off(measures, inside, source, period), deepest)),
  }
}

pub spec fn of_source(measures: [Measure], inside: [Text], source: Source) -> ByPeriod<Cut> {
  ByPeriod<Cut> {
    day: of_period(measures, inside, source, :day),
    evening: of_period(measures, inside, source, :evening),
    night: of_period(measures, inside, source, :night),
  }
}

pub spec fn of(measures: [Measure], inside: [Text]) -> Cuts {
  opaque

  Cuts {
    road: of_source(measures, inside, :road),
    rail: of_source(measures, inside, :rail),
    aircraft: of_source(measures, inside, :aircraft),
  }
}

pub fn Cuts.new(measures: [Measure], inside: [Text]) -> Cuts {
  claim result == of(measures, inside)

  Cuts {
    road: for_source(measures, inside, :road),
    rail: for_source(measures, inside, :rail),
    aircraft: for_source(measures, inside, :aircraft),
  }
}

fn for_source(measures: [Measure], inside: [Text], source: Source) -> ByPeriod<Cut> {
  ByPeriod<Cut> {
    day: for_period(measures, inside, source, :day),
    evening: for_period(measures, inside, source, :evening),
    night: for_period(measures, inside, source, :night),
  }
}

fn for_period(measures: [Measure], inside: [Text], source: Source, period: Period) -> Cut {
  claim result == of_period(measures, inside, source, period)

  var total = Cut {}
  for measure in measures {
    if measure.source != source or not measure.periods.has(period) { continue }
    if measure.area is some(name) and not inside.has(name) { continue }
    if measure.target_db is some(target) { total = add(total, Cut { target: i16(target.units) }) }
    if measure.reduction_db is some(reduction) {
      total = add(total, Cut { depth: u16(reduction.units) })
    }
  }

  total
}

pub fn Cuts.plus(self, more: Cuts) -> Cuts {
  Cuts {
    road: add_periods(@road, more.road),
    rail: add_periods(@rail, more.rail),
    aircraft: add_periods(@aircraft, more.aircraft),
  }
}

fn add_periods(first: ByPeriod<Cut>, second: ByPeriod<Cut>) -> ByPeriod<Cut> {
  ByPeriod<Cut> {
    day: add(first.day, second.day),
    evening: add(first.evening, second.evening),
    night: add(first.night, second.night),
  }
}

fn add(first: Cut, second: Cut) -> Cut {
  Cut {
    target: min(first.target, second.target),
    depth: u16(min(Int(first.depth) + second.depth, deepest)),
  }
}

pub proof fn measures_add_up(first: [Measure], second: [Measure], inside: [Text]) {
  claim of(first + second, inside) == of(first, inside).plus(of(second, inside))
}

pub proof fn order_is_ignored(measures: [Measure], same: [Measure], inside: [Text]) {
  require is_permutation(measures, same)

  claim of(measures, inside) == of(same, inside)

  prove every source: Source {
    every period: Period {
      of_period(measures, inside, source, period) == of_period(same, inside, source, period)
    }
  }
}
