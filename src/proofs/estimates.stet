// Why the margin is wide enough: each of an estimate's nine parts is close to the exact one, so the
// totals are close too.
part of estimates

spec fn scaled(heard: Heard, period: Period, weights: Weights, left: [F32; 3]) -> F32 {
  sounds.period_energy(heard, period, weights) * left[Int(period)]
}

spec fn with_source(sum: F32, heard: Heard, weights: Weights, left: [F32; 3]) -> F32 {
  sum
    + scaled(heard, :day, weights, left)
    + scaled(heard, :evening, weights, left)
    + scaled(heard, :night, weights, left)
}

spec fn estimated(today: Sounds, weights: Weights, left: Factors) -> F32 {
  road = with_source(0.0, today.road, weights, left[0])
  with_source(with_source(road, today.rail, weights, left[1]), today.aircraft, weights, left[2])
}

spec fn is_within(estimate: F32, exact: F32, share: F64, silent: F64) -> Bool {
  0.0 <= estimate <= 1e28
    and 0.0 <= exact <= 1e28
    and F64(estimate) * (1.0 - share) - silent * 1e-15 <= F64(exact)
    and F64(exact) <= F64(estimate) * (1.0 + share) + silent
}

spec fn is_close_part(estimate: F32, exact: F32) -> Bool {
  opaque

  is_within(estimate, exact, 0.000_83, 1.02e-15)
    and estimate <= 2e25
    and exact <= 2e25
    and is_energy(exact)
}

spec fn is_close(estimate: F32, exact: F32) -> Bool {
  opaque

  is_within(estimate, exact, 0.000_9, 9.5e-15) and is_energy(exact)
}

spec fn judges_rightly(
  limit: i16,
  surely_below: F32,
  surely_not: F32,
  estimate: F32,
  exact: F32,
) -> Bool {
  if levels.from_energy(exact) < limit {
    estimate < surely_not
  } else {
    not (estimate < surely_below)
  }
}

proof fn sure_count_is_exact(
  cells: Sample,
  start: Size,
  after: [F32; group_size],
  left: Factors,
  bounds: Bounds,
  measures: [Measure],
  areas: Areas,
  lanes: Int,
) {
  require 0 <= lanes <= group_size, start + group_size <= cells.levels.size
  require are_factors_for(left, measures)

  spec city = cells.city
  spec before = cells.levels[start..start + group_size]
  spec residents = city.residents[start..start + group_size]

  require every i in 0..group_size {
    identical(after[i], estimated(city.sounds(start + i), city.weights, left))
  }

  require every i in 0..group_size {
    if residents[i] > 0 and bounds.may_help(before[i], after[i]) { after[i] < bounds.surely_below }
  }

  claim quieting.helped(city, measures, areas, bounds.limit, start, start + lanes)
    == range_list(0, lanes)
      .sum(i => if bounds.may_help(before[i], after[i]) { Int(residents[i]) } else { 0 })

  if lanes == 0 { return }
  sure_count_is_exact(cells, start, after, left, bounds, measures, areas, lanes - 1)
  (lane, cell) = (lanes - 1, start + lanes - 1)
  bounds_judge_rightly(bounds, city.sounds(cell), city.weights, left, measures, areas, cell)
  prove quieting.helped_at(city, measures, areas, bounds.limit, cell)
    == if bounds.may_help(before[lane], after[lane]) { Int(residents[lane]) } else { 0 }
}

proof fn bounds_judge_rightly(
  bounds: Bounds,
  today: Sounds,
  weights: Weights,
  left: Factors,
  measures: [Measure],
  areas: Areas,
  cell: Int,
) {
  require are_factors_for(left, measures)

  spec after = quieting.sounds_after(today, measures, areas, cell)
  claim if today.level(weights) != gap {
    judges_rightly(
      bounds.limit,
      bounds.surely_below,
      bounds.surely_not,
      estimated(today, weights, left),
      after.energy(weights),
    )
  }

  sounds.only_a_gap_lacks_data(today, weights)
  if today.has_gap() { return }
  source_is_close(today.road, :road, weights, left, measures, areas, cell)
  source_is_close(today.rail, :rail, weights, left, measures, areas, cell)
  source_is_close(today.aircraft, :aircraft, weights, left, measures, areas, cell)
  total_is_close(
    parts(today.road, after.road, weights, left[0]),
    parts(today.rail, after.rail, weights, left[1]),
    parts(today.aircraft, after.aircraft, weights, left[2]),
  )
  prove is_close(estimated(today, weights, left), after.energy(weights))
}

// One period's energy by each way, and one source's three.
spec data Part { estimate: F32, exact: F32 }
spec data Parts { day: Part, evening: Part, night: Part }

spec fn parts(today: Heard, after: Heard, weights: Weights, left: [F32; 3]) -> Parts {
  Parts {
    day: Part {
      estimate: scaled(today, :day, weights, left),
      exact: sounds.period_energy(after, :day, weights),
    },
    evening: Part {
      estimate: scaled(today, :evening, weights, left),
      exact: sounds.period_energy(after, :evening, weights),
    },
    night: Part {
      estimate: scaled(today, :night, weights, left),
      exact: sounds.period_energy(after, :night, weights),
    },
  }
}

spec fn Parts.are_close(self) -> Bool {
  is_close_part(@day.estimate, @day.exact)
    and is_close_part(@evening.estimate, @evening.exact)
    and is_close_part(@night.estimate, @night.exact)
}

spec fn Parts.added_to(self, sum: F32) -> F32 {
  sum + @day.estimate + @evening.estimate + @night.estimate
}

spec fn Parts.exact(self) -> F32 { @day.exact + @evening.exact + @night.exact }

proof fn total_is_close(road: Parts, rail: Parts, aircraft: Parts) {
  require road.are_close(), rail.are_close(), aircraft.are_close()

  claim is_close(
    aircraft.added_to(rail.added_to(road.added_to(0.0))),
    road.exact() + rail.exact() + aircraft.exact(),
  )

  one_source_is_close(road)
  two_sources_are_close(road.added_to(0.0), road.exact(), rail)
  three_sources_are_close(rail.added_to(road.added_to(0.0)), road.exact() + rail.exact(), aircraft)
}

proof fn one_source_is_close(first: Parts) {
  require first.are_close()

  claim is_within(first.added_to(0.0), first.exact(), 0.000_85, 3.1e-15)
  claim first.added_to(0.0) <= 1e26, first.exact() <= 1e26, is_energy(first.exact())
}

proof fn two_sources_are_close(estimate: F32, exact: F32, second: Parts) {
  require is_within(estimate, exact, 0.000_85, 3.1e-15), estimate <= 1e26, exact <= 1e26
  require second.are_close()

  claim is_within(second.added_to(estimate), exact + second.exact(), 0.000_87, 6.3e-15)
  claim second.added_to(estimate) <= 1e27, exact + second.exact() <= 1e27
}

proof fn three_sources_are_close(estimate: F32, exact: F32, third: Parts) {
  require is_within(estimate, exact, 0.000_87, 6.3e-15), estimate <= 1e27, exact <= 1e27
  require third.are_close()

  claim is_within(third.added_to(estimate), exact + third.exact(), 0.000_9, 9.5e-15)
}

proof fn source_is_close(
  today: Heard,
  source: Source,
  weights: Weights,
  left: Factors,
  measures: [Measure],
  areas: Areas,
  cell: Int,
) {
  require are_factors_for(left, measures), not sounds.lacks_data(today)

  spec after = quieting.heard_after(today, measures, areas, source, cell)
  spec found = parts(today, after, weights, left[Int(source)])
  claim found.are_close()
  claim identical(found.exact(), sounds.daily_energy(after, weights))

  factor_is_for_the_reduction(left, measures, areas, source, :day, cell)
  factor_is_for_the_reduction(left, measures, areas, source, :evening, cell)
  factor_is_for_the_reduction(left, measures, areas, source, :night, cell)
  sounds.periods_make_a_day(after, weights)
  if today is some(heard) {
    part_is_close(
      heard.day,
      quieting.taken_off(measures, areas, source, :day, cell),
      weights.day,
      left[Int(source)][0],
    )
    part_is_close(
      heard.evening,
      quieting.taken_off(measures, areas, source, :evening, cell),
      weights.evening,
      left[Int(source)][1],
    )
    part_is_close(
      heard.night,
      quieting.taken_off(measures, areas, source, :night, cell),
      weights.night,
      left[Int(source)][2],
    )
  }
}

proof fn factor_is_for_the_reduction(
  left: Factors,
  measures: [Measure],
  areas: Areas,
  source: Source,
  period: Period,
  cell: Int,
) {
  require are_factors_for(left, measures)

  spec reduction = quieting.taken_off(measures, areas, source, period, cell)
  claim is_factor_for(left[Int(source)][Int(period)], reduction)

  // This is for a source that the city doesn't have.
  claim is_close_part(0.0 * left[Int(source)][Int(period)], 0.0)

  prove reduction == citywide_reduction(measures, source, period)
  prove Source.all[Int(source)] == source and Period.all[Int(period)] == period
  levels.plain_energy_is_sound(-reduction)
}

proof fn part_is_close(level: Level, reduction: Int, weight: Weight, left: F32) {
  require level != gap, is_factor_for(left, reduction)

  spec before = levels.to_energy(level)
  spec after = levels.to_energy(quieting.less(level, reduction))
  claim is_close_part(weight * before * left, weight * after)

  levels.energy_is_sound(level)
  levels.energy_is_sound(quieting.less(level, reduction))
  levels.plain_energy_is_sound(-reduction)
  levels.plain_energy_is_sound(level - reduction)
  levels.a_reduction_scales_energy(level, reduction)
  scaling_is_close(
    before,
    plain_energy(level),
    plain_energy(-reduction),
    plain_energy(level - reduction),
  )
  lowering_is_close(F64(before) * F64(left), plain_energy(level - reduction), after)
  weighting_stays_close(before, left, after, weight)
}

proof fn scaling_is_close(before: F32, plain: F64, left: F64, plain_after: F64) {
  require 9.9e-21 <= before <= 1.01e20, 9.9e-21 <= plain <= 1.01e20, 9e-31 <= left <= 1.0
  require 1e-51 <= plain_after <= 1e27
  require plain * 0.999_6 <= F64(before) <= plain * 1.000_4
  require plain_after * 0.999_999 <= plain * left <= plain_after * 1.000_001

  claim plain_after * 0.999_59 <= F64(before) * F64(F32(left)) <= plain_after * 1.000_41
  claim 8e-31 <= F32(left) <= 1.0, 1e-52 <= F64(before) * F64(F32(left)) <= 1e21

  prove plain * left * 0.999_599 <= F64(before) * F64(F32(left)) <= plain * left * 1.000_401
}

// The lowered level's energy is near the plain one, unless it stopped at silence.
proof fn lowering_is_close(estimate: F64, plain: F64, after: F32) {
  require 1e-52 <= estimate <= 1e21, 1e-51 <= plain <= 1e27, 9.9e-21 <= after <= 1.01e20
  require plain * 0.999_59 <= estimate <= plain * 1.000_41
  require plain * 0.999_6 <= F64(after), F64(after) <= plain * 1.000_4 or after <= 1.01e-20

  claim estimate * 0.999_18 <= F64(after) <= estimate * 1.000_82 + 1.011e-20
}

proof fn weighting_stays_close(before: F32, left: F32, after: F32, weight: Weight) {
  require 9.9e-21 <= before <= 1.01e20, 9.9e-21 <= after <= 1.01e20, 8e-31 <= left <= 1.0

  spec estimate = F64(before) * F64(left)

  require estimate * 0.999_18 <= F64(after) <= estimate * 1.000_82 + 1.011e-20

  claim is_close_part(weight * before * left, weight * after)
}

proof fn margin_is_enough(at_limit: F32, estimate: F32, exact: F32) {
  require 0.0 <= at_limit <= 1e26, is_close(estimate, exact)

  claim if estimate < at_limit * (1.0 - margin) - left_at_silence { exact < at_limit }
  claim if exact < at_limit and at_limit >= 1e-21 { estimate < at_limit * (1.0 + margin) }
}

// If the level reaches the limit at these bits and not just before, it does from there on.
proof fn divides_energies(bits: u32, limit: i16, energy: F32) {
  require bits <= 0x7f80_0000, is_energy(energy)
  require bits == 0 or levels.from_energy(F32.from_bits(bits - 1)) < limit
  require levels.from_energy(F32.from_bits(bits)) >= limit

  spec least = F32.from_bits(bits)
  claim (levels.from_energy(energy) < limit) == (energy < least) and least >= 0.0

  if energy < least {
    levels.less_energy_has_a_lower_level(energy, F32.from_bits(bits - 1))
  } else {
    // Neither is nan, so the energy is at least this one.
    prove is_energy(least) and least <= energy

    // Levels keep their order on this side of it too.
    levels.less_energy_has_a_lower_level(least, energy)
  }
}
