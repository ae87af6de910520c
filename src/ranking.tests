import ./bands { Residents }
import ./cities { CitySize, Plan }
import ./exposure { City }
import ./levels { Decibels, Level }
import ./mixing { ByPeriod, Hours, Penalty, Source, Weights }
import ./quieting { Reduction }

test "proposals that tie share a rank, and keep the study's order" {
  expect places([5, 9, 0, 5]).map(place => (place.proposal, place.rank))
    == [(1, 1), (0, 2), (3, 2), (2, 4)]
  expect places([]).is_empty()
}

// The room has had a different tile first, of which nothing may be left in its lists.
fn count_city(city: City, proposals: [Proposal], areas: Areas, limit: Limit) -> Counts {
  tile = Tile { city, areas }
  counter = Counter(proposals, limit)
  var room = Room(tile), other = copy tile
  other.city.residents.fill(1)
  _ = counter.count_tile(other, edit room)
  counter.count_tile(tile, edit room)
}

type TestLimit = Int where 6000 <= it <= 7500

test "a proposal's count is the change in the quietest band of its own map" (
  size: CitySize,
  seed: u32,
  plans: [Plan; 2],
  hundredths: TestLimit,
) {
  var city = cities.random_city(size, seed)
  if each(false, true) {
    for edit people in city.residents {
      if people % 4 != 0 { people = 0 }
    }
  }

  areas = cities.random_areas(size, seed)
  limit = Decibels.units(hundredths)
  proposals = plans.map(plan => Proposal { name: "", measures: plan.measures() })
  today = exposure.survey(city, [limit]).tally
  helped = proposals.map(proposal => {
    var quieter = copy city
    quieting.quiet_city(edit quieter, proposal.measures, areas)
    exposure.survey(quieter, [limit]).tally.by_band[0] - today.by_band[0]
  })

  expect count_city(city, proposals, areas, limit)
    == Counts(today.by_band[1], today.lacking_data, helped)
}

test "a measure whose area is only in the last tile helps the residents there" {
  city = cities.random_city(:over_two_tiles, 1)
  measures = Source.all.map(source => Measure { source, reduction_db: 50, area: "end" })
  today = exposure.survey(city, [55]).bands
  var expected = 0
  for cell in today.size - 20..today.size {
    if today[cell] == 1 { expected += city.residents[cell] }
  }

  areas = cities.random_areas(:over_two_tiles, 1)
  expect expected > 0
  expect count_city(city, [Proposal { name: "", measures }], areas, 55).helped == [expected]
}

// The levels rise by hundredths, so some cells end exactly at the limit and some just beside it.
test "estimates never change a count, at any limit and however deep the reductions" (
  limit: Limit,
  reductions: [Reduction; 2],
  penalties: ByPeriod<Penalty>,
) {
  ramp = List<Level>.filled_by(
    2001,
    at => i16(
      (limit.units + reductions[0].units - penalties.day.units + at - 1000).clamp(
        levels.silence, levels.max_level,
      )
    ),
  )
  var sources = Map<Source, ByPeriod<List<Level>>>()
  sources[:rail] = ByPeriod { day: ramp, evening: ramp, night: ramp }
  weights = Weights(
    ByPeriod<Hours> { day: 12, evening: 4, night: 8 },
    ByPeriod<Penalty> { ..penalties, evening: penalties.day },
  )
  var city = City { residents: List<Residents>.filled(ramp.size, 1), sources, weights }
  measures: List<Measure> = [
    Measure { source: :rail, reduction_db: reductions[0], area: none },
    Measure { source: :rail, reduction_db: reductions[1], periods: [:night], area: none },
  ]

  counts = count_city(city, [Proposal { name: "", measures }], Map(), limit)
  today = exposure.survey(city, [limit]).tally
  quieting.quiet_city(edit city, measures, Map())
  expect counts.helped == [exposure.survey(city, [limit]).tally.by_band[0] - today.by_band[0]]
}
