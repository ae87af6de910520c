import ./cities { CitySize, Plan }
import ./exposure { City }
import ./levels { Decibels }

test "proposals that tie share a rank, and keep the study's order" {
  expect places([5, 9, 0, 5]).map(place => (place.proposal, place.rank))
    == [(1, 1), (0, 2), (3, 2), (2, 4)]
  expect places([]).is_empty()
}

test "only residents who cross the limit are helped" {
  before: [i16; 5] = [5500, 5500, 5499, 7000, gap]
  after: [i16; 5] = [5499, 5500, 4000, 5600, gap]
  expect brought_below(before, after, [1, 20, 300, 4000, 50_000], 5500) == 1
}

// The counter has had a different tile first, of which nothing may be left in its lists.
fn count_city(city: City, proposals: [Proposal], areas: Areas, limit: Limit) -> Counts {
  tile = Tile { city, areas }
  var counter = Counter(tile, proposals), other = copy tile
  zeros = copy counter.counts
  other.city.residents.fill(1)
  counter.add(other, proposals, 0)
  counter.counts = zeros
  counter.add(tile, proposals, i16(limit.units))
  counter.counts
}

type TestLimit = Int where 6000 <= it <= 7500

test "a proposal's count is the change in the quietest band of its own map" (
  size: CitySize,
  seed: u32,
  plans: [Plan; 2],
  hundredths: TestLimit,
) {
  var city = cities.random_city(size, seed)
  if each(false, true) {
    for edit people in city.residents {
      if people % 4 != 0 { people = 0 }
    }
  }

  areas = cities.random_areas(size, seed)
  limit = Decibels.units(hundredths)
  proposals = plans.map(plan => Proposal { name: "", measures: plan.measures() })
  today = exposure.survey(city, [limit]).tally
  helped = proposals.map(proposal => {
    var quieter = copy city
    quieting.quiet_city(edit quieter, proposal.measures, areas)
    exposure.survey(quieter, [limit]).tally.by_band[0] - today.by_band[0]
  })

  expect count_city(city, proposals, areas, limit)
    == Counts { exposed: today.by_band[1], lacking_data: today.lacking_data, helped }
}

test "a measure whose area is only in the last tile helps the residents there" {
  city = cities.random_city(:over_two_tiles, 1)
  measures = Source.all.map(source => Measure { source, reduction_db: 50, area: "end" })
  today = exposure.survey(city, [55]).bands
  var expected = 0
  for cell in today.size - 20..today.size {
    if today[cell] == 1 { expected += city.residents[cell] }
  }

  areas = cities.random_areas(:over_two_tiles, 1)
  expect expected > 0
  expect count_city(city, [Proposal { name: "", measures }], areas, 55).helped == [expected]
}
