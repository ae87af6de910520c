import ./cities { CitySize, Plan }
import ./plain

fn quieted(measures: [Measure], period: Period = :day) -> List<Level> {
  var cells: List<Level> = [6000, 6000, gap, -19_900]
  quiet(edit cells, :road, period, measures, Map.of_pairs<Text, List<u8>>([("west", [1, 0, 1, 0])]))
  cells
}

const paving = Measure { source: :road, reduction_db: 3, area: "west" }
const curfew = Measure { source: :road, reduction_db: 1.5, periods: [:night, :night], area: none }

test "a measure only changes its own source, periods and area" {
  expect quieted([paving]) == [5700, 6000, gap, -19_900]
  expect quieted([curfew, Measure { ..paving, source: :rail }]) == [6000, 6000, gap, -19_900]
}

test "measures add up, and stop at silence" {
  expect quieted([paving, curfew], :night) == [5550, 5850, gap, silence]
}

const deck = Measure { source: :road, target_db: 50, area: "west" }
const agreement = Measure { source: :road, target_db: 52.25, periods: [:night], area: none }

test "a target only changes its own source, periods and area" {
  expect quieted([deck]) == [5000, 6000, gap, -19_900]
  expect quieted([agreement, Measure { ..deck, source: :rail }]) == [6000, 6000, gap, -19_900]
}

test "a target never raises a level, or fills a gap" {
  expect quieted([agreement], :night) == [5225, 5225, gap, -19_900]
  expect quieted([Measure { ..agreement, target_db: 200 }], :night) == [6000, 6000, gap, -19_900]
}

test "the lowest target counts and then the reductions come off, in any order" {
  var measures: List<Measure> = [deck]
  for more in [agreement, paving, curfew] { measures.insert(each(0..=measures.size), more) }
  expect quieted(measures, :night) == [4550, 5075, gap, silence]
  measures.push(Measure { ..deck, target_db: -200 })
  expect quieted(measures, :night) == [silence, 5075, gap, silence]
}

test "quieting never makes a cell louder, and matches the plain calculation" (
  size: CitySize,
  seed: u32,
  plan: Plan,
) {
  city = cities.random_city(size, seed)
  areas = cities.random_areas(size, seed)
  var quieter = copy city
  quiet_city(edit quieter, plan.measures(), areas)
  before = exposure.survey(city, [55, 60, 65, 70])
  after = exposure.survey(quieter, [55, 60, 65, 70])
  expect after.tally.lacking_data == before.tally.lacking_data
  for cell in 0..size.cells {
    expect after.levels[cell] <= before.levels[cell] and after.bands[cell] <= before.bands[cell]
    by_source = cities.plain_source_levels(city, cell, (today, source, period) => {
      plan.plainly_quieted(today, areas, cell, source, period)
    }) else continue

    expect (F64(after.levels[cell]) / 100.0 - plain.combined_level(by_source)).abs() < 0.01
  }
}
