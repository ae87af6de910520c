fn depths(day: Depth, evening: Depth, night: Depth) -> ByPeriod<Cut> {
  ByPeriod { day: Cut { depth: day }, evening: Cut { depth: evening }, night: Cut { depth: night } }
}

test "measures add up in their own periods and areas, until any level is silent" {
  measures: List<Measure> = [
    Measure { source: :rail, reduction_db: 200, periods: [:night, :night], area: none },
    Measure { source: :rail, reduction_db: 1.5, area: "here" },
    Measure { source: :rail, reduction_db: 9, area: "there" },
  ]

  once = Cuts(measures, ["here"])
  expect once.rail == depths(150, 150, 20_150)
  expect once.road == depths(0, 0, 0)
  expect once.plus(once).rail == depths(300, 300, 40_000)
  expect once.plus(once) == Cuts(measures + measures, ["here"])
}

test "the lowest target counts in its own periods and area, and the reductions are kept apart" {
  deck: List<Measure> = [
    Measure { source: :road, target_db: 50, area: "here" },
    Measure { source: :road, target_db: 10, area: "there" },
  ]

  more: List<Measure> = [
    Measure { source: :road, reduction_db: 3, area: none },
    Measure { source: :road, target_db: -0.25, periods: [:night], area: none },
    Measure { source: :road, target_db: 60, area: none },
  ]

  both = Cuts(deck + more, ["here"])
  expect both.road.day == Cut { target: 5000, depth: 300 }
  expect both.road.night == Cut { target: -25, depth: 300 }
  expect both.rail == depths(0, 0, 0)
  expect Cuts(more, ["here"]).plus(Cuts(deck, ["here"])) == both
}
