test "measures add up in their own periods and areas, until any level is silent" {
  measures: List<Measure> = [
    Measure { source: :rail, reduction_db: 200, periods: [:night, :night], area: none },
    Measure { source: :rail, reduction_db: 1.5, area: "here" },
    Measure { source: :rail, reduction_db: 9, area: "there" },
  ]

  once = Cuts(measures, ["here"])
  expect once.rail == ByPeriod<Cut> { day: 150, evening: 150, night: 20_150 }
  expect once.road == ByPeriod<Cut> { day: 0, evening: 0, night: 0 }
  expect once.plus(once).rail == ByPeriod<Cut> { day: 300, evening: 300, night: 40_000 }
  expect once.plus(once) == Cuts(measures + measures, ["here"])
}
