test "the vector code is given the same rules" (any_units: i32) {
  units: i32 = each(any_units, -20_001, -20_000, -1, 0, 1, 999, 1000, 1001, 20_000, 20_001)
  expect ResidentRule {}.small_cell(units) == ResidentRule {}.cell(People.units(units))
  expect LevelRule(none).small_cell(units) == LevelRule(none).cell(Decibels.units(units))
  expect AreaRule {}.small_cell(units) == AreaRule {}.cell(Flag.units(units))
}
