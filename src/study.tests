const road = `"road": {"day": "d", "evening": "e", "night": "n"}`
const penalties = `"penalties_db": {"day": 0, "evening": 5, "night": 10}`

fn study_text(more: Str = "") -> Text {
  `{"residents": "r", "sources": {` + road + "}, " + penalties + more + "}"
}

fn problem(text: Str) -> Text {
  _ = parse(text) catch e { return "{e}" }
  "nothing"
}

test "the hours and the bands are Europe's unless they're given" {
  study = parse(study_text())
  expect study.hours == ByPeriod<Hours> { day: 12, evening: 4, night: 8 }
  expect study.bands_db == [55, 60, 65, 70, 75]
}

test "settings that make no sense are refused" {
  expect problem(study_text(`, "hours": {"day": 12, "evening": 4, "night": 9}`))
    == `"hours": must add up to 24`
  expect problem(study_text(`, "bands_db": [55, 55]`)) == `"bands_db": must be in rising order`
  expect problem(study_text(`, "bands_db": []`)) == `"bands_db": must have 1 to 254 levels`
  expect problem(study_text().replace(road, "")) == `"sources": must have road, rail or aircraft`
  expect problem(study_text().replace("10", "-10")).starts_with(`"penalties_db.night": must be`)
  expect problem(study_text().replace("road", "roads")).contains("roads")
}
