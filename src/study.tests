const road = `"road": {"day": "d", "evening": "e", "night": "n"}`
const penalties = `"penalties_db": {"day": 0, "evening": 5, "night": 10}`

fn study_text(more: Str = "") -> Text {
  `{"residents": "r", "sources": {` + road + "}, " + penalties + more + "}"
}

fn problem(text: Str) -> Text {
  _ = parse(text) catch e { return "{e}" }
  "nothing"
}

test "the hours and the bands are Europe's unless they're given" {
  study = parse(study_text())
  expect study.hours == ByPeriod<Hours> { day: 12, evening: 4, night: 8 }
  expect study.bands_db == [55, 60, 65, 70, 75]
}

test "settings that make no sense are refused" {
  expect problem(study_text(`, "hours": {"day": 12, "evening": 4, "night": 9}`))
    == `"hours": must add up to 24`
  expect problem(study_text(`, "bands_db": [55, 55]`)) == `"bands_db": must be in rising order`
  expect problem(study_text(`, "bands_db": []`)) == `"bands_db": must have 1 to 254 levels`
  expect problem(study_text().replace(road, "")) == `"sources": must have road, rail or aircraft`
  expect problem(study_text().replace("10", "-10")).starts_with(`"penalties_db.night": must be`)
  expect problem(study_text().replace("road", "roads")).contains("roads")
}

fn with_measure(measure: Str, copies: Size = 1) -> Text {
  proposal = `{"name": "Paving", "measures": [{` + measure + "}]}"
  study_text(`, "proposals": [` + List.filled(copies, proposal).join(",") + "]")
}

test "proposals that make no sense are refused" {
  paving = `"source": "road", "reduction_db": 3`
  expect problem(with_measure(paving)) == "nothing"
  expect problem(with_measure(paving, 2)) == `"proposals": must have different names`
  expect problem(with_measure(paving.replace("road", "rail")))
    .contains("a proposal quiets a source that the study doesn't have")
  expect problem(with_measure(paving.replace("3", "-3")))
    .starts_with(`"proposals[0].measures[0].reduction_db": must be`)
  expect problem(with_measure(paving + `, "periods": []`))
    == `"proposals[0].measures[0].periods": can't be empty`
}

test "a measure has either a reduction or a target" {
  entries = each("", `, "target_db": null`, `, "target_db": 50, "reduction_db": 0`)
  expect problem(with_measure(`"source": "road"` + entries))
    == `"proposals[0].measures[0]": must have either reduction_db or target_db, but not both`
  expect problem(with_measure(`"source": "road", "target_db": 50, "reduction_db": null`))
    == "nothing"
}

test "a target is from -200 to 200 dB, with at most two places" {
  deck = `"source": "road", "target_db": `
  (written, units) = each(("-200", -20_000), ("0", 0), ("42.25", 4225), ("200", 20_000))
  expect parse(with_measure(deck + written)).proposals[0].measures[0].target_db?.units == units
  expect problem(with_measure(deck + each("-200.01", "200.01", "50.001", "1e30", `"low"`, "true")))
    .starts_with(`"proposals[0].measures[0].target_db": `)
}

fn with_entry(entry: Str) -> Text {
  study_text(`, "proposals": [{"name": "Paving", "measures": [], ` + entry + "}]")
}

test "a cost is a whole number from 0 to a million million" {
  cost = each(0, 1_000_000_000_000)
  expect parse(with_entry("\"cost\": {cost}")).proposals[0].cost == cost
  expect problem(with_entry(`"cost": ` + each("-1", "1000000000001", "2.5", `"7"`)))
    .starts_with(`"proposals[0].cost": `)
}

test "a group is a text that isn't empty" {
  expect parse(with_entry(`"group": "motorway"`)).proposals[0].group == "motorway"
  expect problem(with_entry(`"group": ""`)) == `"proposals[0].group": can't be empty`
  expect problem(with_entry(`"group": 1`)).starts_with(`"proposals[0].group": `)
}
