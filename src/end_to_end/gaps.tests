// Marks for no data, and the `gaps_db` that a study may assume in their place.
import server/scenarios { read_file, run_command }
import ../main { chosen, mapped_counts, on_empty_machine, refusal, with_study, write_study }
import ./studies { Scheme, header, row, street, town }

test "a study can say what level to assume in a source's gaps" with scenarios {
  var plan = town()
  plan.sources["rail"].gaps_db = 0
  with_study(plan, () => {
    printed = run_command("map town -o out").stdout
    expect printed.contains("70 dB or more        50,000.000\n")
    expect printed.contains("lacking data              0.000\n")
  })
}

test "a measure lowers the level that's assumed in a gap" with scenarios {
  var plan = town()
  plan.sources["road"].gaps_db = 50
  plan.grids["residents.asc"] = header + "10 20.25 40 0 0 0"
  for name in ["d", "e", "n"] { plan.grids["road/{name}.asc"] = header + "-9999 50 75 0 0 0" }
  with_study(plan, () => {
    expect run_command("rank town --below 55").stdout
      .contains("Paving           30.250             40.000\n")
  })
}

test "a level that's the same 32-bit float as the mark is a gap" with scenarios {
  on_empty_machine(() => {
    levels = "70 -99.90000152587890625 -99.900002 -99.9001 -99 -99.9"
    var small_mark = street("1 100 20 4 8 16", levels)
    small_mark.set_mark("road.asc", "-99.9")
    expect mapped_counts(small_mark) == ["12", "0", "1", "136", "149"]

    var large_marks = street("1 100 -3.4028235e+38 7", "70 -3.4028234663852886e+38 60 60")
    large_marks.set_mark("residents.asc", "-3.4028234663852886e+38")
    large_marks.set_mark("road.asc", "-3.4028235e+38")
    expect mapped_counts(large_marks) == ["0", "7", "1", "100", "108"]

    write_study(street("1 100", "70 -9999.01"))
    expect run_command("map street -o out")
      == refusal(`road.asc: row 1, column 2 is "-9999.01", but must be a level from -200 to 200 dB`)
  })
}

test "a gap with fewer digits than its mark takes the gaps_db" with scenarios {
  var plan = street("1 100 20 4", "70 -99.9 -99.90 -99.91", [Scheme { name: "Paving", less: 3 }])
  plan.set_mark("road.asc", "-99.90000152587890625")
  plan.sources["road"].gaps_db = 56
  with_study(plan, () => {
    expect run_command("rank street --below 55").stdout == """
      Residents at or above 55 dB today: 121
      Residents lacking data, who aren't counted here: 0

      Rank  Proposal  Brought below  Still at or above
         1  Paving              120                  1

      """
  })
}

test "an area's mark is a 32-bit float too, and a larger mark still matches" with scenarios {
  var plan = street("1 100 20 4", "60 60 -1.7976931348623157e+308 60", [
    Scheme { name: "Barrier", cost: 5, less: 8, cells: [0] },
  ])
  plan.set_mark("road.asc", "-1.7976931348623157e+308")
  plan.grids["Barrier.asc"] = row("1 -9999.900390625 1 1")
  plan.set_mark("Barrier.asc", "-9999.9")
  plan.proposals[0].measures[0].target_db = some(none)
  with_study(plan, () => {
    expect read_file("street/study.json") is some(text) and text.contains(`"target_db":null`)
    expect chosen("--budget 5") == """
      Residents at or above 55 dB today: 105
      Residents lacking data, who aren't counted here: 20

      Proposal  Cost  Alone  Lost without it
      Barrier      5      5                5

      Cost: 5 of 5
      Brought below: 5
      Still at or above: 100

      """
  })
}
