// The maps stay off a study's files. test/files.py tries this with links and awkward names.
import server/scenarios { CommandResult, read_file, run_command, write_file }
import ../main { with_study, write_study, wrong_option }
import ./studies { Scheme, Study, all_day, header, row, street, town, town_table }

test "the maps never overwrite one of the study's grids" with scenarios {
  input = header + "1 1 1 1 1 1"
  var plan = town()
  plan.grids["road/band.asc"] = input
  match each("residents", "road", "rail", "area") {
    "residents" => plan.residents = "road/band.asc"
    "road" => plan.sources["road"].day = "road/band.asc"
    "rail" => plan.sources["rail"].night = "road/band.asc"
    else => plan.proposals[3].measures[0].area = "road/band.asc"
  }

  with_study(plan, () => {
    expect run_command("map town -o town/rail/../road")
      == wrong_option("--out would overwrite the study's road/band.asc")
    expect read_file("town/road/band.asc") == input
    expect read_file("town/road/level.asc") is none
  })
}

test "no map takes the place of an area that's missing" with scenarios {
  var plan = town()
  plan.proposals[3].measures[0].area = "band.asc"
  with_study(plan, () => {
    expect run_command("map town -o town")
      == wrong_option("--out would overwrite the study's band.asc")
    expect read_file("town/band.asc") is none and read_file("town/level.asc") is none
  })
}

// Its road levels are in the named grid.
fn other_study(road: Str) -> Study {
  var plan = street("3 30", "57 41", [Scheme { name: "Paving", less: 3 }])
  plan.folder = "other"
  plan.grids[road] = row("57 41")
  plan.sources["road"] = all_day(road)
  plan
}

test "the maps never overwrite a grid of a study that's in their folder" with scenarios {
  with_study(town(), () => {
    write_study(other_study("level.asc"))
    expect run_command("map town -o other")
      == wrong_option("--out would overwrite level.asc, of the study in that folder")
    expect read_file("other/band.asc") is none
    expect run_command("rank other --below 55").stdout == """
      Residents at or above 55 dB today: 3
      Residents lacking data, who aren't counted here: 0

      Rank  Proposal  Brought below  Still at or above
         1  Paving                3                  0

      """
  })
}

test "a file that no valid study.json names is replaced" with scenarios {
  with_study(town(), () => {
    write_study(other_study("level.asc"))
    if each(true, false) {
      write_study(other_study("road.asc"))
    } else {
      write_file("other/study.json", `{ "residents": "level.asc" }`)
    }

    expect run_command("map town -o other") == CommandResult { stdout: town_table }
    expect read_file("other/level.asc") == header + "40.00 55.00 63.01\n60.41 -9999 75.00\n"
  })
}
