// Which grids are accepted, and what's said of those that aren't.
import server/scenarios { CommandResult, read_file, run_command, write_file }
import ../grid
import ../main { refusal, with_study }
import ./studies { header, street, town, town_table }

test "a study that can't be read in pieces gives the same answers" with scenarios {
  with_study(town(), () => {
    ranked = run_command("rank town --below 55")
    long_word = header + "40 55 60 50 80 75." + "0".repeat(grid.usual_piece_size + 2000)
    write_file("town/road/d.asc", each(" ".repeat(2000) + header + "40 55 60 50 80 75", long_word))
    expect run_command("map town -o out") == CommandResult { stdout: town_table }
    expect read_file("out/level.asc") == header + "40.00 55.00 63.01\n60.41 -9999 75.00\n"
    expect run_command("rank town --below 55") == ranked
  })
}

test "a grid may be in another program's style, and a little out of line" with scenarios {
  var plan = street("1", "60")
  plan.grids["residents.asc"] =
    "ncols 3\nnrows 2\nxllcorner 0\nyllcorner 0\ncellsize 10\n1 2 4\n8 16 32\n"
  plan.grids["road.asc"] = "NCOLS 3\r\nNROWS 2\r\nXLLCENTER 5.05\r\nYLLCENTER 5\r\nCELLSIZE 10\r\n"
    + "54.99\t55\r\nnan 6.25e1\r\n54.996 +74.994"
  with_study(plan, () => {
    expect run_command("map street -o out") == CommandResult {
      stdout: """
        Band  Level              Residents
           1  below 55 dB                1
           2  55 to under 60 dB         18
           3  60 to under 65 dB          8
           4  65 to under 70 dB          0
           5  70 to under 75 dB         32
           6  75 dB or more              0
              lacking data               4
              total                     63

        """,
    }
  })
}

test "a grid that's two hundredths of a cell out of line is refused" with scenarios {
  var plan = town()
  plan.grids["road/d.asc"] = header.replace("1000", "1000.2") + "1 1 1 1 1 1"
  with_study(plan, () => {
    expect run_command("map town -o out") == refusal(
      "road/d.asc: it has 3 by 2 cells of size 10 from (1000.2, 2000.5), "
        + "but the residents' grid has 3 by 2 cells of size 10 from (1000, 2000.5)"
    )

    expect read_file("out/level.asc") is none
  })
}

test "a grid that covers other ground is refused" with scenarios {
  with_study(town(), () => {
    write_file("town/rail/e.asc", header.replace("1000", "1010") + "1 1 1 1 1 1")
    expect run_command("map town -o out") == refusal(
      "rail/e.asc: it has 3 by 2 cells of size 10 from (1010, 2000.5), "
        + "but the residents' grid has 3 by 2 cells of size 10 from (1000, 2000.5)"
    )
  })
}

test "a value that's out of range is refused" with scenarios {
  with_study(town(), () => {
    level = each("200.01", "-200.01")
    write_file("town/road/d.asc", header + "200 -200 1 1 {level} 1")
    expect run_command("map town -o out") == refusal(
      "road/d.asc: row 2, column 2 is \"{level}\", but must be a level from -200 to 200 dB"
    )

    people = each("-1", "4000001")
    write_file("town/residents.asc", header + "4000000 {people} 1 1 1 1")
    expect run_command("map town -o out") == refusal(
      "residents.asc: row 1, column 2 is \"{people}\", but must be a number of residents from 0 to 4,000,000"
    )
  })
}

test "an area has to be zeros and ones, on the same ground" with scenarios {
  with_study(town(), () => {
    write_file("town/south.asc", header + "0 0 0 1 0.5 1")
    expect run_command("rank town --below 55")
      == refusal(`south.asc: row 2, column 2 is "0.5", but must be 0 or 1`)
    write_file("town/south.asc", header.replace("nrows 2", "nrows 1") + "0 0 0")
    expect run_command("rank town --below 55").stderr.contains("south.asc: it has 3 by 1 cells")
  })
}

test "an area that lacks a value is refused" with scenarios {
  var plan = town()
  plan.grids["south.asc"] = header + "1 1 1\n0 0\n"
  with_study(plan, () => {
    expect run_command("rank town --below 55")
      == refusal("south.asc: it ends before row 2, column 3")
  })
}

test "a file that's missing or outside the study is refused" with scenarios {
  (name, problem) = each(
    ("gone.asc", "no such file or folder"),
    ("../n.asc", "it must be a path inside the study's folder"),
  )
  var plan = town()
  plan.sources["road"].night = name
  with_study(plan, () => {
    expect run_command("map nowhere -o out") == refusal("study.json: no such file or folder")
    expect run_command("map town -o out") == refusal("{name}: {problem}")
  })
}
