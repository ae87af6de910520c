// What `map` prints and writes, today and after proposals.
import server/scenarios { CommandResult, read_file, run_command }
import ../main { with_study, wrong_option }
import ./studies { ByPeriod, Scheme, Source, header, street, town, town_table }

test "map counts the residents in each band" with scenarios {
  with_study(town(), () => {
    expect run_command("map town -o out") == CommandResult { stdout: town_table }
  })
}

test "map goes by the study's own hours, penalties and bands, with all three sources"
    with scenarios {
  var plan = town()
  for (name, words) in [
    ("residents.asc", "1 2 4\n8 16 32"),
    ("road/d.asc", "45 52 30\n30 70 60"),
    ("road/e.asc", "40 48 30\n30 66 57"),
    ("road/n.asc", "35 40 30\n30 60 50"),
    ("rail/d.asc", "30 52 30\n30 50 50"),
    ("rail/e.asc", "30 48 61\n30 50 -9999"),
    ("rail/n.asc", "30 40 30\n30 50 50"),
    ("air/d.asc", "30 30 30\n30 40 40"),
    ("air/e.asc", "30 30 30\n30 40 40"),
    ("air/n.asc", "30 30 30\n54.5 40 40"),
  ] {
    plan.grids[name] = header + words
  }

  plan.sources["aircraft"] = Source { day: "air/d.asc", evening: "air/e.asc", night: "air/n.asc" }
  plan.penalties_db = ByPeriod { day: 0, evening: 4.77, night: 8 }
  plan.hours = ByPeriod { day: 14, evening: 1, night: 9 }
  plan.bands_db = [47.5, 53.25, 58, 65]
  with_study(plan, () => {
    expect run_command("map town -o out") == CommandResult {
      stdout: """
        Band  Level                   Residents
           1  below 47.5 dB                   1
           2  47.5 to under 53.25 dB          4
           3  53.25 to under 58 dB            2
           4  58 to under 65 dB               8
           5  65 dB or more                  16
              lacking data                   32
              total                          63

        """,
    }
  })
}

test "map writes each cell's level, band and loudest source" with scenarios {
  with_study(town(), () => {
    expect run_command("map town --out new/maps").exit_code == 0
    expect read_file("new/maps/level.asc") == header + "40.00 55.00 63.01\n60.41 -9999 75.00\n"
    expect read_file("new/maps/band.asc") == header + "1 2 3\n2 -9999 4\n"
    expect read_file("new/maps/loudest.asc") == header + "1 1 1\n2 -9999 1\n"
  })
}

test "map can show the town after a proposal" with scenarios {
  with_study(town(), () => {
    expect run_command("map town -o out --proposal Barrier").stdout.contains("4,001.25")
    expect read_file("out/level.asc") == header + "40.00 55.00 63.01\n53.01 -9999 75.00\n"
    expect run_command("map town -o out --proposal Wall") == CommandResult {
      exit_code: 2,
      stderr: "noisemap: the study has no proposal named \"Wall\"\n",
    }
  })
}

test "map applies all of the proposals that are named, once each" with scenarios {
  plan = street(
    "100 150 20 30 7",
    "58 55 56 71 60",
    [
      Scheme { name: "Barrier", cost: 900_000, group: "motorway", less: 8, cells: [0] },
      Scheme { name: "Paving", cost: 600_000, less: 4, cells: [1, 2, 3] },
      Scheme { name: "Rail dampers", source: "rail", less: 4 },
    ],
    rail: "30 55 30 30 -9999",
  )
  with_study(plan, () => {
    names = each("Paving --proposal 'Rail dampers'", "'Rail dampers'")
    expect run_command("map street -o out --proposal {names} --proposal Paving") == CommandResult {
      stdout: """
        Band  Level              Residents
           1  below 55 dB              170
           2  55 to under 60 dB        100
           3  60 to under 65 dB          0
           4  65 to under 70 dB         30
           5  70 to under 75 dB          0
           6  75 dB or more              0
              lacking data               7
              total                    307

        """,
    }

    page = read_file("out/maps.html") else panic("the page is written")
    expect page.contains("<title>Daily noise after: Paving + Rail dampers</title>")
  })
}

test "map refuses two proposals of one group, or any unknown one" with scenarios {
  plan = street("1", "60", [
    Scheme { name: "Low", group: "wall", less: 4 },
    Scheme { name: "Paving", group: "surface", less: 3 },
    Scheme { name: "High", group: "wall", less: 8 },
  ])
  with_study(plan, () => {
    between = each("", "--proposal Paving")
    expect run_command("map street -o out --proposal High {between} --proposal Low")
      == wrong_option(`"Low" and "High" are alternatives, in the group "wall"`)
    expect run_command("map street -o out --proposal Tunnel --proposal Low")
      == wrong_option(`the study has no proposal named "Tunnel"`)
    expect read_file("out/level.asc") is none
    expect run_command(
      "map street -o out --proposal Low --proposal Paving --proposal Low"
    ).exit_code == 0
  })
}

test "the page has the counts, and a proposal's name can't add markup to it" with scenarios {
  var plan = town()
  plan.proposals[3].name = "<b>"
  with_study(plan, () => {
    expect run_command("map town -o out --proposal <b>").exit_code == 0
    page = read_file("out/maps.html") else panic("the page is written")
    expect page.contains("<h1>Daily noise after: &lt;b&gt;</h1>")
    expect page.contains("below 55 dB</td><td>4,001.250</td>")
  })
}
