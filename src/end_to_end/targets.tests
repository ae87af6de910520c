// Measures that bring a source down to a `target_db`.
import server/scenarios { CommandResult, read_file, run_command }
import ../main { refusal, with_study, write_study }
import ./studies { Measure, Proposal, header, row, street, suburb, town }

test "map takes a target by itself, or with other measures" with scenarios {
  with_study(suburb(), () => {
    expect run_command("map suburb -o out --proposal Deck") == CommandResult {
      stdout: """
        Band  Level              Residents
           1  below 55 dB                0
           2  55 to under 60 dB         70
           3  60 to under 65 dB         80
           4  65 to under 70 dB        480
           5  70 to under 75 dB          0
           6  75 dB or more              0
              lacking data               0
              total                    630

        """,
    }

    all = "--proposal Tunnel --proposal Paving --proposal Deck --proposal 'Night agreement'"
    expect run_command("map suburb -o out {all}") == CommandResult {
      stdout: """
        Band  Level              Residents
           1  below 55 dB              310
           2  55 to under 60 dB          0
           3  60 to under 65 dB        320
           4  65 to under 70 dB          0
           5  70 to under 75 dB          0
           6  75 dB or more              0
              lacking data               0
              total                    630

        """,
    }
  })
}

test "rank and choose compare targets with reductions" with scenarios {
  with_study(suburb(), () => {
    expect run_command("rank suburb --below 60") == CommandResult {
      stdout: """
        Residents at or above 60 dB today: 630
        Residents lacking data, who aren't counted here: 0

        Rank  Proposal         Brought below  Still at or above
           1  Tunnel                     280                350
           2  Paving                      80                550
           2  Night agreement             80                550
           4  Deck                        70                560

        """,
    }

    expect run_command("choose suburb --below 55 --budget 1000") == CommandResult {
      stdout: """
        Residents at or above 55 dB today: 630
        Residents lacking data, who aren't counted here: 0

        Proposal         Cost  Alone  Lost without it
        Night agreement   200      0              160
        Tunnel            600    120              280

        Cost: 800 of 1,000
        Brought below: 280
        Still at or above: 350

        """,
    }
  })
}

test "the order of a proposal's measures doesn't change its rank" with scenarios {
  (high, low) = (Measure { target_db: 50 }, Measure { target_db: 42.25 })
  paving = Measure { reduction_db: 3 }
  extremes: List<Measure> = [
    Measure { target_db: -200 },
    Measure { reduction_db: 200 },
    Measure { source: "aircraft", target_db: 0 },
  ]
  var plan = suburb()
  plan.proposals = [
    Proposal { name: "Target alone", measures: [high] },
    Proposal { name: "Target then reduction", measures: [high, paving] },
    Proposal { name: "Reduction then target", measures: [paving, high] },
    Proposal { name: "Low then high", measures: [low, high] },
    Proposal { name: "High then low", measures: [high, low] },
    Proposal { name: "Silence", measures: extremes },
  ]
  with_study(plan, () => {
    expect run_command("rank suburb --below 55") == CommandResult {
      stdout: """
        Residents at or above 55 dB today: 630
        Residents lacking data, who aren't counted here: 0

        Rank  Proposal               Brought below  Still at or above
           1  Silence                          630                  0
           2  Low then high                    150                480
           2  High then low                    150                480
           4  Target then reduction             30                600
           4  Reduction then target             30                600
           6  Target alone                       0                630

        """,
    }
  })
}

test "a target leaves a gap and a quieter cell alone, and lowers a gaps_db" with scenarios {
  var plan = town()
  plan.proposals[3].measures = [Measure { source: "rail", target_db: 40 }]
  with_study(plan, () => {
    expect run_command("map town -o out --proposal Barrier").exit_code == 0
    expect read_file("out/level.asc") == header + "40.00 55.00 60.19\n51.57 -9999 75.00\n"

    var filled = copy plan
    filled.sources["rail"].gaps_db = 90
    write_study(filled)
    expect run_command("map town -o out --proposal Barrier").exit_code == 0
    expect read_file("out/level.asc") == header + "40.00 55.00 60.19\n51.57 80.00 75.00\n"
  })
}

test "rank counts whom a target helps in a gaps_db, and nobody in a gap" with scenarios {
  var plan = street("1 2 4 8 16", "70 -9999 40 70 58", rail: "30 30 57 -9999 30")
  plan.sources["rail"].gaps_db = 56
  plan.grids["deck.asc"] = row("1 1 1 1 0")
  deck = Measure { target_db: 50, area: "deck.asc" }
  cutting = Measure { source: "rail", target_db: 52 }
  plan.proposals = [
    Proposal { name: "Deck", measures: [deck] },
    Proposal { name: "Dampers", measures: [Measure { source: "rail", reduction_db: 2.5 }] },
    Proposal { name: "Deck and cutting", measures: [cutting, deck] },
  ]
  with_study(plan, () => {
    expect run_command("rank street --below 55") == CommandResult {
      stdout: """
        Residents at or above 55 dB today: 29
        Residents lacking data, who aren't counted here: 2

        Rank  Proposal          Brought below  Still at or above
           1  Deck and cutting             13                 16
           2  Dampers                       4                 25
           3  Deck                          1                 28

        """,
    }
  })
}

test "every command says which measure has both entries, neither or a bad target" with scenarios {
  either = `": must have either reduction_db or target_db, but not both`
  (measure, problem) = each(
    (Measure { target_db: 50, reduction_db: 0 }, either),
    (Measure {}, either),
    (Measure { target_db: -200.01 }, `.target_db": must be -200 to 200`),
  )
  var plan = suburb()
  plan.proposals[1].measures = [Measure { ..measure, area: "deck.asc" }]
  with_study(plan, () => {
    choosing_all = "choose suburb --below 55 --budget 1000"
    for command in [
      "map suburb -o out",
      "rank suburb --below 55",
      choosing_all,
      "{choosing_all} --without Deck",
    ] {
      expect run_command(command) == refusal(`study.json: "proposals[1].measures[0]` + problem)
    }
  })
}
