// Which package `choose` picks, and what it refuses.
import server/scenarios { write_file }
import ../main { chosen, refusal, try_choosing, with_study, write_study, wrong_option }
import ./studies { Scheme, Study, row, street }

test "choose finds proposals that help more together, or else chooses none" with scenarios {
  plan = street(
    "100 150 20 30 7",
    "58 55 56 70 60",
    [
      Scheme { name: "Barrier", cost: 900_000, less: 8, cells: [0] },
      Scheme { name: "Paving", cost: 600_000, less: 4, cells: [1, 2] },
      Scheme { name: "Rail dampers", cost: 300_000, source: "rail", less: 4 },
    ],
    rail: "30 55 30 30 -9999",
  )
  with_study(plan, () => {
    expect chosen("--budget 1000000") == """
      Residents at or above 55 dB today: 300
      Residents lacking data, who aren't counted here: 7

      Proposal         Cost  Alone  Lost without it
      Paving        600,000     20              170
      Rail dampers  300,000      0              150

      Cost: 900,000 of 1,000,000
      Brought below: 170
      Still at or above: 130

      """
    expect chosen("--budget 599999") == """
      Residents at or above 55 dB today: 300
      Residents lacking data, who aren't counted here: 7

      No proposal is chosen.

      Cost: 0 of 599,999
      Brought below: 0
      Still at or above: 300

      """
  })
}

test "residents whom several proposals help are counted once" with scenarios {
  plan = street("60.5 10 12 40.0004 25.9996 3", "56 56 56 56 59 50", [
    Scheme { name: "Paving", cost: 2000, less: 3, cells: [0, 1, 4] },
    Scheme { name: "Slower streets", cost: 1000, less: 2, cells: [0, 2, 4] },
    Scheme { name: "Barrier", cost: 2000, less: 8, cells: [3] },
    Scheme { name: "Bus lane", cost: 1000, less: 2, cells: [0] },
  ])
  with_study(plan, () => {
    expect chosen("--budget 5000") == """
      Residents at or above 55 dB today: 148.500000
      Residents lacking data, who aren't counted here: 0.000000

      Proposal         Cost      Alone  Lost without it
      Paving          2,000  70.500000        35.999600
      Slower streets  1,000  72.500000        37.999600
      Barrier         2,000  40.000400        40.000400

      Cost: 5,000 of 5,000
      Brought below: 148.500000
      Still at or above: 0.000000

      """
  })
}

test "a tie goes to the cheaper package, then the smaller, then the earlier" with scenarios {
  plan = street("50 500 30 20 9", "58 66 56 56 56", [
    Scheme { name: "High barrier", cost: 70, group: "motorway", less: 8, cells: [0, 1] },
    Scheme { name: "Low barrier", cost: 40, group: "motorway", less: 5, cells: [0, 1] },
    Scheme { name: "Leaflets", cost: 0, less: 0 },
    Scheme { name: "North paving", cost: 10, less: 3, cells: [2] },
    Scheme { name: "South paving", cost: 10, less: 3, cells: [3] },
    Scheme { name: "All paving", cost: 20, less: 3, cells: [2, 3] },
    Scheme { name: "Speed humps", cost: 5, less: 2, cells: [4] },
    Scheme { name: "Chicanes", cost: 5, less: 3, cells: [4] },
  ])
  with_study(plan, () => {
    expect chosen("--budget 1000") == """
      Residents at or above 55 dB today: 609
      Residents lacking data, who aren't counted here: 0

      Proposal     Cost  Alone  Lost without it
      Low barrier    40     50               50
      All paving     20     50               50
      Speed humps     5      9                9

      Cost: 65 of 1,000
      Brought below: 109
      Still at or above: 500

      """
  })
}

test "--with takes its group's place, and --without needs no cost or area" with scenarios {
  var plan = street("100 40.25 30 8", "58 56 56 56", [
    Scheme { name: "Tunnel", less: 30, cells: [0] },
    Scheme { name: "High barrier", cost: 500, group: "motorway", less: 8, cells: [0] },
    Scheme { name: "Paving", cost: 700, less: 3, cells: [1] },
    Scheme { name: "Slower streets", cost: 400, less: 2, cells: [2] },
    Scheme { name: "Fence", cost: 300, group: "motorway", less: 1, cells: [0] },
    Scheme { name: "Lorry ban", cost: 1, less: 2 },
  ])
  plan.proposals[0].measures[0].area = "not-drawn-yet.asc"
  with_study(plan, () => {
    expect chosen("--budget 999 --with Fence --without Tunnel --without 'Lorry ban'") == """
      Residents at or above 55 dB today: 178.250
      Residents lacking data, who aren't counted here: 0.000

      Proposal        Cost   Alone  Lost without it
      Slower streets   400  30.000           30.000
      Fence            300   0.000            0.000

      Cost: 700 of 999
      Brought below: 30.000
      Still at or above: 148.250

      """
  })
}

// Each has its cost in thousands, and its cells.
const forty_streets: [(Int, [Int; 3]); 40] = [
  (36, [7, 8, 15]),
  (30, [0, 9, 17]),
  (43, [9, 16, 18]),
  (37, [9, 13, 19]),
  (52, [5, 7, 14]),
  (44, [1, 2, 8]),
  (27, [8, 14, 16]),
  (59, [4, 10, 15]),
  (37, [2, 6, 13]),
  (53, [5, 8, 11]),
  (52, [10, 17, 18]),
  (37, [1, 3, 10]),
  (39, [7, 8, 18]),
  (32, [5, 9, 10]),
  (54, [0, 1, 11]),
  (30, [0, 9, 10]),
  (45, [4, 9, 10]),
  (51, [2, 9, 19]),
  (37, [4, 9, 14]),
  (41, [5, 10, 12]),
  (25, [1, 11, 14]),
  (35, [9, 11, 19]),
  (31, [6, 13, 14]),
  (38, [1, 3, 18]),
  (28, [1, 4, 5]),
  (59, [7, 15, 18]),
  (45, [1, 3, 16]),
  (43, [6, 13, 15]),
  (37, [7, 13, 14]),
  (56, [1, 7, 13]),
  (53, [6, 7, 13]),
  (56, [1, 6, 18]),
  (41, [7, 8, 16]),
  (38, [7, 8, 13]),
  (34, [1, 10, 19]),
  (32, [1, 12, 18]),
  (56, [2, 12, 13]),
  (38, [5, 10, 18]),
  (43, [10, 13, 15]),
  (58, [6, 8, 10]),
]

test "forty proposals get an answer if the budget is tight" with scenarios {
  schemes = List.filled_by(forty_streets.size, at => {
    (thousands, cells) = forty_streets[at]
    Scheme { name: "Street {at + 1}", cost: thousands * 1000, less: 3, cells }
  })

  plan = street(
    "40 48 23 60 71 29 21 18 12 61 80 47 17 38 76 78 56 45 32 23",
    "59 56 56 59 59 59 56 56 59 59 59 59 59 56 59 59 59 59 59 56",
    schemes,
  )
  with_study(plan, () => {
    expect chosen("--budget 130000") == """
      Residents at or above 55 dB today: 875
      Residents lacking data, who aren't counted here: 0

      Proposal     Cost  Alone  Lost without it
      Street 14  32,000      0               90
      Street 19  37,000      0              208
      Street 23  31,000     59              135
      Street 25  28,000     48              148

      Cost: 128,000 of 130,000
      Brought below: 344
      Still at or above: 531

      """
  })
}

test "a count that's only in one column still sets every count's places" with scenarios {
  plan = street("0.5 0.5", "59 62", [
    Scheme { name: "A", cost: 0, less: 3 },
    Scheme { name: "B", cost: 0, less: 3 },
    Scheme { name: "C", cost: 0, less: 3, cells: [1] },
  ])
  with_study(plan, () => {
    expect chosen("--budget 0").contains("C            0  0.000            0.500\n")
  })
}

fn walls() -> Study {
  street("1", "60", [
    Scheme { name: "Low", cost: 4, group: "wall", less: 4 },
    Scheme { name: "Tunnel", cost: 1_000_000_000_000, less: 30, cells: [0] },
    Scheme { name: "High", cost: 8, group: "wall", less: 8 },
  ])
}

test "choose exits with 2 for options that can't be met" with scenarios {
  with_study(walls(), () => {
    for option in ["--with", "--without"] {
      expect try_choosing("--budget 9 {option} Moat")
        == wrong_option(`the study has no proposal named "Moat"`)
    }

    expect try_choosing("--budget 9 --with Low --without Low")
      == wrong_option(`"Low" is both --with and --without`)
    expect try_choosing("--budget 99 --with High --with Low")
      == wrong_option(`"Low" and "High" are alternatives, in the group "wall"`)
    expect try_choosing("--budget 1000000000000 --with Low --with Tunnel")
      == wrong_option("the --with proposals cost more than the budget")
    for budget in ["", "--budget -1", "--budget 2.5", "--budget 1,000", "--budget 1000000000001"] {
      result = try_choosing(budget)
      expect (result.exit_code, result.stdout) == (2, "")
    }
  })
}

test "a name that's repeated counts once" with scenarios {
  with_study(walls(), () => {
    expect chosen("--budget 4 --with Low --with Low").contains("\nCost: 4 of 4\n")
    expect chosen("--budget 9 --without Low --without High --without Tunnel --without Low")
      .contains("\nNo proposal is chosen.\n")
  })
}

test "choose refuses a proposal with no cost, and whatever rank refuses" with scenarios {
  plan = street("100 20", "58 56", [
    Scheme { name: "Barrier", cost: 900, less: 8, cells: [0] },
    Scheme { name: "Paving", less: 4 },
  ])
  with_study(plan, () => {
    expect try_choosing("--budget 1000") == refusal(`study.json: the proposal "Paving" has no cost`)

    write_study(street("1", "60"))
    expect try_choosing("--budget 9") == refusal("study.json: it has no proposals to choose from")

    // The tunnel is far over the budget, but its area is still checked.
    write_study(walls())
    write_file("street/Tunnel.asc", row("2"))
    expect try_choosing("--budget 9")
      == refusal(`Tunnel.asc: row 1, column 1 is "2", but must be 0 or 1`)
  })
}

test "too many packages are refused before any grid is read" with scenarios {
  cost = each(0, 1)
  schemes = List.filled_by(21, at => Scheme { name: "{at}", cost, less: 1 })
  with_study(street("unreadable", "60", schemes), () => {
    expect try_choosing("--budget {21 * cost}") == refusal(
      "more than 1,048,576 packages are allowed: try a lower budget, --with or --without"
    )
  })
}
