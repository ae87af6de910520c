// Fractions of residents are counted and ranked exactly.
import server/scenarios { run_command }
import ../main { mapped_counts, on_empty_machine, refusal, with_study }
import ./studies { Scheme, street }

test "a thinly spread census is counted in full" with scenarios {
  on_empty_machine(() => {
    expect mapped_counts(street("0.0125 ".repeat(80), "56 ".repeat(80)))
      == ["0", "1", "0", "0", "1"]
    levels = "50 ".repeat(5) + "60 ".repeat(10) + "70 ".repeat(15) + "-9999 ".repeat(20)
    expect mapped_counts(street("0.0004 ".repeat(50), levels))
      == ["0.002", "0.004", "0.006", "0.008", "0.020"]
  })
}

test "residents are kept to a millionth, however they're written and however many" with scenarios {
  sparse = street(
    "0.012500000186264514923 1.25e-2 0.0000005 0.00000049 0.1234567 -9999 4e-6",
    "50 50 60 60 70 70 -9999",
  )
  crowded = street("4000000 0.000001 3999999.999999 4294.967296", "50 50 60 70")
  on_empty_machine(() => {
    expect mapped_counts(sparse) == ["0.025000", "0.000001", "0.123457", "0.000004", "0.148462"]
    expect mapped_counts(crowded)
      == ["4,000,000.000001", "3,999,999.999999", "4,294.967296", "0.000000", "8,004,294.967296"]
  })
}

test "a cell's range applies once its residents are rounded" with scenarios {
  people = each("-0.0004", "-0.0000005", "4000000.0000005")
  with_study(street("1 {people}", "56 56"), () => {
    expect run_command("map street -o out") == refusal(
      "residents.asc: row 1, column 2 is \"{people}\", but must be a number of residents from 0 to 4,000,000"
    )

    expect mapped_counts(street("1 -0.00000049 4000000.00000049999999", "50 60 70"))
      == ["1", "0", "4,000,000", "0", "4,000,001"]
  })
}

test "a barrier that helps more of a thin census is ranked ahead" with scenarios {
  plan = street("0.0016 ".repeat(25) + "0.0014 ".repeat(40), "56 ".repeat(65), [
    Scheme { name: "North barrier", less: 3, cells: List.filled_by(25, at => at) },
    Scheme { name: "South barrier", less: 3, cells: List.filled_by(40, at => 25 + at) },
  ])
  with_study(plan, () => {
    expect run_command("rank street --below 55").stdout == """
      Residents at or above 55 dB today: 0.096
      Residents lacking data, who aren't counted here: 0.000

      Rank  Proposal       Brought below  Still at or above
         1  South barrier          0.056              0.040
         2  North barrier          0.040              0.056

      """
  })
}

test "a millionth of a resident breaks a tie, and less doesn't" with scenarios {
  plan = street("2 2.000001 2.0000004", "56 56 56", [
    Scheme { name: "A", less: 3, cells: [0] },
    Scheme { name: "B", less: 3, cells: [1] },
    Scheme { name: "C", less: 3, cells: [2] },
    Scheme { name: "Paving", less: 3, cells: [0, 1, 2] },
  ])
  with_study(plan, () => {
    expect run_command("rank street --below 55").stdout == """
      Residents at or above 55 dB today: 6.000001
      Residents lacking data, who aren't counted here: 0.000000

      Rank  Proposal  Brought below  Still at or above
         1  Paving         6.000001           0.000000
         2  B              2.000001           4.000000
         3  A              2.000000           4.000001
         3  C              2.000000           4.000001

      """
  })
}
