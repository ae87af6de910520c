// What `rank` prints and refuses.
import server/scenarios { CommandResult, run_command }
import ../main { refusal, with_study, write_study }
import ./studies { town }

test "rank lists the proposals by the residents that they bring below the level" with scenarios {
  with_study(town(), () => {
    expect run_command("rank town --below 55") == CommandResult {
      stdout: """
        Residents at or above 55 dB today: 4,320.250
        Residents lacking data, who aren't counted here: 50,000.000

        Rank  Proposal  Brought below  Still at or above
           1  Barrier       4,000.250            320.000
           2  Paving           20.000          4,300.250
           2  Curfew           20.000          4,300.250
           4  Nothing           0.000          4,320.250

        """,
    }
  })
}

test "costs and groups don't change the ranking" with scenarios {
  with_study(town(), () => {
    ranked = run_command("rank town --below 55")
    var plan = town()
    for edit proposal in plan.proposals { (proposal.cost, proposal.group) = (5, "all") }
    write_study(plan)
    expect run_command("rank town --below 55") == ranked
  })
}

test "rank refuses a study with no proposals" with scenarios {
  var plan = town()
  plan.proposals.clear()
  with_study(plan, () => {
    expect run_command("rank town --below 55") == refusal("study.json: it has no proposals to rank")
  })
}
