// The expected figures were worked out separately, from the textbook's formulas.
import test_tabs { BrowserTab, css }
import server/scenarios { wait }
import ../share/harvest { Measure, Outcome, harvested }
import ./farms { Details, Team, farm_named }
import ./main { play }
import ./people { invited }
import ./plots { report_plot }
import ./trials { plan_of }

with scenarios, test_tabs

// Gives a plot of 20 m² this yield in t/ha, or has it fail.
fn plot_yielding(tonnes: Int) -> Outcome {
  if tonnes == 0 { :failed(:drought) } else { harvested(20, Measure(tonnes * 2)) }
}

// Five farms are complete, with averages of 4, 9, 13, 16 and 23 t/ha. Wukari, which is the team's
// `farm_id`, has no report for Local yet, and would upset every figure if it were counted.
fn harvested_trial() -> Team {
  ((bisi, _), (ada, ada_id)) = (invited("bisi", :breeder), invited("ada"))
  trial_id = bisi.send(Server.trials.start(plan_of(["Bounty", "Hardy", "Local"])))
  farms: List<(Text, Region, List<Int>)> = [
    ("Gboko", :benue, [15, 12, 12]),
    ("Ikom", :cross_river, [32, 17, 20]),
    ("Zuru", :kebbi, [0, 8, 4]),
    ("Agbor", :delta, [21, 15, 12]),
    ("Mokwa", :niger, [8, 11, 8]),
    ("Wukari", :taraba, [60, 0]),
  ]
  var farm_id = ""
  for (name, region, yields) in farms {
    farm_id = bisi.send(Server.farms.add(trial_id, Details { ..farm_named(name, ada_id), region }))
    for position, tonnes in yields { report_plot(ada, farm_id, position, plot_yielding(tonnes)) }
  }

  Team { bisi, ada, ada_id, trial_id, farm_id }
}

fn open_results(team: Team) -> BrowserTab { team.bisi.open_tab("/trials/{team.trial_id}") }

test "the headline names the leader at each end, and says how far and how surely it leads" {
  play(() => {
    tab = open_results(harvested_trial())
    expect tab.texts(css(".coverage"))
      == ["5 farms are in the chart. 1 is left out until every plot there is reported."]
    expect tab.texts(css(".leaders h2, .leaders .badge, .leaders p")) == [
      "Leads on poorer farms",
      "Too close to call",
      "Hardy",
      "Highest where farms average under 10.9 t/ha: 2 of 5 farms.",
      "At the poorest farm's average of 4.0 t/ha, its line gives 8.3. That's 4.4 ± 4.5 more than Local.",
      "Leads on richer farms",
      "Clear lead",
      "Bounty",
      "Highest where farms average 10.9 t/ha or more: 3 of 5 farms.",
      "At the richest farm's average of 23.0 t/ha, its line gives 32.2. That's 12.9 ± 4.1 more than Local.",
    ]
  })
}

test "the table counts a failed plot as zero, and leaves out the incomplete farm" {
  play(() => {
    tab = open_results(harvested_trial())
    expect tab.texts(css("tbody td")).chunks(8).map(row => row.join("|")) == [
      "Hardy|Holds up on poor land|8.3|12.6|17.4|0.48|0.97|0",
      "Local|Trails throughout|3.9|11.2|19.4|0.82|0.97|0",
      "Bounty|Needs good land|below 0|15.2|32.2|1.70|1.00|1",
    ]
  })
}

test "a farm enters the results with its last report, and leaves if one is withdrawn" {
  play(() => {
    team = harvested_trial()
    tab = open_results(team)
    report_plot(team.ada, team.farm_id, 2, :failed(:pests))
    wait(5s)
    expect tab.texts(css(".coverage")) == ["6 farms are in the chart."]
    charted = team.ada.send(Server.results.of_trial(team.trial_id)).farms
    expect charted.last()?.harvest == FarmYields { yields: [60_000, 0, 0], average: 20_000 }

    report_plot(team.ada, team.farm_id, 0, :missing)
    wait(5s)
    expect tab.has_text(css(".coverage"), "5 farms are in the chart. 1 is left out")
  })
}

test "a new trial says what its results are waiting for, and is hidden from other officers" {
  play(() => {
    team = farms.team()
    expect open_results(team).is_visible("No lines yet")
    expect invited("musa").0.send(Server.results.of_trial(team.trial_id)) fails e
      and e.kind is :not_found
  })
}
