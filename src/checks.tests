import test_tabs { BrowserTab, css, role }
import server/scenarios { TestClient, wait }
import ./asides { restore_farm, set_farm_aside, swayed_trial }
import ./farms { Team, move_farm, trial_yielding }
import ./main { play }
import ./people { invited }

with scenarios, test_tabs

fn open_checks(person: TestClient, trial_id: Str) -> BrowserTab {
  person.open_tab("/trials/{trial_id}/checks")
}

// Each card's farm, variety and status, once the page has caught up.
fn cards(tab: BrowserTab) -> List<Text> {
  wait(5s)
  tab.texts(css(".checks header > *")).chunks(2).map(card => card.join(" "))
}

test "the tab lists odd harvests by farm name, and the results count those in the chart" {
  set_time_limit(2m)
  play(() => {
    Team { bisi, trial_id, farm_id, .. } = trial_yielding([
      "10 12 36", "12 15 4", "0 0 12", "55 58 60", "30 - -", "10 12 36.1", "12 15 3.9", "0 2 12",
      "12 - 40", "70 75 80",
    ])
    move_farm(bisi, farm_id, :oyo)
    tab = bisi.open_tab("/trials/{trial_id}")
    expect tab.texts(role(:tab)) == ["Results", "Farms", "Checks (9)", "Settings"]
    for (zone, count) in [("south_west", 3), ("north_central", 4), ("", 7)] {
      tab.type("Zone", zone)
      expect tab.texts(css(".to-check")) == ["{count} plots in this chart are still to be checked."]
    }

    expect tab.has_text(css(".coverage"), "8 farms are in the chart.")
    tab.click("7 plots in this chart are still to be checked.")
    expect cards(tab) == [
      "Farm 6: C Odd", "Farm 7: C Odd", "Farm 8: B Odd", "Farm 8: C Odd", "Farm 9: A Odd",
      "Farm 9: C Odd", "Farm 10: A Odd", "Farm 10: B Odd", "Farm 10: C Odd",
    ]
    expect tab.texts(css(".checks > li:nth-child(5) :is(p, dt, dd)"))
      == ["Officer: ada", "12.0 t/ha", "240 kg from 200 m²", "B", "–", "C", "40.0"]
  })
}

test "every breeder has the list, and an officer isn't told of it" {
  play(() => {
    Team { ada, trial_id, .. } = trial_yielding(["10 12 40"])
    expect cards(open_checks(invited("chidi", :breeder).0, trial_id)) == ["Farm 1: C Odd"]
    tab = ada.open_tab("/trials/{trial_id}")
    expect tab.texts(role(:tab)) == ["Results", "Farms"] and tab.count(css(".to-check")) == 0
    expect ada.send(Server.checks.in_trial(trial_id)) fails e and e.kind is :forbidden
  })
}

test "a farm's plots aren't listed as odd while it's set aside" {
  play(() => {
    Team { bisi, trial_id, farm_id, .. } = swayed_trial()
    tab = open_checks(bisi, trial_id)
    expect cards(tab) == ["Farm 7: A Odd", "Farm 7: B Odd"]
    set_farm_aside(bisi, farm_id)
    expect cards(tab).is_empty() and tab.is_visible("Nothing to check")
    expect tab.is_visible("Checks (0)")
    restore_farm(bisi, farm_id)
    expect cards(tab) == ["Farm 7: A Odd", "Farm 7: B Odd"]
  })
}
