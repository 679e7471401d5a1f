// What many scenes share. A helper that only makes one export's call, such as `report_plot`, is in
// the .tests file beside that export.
import test_tabs { BrowserTab, css }
import server/scenarios { TestClient }
import ../share/harvest { Outcome, plots_yielding }
import ./farms { Details }
import ./people { invited }
import ./plots { report_plot }
import ./trials { plan_of }

// ## Setting up a trial

// Bisi's trial, whose farms are all Ada's. `farm_id` is the last of `farm_ids`.
pub data Team {
  bisi: TestClient,
  ada: TestClient,
  ada_id: Text,
  trial_id: Text,
  farm_ids: List<Text>,
  farm_id: Text,
}

// `outcomes` is in the order of the varieties, and a short list leaves the rest unreported.
pub data TrialFarm { details: Details, outcomes: List<Outcome> = [] }

pub fn trial_with(varieties: [Str], farms: [TrialFarm]) -> Team {
  ((bisi, _), (ada, ada_id)) = (invited("bisi", :breeder), invited("ada"))
  trial_id = bisi.send(Server.trials.start(plan_of(varieties)))
  farm_ids = farms.map(farm => {
    id = bisi.send(Server.farms.add(trial_id, Details { ..farm.details, officer_id: ada_id }))
    for position, outcome in farm.outcomes { report_plot(ada, id, position, outcome) }
    id
  })

  Team { bisi, ada, ada_id, trial_id, farm_id: farm_ids[farm_ids.size - 1], farm_ids }
}

// Hardy and Bounty on the farm Otukpo, which has no reports yet.
pub fn one_farm_trial() -> Team {
  details = Details { ..farm_named("Otukpo"), farmer: "Ene Ochai", phone: "0803 555 0101" }
  trial_with(["Hardy", "Bounty"], [TrialFarm { details }])
}

// Varieties A, B and so on. Each row has the plots of one farm, from Farm 1 up.
pub fn lettered_trial(rows: [List<Outcome>]) -> Team {
  farms = List.filled_by(rows.size, i => TrialFarm {
    details: farm_named("Farm {i + 1}"),
    outcomes: rows[i],
  })

  trial_with(["A", "B", "C", "D", "E", "F", "G", "H"][..rows[0].size], farms)
}

// The same, with each row written as `plots_yielding` reads it.
pub fn trial_yielding(rows: [Str]) -> Team { lettered_trial(rows.map(row => plots_yielding(row))) }

pub fn farm_named(name: Str, officer_id: Text? = none) -> Details {
  Details { name, region: :benue, officer_id }
}

// ## Through the page

// Each run of a drawn scene takes seconds, so there are only this many.
pub type SceneSeed = Int where 0 <= it < 32

pub fn pick_person(tab: BrowserTab, field: Str, name: Str) {
  tab.type(field, name)
  tab.click("{name} {name}@example.com")
}

pub type End = poorer | richer

// All that the results say of who leads at one end: the badge, the leader, how far its lead lasts,
// the figures, and then any warnings.
pub fn headline(tab: BrowserTab, end: End) -> List<Text> {
  card = if end is :poorer { "first" } else { "last" }
  tab.texts(css(".leaders > li:{card}-child :is(.badge, p)"))
}
