// A made-up trial, which shows a breeder what the app does before any harvest has come in.
import server/backend { Staff, Tx }
import server/private_rows { Private }
import ../share/harvest { Finding, Harvest, Outcome }
import ../share/nigeria { Region }
import ../share/plan { Plan, Variety }
import ./state { Farm, FarmName, Report, State, Trial }

const sample_plan = Plan {
  name: "Sample trial",
  varieties: [
    Variety { id: 0, name: "Ironroot" },
    Variety { id: 1, name: "Bounty" },
    Variety { id: 2, name: "Steady Gold" },
    Variety { id: 3, name: "Local White" },
    Variety { id: 4, name: "Early Red" },
  ],
  instructions: "Harvest at 12 months. Leave out the border rows, and shake the soil off the roots before you weigh them.",
}

const plot_area = 20

// The weights are in kg, in the plan's order. Zero is a failed plot, and a short list has
// unreported ones. Otukpo's last is odd, as if a digit were missing, so that there's one to check.
data SampleFarm { name: FarmName, region: Region, weights: List<Int> }

const sample_farms: List<SampleFarm> = [
  SampleFarm { name: "Dutsin-Ma", region: :katsina, weights: [20, 0, 21, 8, 0] },
  SampleFarm { name: "Zuru", region: :kebbi, weights: [26, 9, 25, 8, 0] },
  SampleFarm { name: "Kachia", region: :kaduna, weights: [30, 15, 30, 18, 13] },
  SampleFarm { name: "Alkaleri", region: :bauchi, weights: [26, 16, 22, 10, 7] },
  SampleFarm { name: "Mokwa", region: :niger, weights: [30, 18, 28, 17, 18] },
  SampleFarm { name: "Lafia", region: :nasarawa, weights: [35, 28, 34, 16, 25] },
  SampleFarm { name: "Zing", region: :taraba, weights: [26, 19, 25, 18, 16] },
  SampleFarm { name: "Kuje", region: :fct, weights: [32, 32, 32, 22, 16] },
  SampleFarm { name: "Ilorin East", region: :kwara, weights: [34, 32, 37, 25, 26] },
  SampleFarm { name: "Ankpa", region: :kogi, weights: [34, 37, 39, 32, 29] },
  SampleFarm { name: "Otukpo", region: :benue, weights: [41, 40, 47, 27, 4] },
  SampleFarm { name: "Gboko", region: :benue, weights: [41, 51, 51, 34, 37] },
  SampleFarm { name: "Nsukka", region: :enugu, weights: [33, 22, 36, 18, 21] },
  SampleFarm { name: "Abakaliki", region: :ebonyi, weights: [37, 33, 40, 26, 26] },
  SampleFarm { name: "Umudike", region: :abia, weights: [43, 58, 60, 44, 51] },
  SampleFarm { name: "Ohaji", region: :imo, weights: [43, 45, 48, 31, 38] },
  SampleFarm { name: "Iseyin", region: :oyo, weights: [46, 44, 45, 37, 38] },
  SampleFarm { name: "Ikenne", region: :ogun, weights: [52, 70, 60, 51, 59] },
  SampleFarm { name: "Owo", region: :ondo, weights: [45, 57, 55, 35, 44] },
  SampleFarm { name: "Ikole", region: :ekiti, weights: [44, 54, 54, 35, 45] },
  SampleFarm { name: "Ubiaja", region: :edo, weights: [48, 74, 69, 45, 51] },
  SampleFarm { name: "Agbor", region: :delta, weights: [45, 63, 61, 46, 47] },
  SampleFarm { name: "Ikom", region: :cross_river, weights: [54, 81, 71, 43, 65] },
  SampleFarm { name: "Abak", region: :akwa_ibom, weights: [42, 34, 35, 23, 28] },
  SampleFarm { name: "Wukari", region: :taraba, weights: [44, 37, 41] },
  SampleFarm { name: "Ife North", region: :osun, weights: [51, 55, 54, 40] },
  SampleFarm { name: "Igbariam", region: :anambra, weights: [] },
]

// Returns the trial's id. Its farms are assigned to the breeder, since only a farm's officer can
// report on it.
export mutation load(_: Staff, edit db: State, edit tx: Tx) -> Text {
  trial_id = tx.new_id()
  db.trials.insert(trial_id, Trial { breeder_id: tx.user_id, plan: sample_plan, is_sample: true })
  for farm in sample_farms { add_farm(edit db, edit tx, trial_id, farm) }
  trial_id
}

fn add_farm(edit db: State, edit tx: Tx, trial_id: Str, farm: SampleFarm) {
  id = tx.new_id()
  db.farms.insert(id, Farm {
    trial_id,
    name: farm.name,
    region: farm.region,
    officer_id: tx.user_id,
  })

  for position, weight in farm.weights {
    variety = sample_plan.varieties[position]
    finding = Private(id, Finding { outcome: outcome_for(weight) })
    report = Report {
      trial_id,
      variety_name: variety.name,
      author_id: tx.user_id,
      at: tx.now,
      finding,
    }

    db.reports.insert((id, variety.id, tx.new_id()), report)
  }
}

fn outcome_for(weight: Int) -> Outcome {
  if weight == 0 { return :failed(:drought) }
  :harvested(Harvest { area: plot_area, weight: harvest.Measure(weight) })
}
