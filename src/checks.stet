// The plots that a breeder should look at before trusting the chart.
import extra/text_order
import server/backend { Staff, User }
import ../share/harvest { Finding }
import ../share/plan { Variety }
import ./access
import ./farms { ListedFarm }
import ./state { State }
import ./statuses { Status }

// `position` is the plot's place among the trial's varieties, and so among its farm's outcomes.
pub data ListedPlot { farm: ListedFarm, position: Size, status: Status, finding: Finding }

pub data Checklist { varieties: List<Variety>, plots: List<ListedPlot> }

export query in_trial(breeder: Staff, db: State, trial_id: Text) -> Checklist {
  user = User.of_staff(breeder)
  varieties = access.trial(db, user, trial_id).plan.varieties
  var plots = List<ListedPlot>()
  for row in access.farms_in(db, user, trial_id) {
    farm = farms.listed(db, row)
    for position, given in farm.statuses {
      status = given else continue
      finding = access.finding(db, user, farm.id, varieties[position].id)
      plots.push(ListedPlot { farm, position, status, finding })
    }
  }

  text_order.sort_by(edit plots, plot => copy plot.farm.name)
  Checklist { varieties, plots: plots.sorted_by(plot => Int(plot.status)) }
}

// How many plots are on that list, or none for someone who doesn't have it.
export query count(user: User, db: State, trial_id: Text) -> Int? {
  _ = access.trial(db, user, trial_id)
  if not access.is_breeder(user) { return none }
  access.farms_in(db, user, trial_id).sum(row => statuses.count_listed(row))
}
