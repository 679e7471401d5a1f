// The farms that someone is to report on.
import icons { Icon }
import ../../share/plan { Variety }
import ../../src/farms { Assignment, ListedFarm }
import ./layout { Shell }
import ./plot_parts { PlotYield, ProgressBadge }

view MyFarmsScreen() at "/farms" in Shell {
  live assignments = await Server.farms.mine()

  <MyFarms assignments={@assignments}/>
}

pub view MyFarms(assignments: [Assignment]) {
  live left = assignments.sum(trial => trial.farms.sum(plots_left))

  <title>"My farms"</title>
  <hgroup>
    <h1>"My farms"</h1>
    if @left > 0 {
      <p>"{@left.with_noun("plot", "plots")} still to report"</p>
    } else if not assignments.is_empty() {
      <p>"Every plot is reported."</p>
    }
  </hgroup>
  if assignments.any(trial => not trial.queries.is_empty()) {
    <Questions assignments={assignments}/>
  }
  if assignments.is_empty() {
    <div class="empty">
      <Icon name={icons.map_pin}/>
      <h2>"No farms to report on"</h2>
      <p>"When a breeder assigns a farm to you, it will be here."</p>
    </div>
  }
  for trial in assignments {
    <section>
      <header>
        <h2>{trial.plan.name}</h2>
      </header>
      <ul class="cards">
        for farm in trial.farms.sorted_by(it => plots_left(it) == 0) {
          <FarmTile farm={farm} varieties={trial.plan.varieties}/>
        }
      </ul>
    </section>
  }
}

view Questions(assignments: [Assignment]) {
  <section>
    <header>
      <h2>"Questions for you"</h2>
    </header>
    <ul class="cards questions">
      for trial in assignments {
        for query in trial.queries key (query.farm_id, query.variety.id) {
          <li class="card stack">
            <hgroup>
              <h3>
                <a class="card-link" href="/farms/{query.farm_id}">
                  "{query.farm}: {query.variety.name}"
                </a>
              </h3>
              <p>{trial.plan.name}</p>
            </hgroup>
            <p class="typed">"“{query.question}”"</p>
          </li>
        }
      }
    </ul>
  </section>
}

fn plots_left(farm: ListedFarm) -> Int { farm.outcomes.count(outcome => outcome is :missing) }

view FarmTile(farm: ListedFarm, varieties: [Variety]) {
  <li class="card stack">
    <header>
      <hgroup>
        <h3><a class="card-link" href="/farms/{farm.id}">{farm.name}</a></h3>
        <p>{farm.region.label}</p>
      </hgroup>
      <ProgressBadge progress={farm.progress}/>
    </header>
    <dl class="plot-list">
      for position, variety in varieties {
        outcome = farm.outcomes.get(position) else continue
        <dt>{variety.name}</dt>
        <dd>
          if outcome is :missing {
            <span class="warning">"To report"</span>
          } else {
            <PlotYield outcome={outcome}/>
          }
          if outcome is :harvested(_) { <small class="muted">" t/ha"</small> }
        </dd>
      }
    </dl>
  </li>
}
