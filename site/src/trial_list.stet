// The trials that someone may see.
import icons { Icon }
import router
import ../../src/account
import ../../src/sample
import ../../src/trials { Summary }
import ./layout { Shell }
import ./results/series { VarietyTag }
import ./trial_layout { FarmsComplete, TrialBadges }

view TrialsScreen() at "/trials" in Shell {
  live me = await Server.account.me()
  live listed = await Server.trials.list()

  <TrialList listed={@listed} may_start={@me.is_breeder}/>
}

pub view TrialList(listed: [Summary], may_start: Bool) {
  <title>"Trials"</title>
  <header>
    <h1>"Trials"</h1>
    if may_start {
      <div class="row">
        if not listed.any(trial => trial.is_sample and trial.is_own) {
          <button on.click={router.push("/trials/{await Server.sample.load()}")}>
            "Load a sample trial"
          </button>
        }
        <a class="button primary" href="/new-trial"><Icon name={icons.plus}/>"New trial"</a>
      </div>
    }
  </header>
  if listed.is_empty() {
    <div class="empty">
      <Icon name={icons.chart_line}/>
      <h2>"No trials yet"</h2>
      if may_start {
        <p>
          "Choose a few varieties to grow side by side, add the farms, and assign each to a field officer."
        </p>
      } else {
        <p>"You'll see a trial's results here once you have a farm in it."</p>
      }
    </div>
  }
  <ul class="cards">
    for trial in listed.sorted_by(it => it.is_closed) { <TrialCard trial={trial}/> }
  </ul>
}

view TrialCard(trial: Summary) {
  <li class="card stack">
    <header>
      <hgroup>
        <h2><a class="card-link" href="/trials/{trial.id}">{trial.plan.name}</a></h2>
        <p>"Led by {trial.breeder}"</p>
      </hgroup>
      <div><TrialBadges trial={trial}/></div>
    </header>
    <ul class="variety-list">
      for position, variety in trial.plan.varieties {
        <li><VarietyTag position={position} name={variety.name}/></li>
      }
    </ul>
    <FarmsComplete trial={trial}/>
  </li>
}
