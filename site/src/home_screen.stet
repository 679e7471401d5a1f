// The first screen, which lists the trials.
import icons { Icon }
import ../../src/account
import ../../src/trials { Summary }
import ./layout { Shell }
import ./trial_layout { FarmsComplete }

view HomeScreen() at "/" in Shell {
  live me = await Server.account.me()
  live listed = await Server.trials.list()

  <title>"Trials"</title>
  <header>
    <h1>"Trials"</h1>
    if @me.is_breeder {
      <a class="button primary" href="/new-trial"><Icon name={icons.plus}/>"New trial"</a>
    }
  </header>
  if @listed.is_empty() { <p class="empty">"There are no trials yet."</p> }
  <ul class="cards">
    for trial in @listed { <TrialCard trial={trial}/> }
  </ul>
}

view TrialCard(trial: Summary) {
  <li class="card stack">
    <hgroup>
      <h2><a class="card-link" href="/trials/{trial.id}/farms">{trial.plan.name}</a></h2>
      <p>"Led by {trial.breeder}"</p>
    </hgroup>
    <ul class="variety-list">
      for variety in trial.plan.varieties { <li>{variety.name}</li> }
    </ul>
    <FarmsComplete trial={trial}/>
  </li>
}
