// The heading that a trial's screens share.
import ../../src/trials { Summary }
import ./layout { Shell }

pub view TrialLayout(id: Text, children: view()) at "/trials/{id}" in Shell {
  live trial = await Server.trials.one(id)

  <title>{@trial.plan.name}</title>
  <header>
    <hgroup>
      <h1>{@trial.plan.name}</h1>
      <p>
        "{@trial.plan.varieties.size} varieties · Led by {@trial.breeder} "
        <TrialBadges trial={@trial}/>
      </p>
    </hgroup>
    <FarmsComplete trial={@trial}/>
  </header>
  children()
}

pub view TrialBadges(trial: Summary) {
  if trial.is_sample { <span class="badge warning">"Made-up data"</span> }
}

pub view FarmsComplete(trial: Summary) {
  <div class="meter">
    if trial.farm_count == 0 {
      <small class="muted">"No farms yet"</small>
    } else {
      <small class="muted">
        "{trial.complete_count} of {trial.farm_count.with_noun("farm", "farms")} complete"
      </small>
      <progress
        aria-label="Farms complete"
        value={trial.complete_count}
        max={trial.farm_count}
      ></progress>
    }
  </div>
}
