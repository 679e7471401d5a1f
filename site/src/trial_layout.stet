// The heading and the tabs that a trial's screens share.
import router
import widgets/tabs
import ../../src/checks
import ../../src/trials { Summary }
import ./layout { Shell }

table Tab  | label: Str {
  results  | "Results"
  farms    | "Farms"
  checks   | "Checks"
  settings | "Settings"
}

pub view TrialLayout(id: Text, children: view()) at "/trials/{id}" in Shell {
  live trial = await Server.trials.one(id)
  live to_check = await Server.checks.count(id)
  live tab = Tab.from_name(router.segments().get(2) else "") else Tab.results

  <title>{@trial.plan.name}</title>
  <header>
    <hgroup>
      <h1>{@trial.plan.name}</h1>
      <p>
        "{@trial.plan.varieties.size} varieties · Led by {@trial.breeder} "
        <TrialBadges trial={@trial}/>
      </p>
    </hgroup>
    <FarmsComplete trial={@trial}/>
  </header>
  if not @trial.former_names.is_empty() { <Renames trial={@trial}/> }
  <tabs.Tabs
    id="trial"
    aria-label="This trial"
    items={Tab.all.filter(item => match item {
      :results | :farms => true
      :checks => @to_check is not none
      :settings => @trial.is_own
    })}
    selected={@tab}
    on.select={open(id, value)}
  >
    view label(item) {
      {item.label}
      if item is :checks and @to_check is some(count) { " ({count})" }
    }
  </tabs.Tabs>
  <tabs.Panel id="trial" class="stack trial-panel">children()</tabs.Panel>
}

fn open(id: Str, tab: Tab) {
  if tab is :results { router.push("/trials/{id}") } else { router.push("/trials/{id}/{tab.name}") }
}

// The app can't tell a new spelling from another variety, so it leaves that to the reader.
view Renames(trial: Summary) {
  live renames = trial.plan.varieties.filter_map(variety => {
    former = variety.names_in(trial.former_names)
    if former.is_empty() { none } else { "“{variety.name}” was “{former.join("”, “")}”" }
  })

  <p class="muted typed renamed">"Renamed since reports began: {@renames.join("; ")}."</p>
}

pub view TrialBadges(trial: Summary) {
  if trial.is_sample { <span class="badge warning">"Made-up data"</span> }
  if trial.is_closed { <span class="badge">"Closed"</span> }
}

pub view FarmsComplete(trial: Summary) {
  <div class="meter">
    if trial.farm_count == 0 {
      <small class="muted">"No farms yet"</small>
    } else {
      <small class="muted">
        "{trial.complete_count} of {trial.farm_count.with_noun("farm", "farms")} complete"
        if trial.set_aside_count > 0 { ", {trial.set_aside_count} set aside" }
      </small>
      <progress
        aria-label="Farms complete"
        value={trial.complete_count}
        max={trial.farm_count}
      ></progress>
    }
  </div>
}
