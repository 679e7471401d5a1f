// A trial's results.
import icons { Icon }
import locale
import ../../../share/nigeria { Region, Zone }
import ../../../src/results { Results }
import ../analysis/stability { Analysis }
import ../trial_layout { TrialLayout }
import ./chart { Chart }
import ./figures_table { FiguresTable }
import ./leaders { Leaders }
import ./sidebar { CrossingList, Ranking, chosen_average }
import ./variety_table { VarietyTable }

view ResultsScreen(id: Text, edit zone: Zone? = none) at "/trials/{id}" in TrialLayout {
  live all = await Server.results.of_trial(id)
  live shown = if @zone is some(chosen) { within(@all, chosen) } else { @all }
  live analysis = stability.analyze(@shown.farms.map(farm => farm.harvest))

  <div class="row">
    <select aria-label="Zone" value={edit @zone}>
      <option value="">"All of Nigeria"</option>
      for choice in Zone.all { <option value={choice.name}>{choice.label}</option> }
    </select>
    <p class="muted coverage">{coverage(@shown)}</p>
  </div>
  if not @shown.to_check.is_empty() {
    plots = @shown.to_check.size.with_noun("plot in this chart is", "plots in this chart are")
    <p class="alert warning standing to-check">
      <a href="/trials/{id}/checks">"{plots} still to be checked."</a>
    </p>
  }
  if @analysis is some(found) {
    <Leaders results={@shown} analysis={found}/>
  } else {
    <NoLines trial_id={id}/>
  }
  if not @shown.farms.is_empty() { <ChartCard shown={@shown} analysis={@analysis}/> }
  if @analysis is some(found) { <VarietyTable results={@shown} analysis={found}/> }
  if not @shown.farms.is_empty() { <FiguresTable results={@shown}/> }
}

fn within(all: Results, zone: Zone) -> Results {
  // A zone has each of its own farms, unchanged and as often as the trial does, and no others.
  claim result.varieties == all.varieties
  claim every farm in result.farms { farm.region.zone == zone and all.farms.has(farm) }
  claim every region: Region {
    is_inside = region.zone == zone
    result.farms.filter(farm => farm.region == region)
        == all.farms.filter(farm => is_inside and farm.region == region)
      and result.waiting.count(it => it == region)
        == all.waiting.count(it => is_inside and it == region)
  }

  claim result.set_aside == all.set_aside.filter(farm => farm.region.zone == zone)
  claim result.to_check == all.to_check.filter(region => region.zone == zone)
  claim result.if_restored == all.if_restored.filter(farm => farm.region.zone == zone)

  Results {
    varieties: all.varieties,
    farms: all.farms.filter(farm => farm.region.zone == zone),
    waiting: all.waiting.filter(region => region.zone == zone),
    set_aside: all.set_aside.filter(farm => farm.region.zone == zone),
    if_restored: all.if_restored.filter(farm => farm.region.zone == zone),
    to_check: all.to_check.filter(region => region.zone == zone),
  }
}

fn coverage(shown: Results) -> Text {
  var counts = "{shown.farms.size.with_noun("farm is", "farms are")} in the chart."
  if not shown.waiting.is_empty() {
    waiting = shown.waiting.size.with_noun("is", "are")
    counts.add(" {waiting} left out until every plot there is reported.")
  }

  if not shown.set_aside.is_empty() {
    var names = shown.set_aside.map(farm => copy farm.name)
    locale.sort_by(edit names, name => copy name)
    counts.add(" {names.size.with_noun("is", "are")} set aside: {names.join(", ")}.")
  }

  counts
}

view NoLines(trial_id: Text) {
  <div class="empty">
    <Icon name={icons.chart_line}/>
    <h2>"No lines yet"</h2>
    <p>
      "It takes two complete farms with different averages to fit a line, and five to judge a lead."
    </p>
    <a class="button" href="/trials/{trial_id}/farms">"See the farms"</a>
  </div>
}

view ChartCard(shown: Results, analysis: Analysis?) {
  var slider = 0

  <section class="card chart-card">
    <div class="stack">
      <h2>"From poor land to good"</h2>
      <Chart
        results={shown}
        analysis={analysis}
        marker={analysis.map(found => chosen_average(found.span, @slider))}
      />
      <small class="muted">
        "Each column of marks is one farm, and a hollow mark is a failed plot. Rings show where lines cross, and the strip shows which is highest. The dotted line is the farm's average."
      </small>
    </div>
    if analysis is some(found) {
      <aside>
        <Ranking varieties={shown.varieties} analysis={found} slider={edit @slider}/>
        <CrossingList varieties={shown.varieties} analysis={found}/>
      </aside>
    }
  </section>
}
