// A trial's results.
import icons { Icon }
import ../../../src/results { Results }
import ../analysis/stability
import ../trial_layout { TrialLayout }
import ./chart { Chart }
import ./leaders { Leaders }
import ./variety_table { VarietyTable }

view ResultsScreen(id: Text) at "/trials/{id}" in TrialLayout {
  live shown = await Server.results.of_trial(id)
  live analysis = stability.analyze(@shown.farms.map(farm => farm.harvest))

  <p class="muted coverage">{coverage(@shown)}</p>
  if @analysis is some(found) {
    <Leaders results={@shown} analysis={found}/>
  } else {
    <div class="empty">
      <Icon name={icons.chart_line}/>
      <h2>"No lines yet"</h2>
      <p>
        "It takes two complete farms with different averages to fit a line, and five to judge a lead."
      </p>
      <a class="button" href="/trials/{id}/farms">"See the farms"</a>
    </div>
  }
  if not @shown.farms.is_empty() {
    <section class="card stack">
      <h2>"From poor land to good"</h2>
      <Chart results={@shown} analysis={@analysis}/>
      <small class="muted">
        "Each column of marks is one farm, and a hollow mark is a failed plot. Rings show where lines cross, and the strip shows which is highest. A line above the dotted one beats the farm's average."
      </small>
    </section>
  }
  if @analysis is some(found) { <VarietyTable results={@shown} analysis={found}/> }
}

fn coverage(shown: Results) -> Text {
  charted = "{shown.farms.size.with_noun("farm is", "farms are")} in the chart."
  if shown.waiting.is_empty() { return charted }
  "{charted} {shown.waiting.size.with_noun("is", "are")} left out until every plot there is reported."
}
