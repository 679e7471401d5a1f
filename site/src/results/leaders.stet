// The headline of the results: who leads on the poorer farms, and who on the richer.
import ../../../src/results { Results }
import ../analysis/lines { Span, Stretch }
import ../analysis/stability { Analysis, Lead }
import ../figures { tonnes }
import ./series { VarietyTag, names_of }

pub view Leaders(results: Results, analysis: Analysis) {
  live span = analysis.span

  <ul class="cards leaders">
    <LeadCard
      title="Leads on poorer farms"
      end="poorest"
      average={@span.poorest}
      lead={analysis.on_poorer}
      results={results}
      span={@span}
    />
    <LeadCard
      title="Leads on richer farms"
      end="richest"
      average={@span.richest}
      lead={analysis.on_richer}
      results={results}
      span={@span}
    />
  </ul>
}

view LeadCard(title: Str, end: Str, average: Int, lead: Lead, results: Results, span: Span) {
  <li class="card stack series-{lead.stretch.leaders[0]}">
    <header>
      <h2>{title}</h2>
      <span
        class="badge"
        class.success={lead.certainty is :clear}
        class.warning={lead.certainty is not :clear}
      >
        {lead.certainty.label}
      </span>
    </header>
    <p class="figure">
      for leader in lead.stretch.leaders {
        <VarietyTag position={leader} name={results.varieties[leader].name}/>
      }
    </p>
    <p>{reach(lead.stretch, span, results)}</p>
    <p class="muted">
      "At the {end} farm's average of {tonnes(average)} t/ha, its line gives {tonnes(lead.height)}."
      if lead.runner_up is some(gap) {
        " That's {tonnes(gap.size)}"
        if gap.margin is some(margin) { " ± {tonnes(margin)}" }
        " more than {results.varieties[gap.rival].name}."
      }
      if not lead.within_reach.is_empty() {
        " With more farms, {names_of(results.varieties, lead.within_reach, conjunction: "or")} could come out ahead."
      }
    </p>
  </li>
}

// Says how far a lead lasts. A farm that's right on a crossing counts with the richer ones.
fn reach(stretch: Stretch, span: Span, results: Results) -> Text {
  averages = results.farms.map(farm => farm.harvest.average)
  if stretch.from > span.poorest {
    count = averages.count(average => average >= stretch.from)
    "Highest where farms average {tonnes(stretch.from)} t/ha or more: {count} of {averages.size} farms."
  } else if stretch.to < span.richest {
    count = averages.count(average => average < stretch.to)
    "Highest where farms average under {tonnes(stretch.to)} t/ha: {count} of {averages.size} farms."
  } else {
    "Highest from the poorest farm to the richest."
  }
}
