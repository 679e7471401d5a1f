// The headline of the results: who leads on the poorer farms, and who on the richer.
import ../../../src/results { Results }
import ../analysis/disputes { Dispute }
import ../analysis/leads { Lead }
import ../analysis/lines { Span, Stretch }
import ../analysis/stability { Analysis }
import ../figures { gap_tonnes, tonnes }
import ./series { VarietyTag, names_of }

pub view Leaders(results: Results, analysis: Analysis) {
  live span = analysis.span
  live restored = stability.analyze(results.if_restored.map(farm => farm.harvest))

  <ul class="cards leaders">
    <LeadCard
      title="Leads on poorer farms"
      end="poorest"
      average={@span.poorest}
      lead={analysis.on_poorer}
      if_restored={@restored?.on_poorer}
      results={results}
      span={@span}
    />
    <LeadCard
      title="Leads on richer farms"
      end="richest"
      average={@span.richest}
      lead={analysis.on_richer}
      if_restored={@restored?.on_richer}
      results={results}
      span={@span}
    />
  </ul>
}

view LeadCard(
  title: Str,
  end: Str,
  average: Int,
  lead: Lead,
  if_restored: Lead?,
  results: Results,
  span: Span,
) {
  live its_line_gives = if lead.stretch.leaders.size > 1 {
    "their lines give"
  } else {
    "its line gives"
  }

  <li class="card stack series-{lead.stretch.leaders[0]}">
    <header>
      <h2>{title}</h2>
      <span
        class="badge"
        class.success={lead.certainty is :clear}
        class.warning={lead.certainty is not :clear}
      >
        {lead.certainty.label()}
      </span>
    </header>
    <p class="figure">
      for leader in lead.stretch.leaders {
        <VarietyTag position={leader} name={results.varieties[leader].name}/>
      }
    </p>
    <p>{reach(lead.stretch, span, results)}</p>
    <p class="muted">
      "At the {end} farm's average of {tonnes(average)} t/ha, {@its_line_gives} {tonnes(lead.height)}."
      if lead.runner_up() is some(gap) {
        " That's {gap_tonnes(gap.size)}"
        if gap.margin is some(margin) { " ± {tonnes(margin)}" }
        " more than {results.varieties[gap.rival].name}."
      }
      if lead.has_no_rival_above_zero() { " No other line is above zero there." }
      if not lead.within_reach().is_empty() {
        " With more farms, {names_of(results.varieties, lead.within_reach(), conjunction: "or")} could come out ahead."
      }
    </p>
    if lead.certainty is :disputed(Dispute { rival, rival_mean, leader_mean }) {
      <p class="warning">
        "On those farms {results.varieties[rival].name} averaged {tonnes(rival_mean)} t/ha, and {results.varieties[lead.stretch.leaders[0]].name} {tonnes(leader_mean)}."
      </p>
    }
    if if_restored is some(other) and other.stretch.leaders != lead.stretch.leaders {
      <p class="warning if-restored">
        "With no farm set aside, {names_of(results.varieties, other.stretch.leaders)} would lead."
      </p>
    }
  </li>
}

// Says how far a lead lasts. A farm that's right on a crossing is a tie, and counts for neither.
fn reach(stretch: Stretch, span: Span, results: Results) -> Text {
  count = disputes.farms_covered(results.farms.map(farm => farm.harvest), stretch).size
  share = "{count} of {results.farms.size} farms"
  if stretch.from == stretch.to {
    standing = if stretch.leaders.size > 1 { "Tied" } else { "Highest" }
    "{standing} only where farms average {tonnes(stretch.from)} t/ha: {share}."
  } else if stretch.from > span.poorest {
    "Highest where farms average over {tonnes(stretch.from - 1)} t/ha: {share}."
  } else if stretch.to < span.richest {
    "Highest where farms average under {tonnes(stretch.to + 1)} t/ha: {share}."
  } else {
    "Highest from the poorest farm to the richest."
  }
}
