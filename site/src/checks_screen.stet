// The plots that a breeder should look at before trusting the chart.
import icons { Icon }
import ../../share/plan { Variety }
import ../../src/checks { ListedPlot }
import ../../src/trials
import ./check_parts { AcceptOrQueryButtons, QuestionAndAnswer, may_be_queried }
import ./moved_cards { Arrangement }
import ./plot_card { PlotSummary }
import ./plot_parts { PlotYield, ProgressBadge }
import ./trial_layout { TrialLayout }

view ChecksScreen(id: Text) at "/trials/{id}/checks" in TrialLayout {
  live list = await Server.checks.in_trial(id)
  live trial = await Server.trials.one(id)
  live arrangement = Arrangement(@trial, @list)

  task notice_moved_cards {
    restart on @arrangement

    await moved_cards.while_showing(@arrangement)
  }

  if @list.plots.is_empty() {
    <div class="empty">
      <Icon name={icons.circle_check}/>
      <h2>"Nothing to check"</h2>
      <p>"Odd harvests are listed here, and so are plots that have been queried."</p>
    </div>
    return
  }
  <p class="muted">
    "A harvest is odd if it's over 60 t/ha, over three times every other harvest on its farm, or under a third of every other. Being listed here doesn't take a plot out of the chart."
  </p>
  <ul class="cards plots checks">
    for plot in @list.plots key (plot.farm.id, plot.revision.variety_id) {
      <CheckCard plot={plot} varieties={@list.varieties} may_change={@list.may_change}/>
    }
  </ul>
}

view CheckCard(plot: ListedPlot, varieties: [Variety], may_change: Bool) {
  live farm = plot.farm
  live variety_name = varieties[plot.position].name

  <li class="card stack plot">
    <header>
      <h2><a href="/farms/{@farm.id}">{@farm.name}</a> ": {@variety_name}"</h2>
      <span
        class="badge"
        class.warning={plot.status is :odd}
        class.primary={plot.status is :answered}
      >
        {plot.status.label}
      </span>
    </header>
    <p class="muted officer">
      "Officer: {@farm.officer else "nobody yet"} "
      if @farm.progress is :set_aside { <ProgressBadge progress={@farm.progress}/> }
    </p>
    <PlotSummary finding={plot.finding}/>
    <small class="muted">"The farm's other plots, in t/ha"</small>
    <dl class="plot-list">
      for position, variety in varieties if position != plot.position {
        outcome = @farm.outcomes.get(position) else continue
        <dt>{variety.name}</dt>
        <dd><PlotYield outcome={outcome}/></dd>
      }
    </dl>
    if plot.question is some(question) { <QuestionAndAnswer question={question}/> }
    if may_change {
      <AcceptOrQueryButtons
        name="{@variety_name} on {@farm.name}"
        revision={plot.revision}
        may_query={may_be_queried(plot.finding.outcome, plot.question)}
      />
    }
  </li>
}
