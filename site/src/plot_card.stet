// One plot of a farm, and the form that reports on it.
import drafts
import editing { Draft }
import ../../share/harvest { Cause, Finding, Harvest, Outcome }
import ../../share/oddness { Oddity }
import ../../src/plots { Plot }
import ./check_parts { QueryButton, QuestionAndAnswer, ReplyButton, may_be_queried }
import ./figures { describe, tonnes }
import ./layout { Field }

// An officer knows a plot by its variety's name, so what they type stays with that name. An id can
// be given another name while the form is open.
fn draft_name(plot: Plot) -> Text { "plot of {plot.variety.name}" }

// `others` has what became of the farm's other plots.
pub view PlotCard(
  farm_id: Text,
  plot: Plot,
  others: List<Outcome>,
  may_report: Bool,
  may_check: Bool,
) {
  var is_open = drafts.exists(draft_name(plot))
  live name = plot.variety.name
  live verb = if plot.finding.outcome is :missing { "Report" } else { "Change" }

  <li class="card stack plot" tabindex="-1">
    <header>
      <h2>{@name}</h2>
      if may_report and not @is_open {
        <button
          class.primary={plot.finding.outcome is :missing}
          aria-label="{@verb} {@name}"
          on.click={@is_open = true}
        >
          {@verb}
        </button>
      }
    </header>
    if may_report and @is_open {
      <PlotForm farm_id={farm_id} plot={plot} others={others} on.close={@is_open = false}/>
    } else {
      <PlotSummary finding={plot.finding}/>
    }
    if plot.question is some(question) {
      <QuestionAndAnswer question={question}/>
      if may_report and not question.is_answered {
        <ReplyButton name={@name} revision={plot.revision}/>
      }
    }
    if may_check {
      <QueryButton
        name={@name}
        revision={plot.revision}
        may_query={may_be_queried(plot.finding.outcome, plot.question)}
      />
    }
  </li>
}

pub view PlotSummary(finding: Finding) {
  <div class="summary">
    if finding.outcome.per_hectare() is some(kg) {
      <p class="figure">"{tonnes(kg)} " <small>"t/ha"</small></p>
    }
    <p class={if finding.outcome is :failed(_) { "danger" } else { "muted" }}>
      {describe(finding.outcome)}
    </p>
    if not finding.note.is_blank() { <p class="muted typed">"“{finding.note}”"</p> }
  </div>
}

view PlotForm(farm_id: Text, plot: Plot, others: List<Outcome>, on.close) {
  // Most plots are harvested, so an unreported one opens on those fields.
  var draft = Draft.of(plot.finding).preset((edit new) => {
    if plot.finding.outcome is :missing { start_harvest(edit new.outcome) }
  })

  <form
    edits={edit @draft}
    key={plot.variety.name}
    on.submit={
      await Server.plots.report(farm_id, plot.variety, form)
      on.close()
    }
  >
    if plot.finding.outcome is not :missing {
      <small class="muted on-record">"On record: {describe(plot.finding.outcome)}"</small>
    }
    <fieldset class="choices">
      // If the variety leaves the plan, this is what says which plot an unsaved draft was for.
      <legend class="sr-only">"What became of {plot.variety.name}?"</legend>
      <label>
        <input type="radio" value="harvested" checked={edit @draft.outcome}/>"Harvested"
      </label>
      <label><input type="radio" value="failed" checked={edit @draft.outcome}/>"Failed"</label>
      <label><input type="radio" value="missing" checked={edit @draft.outcome}/>"Unknown"</label>
    </fieldset>
    if @draft.outcome.harvested.is_on() {
      <HarvestFields draft={edit @draft.outcome.harvested} others={others}/>
    } else if @draft.outcome.failed.is_on() {
      <CauseField draft={edit @draft.outcome.failed}/>
    } else {
      <small class="muted">
        "The plot counts as missing, and the farm stays out of the chart. Choose this if the roots were stolen or dug up before you could weigh them."
      </small>
    }
    <Field label="Note (optional)" value={edit @draft.note} autocomplete="off"/>

    // A phone may reload the page while its owner is weighing the next basket.
    <drafts.Autosave name={draft_name(plot)}/>
    <footer>
      <button
        type="button"
        on.click={
          form.reset()
          on.close()
        }
      >
        "Cancel"
      </button>
      <button class="primary">"Save"</button>
    </footer>
  </form>
}

// Only a whole value can choose a draft's case, so this sets one and then empties its fields.
fn start_harvest(edit outcome: Draft<Outcome>) {
  outcome.set(:harvested(Harvest { area: 1, weight: 1 }))
  editing.enter(edit outcome.harvested.area, "")
  editing.enter(edit outcome.harvested.weight, "")
}

view HarvestFields(edit draft: Draft<Harvest>, others: List<Outcome>) {
  <div class="field-pair">
    <Field label="Area (m²)" inputmode="decimal" value={edit @draft.area} required autofocus/>
    <Field label="Root weight (kg)" inputmode="decimal" value={edit @draft.weight} required/>
  </div>
  if @draft.value() is some(harvest) {
    oddity = oddness.oddity(others + [Outcome.harvested(harvest)], others.size)
    <output class.warning={oddity is not none}>
      "That's {tonnes(harvest.per_hectare())} t/ha."
      if oddity is some(found) { " It's {in_words(found)}, so check both numbers." }
    </output>
  }
}

table in_words(oddity: Oddity) -> Str {
  :unusually_high     => "unusually high"
  :far_above_the_rest => "over three times every other harvest on this farm"
  :far_below_the_rest => "under a third of every other harvest on this farm"
}

view CauseField(edit draft: Draft<Cause>) {
  <div>
    <label>
      "Main cause"
      <select value={edit @draft} required>
        <option value="">"Choose…"</option>
        for cause in Cause.all { <option value={cause.name}>{cause.label}</option> }
      </select>
    </label>
  </div>
  <small class="muted">"A failed plot gave no usable roots, and counts as zero yield."</small>
}
