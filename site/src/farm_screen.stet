// One farm, where its officer reports each plot.
import calls
import drafts
import icons { Icon }
import router
import widgets/dialog
import widgets/relative_time { RelativeTime }
import ../../share/harvest
import ../../src/farms { FarmCard }
import ../../src/history { Entry, Event }
import ../../src/plots { Plot }
import ./aside_parts { AsideButton }
import ./edit_farm_dialog { EditFarmDialog }
import ./figures { describe, tonnes }
import ./layout { Shell }
import ./plot_card { PlotCard }

view FarmScreen(id: Text, before: Text? = none) at "/farms/{id}" in Shell {
  live farm = await Server.farms.one(id)
  live book = await Server.plots.field_book(id, before)
  live details = @farm.setup.details

  <title>{@details.name}</title>
  <header>
    <hgroup>
      <a class="back" href="/trials/{@farm.trial_id}/farms">
        <Icon name={icons.chevron_left}/>{@farm.plan.name}
      </a>
      <h1>{@details.name}</h1>
      <Whereabouts farm={@farm}/>
    </hgroup>
    if @farm.may_change { <FarmButtons farm={@farm}/> }
  </header>
  if @farm.is_closed {
    <p class="alert">"This trial is closed, so its reports are final."</p>
  }
  <Standing plots={@book.plots} set_aside_for={@farm.aside.reason}/>
  if @book.may_report and not @farm.plan.instructions.is_blank() {
    <p class="typed"><strong>"From the breeder: "</strong>{@farm.plan.instructions}</p>
  }
  <drafts.UnsavedDrafts/>
  <ul class="cards plots">
    for plot in @book.plots key plot.variety.name {
      others = @book.plots.filter(it => it.variety != plot.variety).map(it => it.finding.outcome)
      <PlotCard
        farm_id={id}
        plot={plot}
        others={others}
        may_report={@book.may_report}
        may_check={@farm.may_change}
      />
    }
  </ul>
  if before is not none or not @book.history.is_empty() {
    <section>
      <h2>"History"</h2>
      <ul class="list history">
        for entry in @book.history { <HistoryRow entry={entry}/> }
      </ul>
      <div class="row">
        if before is not none { <a href="/farms/{id}">"Newest reports"</a> }
        if @book.has_earlier and @book.history.last() is some(last) {
          <a href="/farms/{id}?before={last.id}">"Earlier reports"</a>
        }
      </div>
    </section>
  }
}

view FarmButtons(farm: FarmCard) {
  live decision = calls.deciding_on(farm.setup)
  var is_editing = false

  action remove() {
    skip if running

    question = "Remove {farm.setup.details.name} from this trial?"
    if not await dialog.confirm(question, accept: "Remove", is_destructive: true) { return }
    trial_id = farm.trial_id
    await Server.farms.remove(@decision.seen)
    router.replace("/trials/{trial_id}/farms")
  }

  <div class="row">
    if not farm.has_reports {
      <button class="ghost" on.click={remove()}>"Remove farm"</button>
    }
    <AsideButton name={farm.setup.details.name} aside={farm.aside}/>
    <button on.click={@is_editing = true}><Icon name={icons.pencil}/>"Edit farm"</button>
  </div>
  if @is_editing {
    <EditFarmDialog key={farm.setup.id} farm={farm.setup} on.close={@is_editing = false}/>
  }
}

view Whereabouts(farm: FarmCard) {
  live details = farm.setup.details

  <p class="whereabouts">
    {@details.region.label} <Dot/> "Officer: {(farm.officer else "nobody yet").trim()}"
    if not @details.farmer.is_blank() { <Dot/> "Farmer: {@details.farmer.trim()}" }
    if not @details.phone.is_blank() {
      <Dot/> <a href="tel:{@details.phone.replace(" ", "")}">{@details.phone}</a>
    }
  </p>
}

// This stays with the word before it, so long as that doesn't end in a space of its own.
view Dot() { <span class="separator">"\u{a0}·"</span> " " }

// Says whether the farm is in the chart, or what it's waiting for.
view Standing(plots: [Plot], set_aside_for: Text?) {
  live outcomes = plots.map(plot => plot.finding.outcome)
  live missing =
    plots.filter(plot => plot.finding.outcome is :missing).map(plot => plot.variety.name)

  if set_aside_for is some(reason) {
    <p class="alert standing" role="status">
      <span class="typed">
        <strong>"Set aside: "</strong>
        "“{reason}”. This farm is out of the chart until it's restored."
      </span>
    </p>
  } else if harvest.farm_yields(@outcomes) is some(complete) {
    <p class="alert success standing" role="status">
      "This farm is in the chart, with an average of {tonnes(complete.average)} t/ha."
    </p>
  } else {
    <p class="alert warning standing" role="status">
      "This farm enters the chart once every plot is reported. Still to come: {@missing.join(", ")}."
    </p>
  }
}

view HistoryRow(entry: Entry) {
  live (what, words) = in_words(entry.event)

  <li>
    <div>
      <span>
        <strong>{entry.variety else "This farm"}</strong>
        if entry.reported_as is some(name) { " (reported as {name})" }
        " · {@what}"
      </span>
      if not @words.is_blank() { <small class="typed">"“{@words}”"</small> }
    </div>
    <small class="muted">"{entry.author}, " <RelativeTime at={entry.at} is_past={true}/></small>
  </li>
}

// What happened, and whatever was typed with it.
fn in_words(event: Event) -> (Text, Text) {
  match event {
    :reported(finding) if finding.outcome is :missing => ("Left unreported", finding.note)
    :reported(finding) => (describe(finding.outcome), finding.note)
    :queried(question) => ("Queried", question)
    :replied(answer) => ("Replied", answer)
    :accepted => ("Accepted", "")
    :set_aside(reason) => ("Set aside", reason)
    :restored => ("Restored", "")
  }
}
