// Where a trial's breeder changes its plan, or ends it.
import calls
import editing { Draft }
import router
import widgets/dialog
import widgets/toasts
import ../../src/trials { Summary }
import ./plan_fields { PlanFields }
import ./trial_layout { TrialLayout }

view SettingsScreen(id: Text) at "/trials/{id}/settings" in TrialLayout {
  live trial = await Server.trials.one(id)

  if not @trial.is_own {
    <p class="empty">"Only this trial's breeder or an admin can change it."</p>
    return
  }
  <div class="beside">
    if @trial.may_change { <PlanForm trial={@trial} key={id}/> }
    <div class="stack">
      <Closing trial={@trial}/>
      if @trial.may_delete { <Deleting trial={@trial}/> }
    </div>
  </div>
}

view PlanForm(trial: Summary) {
  var draft = Draft.of(trial.plan)

  <form
    class="card"
    edits={edit @draft}
    key={trial.id}
    on.submit={
      await Server.trials.change_plan(trial.id, form)
      toasts.show("Your changes are saved.", kind: :success)
    }
  >
    <PlanFields draft={edit @draft}/>
    <small class="muted">
      "A variety keeps its reports when it's renamed, so rename one only to correct its spelling. Once it has reports, it can't trade names with another. Adding one takes each farm out of the chart until that plot is reported too."
    </small>
    <footer>
      <button type="button" on.click={form.reset()}>"Undo changes"</button>
      <button class="primary">"Save changes"</button>
    </footer>
  </form>
}

view Closing(trial: Summary) {
  live decision = calls.deciding_on(trial)
  live incomplete = trial.farm_count - trial.complete_count - trial.set_aside_count

  action close() {
    skip if running

    detail = if @incomplete == 0 {
      "No more reports will be taken."
    } else {
      "{@incomplete.with_noun("farm is", "farms are")} incomplete, and will stay out of the chart."
    }

    if await dialog.confirm("Close {trial.plan.name}?", detail: detail, accept: "Close it") {
      await Server.trials.close(@decision.seen)
    }
  }

  <section class="card stack">
    if trial.is_closed {
      <h2>"This trial is closed"</h2>
      <p class="muted">
        "Reopen it to change its plan or its farms, or to let officers report again."
      </p>
      <div>
        <button on.click={await Server.trials.reopen(@decision.seen)}>"Reopen trial"</button>
      </div>
    } else {
      <h2>"When the harvest is over"</h2>
      <p class="muted">"Close the trial to make its results final. You can reopen it later."</p>
      <div><button on.click={close()}>"Close trial"</button></div>
    }
  </section>
}

view Deleting(trial: Summary) {
  live decision = calls.deciding_on(trial)
  live loss = if trial.is_sample {
    "Its farms and reports go with it, including any that its breeder has added."
  } else {
    "Nothing has been reported yet. Its farms go with it."
  }

  action delete() {
    skip if running

    question = "Delete {trial.plan.name} for good?"
    if await dialog.confirm(question, detail: @loss, accept: "Delete", is_destructive: true) {
      await Server.trials.delete(@decision.seen)
      router.replace("/trials")
    }
  }

  <section class="card stack">
    <h2>"If you don't need this trial"</h2>
    <p class="muted">{@loss}</p>
    <div><button class="danger" on.click={delete()}>"Delete trial"</button></div>
  </section>
}
