// Where a breeder adds farms to a trial.
import calls { CallError }
import editing { Draft }
import page
import widgets/dialog
import widgets/toasts
import ../../src/farms { Details }
import ./farm_fields { NameAndStateFields, OfficerAndFarmerFields }

// A farm that was sent, and what went wrong.
data Refusal { key id: Text, details: Details, error: CallError }

// This stays open, and keeps the state and the officer, since neighboring farms are added together.
// The form is cleared as soon as a farm is sent, so that the next can be typed before the reply.
pub view NewFarmDialog(trial_id: Text, on.close) {
  var previous: Details? = none
  var draft = Draft<Details>.blank().preset((edit new) => {
    if @previous is some(last) {
      new.region.set(last.region)
      new.officer_id.set(last.officer_id)
    }
  })

  var refusals: List<Refusal> = []
  var correcting: Refusal? = none
  live is_blank =
    [@draft.name.text(), @draft.farmer.text(), @draft.phone.text()].all(it => it.is_blank())

  // The form would take no entries while it waited, if it were passed to `add` itself.
  fn send(details: Details) {
    @previous = details
    @correcting = none
    add(details)
  }

  action add(details: Details) {
    overlap if running

    _ = await Server.farms.add(trial_id, details) catch error {
      refusal = Refusal { id: page.uuid(), details, error }
      if has_moved_on_from(details) { @refusals.push(refusal) } else { correct(refusal) }
      return
    }

    toasts.show("Added {details.name}.", kind: :success)
  }

  fn has_moved_on_from(sent: Details) -> Bool {
    @previous != sent
      or not @is_blank
      or @draft.region.value() != sent.region
      or @draft.officer_id.text() != (sent.officer_id else "")
  }

  fn correct(refusal: Refusal) {
    @draft.set(refusal.details)
    @correcting = refusal
    @refusals.retain(it => it.id != refusal.id)
    Window.focus("farm-name")
  }

  // If a farm that's still on its way is refused, the dialog stays open to say so.
  action close() {
    skip if running

    seen = (@refusals, @correcting)
    await until not add.running
    if (@refusals, @correcting) == seen { on.close() }
  }

  <dialog.AlertDialog aria-label="Add farms to this trial" on.close={close()}>
    <h2>"Add farms to this trial"</h2>
    if add.running { <small class="muted sending">"Sending…"</small> }
    <form
      edits={edit @draft}
      key={trial_id}
      on.submit={
        send(form)
        form.reset()
        Window.focus("farm-name")
      }
    >
      <NameAndStateFields draft={edit @draft}/>
      if @correcting is some(refusal) {
        <small class="field-error" role="alert">{refusal.error.message}</small>
      }
      for refusal in @refusals {
        <RefusedFarm refusal={refusal} may_correct={@is_blank} on.correct={correct(refusal)}/>
      }
      <OfficerAndFarmerFields draft={edit @draft}/>
      <footer>
        <button type="button" aria-busy={close.running} on.click={close()}>"Done"</button>
        <button class="primary">"Add farm"</button>
      </footer>
    </form>
  </dialog.AlertDialog>
}

view RefusedFarm(refusal: Refusal, may_correct: Bool, on.correct) {
  live name = refusal.details.name
  live was_not = if refusal.error.kind is :uncertain { "may not have been" } else { "wasn't" }

  <div class="alert danger refused-farm" role="alert">
    <p>
      "{@name} {@was_not} added. {refusal.error.message}"
      if not may_correct { " You can edit it once you've added or cleared this one." }
    </p>
    <button
      type="button"
      aria-label="Edit {@name}"
      disabled={not may_correct}
      on.click={on.correct()}
    >
      "Edit"
    </button>
  </div>
}
