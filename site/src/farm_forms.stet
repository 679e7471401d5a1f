// The forms in which a breeder sets up a farm.
import calls { CallError }
import editing { Draft }
import page
import widgets/dialog
import widgets/toasts
import ../../share/nigeria { Region }
import ../../src/farms { Details, FarmSetup }
import ../../src/people
import ./layout { Field }
import ./person_parts { PersonField, PersonTag }

// A farm that was sent, and what went wrong.
data Refusal { key id: Text, details: Details, error: CallError }

// This stays open, and keeps the state and the officer, since neighboring farms are added together.
// The form is cleared as soon as a farm is sent, so that the next can be typed before the reply.
pub view NewFarmDialog(trial_id: Text, on.close) {
  var previous: Details? = none
  var draft = Draft<Details>.blank().preset((edit new) => {
    if @previous is some(last) {
      new.region.set(last.region)
      new.officer_id.set(last.officer_id)
    }
  })

  var refusals: List<Refusal> = []
  var correcting: Refusal? = none
  live is_blank =
    [@draft.name.text(), @draft.farmer.text(), @draft.phone.text()].all(it => it.is_blank())

  // The form would take no entries while it waited, if it were passed to `add` itself.
  fn send(details: Details) {
    @previous = details
    @correcting = none
    add(details)
  }

  action add(details: Details) {
    overlap if running

    _ = await Server.farms.add(trial_id, details) catch error {
      refusal = Refusal { id: page.uuid(), details, error }
      if has_moved_on_from(details) { @refusals.push(refusal) } else { correct(refusal) }
      return
    }

    toasts.show("Added {details.name}.", kind: :success)
  }

  fn has_moved_on_from(sent: Details) -> Bool {
    @previous != sent
      or not @is_blank
      or @draft.region.value() != sent.region
      or @draft.officer_id.text() != (sent.officer_id else "")
  }

  fn correct(refusal: Refusal) {
    @draft.set(refusal.details)
    @correcting = refusal
    @refusals.retain(it => it.id != refusal.id)
    Window.focus("farm-name")
  }

  // If a farm that's still on its way is refused, the dialog stays open to say so.
  action close() {
    skip if running

    seen = (@refusals, @correcting)
    await until not add.running
    if (@refusals, @correcting) == seen { on.close() }
  }

  <dialog.AlertDialog aria-label="Add farms to this trial" on.close={close()}>
    <h2>"Add farms to this trial"</h2>
    if add.running { <small class="muted sending">"Sending…"</small> }
    <form
      edits={edit @draft}
      key={trial_id}
      on.submit={
        send(form)
        form.reset()
        Window.focus("farm-name")
      }
    >
      <FarmFields draft={edit @draft}>
        if @correcting is some(refusal) {
          <small class="field-error" role="alert">{refusal.error.message}</small>
        }
        for refusal in @refusals {
          <RefusedFarm refusal={refusal} may_correct={@is_blank} on.correct={correct(refusal)}/>
        }
      </FarmFields>
      <footer>
        <button type="button" aria-busy={close.running} on.click={close()}>"Done"</button>
        <button class="primary">"Add farm"</button>
      </footer>
    </form>
  </dialog.AlertDialog>
}

view RefusedFarm(refusal: Refusal, may_correct: Bool, on.correct) {
  live name = refusal.details.name
  live was_not = if refusal.error.kind is :uncertain { "may not have been" } else { "wasn't" }

  <div class="alert danger refused-farm" role="alert">
    <p>
      "{@name} {@was_not} added. {refusal.error.message}"
      if not may_correct { " You can edit it once you've added or cleared this one." }
    </p>
    <button
      type="button"
      aria-label="Edit {@name}"
      disabled={not may_correct}
      on.click={on.correct()}
    >
      "Edit"
    </button>
  </div>
}

pub view EditFarmDialog(farm: FarmSetup, on.close) {
  var draft = Draft.of(farm.details)
  var first_officer_id = farm.details.officer_id
  var was_reassigned = false

  task notice_reassignment {
    restart on farm

    if farm.details.officer_id != @first_officer_id { @was_reassigned = true }
  }

  <dialog.AlertDialog aria-label="Edit this farm" on.close={on.close()}>
    <h2>"Edit this farm"</h2>
    <form
      edits={edit @draft}
      key={farm.id}
      on.submit={
        await Server.farms.update(farm.id, form)
        on.close()
      }
    >
      <FarmFields draft={edit @draft}>
        // This takes over the officer's messages, since at the field they would quote an id.
        if @was_reassigned {
          <div class="alert warning reassigned" role="status" form-part={edit @draft.officer_id}>
            <PresentOfficer id={farm.details.officer_id}/>
          </div>
        }
      </FarmFields>
      <footer>
        <button
          type="button"
          on.click={
            form.reset()
            on.close()
          }
        >
          "Cancel"
        </button>
        <button class="primary">"Save farm"</button>
      </footer>
    </form>
  </dialog.AlertDialog>
}

view PresentOfficer(id: Text?) {
  live everyone = Server.people.list()

  if id is none {
    "This farm now has no officer."
  } else if @everyone?.first_where(person => person.id == id) is some(officer) {
    "This farm is now assigned to " <PersonTag person={officer}/>
  }
}

view FarmFields(edit draft: Draft<Details>, children: view()) {
  live everyone = Server.people.list()

  <div class="field-pair">
    <Field
      id="farm-name"
      label="Farm name"
      value={edit @draft.name}
      required
      autofocus
      autocomplete="off"
    />
    <div>
      <label>
        "State"
        <select value={edit @draft.region} required>
          <option value="">"Choose…"</option>
          for region in Region.all { <option value={region.name}>{region.label}</option> }
        </select>
      </label>
    </div>
  </div>
  children()
  if @everyone is some(choices) {
    <PersonField
      id="officer"
      label="Field officer"
      placeholder="Search by name, or leave it for later"
      draft={edit @draft.officer_id}
      choices={choices}
    />
  }
  <div class="field-pair">
    <Field label="Farmer's name" value={edit @draft.farmer} autocomplete="off"/>
    <Field label="Farmer's phone" type="tel" value={edit @draft.phone} autocomplete="off"/>
  </div>
  <small class="muted">
    "The farmer's details are optional. Only breeders and this farm's officer see them, but every officer in the trial sees the farm's name."
  </small>
}
