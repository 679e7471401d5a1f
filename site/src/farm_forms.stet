// The forms in which a breeder sets up a farm.
import editing { Draft }
import widgets/dialog
import widgets/toasts
import ../../share/nigeria { Region }
import ../../src/farms { Details }
import ../../src/people
import ./layout { Field }

// This stays open, and keeps the state and the officer, since neighboring farms are added together.
pub view NewFarmDialog(trial_id: Text, on.close) {
  var previous: Details? = none
  var draft = Draft<Details>.blank().preset((edit new) => {
    if @previous is some(last) {
      new.region.set(last.region)
      new.officer_id.set(last.officer_id)
    }
  })

  <dialog.AlertDialog aria-label="Add farms to this trial" on.close={on.close()}>
    <h2>"Add farms to this trial"</h2>
    <form
      edits={edit @draft}
      key={trial_id}
      on.submit={
        added = @draft.value()
        _ = await Server.farms.add(trial_id, form)
        toasts.show("Added {added?.name else "the farm"}.", kind: :success)
        @previous = added
        form.reset()
        Window.focus("farm-name")
      }
    >
      <FarmFields draft={edit @draft}/>
      <footer>
        <button type="button" on.click={on.close()}>"Done"</button>
        <button class="primary">"Add farm"</button>
      </footer>
    </form>
  </dialog.AlertDialog>
}

view FarmFields(edit draft: Draft<Details>) {
  live everyone = Server.people.list()

  <div class="field-pair">
    <Field
      id="farm-name"
      label="Farm name"
      value={edit @draft.name}
      required
      autofocus
      autocomplete="off"
    />
    <div>
      <label>
        "State"
        <select value={edit @draft.region} required>
          <option value="">"Choose…"</option>
          for region in Region.all { <option value={region.name}>{region.label}</option> }
        </select>
      </label>
    </div>
  </div>
  <div>
    <label>
      "Field officer"
      <select value={edit @draft.officer_id}>
        <option value="">"Nobody yet"</option>

        // Anyone can join under any name, so this shows the address that they've confirmed too.
        for person in @everyone else [] {
          <option value={person.id} disabled={person.is_disabled}>
            "{person.name} ({person.email})"
          </option>
        }
      </select>
    </label>
  </div>
  <div class="field-pair">
    <Field label="Farmer's name" value={edit @draft.farmer} autocomplete="off"/>
    <Field label="Farmer's phone" type="tel" value={edit @draft.phone} autocomplete="off"/>
  </div>
  <small class="muted">
    "The farmer's details are optional. Only breeders and this farm's officer see them."
  </small>
}
