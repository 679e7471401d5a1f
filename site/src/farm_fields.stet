// The fields of a farm's details. They come in two groups, so that a dialog can put its own notices
// between them.
import editing { Draft }
import ../../share/nigeria { Region }
import ../../src/farms { Details }
import ../../src/people
import ./layout { Field }
import ./person_parts { PersonField }

pub view NameAndStateFields(edit draft: Draft<Details>) {
  <div class="field-pair">
    <Field
      id="farm-name"
      label="Farm name"
      value={edit @draft.name}
      required
      autofocus
      autocomplete="off"
    />
    <div>
      <label>
        "State"
        <select value={edit @draft.region} required>
          <option value="">"Choose…"</option>
          for region in Region.all { <option value={region.name}>{region.label}</option> }
        </select>
      </label>
    </div>
  </div>
}

pub view OfficerAndFarmerFields(edit draft: Draft<Details>) {
  live everyone = Server.people.list()

  if @everyone is some(choices) {
    <PersonField
      id="officer"
      label="Field officer"
      placeholder="Search by name, or leave it for later"
      draft={edit @draft.officer_id}
      choices={choices}
    />
  }
  <div class="field-pair">
    <Field label="Farmer's name" value={edit @draft.farmer} autocomplete="off"/>
    <Field label="Farmer's phone" type="tel" value={edit @draft.phone} autocomplete="off"/>
  </div>
  <small class="muted">
    "The farmer's details are optional. Only breeders and this farm's officer see them, but every officer in the trial sees the farm's name."
  </small>
}
