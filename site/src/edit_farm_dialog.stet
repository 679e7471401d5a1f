// Where a breeder changes a farm's details.
import editing { Draft }
import widgets/dialog
import ../../src/farms { FarmSetup }
import ../../src/people
import ./farm_fields { NameAndStateFields, OfficerAndFarmerFields }
import ./person_parts { PersonTag }

pub view EditFarmDialog(farm: FarmSetup, on.close) {
  var draft = Draft.of(farm.details)
  var first_officer_id = farm.details.officer_id
  var was_reassigned = false

  task notice_reassignment {
    restart on farm

    if farm.details.officer_id != @first_officer_id { @was_reassigned = true }
  }

  <dialog.AlertDialog aria-label="Edit this farm" on.close={on.close()}>
    <h2>"Edit this farm"</h2>
    <form
      edits={edit @draft}
      key={farm.id}
      on.submit={
        await Server.farms.update(farm.id, form)
        on.close()
      }
    >
      <NameAndStateFields draft={edit @draft}/>
      // This takes over the officer's messages, since at the field they would quote an id.
      if @was_reassigned {
        <div class="alert warning reassigned" role="status" form-part={edit @draft.officer_id}>
          <PresentOfficer id={farm.details.officer_id}/>
        </div>
      }
      <OfficerAndFarmerFields draft={edit @draft}/>
      <footer>
        <button
          type="button"
          on.click={
            form.reset()
            on.close()
          }
        >
          "Cancel"
        </button>
        <button class="primary">"Save farm"</button>
      </footer>
    </form>
  </dialog.AlertDialog>
}

view PresentOfficer(id: Text?) {
  live everyone = Server.people.list()

  if id is none {
    "This farm now has no officer."
  } else if @everyone?.first_where(person => person.id == id) is some(officer) {
    "This farm is now assigned to " <PersonTag person={officer}/>
  }
}
