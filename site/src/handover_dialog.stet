// Where a breeder gives an officer's farms to someone else.
import calls
import editing { Draft }
import widgets/dialog
import widgets/toasts
import ../../src/handovers { Preview, Receipt, TrialFarms }
import ../../src/people { Person }
import ./person_parts { PersonField }

pub view HandoverDialog(giver: Person, everyone: [Person], on.close) {
  live answer = Server.handovers.preview(giver.id)

  <dialog.AlertDialog aria-label="Hand over {giver.name}'s farms" on.close={on.close()}>
    // Starting at the field would scroll past a long list, and bring up a phone's keyboard.
    <h2 tabindex="-1" autofocus>"Hand over {giver.name}'s farms"</h2>
    if @answer is some(preview) {
      <HandoverForm
        name={giver.name}
        preview={preview}
        others={everyone.filter(person => person.id != giver.id)}
        on.close={on.close()}
      />
    } else {
      <p class="muted">"Finding their farms…"</p>
      <footer><button on.click={on.close()}>"Cancel"</button></footer>
    }
  </dialog.AlertDialog>
}

// The server's refusals name this field.
data Choice { officer_id: Text? }

view HandoverForm(name: Str, preview: Preview, others: [Person], on.close) {
  live decision = calls.deciding_on(preview.holdings)
  live may_confirm = not preview.passing.is_empty()
  var draft = Draft<Choice>.blank()

  // `decision` can't say what it was that changed.
  fn confirm(choice: Choice) {
    receipt = await Server.handovers.confirm(@decision.seen, choice.officer_id) catch e {
      if e.code != "changed_elsewhere" { fail e }
      fail calls.invalid(
        "{name}'s farms have changed since you looked. Read the list, and try again."
      )
    }

    toasts.show(describe(receipt), kind: :success)
    await on.close()
  }

  <form
    class="handover"
    edits={edit @draft}
    key={preview.holdings.officer_id}
    on.submit={await confirm(form)}
  >
    if not @may_confirm { <p>"{name} has no farms that you can hand over."</p> }
    for trial in preview.passing { <FarmList trial={trial}/> }
    if @may_confirm {
      <PersonField
        id="taker"
        label="Who takes them?"
        placeholder="Search by name"
        draft={edit @draft.officer_id}
        choices={others}
      />
    }
    if not preview.staying.is_empty() {
      <div class="staying stack">
        <strong>"Staying with {name}"</strong>
        for trial in preview.staying {
          <FarmList trial={trial}>
            <small class="muted">
              if trial.is_closed {
                "This trial is closed, so its farms don't change."
              } else {
                "Only its breeder, {trial.breeder}, or an admin can hand these over."
              }
            </small>
          </FarmList>
        }
      </div>
    }
    <footer>
      <button type="button" on.click={on.close()}>"Cancel"</button>
      // The label has no count, since `decision` doesn't stop a button whose label is new.
      if @may_confirm { <button class="primary">"Hand over"</button> }
    </footer>
  </form>
}

view FarmList(trial: TrialFarms, children: view()) {
  <div class="farm-list">
    <h3>{trial.name}</h3>
    children()
    <ul>
      for farm in trial.farms { <li>{farm.name}</li> }
    </ul>
  </div>
}

fn describe(receipt: Receipt) -> Text {
  Receipt { giver, taker, passed_count, staying_count } = receipt
  passed = "{passed_count.with_noun("farm", "farms")} passed from {giver} to {taker}."
  if staying_count == 0 { return passed }
  "{passed} {staying_count.with_noun("farm stays", "farms stay")} with {giver}."
}
