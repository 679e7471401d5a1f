// Where a breeder starts a trial.
import editing { Draft }
import router
import ../../share/plan { Plan, min_varieties }
import ../../src/trials
import ./layout { Shell }
import ./plan_fields { PlanFields }

view NewTrialScreen() at "/new-trial" in Shell {
  var draft = Draft<Plan>.blank().preset((edit new) => {
    for id in 1..=min_varieties { new.varieties.add().id.set(id) }
  })

  <title>"New trial"</title>
  <hgroup>
    <h1>"New trial"</h1>
    <p>"Choose the varieties first. You'll add the farms next."</p>
  </hgroup>
  <form
    class="card form-page"
    edits={edit @draft}
    key={1}
    on.submit={
      id = await Server.trials.start(form)
      router.push("/trials/{id}/farms")
    }
  >
    <PlanFields draft={edit @draft}/>
    <footer>
      <button type="button" on.click={router.push("/")}>"Cancel"</button>
      <button class="primary">"Start trial"</button>
    </footer>
  </form>
}
