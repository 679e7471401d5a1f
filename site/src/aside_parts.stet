// Where a breeder sets a farm aside, or restores it.
import calls
import widgets/dialog
import ../../src/asides { AsideState }

pub view AsideButton(name: Str, aside: AsideState) {
  live decision = calls.deciding_on(aside)
  var is_asking = false

  if aside.reason is none {
    <button on.click={@is_asking = true}>"Set aside"</button>
  } else {
    <button on.click={await Server.asides.restore(@decision.seen)}>"Restore farm"</button>
  }
  if @is_asking {
    <dialog.AlertDialog aria-label="Set this farm aside" on.close={@is_asking = false}>
      <h2>"Set {name} aside"</h2>
      <form
        on.submit={
          await Server.asides.set_aside(@decision.seen, form)
          @is_asking = false
        }
      >
        <div><label>"Reason" <textarea name="reason" autofocus></textarea></label></div>
        <small class="muted">
          "It stays out of the chart until it's restored. The results name it, but only breeders and its officer see the reason."
        </small>
        <footer>
          <button type="button" on.click={@is_asking = false}>"Cancel"</button>
          <button class="primary">"Set farm aside"</button>
        </footer>
      </form>
    </dialog.AlertDialog>
  }
}
