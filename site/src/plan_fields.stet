// The fields of a trial's plan.
import editing { Draft }
import icons { Icon }
import ../../share/plan { Plan, max_varieties, min_varieties }
import ./layout { Field }

pub view PlanFields(edit draft: Draft<Plan>) {
  <Field
    label="Trial name"
    value={edit @draft.name}
    placeholder="Such as Middle Belt 2027"
    required
  />
  <fieldset class="stack variety-fields">
    <legend>"Varieties"</legend>
    <small class="muted">
      "Every farm grows one plot of each. Choose {min_varieties} to {max_varieties}."
    </small>
    for i, _ in @draft.varieties {
      <div class="variety-field">
        <div>
          <input aria-label="Variety {i + 1}" value={edit @draft.varieties[i].name} required/>
        </div>
        <button
          type="button"
          class="ghost icon"
          aria-label="Remove variety {i + 1}"
          disabled={@draft.varieties.size <= min_varieties}
          on.click={_ = @draft.varieties.remove(i)}
        >
          <Icon name={icons.x}/>
        </button>
      </div>
    }
    <div>
      <button
        type="button"
        disabled={@draft.varieties.size >= max_varieties}
        on.click={@draft.varieties.add().id.set(Random.below(1 << 50))}
      >
        <Icon name={icons.plus}/>"Add a variety"
      </button>
    </div>
  </fieldset>
  <div>
    <label>
      "Instructions for officers"
      <textarea
        rows="3"
        value={edit @draft.instructions}
        placeholder="Optional, such as when to harvest and what to weigh"
      ></textarea>
    </label>
  </div>
}
