// Showing and picking a person. Anyone can join under any name, so only the address that they have
// confirmed says who they are. It's always whole, in an element that no name shares.
import editing { Draft }
import text_search
import widgets/combobox
import ../../src/people { Person }

// This leaves no at sign in a name, so that it can't pass for an address.
fn shown_name(person: Person) -> Text {
  person.name.replace("@", " at ").replace("＠", " at ").replace("﹫", " at ")
}

pub view PersonTag(person: Person) {
  <span class="person">
    <bdi class="name">{shown_name(person)}</bdi>
    " "
    <span class="address">{person.email}</span>
  </span>
}

// Those who can be given a farm, and match what has been typed.
fn matching(choices: [Person], typed: Str) -> List<Person> {
  matches = choices.filter(person => {
    not person.is_disabled and text_search.contains("{shown_name(person)} {person.email}", typed)
  })

  matches.sorted_by(person => (person.name.lower_ascii(), copy person.email))
}

// `draft` has the id of whoever was picked from the list. Any other words stop the form.
pub view PersonField(
  id: HtmlName,
  label: Str,
  placeholder: Str,
  edit draft: Draft<Text?>,
  choices: [Person],
) {
  var before_typing: Text? = none
  live chosen = choices.first_where(person => person.id == @draft.value())
  live typed = if @draft.value() is none { @draft.text() } else { "" }

  fn search(text: Str) {
    if @typed.is_empty() { @before_typing = @draft.value() }
    if text.is_blank() { @draft.set(none) } else { editing.enter_invalid(edit @draft, text) }
  }

  action pick(person: Person) {
    restart if running

    @draft.set(person.id)
    await next_draw()
    Window.scroll_into_view("{id}-address")
  }

  // Escape only gets this far once the list is closed.
  <div
    class="person-field"
    on.keydown.escape={
      if @typed.is_empty() { return }
      @draft.set(@before_typing)
      event.prevent_default()
    }
  >
    <label for={id}>{label}</label>
    <combobox.Combobox
      id={id}
      form-part={edit @draft}
      form-value={@draft.text()}
      form-problem={if not @typed.is_empty() { "Choose one of the options." }}
      placeholder={placeholder}
      aria-describedby={if @chosen is not none { "{id}-address" }}
      text={@chosen.map(person => shown_name(person)) else @typed}
      options={matching(choices, @typed)}
      no_options="Nobody has that name. You can invite them on the People screen."
      popup_class="people-list"
      on.input={search(value)}
      on.pick={pick(value)}
    >
      view row(person) { <PersonTag person={person}/> }
    </combobox.Combobox>
    if @chosen is some(person) {
      <span id="{id}-address" class="address">{person.email}</span>
    }
  </div>
}
