// The breeders' list of accounts. For anyone else the query is refused, and they get the error
// page.
import icons { Icon }
import extra/data_table
import widgets/menus { Menu, MenuItem }
import widgets/toasts
import ../../src/account
import ../../src/people { Person }
import ../../src/roles { Role }
import ./handover_dialog { HandoverDialog }
import ./layout { Field, Shell }
import ./person_parts { PersonTag }

view PeopleScreen() at "/people" in Shell {
  live everyone = await Server.people.list()
  live me = await Server.account.me()
  live columns = [
    data_table.column("name", "Name", also_shows: ["email"]),
    data_table.column("role", "Role"),
    data_table.column("farm_count", "Farms"),
    data_table.actions_column("Changes"),
  ]
  live table = data_table.table(@everyone, person => person.id, @columns, default_sort: "name")
  var handing_over: Person? = none

  <title>"People"</title>
  <hgroup>
    <h1>"People"</h1>
    <p>"Officers can also join by themselves. They see nothing until they're assigned a farm."</p>
  </hgroup>
  <div class="beside">
    <div class="stack">
      <data_table.Search table={@table}/>
      <data_table.Table table={@table} label="People">
        view cell(person, field) {
          <Cell
            person={person}
            field={field}
            is_admin={@me.is_admin}
            on.hand_over={@handing_over = person}
          />
        }
      </data_table.Table>
      <data_table.Footer table={@table}/>
    </div>
    <InviteForm is_admin={@me.is_admin}/>
  </div>
  if @handing_over is some(giver) {
    <HandoverDialog
      key={giver.id}
      giver={giver}
      everyone={@everyone}
      on.close={@handing_over = none}
    />
  }
}

view Cell(person: Person, field: Str, is_admin: Bool, on.hand_over) {
  match field {
    "name" => <PersonTag person={person}/>
    "role" => <span>
      "{person.role.label} "
      if person.is_invited { <span class="badge warning">"Invited"</span> }
      if person.is_disabled { <span class="badge danger">"Disabled"</span> }
    </span>
    "farm_count" => "{person.farm_count}"
    else => if person.may_change {
      <PersonMenu person={person} is_admin={is_admin} on.hand_over={on.hand_over()}/>
    }
  }
}

view PersonMenu(person: Person, is_admin: Bool, on.hand_over) {
  <Menu class="ghost icon" aria-label="Change {person.email}">
    view label() { <Icon name={icons.ellipsis}/> }
    if person.role is :officer and person.farm_count > 0 {
      <MenuItem on.click={on.hand_over()}>"Hand over farms"</MenuItem>
    }
    for role in Role.all.filter(it => is_admin and it != person.role) key role {
      <MenuItem on.click={await Server.people.set_role(person.id, role)}>
        "Make {role.label.lower_ascii()}"
      </MenuItem>
    }
    <MenuItem on.click={await Server.people.set_disabled(person.id, not person.is_disabled)}>
      if person.is_disabled { "Enable" } else { "Disable" }
    </MenuItem>
    if person.is_invited {
      <MenuItem on.click={await Server.people.withdraw(person.id)}>"Withdraw invitation"</MenuItem>
    }
  </Menu>
}

view InviteForm(is_admin: Bool) {
  <form
    class="card"
    on.submit={
      await Server.people.invite(form)
      form.reset()
      toasts.show("The invitation is on its way.", kind: :success)
    }
  >
    <h2>"Invite someone"</h2>
    <Field label="Their name" name="name" required autocomplete="off"/>
    <Field label="Their email" name="email" type="email" required autocomplete="off"/>
    <label>
      "Their role"
      <select name="role">
        for role in Role.all.filter(it => is_admin or it is :officer) key role {
          <option value={role}>{role.label}</option>
        }
      </select>
    </label>
    if is_admin {
      <small class="muted">"An admin can demote or disable any other admin, including you."</small>
    }
    <button class="primary">"Invite"</button>
  </form>
}
