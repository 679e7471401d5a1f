import random
import test_tabs { BrowserTab, css }
import server/scenarios { TestClient, anonymous, checkpoint }
import ./account { joined, mailed_code, signed_in }
import ./farms
import ./helpers { SceneSeed, Team, farm_named, one_farm_trial, pick_person }
import ./main { play }
import ./people
import ./reset
import ./roles { Role }

// Returns someone whom the admin has invited, and their account's id.
pub fn invited(name: Str, role: Role = :officer) -> (TestClient, Text) {
  (admin, since) = (signed_in("admin"), checkpoint())
  admin.send(Server.people.invite(name, "{name}@example.com", role))
  anonymous().send(Server.reset.set_password(mailed_code(name, since), "a-password"))
  (signed_in(name), id_of(admin, name))
}

fn id_of(staff: TestClient, name: Str) -> Text {
  everyone = staff.send(Server.people.list())
  copy (everyone.first_where(it => it.email == "{name}@example.com") else panic("not listed")).id
}

test "an admin invites someone as a breeder, demotes them, and disables them"
    with scenarios, test_tabs {
  play(() => {
    (office, since) = (signed_in("admin").open_tab("/"), checkpoint())
    office.click("People")
    office.type("Their name", "ann")
    office.type("Their email", "ann@example.com")
    office.type("Their role", "breeder")
    office.click("Invite")
    anonymous().send(Server.reset.set_password(mailed_code("ann", since), "a-password"))

    ann = signed_in("ann")
    expect ann.send(Server.people.list()).size == 2
    office.click("Change ann@example.com")
    office.click("Make field officer")
    expect ann.send(Server.people.list()) fails e and e.kind is :forbidden
    office.click("Change ann@example.com")
    office.click("Disable")
    expect ann.send(Server.people.list()) fails e and e.kind is :signed_out
  })
}

test "a breeder can't give a role, or change their equals or an admin" with scenarios {
  play(() => {
    ((ann, _), _) = (invited("ann", :breeder), invited("bo", :breeder))
    inviting = Server.people.invite("cy", "cy@example.com", :breeder)
    expect ann.send(inviting) fails e and e.kind is :forbidden
    for person in ann.send(Server.people.list()) {
      expect ann.send(Server.people.set_disabled(person.id, true)) fails e and e.kind is :forbidden
    }
  })
}

test "an admin can disable another, even the first, but not themselves" with scenarios {
  play(() => {
    ((ann, ann_id), first) = (invited("ann", :admin), signed_in("admin"))
    ann.send(Server.people.set_disabled(id_of(ann, "admin"), true))
    expect first.send(Server.people.list()) fails e and e.kind is :signed_out
    expect ann.send(Server.people.set_disabled(ann_id, true)) fails e and e.kind is :forbidden
  })
}

test "the list has each person's role and number of farms" with scenarios, test_tabs {
  play(() => {
    tab = one_farm_trial().bisi.open_tab("/people")
    expect tab.texts(css("tbody td")).chunks(4).map(row => row[1..3].join("|"))
      == ["Field officer|1", "Admin|0", "Breeder|0"]
    expect tab.is_visible("Change ada@example.com")
      and not tab.is_visible("Change admin@example.com")
  })
}

// ## Picking a person

table Picker | field: Str {
  hand_over  | "Who takes them?"
  add_farms  | "Field officer"
  edit_farm  | "Field officer"
}

// Opens it on a phone, for the team's farm or its officer.
fn Picker.open(self, team: Team) -> BrowserTab {
  (address, presses): (Text, List<Text>) = match self {
    :hand_over => ("/people", ["Change ada@example.com", "Hand over farms"])
    :add_farms => ("/trials/{team.trial_id}/farms", ["Add farms"])
    :edit_farm => ("/farms/{team.farm_id}", ["Edit farm"])
  }

  tab = team.bisi.open_tab(address)
  tab.resize(360, 740)
  for button in presses { tab.click(button) }
  tab
}

// Expects the whole address to be in the window, as an element of its own inside `place`.
fn check_address_shows(tab: BrowserTab, place: Str, address: Str) {
  expect not tab.overflows_horizontally(css(place))
  shown = css("{place} *", text: address)
  box = tab.bounding_box(shown)
  expect box.x >= 0.0 and box.x + box.width <= 360.0 and not tab.overflows_horizontally(shown)
  expect box.y >= 0.0 and box.y + box.height <= 740.0
}

test "a stranger's row has their own address, and so has the form once they're picked"
    with scenarios, test_tabs {
  set_time_limit(5m)
  play(() => {
    team = one_farm_trial()
    _ = joined("Bola", address: "bola@example.com")
    name: Text =
      each("Bola  (bola@example.com){"\u{2003}".repeat(76)}", "bola@example.com", "Bola".repeat(25))
    _ = joined(name, address: "stranger@example.org")
    for picker in Picker.all {
      tab = picker.open(team)
      for (typed, address) in [
        ("Bola", "stranger@example.org"),
        ("Bola", "bola@example.com"),
        ("bola@example.com", "bola@example.com"),
      ] {
        tab.type(picker.field, typed)
        check_address_shows(tab, "dialog [role=listbox]", address)
        tab.click(css("[role=option]", showing: address))
        check_address_shows(tab, "dialog form", address)
      }
    }
  })
}

// What a name could use to push an address aside, turn it round, cover it or look like it.
const tricks: List<Text> = [
  "Bola",
  "WWWWWWWWWW",
  " (bola@example.com)",
  "bola＠example.com",
  "bola﹫example.com",
  "\n",
  "\u{2003}\u{2003}\u{2003}\u{2003}",
  "\u{a0}\u{a0}",
  "\u{2800}\u{3164}",
  "\u{2028}",
  "\u{202e}",
  "\u{2067}",
  "\u{2069}",
  "\u{fdfd}",
  "\u{489}\u{316}\u{316}\u{316}\u{316}\u{316}\u{316}",
]

fn tricky_name(edit rng: random.Rng) -> Text {
  var name = "B"
  for _ in 0..rng.below(20) {
    longer = name + tricks[rng.below(tricks.size)]
    if longer.char_count() <= 100 { name = longer }
  }

  name
}

// Each word in `place` that has any kind of at sign, and so could be taken for an address.
fn addresses_in(tab: BrowserTab, place: Str) -> List<Text> {
  words = tab.texts(place).flat_map(text => text.words().list().map(word => Text(word)))
  words.filter(word => ["@", "＠", "﹫"].any(sign => word.contains(sign)))
}

test "whatever someone is called, their whole address shows, and nothing else looks like one" (
  seed: SceneSeed,
) with scenarios, test_tabs {
  set_time_limit(5m)
  play(() => {
    team = one_farm_trial()
    var rng = random.new(u32(seed))
    padding = ["", "{"w".repeat(60)}.", "{"w".repeat(60)}.".repeat(3)][rng.below(3)]
    address = "bola@example.com.{padding}stranger.org"
    _ = joined(tricky_name(edit rng), address: address)

    people_tab = team.bisi.open_tab("/people")
    people_tab.resize(360, 740)
    people_tab.type("Search", "stranger")
    check_address_shows(people_tab, "tbody td:first-child", address)
    expect addresses_in(people_tab, css("tbody")) == [address]

    picker = Picker.all[rng.below(3)]
    tab = picker.open(team)
    tab.type(picker.field, "stranger")
    check_address_shows(tab, "dialog [role=listbox]", address)
    expect addresses_in(tab, css("[role=option]")) == [address]
    tab.click(css("[role=option]"))
    check_address_shows(tab, "dialog form", address)
    expect addresses_in(tab, css("dialog form")) == [address]
    expect not ["@", "＠", "﹫"].any(sign => tab.value(picker.field).contains(sign))
  })
}

test "the address comes into view if the field was at the dialog's foot" with scenarios, test_tabs {
  set_time_limit(5m)
  play(() => {
    team = one_farm_trial()
    for n in 10..40 {
      details = farm_named("{"W".repeat(30)}{n}", team.ada_id)
      _ = team.bisi.send(Server.farms.add(team.trial_id, details))
    }

    tab = Picker.hand_over.open(team)
    (field, frame) = (tab.bounding_box("Who takes them?"), tab.bounding_box(css("dialog")))
    foot = frame.y + frame.height
    tab.scroll_by(css("dialog"), 0.0, field.y + field.height + 2.0 - foot)
    pick_person(tab, "Who takes them?", "bisi")
    address = tab.bounding_box(css(".person-field > .address"))
    expect address.y + address.height <= foot
  })
}

test "words that name nobody stop a form, and Escape takes them back" with scenarios, test_tabs {
  play(() => {
    team = one_farm_trial()
    tab = team.bisi.open_tab("/farms/{team.farm_id}")
    tab.click("Edit farm")
    tab.type("Field officer", "bisi")
    tab.click("Save farm")
    expect tab.texts(css(".field-error, .address")) == ["Choose one of the options."]
    tab.click("Field officer")
    tab.click("bisi bisi@example.com")
    expect tab.texts(css(".field-error, .address")) == ["bisi@example.com"]

    tab.type("Field officer", "ad")
    for _ in 0..2 { tab.press("escape") }  // The first closes the list.
    expect tab.value("Field officer") == "bisi"
      and tab.texts(css(".address")) == ["bisi@example.com"]

    tab.type("Field officer", " ")
    tab.click("Save farm")
    expect tab.has_text(css(".whereabouts"), "Officer: nobody yet")
  })
}
