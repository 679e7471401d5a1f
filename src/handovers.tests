import tasks
import test_tabs { BrowserTab, css, role }
import server/scenarios { TestClient, kill, start, wait }
import ../share/harvest { harvested }
import ../share/plan { Plan }
import ./account { signed_in }
import ./farms { Details, assign, edit_farm }
import ./helpers { farm_named, pick_person }
import ./main { play }
import ./people { invited }
import ./plots { report_plot }
import ./trials { as_seen, plan_of }
import ./roles
import ./checks
import ./asides
import ./results

with scenarios, test_tabs

pub fn holdings_as_seen(breeder: TestClient, officer_id: Str) -> Seen<Holdings> {
  Seen.of(breeder.send(Server.handovers.preview(officer_id)).holdings)
}

pub fn hand_over(breeder: TestClient, giver_id: Str, taker_id: Text?) -> Receipt {
  breeder.send(Server.handovers.confirm(holdings_as_seen(breeder, giver_id), taker_id))
}

data Someone { client: TestClient, id: Text }

fn someone(name: Str, role: roles.Role = :officer) -> Someone {
  (client, id) = invited(name, role)
  Someone { client, id }
}

fn start_trial(breeder: TestClient, name: Str) -> Text {
  breeder.send(Server.trials.start(Plan { ..plan_of(["A", "B"]), name }))
}

// Ada has Farm 2 and Farm 10 in Bisi's trial Middle Belt, and Uromi in her Delta. Musa has Farm 9
// in Middle Belt, and Bola has none.
data Season {
  bisi: TestClient,
  ada: Someone,
  musa: Someone,
  bola: Someone,
  middle_belt: Text,
  delta: Text,
  farm_2: Text,
  farm_9: Text,
  farm_10: Text,
  uromi: Text,
}

// Neither the trials nor the farms are added in the order of their names.
fn season() -> Season {
  (bisi, _) = invited("bisi", :breeder)
  (ada, musa, bola) = (someone("ada"), someone("musa"), someone("bola"))
  (middle_belt, delta) = (start_trial(bisi, "Middle Belt"), start_trial(bisi, "Delta"))
  Season {
    farm_10: bisi.send(Server.farms.add(middle_belt, farm_named("Farm 10", ada.id))),
    farm_9: bisi.send(Server.farms.add(middle_belt, farm_named("Farm 9", musa.id))),
    farm_2: bisi.send(Server.farms.add(middle_belt, farm_named("Farm 2", ada.id))),
    uromi: bisi.send(Server.farms.add(delta, farm_named("Uromi", ada.id))),
    bisi,
    ada,
    musa,
    bola,
    middle_belt,
    delta,
  }
}

// Goes by each trial's list of farms, so it doesn't rely on the preview.
fn farms_of(breeder: TestClient, officer: Str) -> List<Text> {
  breeder.send(Server.trials.list())
    .flat_map(trial => breeder.send(Server.farms.in_trial(trial.id)))
    .filter(farm => farm.officer == officer)
    .map(farm => farm.name)
    .sorted()
}

const adas_farms: List<Text> = ["Farm 10", "Farm 2", "Uromi"]

test "a hand-over passes an officer's farms in every trial, and nobody else's" {
  play(() => {
    Season { bisi, ada, bola, .. } = season()
    expect hand_over(each(copy bisi, signed_in("admin")), ada.id, bola.id)
      == Receipt { giver: "ada", taker: "bola", passed_count: 3, staying_count: 0 }
    kill()
    start([])
    expect farms_of(bisi, "bola") == adas_farms and farms_of(bisi, "musa") == ["Farm 9"]
    expect hand_over(bisi, ada.id, bola.id) fails e
      and e.message == "They have no farms that you can hand over."
  })
}

test "a hand-over is refused if it's to nobody who could take it, or if an officer sends it" {
  play(() => {
    Season { bisi, ada, musa, bola, .. } = season()
    seen = holdings_as_seen(bisi, ada.id)
    bisi.send(Server.people.set_disabled(bola.id, true))
    for (taker_id, reason) in [
      (none, "Choose who takes the farms."),
      (some(copy ada.id), "They have these farms already. Choose someone else."),
      (some(copy bola.id), "That person can't sign in any more. Choose someone else."),
      (some(Text("nobody")), "That person can't sign in any more. Choose someone else."),
    ] {
      expect bisi.send(Server.handovers.confirm(seen, taker_id)) fails e and e.message == reason
    }

    expect musa.client.send(Server.handovers.confirm(seen, musa.id)) fails e
      and e.kind is :forbidden
    expect musa.client.send(Server.handovers.preview(ada.id)) fails e and e.kind is :forbidden
    expect farms_of(bisi, "ada") == adas_farms
  })
}

test "a hand-over is refused if a farm was gained or lost, or its trial closed, since the list" {
  play(() => {
    Season { bisi, ada, musa, bola, delta, farm_9, farm_10, .. } = season()
    seen = holdings_as_seen(bisi, ada.id)
    change = each("gain", "loss", "swap", "addition", "removal", "closing")
    if change is "gain" | "swap" { assign(bisi, farm_9, ada.id) }
    if change is "loss" | "swap" { assign(bisi, farm_10, musa.id) }
    if change == "addition" {
      _ = bisi.send(Server.farms.add(delta, farm_named("Agbor", ada.id)))
    }

    if change == "removal" {
      bisi.send(Server.farms.remove(Seen.of(bisi.send(Server.farms.one(farm_10)).setup)))
    }

    if change == "closing" { bisi.send(Server.trials.close(as_seen(bisi, delta))) }
    expect bisi.send(Server.handovers.confirm(seen, bola.id)) fails e
      and e.message.starts_with("ada's farms have changed")
    expect farms_of(bisi, "bola").is_empty()
  })
}

test "a report, a check or a new name doesn't stop a hand-over, and isn't undone by it" {
  play(() => {
    Season { bisi, ada, bola, farm_2, farm_10, .. } = season()
    seen = holdings_as_seen(bisi, ada.id)
    report_plot(ada.client, farm_2, 0, harvested(200, 200))
    checks.query_plot(bisi, farm_2, 0)
    asides.set_farm_aside(bisi, farm_10)
    edit_farm(bisi, farm_10, was => Details { ..was, name: "Zing" })
    _ = bisi.send(Server.handovers.confirm(seen, bola.id))
    expect farms_of(bisi, "bola") == ["Farm 2", "Uromi", "Zing"]
  })
}

test "farms in a closed trial or another breeder's stay, even if a request lists them as passing" {
  play(() => {
    Season { bisi, ada, bola, delta, .. } = season()
    (chidi, _) = invited("chidi", :breeder)
    _ = chidi.send(Server.farms.add(start_trial(chidi, "Coast"), farm_named("Abak", ada.id)))
    bisi.send(Server.trials.close(as_seen(bisi, delta)))
    true_list = holdings_as_seen(bisi, ada.id).value
    all = (true_list.passing + true_list.staying).sorted()
    forged = Seen.of(Holdings { ..true_list, passing: all, staying: [] })
    expect bisi.send(Server.handovers.confirm(forged, bola.id)) fails e
      and e.code == "changed_elsewhere"

    expect hand_over(bisi, ada.id, bola.id)
      == Receipt { giver: "ada", taker: "bola", passed_count: 2, staying_count: 2 }
    expect farms_of(bisi, "ada") == ["Abak", "Uromi"]
    _ = hand_over(signed_in("admin"), ada.id, bola.id)
    expect farms_of(bisi, "ada") == ["Uromi"]

    while_closed = holdings_as_seen(bisi, ada.id)
    bisi.send(Server.trials.reopen(as_seen(bisi, delta)))
    expect bisi.send(Server.handovers.confirm(while_closed, bola.id)) fails e
      and e.code == "changed_elsewhere"
    _ = hand_over(bisi, ada.id, bola.id)
    expect farms_of(bisi, "ada").is_empty()
  })
}

test "of hand-overs that are sent at once, one takes every farm" {
  play(() => {
    Season { bisi, ada, musa, bola, .. } = season()
    (admin, seen) = (signed_in("admin"), holdings_as_seen(bisi, ada.id))
    statuses = tasks.map_index(2, i => match i {
      0 => bisi.post_call(Server.handovers.confirm(seen, bola.id)).status()
      else => admin.post_call(Server.handovers.confirm(seen, musa.id)).status()
    })

    expect statuses.sorted() == [200, 400]
    expect (farms_of(bisi, "bola").size, farms_of(bisi, "musa").size)
      == if statuses[0] == 200 { (3, 1) } else { (0, 4) }
  })
}

// ## Through the page

const taker_field = "Who takes them?"

fn open_dialog(breeder: TestClient, giver: Str) -> BrowserTab {
  tab = breeder.open_tab("/people")
  tab.click("Change {giver}@example.com")
  tab.click("Hand over farms")
  tab
}

// The trials and farms that are to pass, once the page has caught up.
fn listed(tab: BrowserTab) -> List<Text> {
  wait(5s)
  tab.texts(css(".handover > .farm-list :is(h3, li)"))
}

fn menu_of(tab: BrowserTab, name: Str) -> List<Text> {
  tab.click("Change {name}@example.com")
  items = tab.texts(role(:menuitem))
  tab.press("escape")
  items
}

// The role and the number of farms in someone's row on People.
fn row_of(tab: BrowserTab, name: Str) -> Text {
  rows = tab.texts(css("tbody td")).chunks(4).map(row => row[..3].join("|"))
  row = rows.first_where(it => it.starts_with(name)) else panic("not listed")
  Text(row.cut('|').1 else panic("it has three cells"))
}

test "a breeder hands over an officer's farms, and only the new officer can report on them" {
  play(() => {
    Season { bisi, ada, bola, farm_2, farm_10, uromi, .. } = season()
    field = ada.client.open_tab("/farms/{farm_2}")
    field.click("Report A")
    field.type("Area (m²)", "200")
    field.type("Root weight (kg)", "200")
    field.set_network(:offline)  // Otherwise the form would leave her screen with the farm.

    expect menu_of(bisi.open_tab("/people"), "bola") == ["Disable"]
    tab = open_dialog(bisi, "ada")
    expect listed(tab) == ["Delta", "Uromi", "Middle Belt", "Farm 2", "Farm 10"]
    tab.type(taker_field, "example")
    expect tab.texts(css("dialog [role=option]")).map(option => Text(option.cut(' ').0))
      == ["Admin", "bisi", "bola", "musa"]
    pick_person(tab, taker_field, "bola")
    tab.click("Hand over")
    expect tab.is_visible("3 farms passed from ada to bola.") and tab.count(css(".handover")) == 0
    counts: List<Text> = ["Field officer|0", "Field officer|3", "Field officer|1"]
    expect ["ada", "bola", "musa"].map(name => row_of(tab, name)) == counts

    field.click("Save")
    field.set_network(:ok)
    wait(1m)
    expect field.screen().contains("That farm doesn't exist, or it isn't assigned to you.")
    expect bisi.send(Server.plots.field_book(farm_2)).history.is_empty()

    kill()
    start([])
    tab.reload()
    expect ["ada", "bola", "musa"].map(name => row_of(tab, name)) == counts
    expect signed_in("ada").send(Server.trials.list()).is_empty()
    for id in [farm_2, farm_10, uromi] { report_plot(bola.client, id, 0, harvested(200, 200)) }
  })
}

test "a list that has changed is refused once, and can then be confirmed" {
  play(() => {
    Season { bisi, ada, musa, farm_9, farm_10, .. } = season()
    tab = open_dialog(bisi, "ada")
    pick_person(tab, taker_field, "bola")
    has_caught_up = each(true, false)
    if not has_caught_up { tab.set_network(:offline) }
    assign(bisi, farm_9, ada.id)
    assign(bisi, farm_10, musa.id)
    wait(5s)
    tab.click("Hand over")
    tab.set_network(:ok)
    wait(20s)
    expect tab.texts(css(".form-error"))
      == ["ada's farms have changed since you looked. Read the list, and try again."]
    expect farms_of(bisi, "bola").is_empty()
    expect listed(tab) == ["Delta", "Uromi", "Middle Belt", "Farm 2", "Farm 9"]
    tab.click("Hand over")
    expect farms_of(bisi, "bola") == ["Farm 2", "Farm 9", "Uromi"]
  })
}

test "a farm that's gained or lost stops a confirmation, but not once the dialog is reopened" {
  play(() => {
    Season { bisi, ada, farm_9, farm_10, .. } = season()
    tab = open_dialog(bisi, "ada")
    pick_person(tab, taker_field, "bola")
    (is_gain, is_reopened) = (each(true, false), each(true, false))
    if is_reopened { tab.click("Cancel") }
    if is_gain { assign(bisi, farm_9, ada.id) } else { assign(bisi, farm_10, none) }
    wait(5s)
    if is_reopened {
      tab.click("Change ada@example.com")
      tab.click("Hand over farms")
      expect tab.value(taker_field) == ""
      pick_person(tab, taker_field, "bola")
    }

    tab.click("Hand over")
    expect farms_of(bisi, "bola").size == if not is_reopened { 0 } else if is_gain { 4 } else { 2 }
  })
}

test "a report while the dialog is open doesn't stop it, and nor does a lost reply" {
  play(() => {
    Season { bisi, ada, farm_2, .. } = season()
    tab = open_dialog(bisi, "ada")
    pick_person(tab, taker_field, "bola")
    report_plot(ada.client, farm_2, 0, harvested(200, 200))
    wait(5s)
    tab.set_network(each(:ok, :lost_reply(1)))
    tab.click("Hand over")
    expect test_tabs.becomes_true(30s, () => tab.is_visible("3 farms passed from ada to bola."))
    expect farms_of(bisi, "bola") == adas_farms
  })
}

test "the dialog says if nobody is chosen, or if that person has been disabled" {
  set_time_limit(2m)
  play(() => {
    Season { bisi, bola, .. } = season()
    tab = open_dialog(bisi, "ada")
    tab.click("Hand over")
    expect tab.texts(css(".field-error")) == ["Choose who takes the farms."]
    pick_person(tab, taker_field, "bola")
    bisi.send(Server.people.set_disabled(bola.id, true))
    wait(5s)
    tab.click("Hand over")
    expect tab.texts(css(".field-error"))
      == ["That person can't sign in any more. Choose someone else."]
    tab.type(taker_field, "bol")
    expect tab.texts(css("dialog [role=option]")).is_empty() and farms_of(bisi, "ada") == adas_farms
  })
}

test "questions go with their farms, and the reports, results and farms set aside stay as they were" {
  play(() => {
    Season { bisi, ada, bola, middle_belt, farm_2, farm_10, .. } = season()
    for position, kg in [200, 800] {
      report_plot(ada.client, farm_2, position, harvested(200, harvest.Measure(kg)))
    }

    checks.query_plot(bisi, farm_2, 0)
    checks.reply_on_plot(ada.client, farm_2, 0)
    checks.query_plot(bisi, farm_2, 1, question: "Was it 80 kg?")
    details = Details {
      ..farm_named("Farm 10", ada.id),
      farmer: "Ene Ochai",
      phone: "0803 555 0101",
    }

    edit_farm(bisi, farm_10, _ => details)
    asides.set_farm_aside(bisi, farm_10, reason: "Goats got in")
    results = bisi.send(Server.results.of_trial(middle_belt))
    history = bisi.send(Server.plots.field_book(farm_2)).history
    accounts = bisi.send(Server.people.list()).map(it => people.Person { ..it, farm_count: 0 })

    _ = hand_over(bisi, ada.id, bola.id)
    expect bisi.send(Server.results.of_trial(middle_belt)) == results
    expect results.farms.map(it => "{it.name} {it.harvest.average}") == ["Farm 2 25000"]
    expect bola.client.send(Server.plots.field_book(farm_2)).history == history
    expect history.map(it => it.author) == ["bisi", "ada", "bisi", "ada", "ada"]
    expect bisi.send(Server.people.list()).map(it => people.Person { ..it, farm_count: 0 })
      == accounts
    card = bola.client.send(Server.farms.one(farm_10))
    expect card.aside.reason == "Goats got in"
    expect card.setup.details == Details { ..details, officer_id: bola.id }

    tab = bola.client.open_tab("/")
    expect tab.texts(css(".questions :is(h3, .typed)")) == ["Farm 2: B", "“Was it 80 kg?”"]
    tab.click("Farm 2: B")
    tab.click("Reply on B")
    tab.type("Your reply", "I'll weigh it again")
    tab.click("Send reply")
    expect bisi.send(Server.plots.field_book(farm_2)).history[0].author == "bola"
  })
}

test "a disabled officer's farms join their new officer's, in the order of their names" {
  play(() => {
    Season { bisi, ada, musa, farm_2, .. } = season()
    bisi.send(Server.people.set_disabled(ada.id, true))
    tab = open_dialog(bisi, "ada")
    pick_person(tab, taker_field, "musa")
    tab.click("Hand over")
    expect row_of(tab, "ada") == "Field officer Disabled|0"
      and row_of(tab, "musa") == "Field officer|4"

    field = musa.client.open_tab("/")
    expect field.texts(css("h2, h3"))
      == ["Delta", "Uromi", "Middle Belt", "Farm 2", "Farm 9", "Farm 10"]
    for position in 0..2 {
      report_plot(musa.client, farm_2, position, harvested(200, 200))
    }

    wait(5s)
    expect field.texts(css("h3")) == ["Uromi", "Farm 9", "Farm 10", "Farm 2"]
  })
}

test "someone who is only invited can take farms, and a breeder can take theirs" {
  play(() => {
    Season { bisi, .. } = season()
    bisi.send(Server.people.invite("ngozi", "ngozi@example.com", :officer))
    tab = open_dialog(bisi, "musa")
    pick_person(tab, taker_field, "ngozi")
    tab.click("Hand over")
    expect tab.is_visible("1 farm passed from musa to ngozi.")
    tab.click("Change ngozi@example.com")
    tab.click("Withdraw invitation")
    expect tab.screen().contains("They have farms.")

    office = open_dialog(signed_in("admin"), "ngozi")
    pick_person(office, taker_field, "bisi")
    office.click("Hand over")
    expect office.is_visible("1 farm passed from ngozi to bisi.")
    expect not menu_of(office, "bisi").has("Hand over farms")  // She isn't a field officer.
    tab.click("Change ngozi@example.com")
    tab.click("Withdraw invitation")
    expect bisi.send(Server.people.list()).all(person => person.name != "ngozi")
  })
}

test "the dialog says which farms stay and why, and keeps two trials of one name apart" {
  play(() => {
    Season { bisi, ada, delta, .. } = season()
    (chidi, _) = invited("chidi", :breeder)
    _ = chidi.send(Server.farms.add(start_trial(chidi, "Coast"), farm_named("Abak", ada.id)))
    _ = bisi.send(Server.farms.add(start_trial(bisi, "Middle Belt"), farm_named("Farm 3", ada.id)))
    bisi.send(Server.trials.close(as_seen(bisi, delta)))
    tab = open_dialog(bisi, "ada")
    expect listed(tab) == ["Middle Belt", "Farm 2", "Farm 10", "Middle Belt", "Farm 3"]
    expect tab.texts(css(".staying :is(strong, h3, small, li)")) == [
      "Staying with ada",
      "Coast",
      "Only its breeder, chidi, or an admin can hand these over.",
      "Abak",
      "Delta",
      "This trial is closed, so its farms don't change.",
      "Uromi",
    ]

    pick_person(tab, taker_field, "bola")
    tab.click("Hand over")
    expect tab.is_visible("3 farms passed from ada to bola. 2 farms stay with ada.")
    again = open_dialog(bisi, "ada")
    expect again.is_visible("ada has no farms that you can hand over.")
    expect again.texts(css("dialog button")) == ["Cancel"]
  })
}

test "thirty farms with the longest names can be handed over on a phone" {
  set_time_limit(5m)
  play(() => {
    Season { bisi, ada, .. } = season()
    id = start_trial(bisi, "A".repeat(60))
    for n in 10..37 {
      _ = bisi.send(Server.farms.add(id, farm_named("{"W".repeat(58)}{n}", ada.id)))
    }

    tab = bisi.open_tab("/people")
    tab.resize(320, 640)
    tab.click("Change ada@example.com")
    tab.click("Hand over farms")
    expect listed(tab).size == 33 and tab.bounding_box(css("dialog h2")).y > 0.0
    expect not tab.overflows_horizontally(css("html"))
      and not tab.overflows_horizontally(css("dialog"))
    pick_person(tab, taker_field, "bola")
    tab.click("Hand over")
    expect tab.is_visible("30 farms passed from ada to bola.")
  })
}
