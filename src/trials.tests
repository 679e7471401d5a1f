import test_tabs { css }
import unicode
import server/scenarios { TestClient, anonymous, wait }
import ../share/plan { Varieties }
import ./account { joined, signed_in }
import ./farms
import ./helpers { Team, farm_named, one_farm_trial }
import ./main { play }
import ./people { invited }
import ./plots { first_report, report_plot }
import ./sample

// The varieties' ids count from 1.
pub fn plan_of(names: [Str]) -> Plan {
  varieties = List.filled_by(names.size, i => Variety { id: i + 1, name: names[i] })
  Plan { name: "Middle Belt", varieties }
}

test "a breeder starts a trial, and is told of a variety that's listed twice"
    with scenarios, test_tabs {
  play(() => {
    tab = invited("bisi", :breeder).0.open_tab("/")
    tab.click("New trial")
    tab.type("Trial name", "Middle Belt")
    tab.type("Variety 1", "Hardy")
    tab.type("Variety 2", "Bounty")
    expect tab.is_disabled("Remove variety 1")
    tab.click("Add a variety")
    tab.type("Variety 3", " hardy")
    tab.click("Start trial")
    expect tab.texts(css(".field-error")) == ["That variety is listed twice."]

    tab.type("Variety 3", "Local")
    tab.click("Start trial")
    tab.visit("/")
    expect tab.texts(css(".card hgroup > *")) == ["Middle Belt", "Led by bisi"]
    expect tab.texts(css(".variety-list li")) == ["Hardy", "Bounty", "Local"]
  })
}

test "an officer or a visitor can't start a trial" with scenarios {
  play(() => {
    starting = Server.trials.start(plan_of(["Hardy", "Bounty"]))
    expect joined("ada").send(starting) fails e and e.kind is :forbidden
    expect anonymous().send(starting) fails e and e.kind is :signed_out
  })
}

test "a trial has 2 to 8 varieties, each with its own id" {
  count = each(0..=9)
  varieties = List.filled_by(count, id => Variety { id, name: "V{id}" })
  expect (Varieties.of(varieties) is not none) == (2 <= count <= 8)
  expect Varieties.of([Variety { id: 1, name: "A" }, Variety { id: 1, name: "B" }]) is none
}

pub fn as_seen(breeder: TestClient, id: Str) -> Seen<Summary> {
  Seen.of(breeder.send(Server.trials.one(id)))
}

test "a variety can be respelled or added at any time, but not removed once it's reported"
    with scenarios, test_tabs {
  play(() => {
    Team { bisi, ada, trial_id, farm_id, .. } = one_farm_trial()
    for position in 0..2 { report_plot(ada, farm_id, position, :failed(:pests)) }
    tab = bisi.open_tab("/trials/{trial_id}")
    expect tab.is_visible("1 of 1 farm complete")
    tab.click("Settings")
    tab.type("Variety 1", "Hardy 7")
    tab.click("Add a variety")
    tab.type("Variety 3", "Local")
    tab.click("Save changes")
    expect tab.is_visible("0 of 1 farm complete")
    plots = ada.send(Server.plots.field_book(farm_id)).plots
    expect plots.map(it => (it.variety.name[..], it.finding.outcome))
      == [("Hardy 7", :failed(:pests)), ("Bounty", :failed(:pests)), ("Local", :missing)]
    expect ada.open_tab("/farms/{farm_id}").texts(css(".history span"))
      == ["Bounty · Failed: Pests", "Hardy 7 (reported as Hardy) · Failed: Pests"]

    tab.click("Remove variety 2")
    tab.click("Save changes")
    expect tab.has_text(css("form"), "Bounty has reports, so it stays in the trial.")
    tab.click("Undo changes")
    tab.click("Remove variety 3")
    tab.click("Save changes")
    expect tab.is_visible("1 of 1 farm complete")
  })
}

const name_is_used =
  "Another variety in this trial has had that name, so using it would mix up their reports."

// Reads a trial's plan, changes it and saves it.
pub fn edit_plan(breeder: TestClient, trial_id: Str, change: fn(Plan) -> Plan) {
  was = breeder.send(Server.trials.one(trial_id)).plan
  _ = breeder.send(Server.trials.change_plan(trial_id, Edit.of(was, change(was))))
}

pub fn set_varieties(breeder: TestClient, trial_id: Str, named: [(Int, Str)]) {
  varieties = named.map(((id, name)) => Variety { id, name })
  edit_plan(breeder, trial_id, was => Plan { ..was, varieties })
}

test "two varieties can swap names until one of them is reported" with scenarios, test_tabs {
  play(() => {
    Team { bisi, ada, trial_id, farm_id, .. } = one_farm_trial()
    set_varieties(bisi, trial_id, [(1, "Bounty"), (2, "Hardy")])
    report_plot(ada, farm_id, each(0, 1), :failed(:pests))
    tab = bisi.open_tab("/trials/{trial_id}/settings")
    tab.type("Variety 1", "Hardy")
    tab.type("Variety 2", "Bounty")
    tab.click("Save changes")
    expect tab.texts(css(".field-error")) == [name_is_used]
    expect bisi.send(Server.trials.one(trial_id)).plan == plan_of(["Bounty", "Hardy"])
  })
}

test "a harvest can't be moved to another variety's name in several steps" with scenarios {
  play(() => {
    Team { bisi, ada, trial_id, farm_id, .. } = one_farm_trial()
    report_plot(ada, farm_id, 0, :failed(:pests))
    set_varieties(bisi, trial_id, [(1, "Spare"), (3, "Local")])
    set_varieties(bisi, trial_id, [(1, "Other"), (3, "Local")])
    for varieties in [
      [(1, "bounty "), (3, "Local")],
      [(1, "Other"), (3, "Hardy")],
      [(1, "Other"), (4, "Spare")],
    ] {
      expect set_varieties(bisi, trial_id, varieties) fails e and e.message == name_is_used
    }

    // A variety can have its own name back, and one that was never reported can be added again.
    set_varieties(bisi, trial_id, [(4, "Bounty"), (1, "Hardy")])
    report_plot(ada, farm_id, 0, :failed(:drought))
    set_varieties(bisi, trial_id, [(4, "Bounty 2"), (1, "Hardy")])
    set_varieties(bisi, trial_id, [(4, "Bounty"), (1, "Hardy")])
    plots = ada.send(Server.plots.field_book(farm_id)).plots
    expect plots.map(it => (it.variety.name[..], it.finding.outcome))
      == [("Bounty", :failed(:drought)), ("Hardy", :failed(:pests))]
  })
}

test "names can't be swapped by typing another kind of space in them" with scenarios {
  play(() => {
    Team { bisi, ada, trial_id, farm_id, .. } = one_farm_trial()
    set_varieties(bisi, trial_id, [(1, "TME 419"), (2, "TMS 30572")])
    report_plot(ada, farm_id, 0, :failed(:pests))
    expect set_varieties(bisi, trial_id, [(1, "TMS  30572"), (2, "TME\u{a0}419")]) fails e
      and e.message == name_is_used
  })
}

table Space   | text: Str {
  plain       | " "
  doubled     | "  "
  no_break    | "\u{a0}"
  narrow      | "\u{202f}"
  tab         | "\t"
  with_hidden | " \u{200b} "
}

table Hidden  | text: Str {
  nothing     | ""
  soft_hyphen | "\u{ad}"
  zero_width  | "\u{200b}"
  direction   | "\u{200e}"
  order_mark  | "\u{feff}"
}

// A way to type "Oyé 419" that a reader would take for that name.
data Spelling {
  space: Space,
  hidden: Hidden,
  is_capitals: Bool,
  is_padded: Bool,
  is_composed: Bool,
}

fn Spelling.text(self) -> Text {
  (hidden, padding) = (@hidden.text, if @is_padded { @space.text } else { "" })
  letter = if @is_composed { "é" } else { "e{hidden}\u{301}" }
  typed = "{padding}O{hidden}y{letter}{@space.text}419{padding}{hidden}"
  if @is_capitals { unicode.upper(typed) } else { typed }
}

test "names that read the same are one name, for varieties and for farms" (
  first: Spelling,
  second: Spelling,
) with scenarios {
  set_time_limit(5m)
  play(() => {
    Team { bisi, ada, trial_id, farm_id, .. } = one_farm_trial()
    (name, twin) = (first.text(), second.text())
    expect bisi.send(Server.trials.start(plan_of([name, twin]))) fails e
      and e.message == "That variety is listed twice."

    set_varieties(bisi, trial_id, [(1, name), (2, "Bounty")])
    report_plot(ada, farm_id, 0, :failed(:pests))
    expect set_varieties(bisi, trial_id, [(1, "Hardy"), (2, twin)]) fails e
      and e.message == name_is_used
    set_varieties(bisi, trial_id, [(1, twin), (2, "Oye 419"), (3, "Oyé 41 9")])

    _ = bisi.send(Server.farms.add(trial_id, farm_named(name)))
    expect bisi.send(Server.farms.add(trial_id, farm_named(twin))) fails e
      and e.message == "This trial already has a farm with that name."
    _ = bisi.send(Server.farms.add(trial_id, farm_named("Oye 419")))
  })
}

test "only its own breeder or an admin can change, close or delete a trial"
    with scenarios, test_tabs {
  play(() => {
    Team { bisi, ada, trial_id, .. } = one_farm_trial()
    change = Edit.of(plan_of(["Hardy", "Bounty"]), plan_of(["A", "B"]))
    for person in [ada, invited("chidi", :breeder).0] {
      tab = person.open_tab("/trials/{trial_id}/settings")
      expect tab.is_visible("Only this trial's breeder or an admin can change it.")
      expect person.send(Server.trials.change_plan(trial_id, change)) fails e
        and e.kind is :forbidden
      seen = as_seen(person, trial_id)
      expect person.send(Server.trials.close(seen)) fails e and e.kind is :forbidden
      expect person.send(Server.trials.delete(seen)) fails e and e.kind is :forbidden
      expect person.send(Server.trials.reopen(seen)) fails e and e.kind is :forbidden
    }

    admin = signed_in("admin")
    admin.send(Server.trials.close(as_seen(admin, trial_id)))
    expect bisi.send(Server.trials.one(trial_id)).is_closed
  })
}

test "a closed trial takes no changes until it's reopened" with scenarios, test_tabs {
  play(() => {
    Team { bisi, ada, trial_id, farm_id, .. } = one_farm_trial()
    (office, field) =
      (bisi.open_tab("/trials/{trial_id}/settings"), ada.open_tab("/farms/{farm_id}"))
    late_close = Server.trials.close(as_seen(bisi, trial_id))
    office.click("Close trial")
    expect office.has_text(css("dialog"), "1 farm is incomplete")
    office.click("Close it")
    wait(5s)
    expect field.is_visible("This trial is closed, so its reports are final.")
      and not field.is_visible("Report Hardy")
    expect ada.send(Server.farms.mine()).is_empty()
    expect ada.send(first_report(farm_id, :failed(:pests))) fails e
      and e.message == "This trial has been closed. Ask its breeder to reopen it."
    expect bisi.send(Server.farms.add(trial_id, farm_named("Uromi"))) fails e
      and e.message == "This trial is closed. Reopen it to change it."

    office.click("Reopen trial")
    expect bisi.send(late_close) fails e and e.code == "changed_elsewhere"
    _ = ada.send(first_report(farm_id, :failed(:pests)))
  })
}

test "a trial isn't deleted if a report comes in while the breeder is deciding"
    with scenarios, test_tabs {
  play(() => {
    Team { bisi, ada, trial_id, farm_id, .. } = one_farm_trial()
    seen = as_seen(bisi, trial_id)
    tab = bisi.open_tab("/trials/{trial_id}/settings")
    expect tab.is_visible("Delete trial")
    report_plot(ada, farm_id, 1, :failed(:pests))
    expect bisi.send(Server.trials.delete(seen)) fails e
      and e.message.starts_with("This trial has reports")
    wait(5s)
    expect not tab.is_visible("Delete trial")
  })
}

test "a sample, or a trial with no reports, is deleted with its farms" with scenarios, test_tabs {
  play(() => {
    Team { bisi, ada, trial_id, .. } = one_farm_trial()
    sample_id = bisi.send(Server.sample.load())
    tab = bisi.open_tab("/trials/{sample_id}/settings")
    tab.click("Delete trial")
    tab.click("Delete")
    expect tab.texts(css(".card-link")) == ["Middle Belt"]
      and bisi.send(Server.farms.mine()).is_empty()

    expect ada.send(Server.farms.mine()).size == 1
    bisi.send(Server.trials.delete(as_seen(bisi, trial_id)))
    expect ada.send(Server.farms.mine()).is_empty()
  })
}
