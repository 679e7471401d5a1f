import random
import test_server { NetworkMode }
import test_tabs { BrowserTab, css }
import server/scenarios { TestClient, wait }
import ../share/harvest { harvested }
import ./account { joined, signed_in }
import ./checks { query_plot }
import ./handovers
import ./helpers { SceneSeed, Team, farm_named, one_farm_trial, pick_person, trial_yielding }
import ./main { play }
import ./people { invited }
import ./plots { report_plot }
import ./trials { plan_of }

with scenarios

// Reads a farm, changes its details and saves them.
pub fn edit_farm(breeder: TestClient, farm_id: Str, change: fn(Details) -> Details) {
  was = breeder.send(Server.farms.one(farm_id)).setup.details
  _ = breeder.send(Server.farms.update(farm_id, Edit.of(was, change(was))))
}

pub fn move_farm(breeder: TestClient, farm_id: Str, region: Region) {
  edit_farm(breeder, farm_id, was => Details { ..was, region })
}

pub fn assign(breeder: TestClient, farm_id: Str, officer_id: Text?) {
  edit_farm(breeder, farm_id, was => Details { ..was, officer_id })
}

test "an officer sees only their own farms, and loses one that's reassigned" {
  play(() => {
    Team { bisi, ada, trial_id, farm_id, .. } = one_farm_trial()
    (musa, musa_id) = invited("musa")
    expect musa.send(Server.trials.list()).is_empty()
    uromi = bisi.send(Server.farms.add(trial_id, farm_named("Uromi", musa_id)))
    expect bisi.send(Server.farms.in_trial(trial_id)).size == 2
    expect ada.send(Server.farms.in_trial(trial_id)).map(farm => farm.name) == ["Otukpo"]
    expect ada.send(Server.farms.one(farm_id)).setup.details.phone == "0803 555 0101"
    expect ada.send(Server.farms.one(uromi)) fails e and e.kind is :not_found

    assign(bisi, farm_id, musa_id)
    expect ada.send(Server.farms.one(farm_id)) fails e and e.kind is :not_found
    expect ada.send(Server.farms.in_trial(trial_id)) fails e and e.kind is :not_found
    expect ada.send(Server.trials.list()).is_empty()
  })
}

test "an admin can change a breeder's farms, but an officer or another breeder can't" {
  play(() => {
    Team { bisi, ada, trial_id, farm_id, .. } = one_farm_trial()
    seen = bisi.send(Server.farms.one(farm_id)).setup
    renaming = Server.farms.update(farm_id, Edit.of(seen.details, farm_named("Mine")))
    for person in [ada, invited("chidi", :breeder).0] {
      expect person.send(Server.farms.add(trial_id, farm_named("Uromi"))) fails e
        and e.kind is :forbidden
      expect person.send(renaming) fails e and e.kind is :forbidden
      expect person.send(Server.farms.remove(Seen.of(seen))) fails e and e.kind is :forbidden
    }

    expect signed_in("admin").send(renaming).name == "Mine"
    expect bisi.send(Server.farms.remove(Seen.of(seen))) fails e and e.code == "changed_elsewhere"
  })
}

test "a farm's name is used once in a trial, but can be used in another" {
  play(() => {
    Team { bisi, trial_id, .. } = one_farm_trial()
    expect bisi.send(Server.farms.add(trial_id, farm_named("OTUKPO "))) fails e
      and e.message == "This trial already has a farm with that name."
    other_id = bisi.send(Server.trials.start(plan_of(["A", "B"])))
    _ = bisi.send(Server.farms.add(other_id, farm_named("Otukpo")))
  })
}

test "a farm isn't assigned to someone who can't sign in" {
  play(() => {
    Team { bisi, ada_id, trial_id, farm_id, .. } = one_farm_trial()
    bisi.send(Server.people.set_disabled(ada_id, true))
    for id in [copy ada_id, "nobody"] {
      expect bisi.send(Server.farms.add(trial_id, farm_named("Uromi", id))) fails e
        and e.field == "officer_id"
    }

    assign(bisi, farm_id, ada_id)  // A farm that they already have can still be edited.
  })
}

test "an invitation isn't withdrawn while its officer has farms" {
  play(() => {
    Team { bisi, farm_id, .. } = one_farm_trial()
    bisi.send(Server.people.invite("musa", "musa@example.com", :officer))
    musa = bisi.send(Server.people.list()).first_where(it => it.is_invited) else panic("not listed")
    assign(bisi, farm_id, musa.id)
    expect bisi.send(Server.people.withdraw(musa.id)) fails e
      and e.message.starts_with("They have farms.")
    assign(bisi, farm_id, none)
    bisi.send(Server.people.withdraw(musa.id))
  })
}

// ## Through the page

// What the officer's field has, and the address that's under it.
fn chosen_in(tab: BrowserTab) -> Text {
  ([tab.value("Field officer")] + tab.texts(css(".person-field > .address"))).join(" ").trim()
}

test "a breeder adds farms one after another, and is told of a name that's taken" with test_tabs {
  play(() => {
    Team { bisi, ada, trial_id, .. } = one_farm_trial()
    tab = bisi.open_tab("/trials/{trial_id}/farms")
    tab.click("Add farms")
    tab.type("Farm name", "otukpo")
    tab.type("State", "edo")
    tab.type("Field officer", "AD")
    tab.click("ada ada@example.com")
    tab.click("Add farm")
    expect tab.texts(css(".field-error")) == ["This trial already has a farm with that name."]

    tab.type("Farm name", "Uromi")
    tab.click("Add farm")
    expect tab.value("Farm name") == "" and chosen_in(tab) == "ada ada@example.com"
    tab.type("Farm name", "Auchi")  // The state and the officer are still chosen.
    tab.click("Add farm")
    tab.click("Done")
    expect ada.send(Server.farms.in_trial(trial_id)).map(it => "{it.name}, {it.region.label}")
      == ["Otukpo, Benue", "Uromi, Edo", "Auchi, Edo"]
  })
}

test "the table tells a failed plot from a missing one, and averages only complete farms"
    with test_tabs {
  play(() => {
    Team { bisi, ada, ada_id, trial_id, farm_id, .. } = one_farm_trial()
    uromi = bisi.send(Server.farms.add(trial_id, farm_named("Uromi", ada_id)))
    _ = bisi.send(Server.farms.add(trial_id, farm_named("Auchi")))
    tab = bisi.open_tab("/trials/{trial_id}/farms")
    report_plot(ada, farm_id, 0, harvested(25, 30))
    report_plot(ada, farm_id, 1, :failed(:drought))
    report_plot(ada, uromi, 1, harvested(20, 45))
    wait(5s)
    expect tab.texts(css("thead th"))
      == ["Farm", "State", "Officer", "Status", "Average", "Hardy", "Bounty"]
    expect tab.texts(css("tbody td")).chunks(7).map(row => row.join("|")) == [
      "Auchi|Benue|Unassigned|Not started|–|–|–",
      "Otukpo|Benue|ada|Complete|6.0|12.0|Failed",
      "Uromi|Benue|ada|Part reported|–|–|22.5",
    ]
    expect tab.is_visible("1 of 3 farms complete")
    expect tab.is_visible("Add farms")
      and not ada.open_tab("/trials/{trial_id}/farms").is_visible("Add farms")
  })
}

test "an officer's first screen has their farms, with the unfinished ones first" with test_tabs {
  play(() => {
    Team { bisi, ada, ada_id, trial_id, farm_id, .. } = one_farm_trial()
    uromi = bisi.send(Server.farms.add(trial_id, farm_named("Uromi", ada_id)))
    _ = bisi.send(Server.farms.add(trial_id, farm_named("Zaki Biam", ada_id)))
    _ = bisi.send(Server.farms.add(trial_id, farm_named("Auchi")))
    report_plot(ada, farm_id, 0, harvested(25, 30))
    report_plot(ada, farm_id, 1, :failed(:drought))
    report_plot(ada, uromi, 1, harvested(20, 45))
    tab = ada.open_tab("/")
    expect tab.is_visible("3 plots still to report")
    expect tab.texts(css("h3")) == ["Uromi", "Zaki Biam", "Otukpo"]
    expect tab.texts(css(".plot-list dd"))
      == ["To report", "22.5 t/ha", "To report", "To report", "12.0 t/ha", "Failed"]
    expect bisi.open_tab("/farms").is_visible("No farms to report on")
    expect joined("musa").open_tab("/").is_visible("No farms to report on")
  })
}

test "My farms orders names as the Checks tab does" with test_tabs {
  play(() => {
    Team { bisi, ada, ada_id, trial_id, .. } = one_farm_trial()
    for name in ["Farm 10", "Zing", "farm 9", "Ẹdẹ"] {
      id = bisi.send(Server.farms.add(trial_id, farm_named(name, ada_id)))
      report_plot(ada, id, 0, :failed(:pests))
      query_plot(bisi, id, 0)
    }

    tab = ada.open_tab("/")
    expect tab.texts(css(".cards:not(.questions) h3"))
      == ["Ẹdẹ", "farm 9", "Farm 10", "Otukpo", "Zing"]
    expect tab.texts(css(".questions h3"))
      == bisi.open_tab("/trials/{trial_id}/checks").texts(css(".checks h2"))
  })
}

test "a breeder reassigns a farm, which leaves its old officer's screen" with test_tabs {
  play(() => {
    Team { bisi, ada, farm_id, .. } = one_farm_trial()
    _ = invited("musa")
    (office, field) = (bisi.open_tab("/farms/{farm_id}"), ada.open_tab("/farms/{farm_id}"))
    expect field.is_visible("Report Hardy") and not field.is_visible("Edit farm")
    office.click("Edit farm")
    expect chosen_in(office) == "ada ada@example.com"
    office.type("Field officer", "mus")
    office.click("musa musa@example.com")
    office.click("Save farm")
    expect office.texts(css(".whereabouts"))
      == ["Benue · Officer: musa · Farmer: Ene Ochai · 0803 555 0101"]
    wait(5s)
    expect field.is_visible("That farm doesn't exist, or it isn't assigned to you.")
  })
}

test "no line of a farm's heading begins with a dot" with test_tabs {
  set_time_limit(5m)
  play(() => {
    Team { bisi, ada_id, trial_id, .. } = one_farm_trial()
    details = Details { ..farm_named("Uromi", ada_id), farmer: "Ene Oyiwe Ochai ", phone: "0803" }
    tab = bisi.open_tab("/farms/{bisi.send(Server.farms.add(trial_id, details))}")
    for width in 280..400 by 6 {
      tab.resize(width, 740)
      left = tab.bounding_box(css(".whereabouts")).x
      dots = tab.bounding_boxes(css(".whereabouts .separator"))
      expect dots.size == 3 and dots.all(dot => dot.x > left + 10.0)
    }
  })
}

test "a breeder can remove a farm until it has a report" with test_tabs {
  play(() => {
    Team { bisi, ada, trial_id, farm_id, .. } = one_farm_trial()
    tab = bisi.open_tab("/farms/{bisi.send(Server.farms.add(trial_id, farm_named("Auchi")))}")
    tab.click("Remove farm")
    tab.click("Remove")
    expect tab.address() == "/trials/{trial_id}/farms" and tab.texts(css(".row-link")) == ["Otukpo"]

    report_plot(ada, farm_id, 0, :failed(:pests))
    tab.click("Otukpo")
    expect tab.is_visible("Edit farm") and not tab.is_visible("Remove farm")
    seen = Seen.of(bisi.send(Server.farms.one(farm_id)).setup)
    expect bisi.send(Server.farms.remove(seen)) fails e
      and e.message == "This farm has reports, so it stays in the trial."
  })
}

test "the download has zero for a failed plot, and a blank for a missing one" with test_tabs {
  play(() => {
    Team { bisi, ada, ada_id, trial_id, farm_id, .. } = one_farm_trial()
    uromi =
      bisi.send(Server.farms.add(trial_id, Details { ..farm_named("Uromi", ada_id), region: :edo }))
    report_plot(ada, farm_id, 0, harvested(25, 30.1))
    report_plot(ada, farm_id, 1, :failed(:drought))
    report_plot(ada, uromi, 1, harvested(20, 45))
    tab = bisi.open_tab("/trials/{trial_id}/farms")
    tab.click("Download CSV")
    file = copy tab.downloads()[0]
    expect file.name == "Middle Belt.csv" and file.body.starts_with("\u{feff}")
    expect file.text().lines() == [
      "farm,state,zone,variety,outcome,cause,area_m2,weight_kg,yield_t_ha,farm_average_t_ha,variety_former_names,check,set_aside",
      "Otukpo,Benue,North Central,Hardy,harvested,,25.00,30.10,12.040,6.020,,,",
      "Otukpo,Benue,North Central,Bounty,failed,Drought,,,0.000,6.020,,,",
      "Uromi,Edo,South South,Hardy,missing,,,,,,,,",
      "Uromi,Edo,South South,Bounty,harvested,,20.00,45.00,22.500,,,,",
    ]
  })
}

test "an officer's table and download have only their own farms" with test_tabs {
  play(() => {
    Team { bisi, trial_id, farm_id, .. } = trial_yielding(["10 12 14", "10 12 40"])
    (musa, musa_id) = invited("musa")
    assign(bisi, farm_id, musa_id)
    tab = musa.open_tab("/trials/{trial_id}/farms")
    expect tab.is_visible("2 of 2 farms complete")
    expect tab.screen().contains("Only the farms that are assigned to you are listed.")
    expect tab.texts(css("tbody td")).join("|") == "Farm 2|Benue|musa|Complete|20.7|10.0|12.0|40.0"
    tab.click("Download CSV")
    expect tab.downloads()[0].text().lines()[1..] == [
      "Farm 2,Benue,North Central,A,harvested,,200.00,200.00,10.000,20.667,,,",
      "Farm 2,Benue,North Central,B,harvested,,200.00,240.00,12.000,20.667,,,",
      "Farm 2,Benue,North Central,C,harvested,,200.00,800.00,40.000,20.667,,odd,",
    ]
  })
}

test "Edit farm keeps a disabled officer, but doesn't offer them" with test_tabs {
  play(() => {
    Team { bisi, ada_id, farm_id, .. } = one_farm_trial()
    bisi.send(Server.people.set_disabled(ada_id, true))
    tab = bisi.open_tab("/farms/{farm_id}")
    tab.click("Edit farm")
    expect chosen_in(tab) == "ada ada@example.com"
    tab.type("Farmer's phone", "0803 555 0202")
    tab.click("Save farm")
    expect tab.texts(css(".whereabouts"))
      == ["Benue · Officer: ada · Farmer: Ene Ochai · 0803 555 0202"]

    tab.click("Edit farm")
    tab.type("Field officer", "ada")
    expect tab.count(css("dialog [role=option]")) == 0
    expect tab.screen().contains("Nobody has that name.")
  })
}

// ## Editing a farm that someone else has changed

test "Edit farm says who has the farm now, and the breeder chooses who keeps it" with test_tabs {
  set_time_limit(2m)
  play(() => {
    Team { bisi, ada_id, farm_id, .. } = one_farm_trial()
    ((_, bola_id), _) = (invited("bola"), invited("musa"))
    tab = bisi.open_tab("/farms/{farm_id}")
    tab.click("Edit farm")
    pick_person(tab, "Field officer", "musa")
    (is_handed_over, is_kept) = (each(true, false), each(true, false))
    if is_handed_over {
      _ = handovers.hand_over(signed_in("admin"), ada_id, bola_id)
    } else {
      assign(signed_in("admin"), farm_id, none)
    }

    wait(each(0s, 5s))
    tab.click("Save farm")
    expect not tab.screen().contains(bola_id)
    news = if is_handed_over {
      "now assigned to bola bola@example.com"
    } else {
      "now has no officer"
    }

    expect tab.texts(css("dialog form"))[0].contains(news)

    tab.click(if is_kept { "Keep mine" } else { "Use theirs" })
    tab.click("Save farm")
    officer = if is_kept { "musa" } else if is_handed_over { "bola" } else { "nobody yet" }
    expect tab.has_text(css(".whereabouts"), "Officer: {officer}")
      and not tab.is_visible("Save farm")
  })
}

test "however two people's choices of officer cross, the form shows people and never an id" (
  seed: SceneSeed,
) with test_tabs {
  set_time_limit(5m)
  play(() => {
    Team { bisi, ada_id, farm_id, .. } = one_farm_trial()
    (admin, names) = (signed_in("admin"), ["ada", "bola", "musa"])
    ids = [ada_id, invited("bola").1, invited("musa").1]
    tab = bisi.open_tab("/farms/{farm_id}")
    var rng = random.new(u32(seed))
    for _ in 0..16 {
      if not tab.is_visible("Save farm") { tab.click("Edit farm") }

      // The fourth choice is nobody.
      (hers, theirs) = (rng.below(4), rng.below(4))
      if hers < 3 {
        pick_person(tab, "Field officer", names[hers])
      } else {
        tab.type("Field officer", "")
        tab.press("tab")
      }

      assign(admin, farm_id, ids.get(theirs))
      wait(Duration.from_ms(1_000 + 4_000 * rng.below(2)))
      tab.click("Save farm")
      expect not ids.any(id => tab.screen().contains(id))
      if tab.is_visible("Keep mine") {
        news = if theirs < 3 {
          "assigned to {names[theirs]} {names[theirs]}@example.com"
        } else {
          "no officer"
        }

        expect tab.texts(css("dialog form"))[0].contains(news)
        (button, kept) = [("Keep mine", hers), ("Use theirs", theirs)][rng.below(2)]
        tab.click(button)
        expect tab.value("Field officer") == (names.get(kept) else "")
      }

      // Now and then she goes on editing, so that the changes pile up.
      if not tab.is_visible("Save farm") or rng.below(2) == 0 { continue }
      shown = tab.value("Field officer")
      tab.click("Save farm")
      expect (bisi.send(Server.farms.one(farm_id)).officer else "") == shown
    }
  })
}

// ## Adding farms on a slow connection

fn open_add_farms(team: Team) -> BrowserTab {
  tab = team.bisi.open_tab("/trials/{team.trial_id}/farms")
  tab.click("Add farms")
  tab
}

fn fill_in(tab: BrowserTab, name: Str, state: Str, officer: Str, farmer: Str = "") {
  tab.type("Farm name", name)
  tab.type("State", state)
  pick_person(tab, "Field officer", officer)
  tab.type("Farmer's name", farmer)
}

// The farm's name, its state, its officer, its farmer and their phone.
fn in_dialog(tab: BrowserTab) -> Text {
  officer = tab.value("Field officer")
  (farmer, phone) = (tab.value("Farmer's name"), tab.value("Farmer's phone"))
  "{tab.value("Farm name")}|{tab.value("State")}|{officer}|{farmer}|{phone}"
}

// The same for each farm that has been added to the team's trial, once the server has caught up.
fn added(team: Team) -> List<Text> {
  wait(1m)
  team.bisi.send(Server.farms.in_trial(team.trial_id))[1..].map(farm => {
    Details { farmer, phone, .. } = team.bisi.send(Server.farms.one(farm.id)).setup.details
    "{farm.name}|{farm.region.name}|{farm.officer else ""}|{farmer}|{phone}"
  })
}

test "a late reply leaves the next farm's name, and the state and officer last chosen"
    with test_tabs {
  play(() => {
    (team, _) = (one_farm_trial(), invited("bola"))
    tab = open_add_farms(team)
    (is_first, state) = (each(false, true), each("kano", "jigawa"))
    var expected = List<Text>()
    if not is_first {
      fill_in(tab, "Uromi", "edo", "bola")
      tab.press_in("Farm name", "enter")
      expected.push("Uromi|edo|bola||")
      wait(3s)
    }

    fill_in(tab, "Bichi", "kano", "ada", farmer: "Sani")
    tab.set_network(:late_request(2s))
    tab.press_in("Farm name", "enter")
    for key in ["R", "a", "n", "o"] { tab.press(key) }
    if state != "kano" { tab.type("State", state) }
    wait(3s)
    expect in_dialog(tab) == "Rano|{state}|ada||"
    tab.press_in("Farm name", "enter")
    expect added(team) == expected + ["Bichi|kano|ada|Sani|", "Rano|{state}|ada||"]
  })
}

test "whenever replies come, the dialog has what was last entered, and each farm is saved so" (
  seed: SceneSeed,
) with test_tabs {
  set_time_limit(5m)
  play(() => {
    (team, _) = (one_farm_trial(), invited("bola"))
    tab = open_add_farms(team)
    var rng = random.new(u32(seed)), expected = List<Text>()
    var entered: List<Text> = ["", "", "", "", ""]
    for n in 0..5 {
      // She fills in the fields in any order, and often leaves the state or the officer as it is.
      var fields: List<Size> = [0, 1, 2, 3, 4]
      rng.shuffle(edit fields)
      for field in fields {
        if n > 0 and field > 0 and rng.below(2) == 0 { continue }
        label = ["Farm name", "State", "Field officer", "Farmer's name", "Farmer's phone"][field]
        entered[field] = match field {
          1 => ["edo", "kano", "jigawa"][rng.below(3)]
          2 => ["ada", "bola"][rng.below(2)]
          else => "{n}{field}"
        }

        if field == 2 {
          pick_person(tab, label, entered[2])
        } else {
          tab.type(label, entered[field])
        }

        wait(Duration.from_ms(100 + rng.below(900)))
        expect in_dialog(tab) == entered.join("|")
      }

      delay = Duration.from_ms([1, 300, 2_000, 6_000][rng.below(4)])
      mode: NetworkMode =
        [NetworkMode.late_request(delay), :late_reply(delay), :lost_reply(1)][rng.below(3)]
      tab.set_network(mode, optional: true)
      if rng.below(2) == 0 { tab.click("Add farm") } else { tab.press_in("Farmer's name", "enter") }
      expected.push(entered.join("|"))
      for field in [0, 3, 4] { entered[field] = "" }
      wait(500ms)
    }

    expect added(team) == expected and in_dialog(tab) == entered.join("|")
  })
}

test "a farm that's refused late comes back to its fields, unless the next has been begun"
    with test_tabs {
  set_time_limit(2m)
  play(() => {
    team = one_farm_trial()
    tab = open_add_farms(team)
    fill_in(tab, "Otukpo", "kano", "ada", farmer: "Sani")
    tab.set_network(:late_request(2s))
    tab.press_in("Farmer's name", "enter")
    (field, text, expected) = each(
      ("", "", "Otukpo|kano|ada|Sani|"),
      ("Farm name", "Rano", "Rano|kano|ada||"),
      ("State", "edo", "|edo|ada||"),
      ("Field officer", "", "|kano|||"),
      ("Field officer", "bi", "|kano|bi||"),
      ("the list", "bisi bisi@example.com", "|kano|bisi||"),
    )
    if field == "the list" {
      tab.click("Field officer")
      tab.click(text)
    } else if field != "" {
      tab.type(field, text)
    }

    wait(3s)
    expect in_dialog(tab) == expected
    if field != "" {
      expect tab.has_text(
        css(".refused-farm"),
        "Otukpo wasn't added. This trial already has a farm",
      )
      expect tab.is_disabled("Edit Otukpo") == (field == "Farm name")
      tab.type("Farm name", "")
      tab.click("Edit Otukpo")
    }

    expect tab.texts(css(".field-error, .refused-farm"))
      == ["This trial already has a farm with that name."]
    tab.type("Farm name", "Bichi")
    tab.click("Add farm")
    expect added(team) == ["Bichi|kano|ada|Sani|"] and tab.count(css(".field-error")) == 0
  })
}

test "farms that are entered during an outage can all be sent again" with test_tabs {
  play(() => {
    team = one_farm_trial()
    tab = open_add_farms(team)
    fill_in(tab, "Bichi", "kano", "ada", farmer: "Sani")
    tab.set_network(:offline)
    tab.press_in("Farm name", "enter")
    fill_in(tab, "Uromi", "edo", "bisi")
    tab.press_in("Farm name", "enter")
    wait(1m)
    tab.set_network(:ok)
    tab.click("Add farm")
    wait(1s)
    tab.click("Edit Bichi")
    tab.click("Add farm")
    expect added(team) == ["Uromi|edo|bisi||", "Bichi|kano|ada|Sani|"]
  })
}

test "Done waits for a farm that's on its way, and the dialog stays if that's refused"
    with test_tabs {
  play(() => {
    tab = open_add_farms(one_farm_trial())
    is_taken = each(true, false)
    fill_in(tab, if is_taken { "Otukpo" } else { "Bichi" }, "kano", "ada")
    tab.set_network(:late_request(2s))
    tab.press_in("Farm name", "enter")
    tab.click("Done")
    expect tab.is_visible("Sending…")
    wait(3s)
    expect tab.count(css("dialog form")) == tab.count(css(".field-error"))
    expect tab.is_visible("Added Bichi.") != is_taken and tab.is_visible("Done") == is_taken
  })
}

test "a double click adds one farm, and leaves nothing unsaved" with test_tabs {
  play(() => {
    team = one_farm_trial()
    tab = open_add_farms(team)
    fill_in(tab, "Bichi", "kano", "ada")
    tab.double_click("Add farm")
    expect added(team) == ["Bichi|kano|ada||"] and tab.count(css(".field-error")) == 0
    tab.reload()
    expect not tab.screen().contains("may not have been saved")
  })
}
