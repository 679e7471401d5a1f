import tasks
import test_tabs { css, role }
import server/scenarios { TestClient, kill, start, wait }
import ../share/harvest { harvested }
import ./account { signed_in }
import ./farms { assign, move_farm }
import ./helpers { Team, farm_named, headline, one_farm_trial, trial_yielding }
import ./main { play }
import ./people { invited }
import ./plots { report_plot }
import ./trials { as_seen }

with scenarios, test_tabs

pub fn aside_as_seen(person: TestClient, farm_id: Str) -> Seen<AsideState> {
  Seen.of(person.send(Server.farms.one(farm_id)).aside)
}

pub fn set_farm_aside(breeder: TestClient, farm_id: Str, reason: Remark = "The scale was broken") {
  breeder.send(Server.asides.set_aside(aside_as_seen(breeder, farm_id), reason))
}

pub fn restore_farm(breeder: TestClient, farm_id: Str) {
  breeder.send(Server.asides.restore(aside_as_seen(breeder, farm_id)))
}

test "a remark has 1 to 300 characters, and isn't blank" {
  expect Remark.of(each("", " \n", "\u{a0}\u{200b}", "ọ".repeat(301))) is none
  expect Remark.of("?") is not none and Remark.of("ọ".repeat(300)) is not none
}

test "a farm that's set aside is neither in the chart nor waiting, even once it's complete" {
  play(() => {
    Team { bisi, ada, trial_id, farm_id, .. } = trial_yielding(["10 12 14", "10 - -", "8 - -"])
    set_farm_aside(bisi, farm_id)
    tab = ada.open_tab("/trials/{trial_id}")
    counts: List<Text> = [
      "1 farm is in the chart. 1 is left out until every plot there is reported. 1 is set aside: Farm 3.",
    ]
    expect tab.texts(css(".coverage")) == counts

    for position in 1..3 { report_plot(ada, farm_id, position, harvested(200, 180)) }
    wait(5s)
    expect tab.texts(css(".coverage")) == counts

    restore_farm(bisi, farm_id)
    wait(5s)
    expect tab.texts(css(".coverage"))
      == ["2 farms are in the chart. 1 is left out until every plot there is reported."]
  })
}

test "only a trial's own breeder or an admin sets a farm aside or restores it" {
  play(() => {
    Team { bisi, ada, farm_id, .. } = one_farm_trial()
    others = [ada, invited("chidi", :breeder).0]
    for person in others {
      expect set_farm_aside(person, farm_id) fails e and e.kind is :forbidden
    }

    set_farm_aside(signed_in("admin"), farm_id)
    for person in others {
      expect restore_farm(person, farm_id) fails e and e.kind is :forbidden
    }

    restore_farm(bisi, farm_id)
  })
}

test "a farm stays set aside through an edit and a restart" {
  play(() => {
    Team { bisi, farm_id, .. } = one_farm_trial()
    set_farm_aside(bisi, farm_id)
    assign(bisi, farm_id, none)
    kill()
    start([])
    expect aside_as_seen(bisi, farm_id).value.reason == "The scale was broken"
  })
}

test "a farm is set aside once, and a late request doesn't undo its restoring" {
  play(() => {
    Team { bisi, farm_id, .. } = one_farm_trial()
    expect restore_farm(bisi, farm_id) fails e and e.message == "This farm isn't set aside."
    call = Server.asides.set_aside(aside_as_seen(bisi, farm_id), "Flooded")
    senders = [copy bisi, signed_in("admin")]
    expect tasks.map_index(2, i => senders[i].post_call(call).status()).count(it => it == 200) == 1
    expect set_farm_aside(bisi, farm_id) fails e and e.message == "This farm is already set aside."
    restore_farm(bisi, farm_id)
    expect bisi.send(call) fails e and e.code == "changed_elsewhere"
  })
}

test "having been set aside doesn't keep a farm or its trial from being removed" {
  play(() => {
    Team { bisi, trial_id, farm_id, .. } = one_farm_trial()
    set_farm_aside(bisi, farm_id)
    if each(true, false) {
      bisi.send(Server.farms.remove(Seen.of(bisi.send(Server.farms.one(farm_id)).setup)))
    } else {
      bisi.send(Server.trials.delete(as_seen(bisi, trial_id)))
    }

    expect bisi.send(Server.farms.one(farm_id)) fails e and e.kind is :not_found
  })
}

// ## Through the page

test "a breeder sets a farm aside with a reason and restores it, and its history has both" {
  play(() => {
    Team { bisi, ada, farm_id, .. } = trial_yielding(["12 14"])
    (office, field) = (bisi.open_tab("/farms/{farm_id}"), ada.open_tab("/farms/{farm_id}"))
    office.click("Set aside")
    for reason in ["", "  ", "x".repeat(301)] {
      office.type("Reason", reason)
      office.click("Set farm aside")
      expect office.texts(css(".field-error")) == ["Enter 1 to 300 characters."]
    }

    office.type("Reason", "The scale was broken")
    office.click("Set farm aside")
    wait(5s)
    expect field.texts(css(".standing"))
      == ["Set aside: “The scale was broken”. This farm is out of the chart until it's restored."]
    expect field.is_visible("Change A") and not field.is_visible("Restore farm")
    report_plot(ada, farm_id, 0, harvested(200, 200))

    office.click("Restore farm")
    expect office.texts(css(".standing"))
      == ["This farm is in the chart, with an average of 12.0 t/ha."]
    expect office.texts(css(".history span, .history .typed")) == [
      "This farm · Restored",
      "A · 200 kg from 200 m²",
      "This farm · Set aside",
      "“The scale was broken”",
      "B · 280 kg from 200 m²",
      "A · 240 kg from 200 m²",
    ]
    expect office.texts(css(".history .muted")).map(it => Text(it.cut(',').0))
      == ["bisi", "ada", "bisi", "ada", "ada"]
    onlooker = invited("chidi", :breeder).0.open_tab("/farms/{farm_id}")
    button = role(:button, "Set aside")
    expect office.is_visible(button) and not onlooker.is_visible(button)
  })
}

test "a farm that has only been set aside still has a button to remove it" {
  play(() => {
    Team { bisi, farm_id, .. } = one_farm_trial()
    set_farm_aside(bisi, farm_id)
    expect bisi.open_tab("/farms/{farm_id}").is_visible("Remove farm")
  })
}

test "a farm is marked as set aside wherever its status shows" {
  play(() => {
    Team { bisi, ada, trial_id, farm_id, .. } = trial_yielding(["10 12", "10 -", "8 9"])
    set_farm_aside(bisi, farm_id)
    expect ada.open_tab("/").texts(css(".cards .badge"))
      == ["Part reported", "Complete", "Set aside"]
    tab = bisi.open_tab("/trials/{trial_id}/farms")
    expect tab.texts(css("tbody .badge")) == ["Complete", "Part reported", "Set aside"]
    expect tab.texts(css(".meter small")) == ["1 of 3 farms complete, 1 set aside"]
    tab.click("Settings")
    tab.click("Close trial")
    expect tab.has_text(css("dialog"), "1 farm is incomplete")
  })
}

test "the results name the farms that are set aside in the order of their names" {
  play(() => {
    Team { bisi, trial_id, .. } = one_farm_trial()
    for name in ["Farm 10", "Zing", "farm 9", "Ẹdẹ"] {
      set_farm_aside(bisi, bisi.send(Server.farms.add(trial_id, farm_named(name))))
    }

    tab = bisi.open_tab("/trials/{trial_id}")
    expect tab.has_text(css(".coverage"), "4 are set aside: Ẹdẹ, farm 9, Farm 10, Zing.")
  })
}

// ## Headlines

// The last farm's plots are both odd.
pub fn swayed_trial() -> Team {
  trial_yielding(["6 2", "9 7", "14 15", "19 22", "22 29", "26 34", "70 10"])
}

test "a headline says who would lead with no farm set aside, to other officers too" {
  play(() => {
    Team { bisi, trial_id, farm_ids, farm_id, .. } = swayed_trial()
    (musa, musa_id) = invited("musa")
    assign(bisi, farm_ids[0], musa_id)
    tab = musa.open_tab("/trials/{trial_id}")
    expect headline(tab, :poorer)[..2] == ["Too close to call", "B"]
    expect headline(tab, :richer)[..2] == ["Too close to call", "A"]
    expect tab.count(css(".if-restored")) == 0
    at_first = tab.screen()

    set_farm_aside(bisi, farm_id)
    wait(5s)
    expect tab.texts(css(".coverage")) == ["6 farms are in the chart. 1 is set aside: Farm 7."]
    expect headline(tab, :poorer) == [
      "Clear lead",
      "A",
      "Highest where farms average under 12.5 t/ha: 2 of 6 farms.",
      "At the poorest farm's average of 4.0 t/ha, its line gives 6.0. That's 4.0 ± 1.2 more than B.",
      "With no farm set aside, B would lead.",
    ]
    expect headline(tab, :richer) == [
      "Clear lead",
      "B",
      "Highest where farms average over 12.5 t/ha: 4 of 6 farms.",
      "At the richest farm's average of 30.0 t/ha, its line gives 34.1. That's 8.3 ± 1.6 more than A.",
      "With no farm set aside, A would lead.",
    ]
    expect tab.count(css(".dot")) == 12

    restore_farm(bisi, farm_id)
    wait(5s)
    expect tab.screen() == at_first
  })
}

test "a zone's results name only its own farms that are set aside" {
  play(() => {
    Team { bisi, trial_id, farm_ids, farm_id, .. } = swayed_trial()
    for id in farm_ids[..3] { move_farm(bisi, id, :oyo) }
    set_farm_aside(bisi, farm_id)
    tab = bisi.open_tab("/trials/{trial_id}")
    tab.type("Zone", "south_west")
    expect tab.texts(css(".coverage, .if-restored")) == ["3 farms are in the chart."]

    tab.type("Zone", "north_central")
    expect tab.texts(css(".coverage, .leaders .figure, .if-restored")) == [
      "3 farms are in the chart. 1 is set aside: Farm 7.",
      "B",
      "B",
      "With no farm set aside, A would lead.",
    ]
  })
}

test "all that would tie are named, and a farm that's incomplete would change nothing" {
  play(() => {
    Team { bisi, ada_id, trial_id, farm_ids, .. } =
      trial_yielding(["12 8", "24 16", "8 12", "16 24"])
    set_farm_aside(bisi, bisi.send(Server.farms.add(trial_id, farm_named("Empty", ada_id))))
    tab = bisi.open_tab("/trials/{trial_id}")
    expect tab.count(css(".if-restored")) == 0

    for id in farm_ids[2..] { set_farm_aside(bisi, id) }
    wait(5s)
    expect tab.texts(css(".coverage"))
      == ["2 farms are in the chart. 3 are set aside: Empty, Farm 3, Farm 4."]
    tie = "With no farm set aside, A and B would lead."
    expect tab.texts(css(".leaders .figure, .if-restored")) == ["A", tie, "A", tie]
  })
}
