import tasks
import test_tabs { css }
import server/scenarios { TestClient, kill, start, wait }
import ../share/harvest { harvested }
import ./account { signed_in }
import ./farms { Team, assign, team, trial_yielding }
import ./main { play }
import ./people { invited }
import ./plots { report_plot }
import ./trials { as_seen }

with scenarios, test_tabs

pub fn aside_as_seen(person: TestClient, farm_id: Str) -> Seen<AsideState> {
  Seen.of(person.send(Server.farms.one(farm_id)).aside)
}

pub fn set_farm_aside(breeder: TestClient, farm_id: Str, reason: Remark = "The scale was broken") {
  breeder.send(Server.asides.set_aside(aside_as_seen(breeder, farm_id), reason))
}

pub fn restore_farm(breeder: TestClient, farm_id: Str) {
  breeder.send(Server.asides.restore(aside_as_seen(breeder, farm_id)))
}

test "a remark has 1 to 300 characters, and isn't blank" {
  expect Remark.of(each("", " \n", "\u{a0}\u{200b}", "ọ".repeat(301))) is none
  expect Remark.of("?") is not none and Remark.of("ọ".repeat(300)) is not none
}

test "a farm that's set aside is neither in the chart nor waiting, even once it's complete" {
  play(() => {
    Team { bisi, ada, trial_id, farm_id, .. } = trial_yielding(["10 12 14", "10 - -", "8 - -"])
    set_farm_aside(bisi, farm_id)
    tab = ada.open_tab("/trials/{trial_id}")
    counts: List<Text> = [
      "1 farm is in the chart. 1 is left out until every plot there is reported. 1 is set aside: Farm 3.",
    ]
    expect tab.texts(css(".coverage")) == counts

    for position in 1..3 { report_plot(ada, farm_id, position, harvested(200, 180)) }
    wait(5s)
    expect tab.texts(css(".coverage")) == counts

    restore_farm(bisi, farm_id)
    wait(5s)
    expect tab.texts(css(".coverage"))
      == ["2 farms are in the chart. 1 is left out until every plot there is reported."]
  })
}

test "only a trial's own breeder or an admin sets a farm aside or restores it" {
  play(() => {
    Team { bisi, ada, farm_id, .. } = team()
    others = [ada, invited("chidi", :breeder).0]
    for person in others {
      expect set_farm_aside(person, farm_id) fails e and e.kind is :forbidden
    }

    set_farm_aside(signed_in("admin"), farm_id)
    for person in others {
      expect restore_farm(person, farm_id) fails e and e.kind is :forbidden
    }

    restore_farm(bisi, farm_id)
  })
}

test "a farm stays set aside through an edit and a restart" {
  play(() => {
    Team { bisi, farm_id, .. } = team()
    set_farm_aside(bisi, farm_id)
    assign(bisi, farm_id, none)
    kill()
    start([])
    expect aside_as_seen(bisi, farm_id).value.reason == "The scale was broken"
  })
}

test "a farm is set aside once, and a late request doesn't undo its restoring" {
  play(() => {
    Team { bisi, farm_id, .. } = team()
    expect restore_farm(bisi, farm_id) fails e and e.message == "This farm isn't set aside."
    call = Server.asides.set_aside(aside_as_seen(bisi, farm_id), "Flooded")
    senders = [copy bisi, signed_in("admin")]
    expect tasks.map_index(2, i => senders[i].post_call(call).status()).count(it => it == 200) == 1
    expect set_farm_aside(bisi, farm_id) fails e and e.message == "This farm is already set aside."
    restore_farm(bisi, farm_id)
    expect bisi.send(call) fails e and e.code == "changed_elsewhere"
  })
}

test "having been set aside doesn't keep a farm or its trial from being removed" {
  play(() => {
    Team { bisi, trial_id, farm_id, .. } = team()
    set_farm_aside(bisi, farm_id)
    if each(true, false) {
      bisi.send(Server.farms.remove(Seen.of(bisi.send(Server.farms.one(farm_id)).setup)))
    } else {
      bisi.send(Server.trials.delete(as_seen(bisi, trial_id)))
    }

    expect bisi.send(Server.farms.one(farm_id)) fails e and e.kind is :not_found
  })
}
