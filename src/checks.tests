import random
import tasks
import test_tabs { BoundingBox, BrowserTab, becomes_true, css, role }
import server/scenarios { TestClient, kill, start, wait }
import ../share/harvest { harvested }
import ../share/plan
import ./account { signed_in }
import ./asides { restore_farm, set_farm_aside, swayed_trial }
import ./farms { assign, edit_farm, move_farm }
import ./helpers { SceneSeed, Team, farm_named, trial_yielding }
import ./main { play }
import ./people { invited }
import ./plots { report_plot }
import ./sample
import ./trials { as_seen, edit_plan }
import ./results

with scenarios, test_tabs

// These four are for the plot at `position` in the trial's order.

pub fn plot_as_seen(person: TestClient, farm_id: Str, position: Int) -> Seen<Revision> {
  Seen.of(person.send(Server.plots.field_book(farm_id)).plots[position].revision)
}

pub fn query_plot(breeder: TestClient, farm_id: Str, position: Int, question: Remark = "Sure?") {
  breeder.send(Server.checks.ask(plot_as_seen(breeder, farm_id, position), question))
}

pub fn reply_on_plot(officer: TestClient, farm_id: Str, position: Int, answer: Remark = "Yes") {
  officer.send(Server.checks.reply(plot_as_seen(officer, farm_id, position), answer))
}

pub fn accept_plot(breeder: TestClient, farm_id: Str, position: Int) {
  breeder.send(Server.checks.accept(plot_as_seen(breeder, farm_id, position)))
}

fn open_checks(person: TestClient, trial_id: Str) -> BrowserTab {
  person.open_tab("/trials/{trial_id}/checks")
}

// Each card's farm, variety and status, once the page has caught up.
fn cards(tab: BrowserTab) -> List<Text> {
  wait(5s)
  tab.texts(css(".checks header > *")).chunks(2).map(card => card.join(" "))
}

test "the tab lists odd harvests by farm name, and the results count those in the chart" {
  set_time_limit(2m)
  play(() => {
    Team { bisi, trial_id, farm_id, .. } = trial_yielding([
      "10 12 36", "12 15 4", "0 0 12", "55 58 60", "30 - -", "10 12 36.1", "12 15 3.9", "0 2 12",
      "12 - 40", "70 75 80",
    ])
    move_farm(bisi, farm_id, :oyo)
    tab = bisi.open_tab("/trials/{trial_id}")
    expect tab.texts(role(:tab)) == ["Results", "Farms", "Checks (9)", "Settings"]
    for (zone, count) in [("south_west", 3), ("north_central", 4), ("", 7)] {
      tab.type("Zone", zone)
      expect tab.texts(css(".to-check")) == ["{count} plots in this chart are still to be checked."]
    }

    expect tab.has_text(css(".coverage"), "8 farms are in the chart.")
    tab.click("7 plots in this chart are still to be checked.")
    expect cards(tab) == [
      "Farm 6: C Odd", "Farm 7: C Odd", "Farm 8: B Odd", "Farm 8: C Odd", "Farm 9: A Odd",
      "Farm 9: C Odd", "Farm 10: A Odd", "Farm 10: B Odd", "Farm 10: C Odd",
    ]
    expect tab.texts(css(".checks > li:nth-child(5) :is(p, dt, dd)"))
      == ["Officer: ada", "12.0 t/ha", "240 kg from 200 m²", "B", "–", "C", "40.0"]
  })
}

test "every breeder has the list, and an officer isn't told of it" {
  play(() => {
    Team { ada, trial_id, .. } = trial_yielding(["10 12 40"])
    expect cards(open_checks(invited("chidi", :breeder).0, trial_id)) == ["Farm 1: C Odd"]
    tab = ada.open_tab("/trials/{trial_id}")
    expect tab.texts(role(:tab)) == ["Results", "Farms"] and tab.count(css(".to-check")) == 0
    expect ada.send(Server.checks.in_trial(trial_id)) fails e and e.kind is :forbidden
  })
}

test "a farm's plots aren't listed as odd while it's set aside" {
  play(() => {
    Team { bisi, trial_id, farm_id, .. } = swayed_trial()
    tab = open_checks(bisi, trial_id)
    expect cards(tab) == ["Farm 7: A Odd", "Farm 7: B Odd"]
    set_farm_aside(bisi, farm_id)
    expect cards(tab).is_empty() and tab.is_visible("Nothing to check")
    expect tab.is_visible("Checks (0)")
    restore_farm(bisi, farm_id)
    expect cards(tab) == ["Farm 7: A Odd", "Farm 7: B Odd"]
  })
}

// ## Accepting, querying and replying

test "answered plots come first and queried ones last, and each is listed once" {
  play(() => {
    Team { bisi, ada, trial_id, farm_ids: ids, .. } =
      trial_yielding(["10 12 40", "70 75 80", "10 0 12"])
    query_plot(bisi, ids[0], 2)
    accept_plot(bisi, ids[1], 0)
    for (id, position) in [(copy ids[1], 2), (copy ids[2], 1)] {
      query_plot(bisi, id, position)
      reply_on_plot(ada, id, position)
    }

    tab = open_checks(bisi, trial_id)
    listed: List<Text> = [
      "Farm 2: C Answered", "Farm 3: B Answered", "Farm 2: B Odd", "Farm 1: C Queried",
    ]
    expect cards(tab) == listed and tab.is_visible("Checks (4)")

    set_farm_aside(bisi, ids[0])  // Its query goes on, but it's no longer in the chart.
    expect cards(tab) == listed and tab.has_text(css(".checks > li:last-child"), "Set aside")
    tab.click("Results")
    expect tab.texts(css(".to-check")) == ["3 plots in this chart are still to be checked."]
  })
}

test "an acceptance covers one report, and nobody decides on one that they haven't seen" {
  play(() => {
    Team { bisi, ada, trial_id, farm_id, .. } = trial_yielding(["10 12 40"])
    tab = open_checks(bisi, trial_id)
    at_first = plot_as_seen(bisi, farm_id, 2)
    accept_plot(bisi, farm_id, 2)
    expect cards(tab).is_empty()
    expect accept_plot(bisi, farm_id, each(0, 2)) fails e
      and e.message == "This plot isn't waiting to be checked."

    report_plot(ada, farm_id, 2, harvested(200, 820))
    expect cards(tab) == ["Farm 1: C Odd"]
    at_41 = plot_as_seen(bisi, farm_id, 2)
    report_plot(ada, farm_id, 2, harvested(200, 800))
    for seen in [at_first, at_41] {
      for call in [Server.checks.accept(seen), Server.checks.ask(seen, "Sure?")] {
        expect bisi.send(call) fails e and e.message.contains("report has changed")
      }
    }

    expect cards(tab) == ["Farm 1: C Odd"]
  })
}

test "only a trial's breeder or an admin checks a plot, and only its present officer replies" {
  play(() => {
    Team { bisi, ada, farm_id, .. } = trial_yielding(["10 12 40"])
    ((chidi, _), (bola, bola_id)) = (invited("chidi", :breeder), invited("bola"))
    for person in [copy chidi, copy ada] {
      expect query_plot(person, farm_id, 2) fails e and e.kind is :forbidden
      expect accept_plot(person, farm_id, 2) fails e and e.kind is :forbidden
    }

    query_plot(signed_in("admin"), farm_id, 2)
    assign(bisi, farm_id, bola_id)
    replying = Server.checks.reply(plot_as_seen(bisi, farm_id, 2), "Yes")
    expect ada.send(replying) fails e and e.kind is :not_found
    for person in [bisi, chidi, signed_in("admin")] {
      expect person.send(replying) fails e
        and e.message == "Only the officer who is assigned to this farm can answer its queries."
    }

    bola.send(replying)
    accept_plot(signed_in("admin"), farm_id, 2)
  })
}

test "a query needs a reported plot with none waiting, and a reply needs that very query" {
  play(() => {
    Team { bisi, ada, farm_id, .. } = trial_yielding(["10 12 -"])
    report_plot(ada, farm_id, 1, :missing)
    expect query_plot(bisi, farm_id, each(1, 2)) fails e
      and e.message == "This plot isn't reported, so there's nothing to query."
    expect reply_on_plot(ada, farm_id, 0) fails e and e.message.contains("has no query")

    query_plot(bisi, farm_id, 0)
    expect query_plot(bisi, farm_id, 0) fails e and e.message.contains("already has a query")
    late_reply = Server.checks.reply(plot_as_seen(ada, farm_id, 0), "Yes")
    accept_plot(bisi, farm_id, 0)
    query_plot(bisi, farm_id, 0, question: "Was it stolen?")
    expect ada.send(late_reply) fails e and e.code == "changed_elsewhere"
  })
}

test "of several steps that are sent at once for one plot, just one is saved" {
  play(() => {
    Team { bisi, ada, farm_id, .. } = trial_yielding(["10 12 40"])
    is_queried = each(true, false)
    if is_queried { query_plot(bisi, farm_id, 2) }
    (admin, seen) = (signed_in("admin"), plot_as_seen(bisi, farm_id, 2))
    statuses = tasks.map_index(4, i => match i {
      0 => ada.post_call(Server.checks.reply(seen, "Yes")).status()
      1 => bisi.post_call(Server.checks.ask(seen, "Sure?")).status()
      2 => admin.post_call(Server.checks.ask(seen, "Really?")).status()
      else => admin.post_call(Server.checks.accept(seen)).status()
    })

    expect statuses.count(it => it == 200) == 1 and statuses.all(it => it < 500)
    expect bisi.send(Server.plots.field_book(farm_id)).history.size
      == if is_queried { 5 } else { 4 }
  })
}

test "a sample is deleted with its checks" {
  play(() => {
    (bisi, _) = invited("bisi", :breeder)
    sample_id = bisi.send(Server.sample.load())
    farm_id = bisi.send(Server.checks.in_trial(sample_id)).plots[0].farm.id
    query_plot(bisi, farm_id, 4)
    reply_on_plot(bisi, farm_id, 4)
    set_farm_aside(bisi, farm_id)
    bisi.send(Server.trials.delete(as_seen(bisi, sample_id)))
    expect bisi.send(Server.trials.list()).is_empty()
  })
}

// ## Deciding through the page

test "a decision is stopped if the report changed under it, whether or not the screen kept up" {
  play(() => {
    Team { bisi, ada, trial_id, farm_id, .. } = trial_yielding(["10 12 41"])
    tab = open_checks(bisi, trial_id)
    (is_query, is_behind) = (each(true, false), each(true, false))
    if is_query {
      tab.click("Query C on Farm 1")
      tab.type("Your question", "Was it 41?")
    }

    if is_behind { tab.set_network(:offline, optional: true) }
    report_plot(ada, farm_id, 2, harvested(200, 800))
    wait(5s)
    tab.set_network(:ok)
    button = if is_query { "Send query" } else { "Accept C on Farm 1" }
    tab.click(button)
    expect tab.screen().contains("report has changed")
    expect cards(tab) == ["Farm 1: C Odd"] and tab.has_text(css(".checks .figure"), "40.0")

    tab.click(button)
    expect cards(tab).join("") == if is_query { "Farm 1: C Queried" } else { "" }
  })
}

test "a question's form stays closed once it's sent, even after the answer has come" {
  play(() => {
    Team { bisi, ada, trial_id, farm_id, .. } = trial_yielding(["10 12 40"])
    (address, button) =
      each(("/trials/{trial_id}/checks", "Query C on Farm 1"), ("/farms/{farm_id}", "Query C"))
    tab = bisi.open_tab(address)
    tab.click(button)
    tab.type("Your question", "Sure?")
    tab.click("Send query")
    reply_on_plot(ada, farm_id, 2)
    wait(5s)
    expect tab.is_visible(button) and not tab.is_visible("Send query")
  })
}

// The questions on someone's My farms, once the page has caught up.
fn questions(tab: BrowserTab) -> List<Text> {
  wait(5s)
  tab.texts(css(".questions h3, .questions .typed"))
}

test "a slipped weight is queried, corrected and accepted, and the history has each step" {
  play(() => {
    Team { bisi, ada, trial_id, farm_id, .. } = trial_yielding(["12 14 -"])
    (office, field) = (open_checks(bisi, trial_id), ada.open_tab("/farms/{farm_id}"))
    field.click("Report C")
    field.type("Area (m²)", "200")
    field.type("Root weight (kg)", "2600")
    expect field.has_text(css("output.warning"), "check both numbers")
    field.click("Save")
    expect cards(office) == ["Farm 1: C Odd"]

    office.click("Query C on Farm 1")
    office.click("Send query")
    expect office.texts(css(".field-error")) == ["Enter 1 to 300 characters."]
    office.type("Your question", "Was it 260 kg?")
    office.click("Send query")
    expect cards(office) == ["Farm 1: C Queried"] and not office.is_visible("Query C on Farm 1")
    expect field.has_text(css(".standing"), "in the chart, with an average of 52.0 t/ha")
    expect query_plot(bisi, farm_id, 2) fails e and e.kind is :invalid

    field.click("My farms")
    expect questions(field) == ["Farm 1: C", "“Was it 260 kg?”"]
    expect field.texts(css("main h2")) == ["Questions for you", "Middle Belt"]
    field.click("Farm 1: C")
    field.click("Change C")
    expect field.has_text(css(".question"), "Was it 260 kg?")
    field.type("Root weight (kg)", "260")
    field.click("Save")
    expect field.has_text(css(".standing"), "average of 13.0 t/ha")
    expect not field.is_visible("Reply on C")
    field.click("My farms")
    expect questions(field).is_empty() and not field.is_visible("Questions for you")

    expect cards(office) == ["Farm 1: C Answered"]
    expect office.texts(css(".checks .figure, .question dd"))
      == ["13.0 t/ha", "“Was it 260 kg?”", "130.0 t/ha, 2600 kg from 200 m²", "A new report"]
    office.reload()
    office.click("Accept C on Farm 1")
    expect cards(office).is_empty()

    kill()
    start([])
    office.visit("/farms/{farm_id}")
    expect office.count(css(".question")) == 0
    expect office.texts(css(".history span, .history .typed"))[..5] == [
      "C · Accepted",
      "C · 260 kg from 200 m²",
      "C · Queried",
      "“Was it 260 kg?”",
      "C · 2600 kg from 200 m²",
    ]
    expect office.texts(css(".history .muted"))[..4].map(it => Text(it.cut(',').0))
      == ["bisi", "ada", "bisi", "ada"]
  })
}

test "a question passes to the farm's new officer, whose reply changes no report" {
  play(() => {
    Team { bisi, ada, ada_id, trial_id, farm_id, .. } = trial_yielding(["10 12 0"])
    _ = bisi.send(Server.farms.add(trial_id, farm_named("Uromi", ada_id)))
    (bola, bola_id) = invited("bola")
    office = bisi.open_tab("/farms/{farm_id}")
    office.click("Query C")
    office.type("Your question", "Why did it fail?")
    office.click("Send query")
    expect not office.is_visible("Reply on C")

    (former, field) = (ada.open_tab("/"), bola.open_tab("/"))
    expect questions(former).size == 2
    assign(bisi, farm_id, bola_id)
    expect questions(former).is_empty() and questions(field) == ["Farm 1: C", "“Why did it fail?”"]

    office.visit("/trials/{trial_id}/checks")
    while_queried = plot_as_seen(bisi, farm_id, 2)
    field.click("Farm 1: C")
    field.click("Reply on C")
    field.type("Your reply", "The plot was under water for a month")
    field.click("Send reply")
    expect bisi.send(Server.checks.accept(while_queried)) fails e and e.code == "changed_elsewhere"
    expect cards(office) == ["Farm 1: C Answered"]
    office.click("Accept C on Farm 1")  // The screen changed under the breeder, so this is stopped.
    expect cards(office) == ["Farm 1: C Answered"]
    expect office.texts(css(".summary p, .question dd")) == [
      "0.0 t/ha",
      "Failed: Flooding",
      "“Why did it fail?”",
      "Failed: Flooding",
      "“The plot was under water for a month”",
    ]
    expect field.texts(css(".history span"))[..3]
      == ["C · Replied", "C · Queried", "C · Failed: Flooding"]
    expect field.count(css(".history li")) == 5

    office.click("Query C on Farm 1")
    office.type("Your question", "Were the others?")
    office.click("Send query")
    expect cards(office) == ["Farm 1: C Queried"]
    expect office.texts(css(".question dd"))
      == ["“Were the others?”", "Failed: Flooding", "None yet"]

    onlooker = open_checks(invited("chidi", :breeder).0, trial_id)
    expect cards(onlooker) == ["Farm 1: C Queried"] and onlooker.count(css(".checks button")) == 0
    onlooker.click("Farm 1")
    expect onlooker.count(css("main button")) == 0
  })
}

test "a closed trial's checks read as before and take no steps, until it's reopened" {
  play(() => {
    Team { bisi, ada, trial_id, farm_id, farm_ids: ids, .. } =
      trial_yielding(["10 12 40", "9 8 7", "20 22 24"])
    query_plot(bisi, ids[1], 0)
    set_farm_aside(bisi, farm_id)
    results = bisi.send(Server.results.of_trial(trial_id))
    (office, field) = (open_checks(bisi, trial_id), ada.open_tab("/"))

    bisi.send(Server.trials.close(as_seen(bisi, trial_id)))
    expect cards(office) == ["Farm 1: C Odd", "Farm 2: A Queried"]
    expect office.count(css(".checks button")) == 0 and questions(field).is_empty()
    expect bisi.send(Server.results.of_trial(trial_id)) == results
    expect query_plot(bisi, ids[0], 2) fails e and e.message.contains("closed")
    expect accept_plot(bisi, ids[0], 2) fails e and e.message.contains("closed")
    expect reply_on_plot(ada, ids[1], 0) fails e and e.message.contains("closed")
    expect set_farm_aside(bisi, ids[0]) fails e and e.message.contains("closed")
    expect restore_farm(bisi, farm_id) fails e and e.message.contains("closed")

    bisi.send(Server.trials.reopen(as_seen(bisi, trial_id)))
    expect questions(field) == ["Farm 2: A", "“Sure?”"]
    reply_on_plot(ada, ids[1], 0)
    expect cards(office) == ["Farm 2: A Answered", "Farm 1: C Odd"]
  })
}

test "checking fits a phone, however long the words are" {
  set_time_limit(5m)
  play(() => {
    Team { bisi, ada, ada_id, trial_id, .. } = trial_yielding(["10 12 40", "20 22 24"])
    farm_id = bisi.send(Server.farms.add(trial_id, farm_named("W".repeat(60), ada_id)))
    for position in 0..2 {
      report_plot(ada, farm_id, position, harvested(200, 2_600))
      query_plot(bisi, farm_id, position, question: "W".repeat(300))
    }

    reply_on_plot(ada, farm_id, 0, answer: "W".repeat(300))
    set_farm_aside(bisi, farm_id, reason: "W".repeat(300))
    for (person, address) in [
      (copy bisi, "/trials/{trial_id}/checks"),
      (copy bisi, "/trials/{trial_id}"),
      (copy bisi, "/farms/{farm_id}"),
      (copy ada, "/farms/{farm_id}"),
      (copy ada, Text("/")),
    ] {
      tab = person.open_tab(address)
      tab.resize(320, 740)
      expect tab.screen().contains("WWW") and not tab.overflows_horizontally(css("html"))
    }
  })
}

// ## A list that changes under the pointer

fn click_at(tab: BrowserTab, box: BoundingBox) {
  tab.point_at(css("html"), box.x + box.width / 2.0, box.y + box.height / 2.0)
  tab.pointer_down()
  tab.pointer_up()
}

const list_has_changed = "The list has changed, so nothing was accepted. Read it, and try again."

test "a click doesn't accept a harvest whose card has just taken another's place" {
  set_time_limit(2m)
  play(() => {
    team = trial_yielding(["18 19 -", "40 42 62"])
    tab = open_checks(team.bisi, team.trial_id)
    expect cards(tab) == ["Farm 2: C Odd"]
    place = tab.bounding_box("Accept C on Farm 2")
    report_plot(team.ada, team.farm_ids[0], 2, harvested(200, 3_900))
    expect becomes_true(5s, () => tab.is_visible("Accept C on Farm 1"))
    wait(200ms)
    click_at(tab, place)
    expect cards(tab) == ["Farm 1: C Odd", "Farm 2: C Odd"]
      and tab.screen().contains(list_has_changed)
    click_at(tab, place)
    expect cards(tab) == ["Farm 2: C Odd"]
  })
}

test "a click for a card that has just left doesn't accept the next" {
  set_time_limit(2m)
  play(() => {
    team = trial_yielding(["10 12 40", "10 12 41", "10 12 42"])
    tab = open_checks(team.bisi, team.trial_id)
    place = tab.bounding_box("Accept C on Farm 1")
    report_plot(team.ada, team.farm_ids[0], 2, harvested(200, 220))
    expect becomes_true(5s, () => not tab.is_visible("Accept C on Farm 1"))
    wait(200ms)
    click_at(tab, place)
    expect cards(tab) == ["Farm 2: C Odd", "Farm 3: C Odd"]
      and tab.screen().contains(list_has_changed)
  })
}

test "a press just after its own plot was corrected is told of both, and is stopped only once" {
  play(() => {
    team = trial_yielding(["10 12 41"])
    tab = open_checks(team.bisi, team.trial_id)
    report_plot(team.ada, team.farm_id, 2, harvested(200, 800))
    expect becomes_true(5s, () => tab.has_text(css(".checks .figure"), "40.0"))
    wait(200ms)
    tab.click("Accept C on Farm 1")
    expect tab.is_visible(
      "The list has changed, and this plot's report has changed too, so nothing was accepted. Read it, and try again."
    )
    wait(2s)
    expect acceptances(team) == 0
    tab.click("Accept C on Farm 1")
    expect cards(tab).is_empty() and acceptances(team) == 1
  })
}

test "a query is sent even if its card has just moved" {
  play(() => {
    team = trial_yielding(["18 19 -", "40 42 62"])
    tab = open_checks(team.bisi, team.trial_id)
    tab.click("Query C on Farm 2")
    tab.type("Your question", "Was it 62?")
    report_plot(team.ada, team.farm_ids[0], 2, harvested(200, 3_900))
    expect becomes_true(5s, () => tab.is_visible("Accept C on Farm 1"))
    wait(200ms)
    tab.click("Send query")
    expect cards(tab) == ["Farm 1: C Odd", "Farm 2: C Queried"]
  })
}

type Meddling = report | note | query | acceptance | setting_aside | farm_name | trial_name

// Someone else does this, to plot C if it's a plot's. It may be refused, and then changes nothing.
fn Meddling.carry_out(self, team: Team, admin: TestClient, farm_id: Str, edit rng: random.Rng) {
  name = "{rng.below(1_000)} {"long name ".repeat(rng.below(6))}"
  {
    match self {
      :report => report_plot(
        team.ada,
        farm_id,
        2,
        harvested(200, harvest.Measure([220, 800, 3_900][rng.below(3)])),
      )
      :note => report_plot(team.ada, farm_id, 2, harvested(200, 800), note: name)
      :query => query_plot(admin, farm_id, 2)
      :acceptance => accept_plot(admin, farm_id, 2)
      :setting_aside => set_farm_aside(admin, farm_id)
      :farm_name => edit_farm(admin, farm_id, was => farms.Details { ..was, name })
      :trial_name => edit_plan(admin, team.trial_id, was => plan.Plan { ..was, name })
    }
  } catch e {
    expect e.kind is :invalid
  }
}

// Each Accept's farm, by its address, and where the button is.
fn accept_buttons(tab: BrowserTab) -> List<(Text, BoundingBox)> {
  List.filled_by(tab.count(css(".checks > li")), i => {
    card = ".checks > li:nth-child({i + 1})"
    (
      tab.attribute(css("{card} a"), "href") else "",
      tab.bounding_box(css("{card} button", text: "Accept")),
    )
  })
}

fn acceptances(team: Team) -> Int {
  team.farm_ids.sum(
    id => team.bisi.send(Server.plots.field_book(id)).history
      .count(entry => entry.author == "bisi" and entry.event is :accepted)
  )
}

test "whatever someone else does, an Accept that it has just moved accepts nothing" (
  seed: SceneSeed,
) {
  set_time_limit(5m)
  play(() => {
    team = trial_yielding(["10 12 40", "10 12 -", "10 12 41", "10 12 42"])
    (admin, ids, tab) = (signed_in("admin"), team.farm_ids, open_checks(team.bisi, team.trial_id))
    var rng = random.new(u32(seed)), meddlings = Meddling.all.map(it => it)
    tab.resize([360, 1_280][rng.below(2)], 2_400)
    rng.shuffle(edit meddlings)
    for meddling in meddlings {
      before = accept_buttons(tab)
      farm_id = ids[rng.below(ids.size)]
      meddling.carry_out(team, admin, farm_id, edit rng)
      if not becomes_true(3s, () => accept_buttons(tab) != before) { continue }
      wait(Duration.from_ms(rng.below(800)))
      moved = accept_buttons(tab).filter(button => not before.has(button))
      if not moved.is_empty() { click_at(tab, moved[rng.below(moved.size)].1) }
      wait(3s)
      expect acceptances(team) == 0
    }
  })
}

test "a change that comes with the reply to the breeder's own step isn't taken for hers" {
  play(() => {
    team = trial_yielding(["10 12 40", "10 12 41", "10 12 42"])
    (ids, tab) = (team.farm_ids, open_checks(team.bisi, team.trial_id))
    tab.set_network(:late_request(3s))
    tab.click("Accept C on Farm 1")

    // The first of these gets her own acceptance refused.
    (corrected, next) = each((0, 2), (1, 3))
    report_plot(team.ada, ids[corrected], 2, harvested(200, 220))
    expect becomes_true(10s, () => not tab.is_visible("Accept C on Farm 1"))
    tab.click("Accept C on Farm {next}")
    expect tab.screen().contains(list_has_changed) and cards(tab).has("Farm {next}: C Odd")
  })
}

test "after a late reply to her own step, only the card that takes its place is accepted at once" {
  play(() => {
    team = trial_yielding(["10 12 40", "10 12 41", "10 12 42"])
    tab = open_checks(team.bisi, team.trial_id)
    tab.set_network(:late_reply(2s))
    if each(true, false) {
      tab.click("Accept C on Farm 1")
    } else {
      tab.click("Query C on Farm 1")
      tab.type("Your question", "Sure?")
      tab.click("Send query")
    }

    expect becomes_true(5s, () => tab.texts(css(".checks h2"))[0] == "Farm 2: C")
    wait(200ms)
    tab.click("Accept C on Farm 3")  // It's where Farm 2's was.
    expect tab.screen().contains(list_has_changed)
    tab.click("Accept C on Farm 2")
    expect cards(tab).filter(card => card.ends_with("Odd")) == ["Farm 3: C Odd"]
  })
}

test "a list that turns out to have changed after Back stops a press too" {
  play(() => {
    team = trial_yielding(["18 19 -", "40 42 62"])
    tab = open_checks(team.bisi, team.trial_id)
    tab.click("Farm 2")
    report_plot(team.ada, team.farm_ids[0], 2, harvested(200, 3_900))
    wait(5s)
    tab.back()
    expect becomes_true(5s, () => tab.is_visible("Accept C on Farm 1"))
    tab.click("Accept C on Farm 1")
    expect tab.screen().contains(list_has_changed) and cards(tab).size == 2
  })
}

test "reports that leave the list as it is don't stop a press" {
  play(() => {
    team = trial_yielding(["10 12 40", "10 12 -"])
    tab = open_checks(team.bisi, team.trial_id)
    report_plot(team.ada, team.farm_id, 2, harvested(200, 220))
    expect becomes_true(5s, () => tab.is_visible("2 of 2 farms complete"))
    tab.click("Accept C on Farm 1")
    expect cards(tab).is_empty()
  })
}

test "working down the list takes one press for each plot" {
  set_time_limit(2m)
  play(() => {
    team = trial_yielding(["10 12 40", "10 12 41", "10 12 42"])
    tab = open_checks(team.bisi, team.trial_id)
    (pause, delay) = each((2s, 1ms), (2s, 1500ms), (600ms, 1ms))
    for n in 1..=3 {
      tab.set_network(:late_reply(delay))
      tab.click("Accept C on Farm {n}")
      wait(pause)
    }

    expect cards(tab).is_empty()
  })
}

test "her own query on a farm's page doesn't stop a press when she goes back to the list" {
  play(() => {
    team = trial_yielding(["10 12 40", "10 12 41"])
    tab = open_checks(team.bisi, team.trial_id)
    tab.click("Farm 1")
    wait(each(0s, 5s))
    tab.click("Query C")
    tab.type("Your question", "Sure?")
    tab.click("Send query")
    expect not tab.screen().contains("Accept")
    tab.back()
    tab.click("Accept C on Farm 2")
    expect cards(tab) == ["Farm 1: C Queried"]
  })
}

// ## The spreadsheet

// Each row's `check` and `set_aside`.
fn last_columns(person: TestClient, trial_id: Str) -> List<Text> {
  tab = person.open_tab("/trials/{trial_id}/farms")
  tab.click("Download CSV")
  sheet = tab.downloads().last()?.text() else panic("nothing was downloaded")
  sheet.lines()[1..].map(line => line.split(',').list()[11..].join(","))
}

test "the spreadsheet says how far each plot has been checked" {
  play(() => {
    Team { bisi, ada, trial_id, farm_id, .. } = trial_yielding(["10 12 40", "70 75 80"])
    accept_plot(bisi, farm_id, 0)
    for position in 1..3 { query_plot(bisi, farm_id, position) }
    reply_on_plot(ada, farm_id, 2)
    expect last_columns(bisi, trial_id) == [",", ",", "odd,", "accepted,", "queried,", "answered,"]
    report_plot(ada, farm_id, 0, harvested(200, 1_000))
    expect last_columns(bisi, trial_id)[3] == ","
  })
}

test "the spreadsheet keeps the plots of a farm that's set aside" {
  play(() => {
    Team { bisi, trial_id, farm_id, .. } = swayed_trial()
    set_farm_aside(bisi, farm_id)
    expect last_columns(bisi, trial_id) == List.filled(12, Text(",")) + [",yes", ",yes"]
  })
}
