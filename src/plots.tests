import calls { ExportCall, Seen }
import tasks
import test_tabs { BrowserTab, css }
import server/scenarios { TestClient, anonymous, kill, start, wait }
import ../share/harvest { Outcome, harvested }
import ./account { signed_in }
import ./asides { restore_farm, set_farm_aside }
import ./checks { query_plot, reply_on_plot }
import ./farms { assign }
import ./helpers { Team, farm_named, one_farm_trial, trial_yielding }
import ./main { play }
import ./people { invited }
import ./trials { plan_of, set_varieties }

with scenarios

// Reports on the plot at `position` in the trial's order, whatever has been said of it before.
pub fn report_plot(
  officer: TestClient,
  farm_id: Str,
  position: Int,
  outcome: Outcome,
  note: Str = "",
) {
  plot = copy officer.send(Server.plots.field_book(farm_id)).plots[position]
  change = Edit.of(plot.finding, Finding { outcome, note })
  _ = officer.send(Server.plots.report(farm_id, plot.variety, change))
}

// The call from a screen on which Hardy is still unreported.
pub fn first_report(farm_id: Str, outcome: Outcome, note: Str = "") -> ExportCall<Finding> {
  Server.plots.report(
    farm_id,
    Variety { id: 1, name: "Hardy" },
    Edit.of(Finding {}, Finding { outcome, note }),
  )
}

fn outcomes(reader: TestClient, farm_id: Str) -> List<Outcome> {
  reader.send(Server.plots.field_book(farm_id)).plots.map(plot => plot.finding.outcome)
}

fn history(reader: TestClient, farm_id: Str) -> List<Text> {
  entries = reader.send(Server.plots.field_book(farm_id)).history
  entries.map(it => "{it.variety else "The farm"} by {it.author}")
}

test "the newest report counts, and the earlier ones stay in the history" {
  play(() => {
    Team { bisi, ada, farm_id, .. } = one_farm_trial()
    report_plot(ada, farm_id, 0, harvested(25, 5))
    report_plot(ada, farm_id, 1, :failed(:drought))
    kill()
    start([])
    report_plot(ada, farm_id, 0, harvested(25, 50))
    report_plot(ada, farm_id, 0, harvested(25, 50))  // This changes nothing, so it isn't recorded.
    expect outcomes(bisi, farm_id) == [harvested(25, 50), :failed(:drought)]

    (musa, musa_id) = invited("musa")
    assign(bisi, farm_id, musa_id)
    report_plot(musa, farm_id, 1, :missing)
    expect outcomes(bisi, farm_id) == [harvested(25, 50), :missing]
    expect history(bisi, farm_id)
      == ["Bounty by musa", "Hardy by ada", "Bounty by ada", "Hardy by ada"]
  })
}

// Has the officer correct the plots at these positions, with notes that count from 0.
fn correct_many_times(officer: TestClient, farm_id: Str, positions: [Int]) {
  var plots = officer.send(Server.plots.field_book(farm_id)).plots
  for i, position in positions {
    change = Edit.of(plots[position].finding, Finding { outcome: :failed(:pests), note: "{i}" })
    plots[position].finding =
      officer.send(Server.plots.report(farm_id, plots[position].variety, change))
  }
}

test "a farm's page doesn't grow with every correction" {
  set_time_limit(2m)
  play(() => {
    Team { bisi, ada, farm_id, .. } = one_farm_trial()
    correct_many_times(ada, farm_id, List.filled(150, 0))
    expect bisi.send(Server.plots.field_book(farm_id)).history.size == 100
  })
}

test "nobody but a farm's officer can report on it" {
  play(() => {
    Team { bisi, ada, trial_id, farm_id, .. } = one_farm_trial()
    (musa, musa_id) = invited("musa")
    unassigned = bisi.send(Server.farms.add(trial_id, farm_named("Gboko")))
    _ = bisi.send(Server.farms.add(trial_id, farm_named("Uromi", musa_id)))
    reporting = first_report(farm_id, harvested(25, 50))
    expect musa.send(reporting) fails e and e.kind is :not_found
    expect anonymous().send(reporting) fails e and e.kind is :signed_out
    expect ada.send(first_report(unassigned, harvested(25, 50))) fails e and e.kind is :not_found
    for breeder in [copy bisi, signed_in("admin")] {
      expect not breeder.send(Server.plots.field_book(farm_id)).may_report
      expect breeder.send(reporting) fails e and e.kind is :forbidden
    }

    assign(bisi, farm_id, musa_id)
    expect ada.send(reporting) fails e and e.message.contains("isn't assigned to you")
    expect history(bisi, farm_id).is_empty()
  })
}

test "a report for a variety that the trial doesn't have is refused" {
  play(() => {
    Team { ada, farm_id, .. } = one_farm_trial()
    change = Edit.of(Finding {}, Finding { outcome: :failed(:pests) })
    for variety in [Variety { id: 3, name: "Hardy" }, Variety { id: 1, name: "Bounty" }] {
      expect ada.send(Server.plots.report(farm_id, variety, change)) fails e
        and e.message.starts_with("The breeder has changed this variety.")
    }
  })
}

test "of several reports that are sent at once for one plot, just one is saved" {
  play(() => {
    Team { ada, farm_id, .. } = one_farm_trial()
    sent = [harvested(25, 40), harvested(25, 50), Outcome.failed(:pests)]
    replies = tasks.map_index(sent.size, i => ada.post_call(first_report(farm_id, sent[i])))
    expect replies.count(reply => reply.status() == 200) == 1
    winner = replies.find_where(reply => reply.status() == 200) else panic("one was saved")
    expect outcomes(ada, farm_id) == [sent[winner], :missing] and history(ada, farm_id).size == 1
  })
}

test "a farm is either removed or reported on, if both happen at once" {
  play(() => {
    Team { bisi, ada, trial_id, farm_id, .. } = one_farm_trial()
    removing = Server.farms.remove(Seen.of(bisi.send(Server.farms.one(farm_id)).setup))
    (removal_delay, report_delay) = each((0s, 0s), (0s, 1s), (1s, 0s))
    statuses = tasks.map_index(2, i => {
      wait(if i == 0 { removal_delay } else { report_delay })
      if i == 0 {
        bisi.post_call(removing).status()
      } else {
        ada.post_call(first_report(farm_id, :failed(:pests))).status()
      }
    })

    is_kept = not bisi.send(Server.farms.in_trial(trial_id)).is_empty()
    expect statuses == if is_kept { [400, 200] } else { [200, 404] }
  })
}

test "names are either swapped or reported under, if both happen at once" {
  play(() => {
    Team { bisi, ada, trial_id, farm_id, .. } = one_farm_trial()
    swapping = Server.trials.change_plan(
      trial_id,
      Edit.of(plan_of(["Hardy", "Bounty"]), plan_of(["Bounty", "Hardy"])),
    )
    (swap_delay, report_delay) = each((0s, 0s), (0s, 1s), (1s, 0s))
    statuses = tasks.map_index(2, i => {
      wait(if i == 0 { swap_delay } else { report_delay })
      if i == 0 {
        bisi.post_call(swapping).status()
      } else {
        ada.post_call(first_report(farm_id, :failed(:pests))).status()
      }
    })

    is_swapped = bisi.send(Server.trials.one(trial_id)).plan.varieties[0].name == "Bounty"
    expect statuses == if is_swapped { [200, 400] } else { [400, 200] }
    expect history(bisi, farm_id).join(", ") == if is_swapped { "" } else { "Hardy by ada" }
  })
}

test "a report is saved once, even if the server crashes or its disk fails" {
  play(() => {
    Team { ada, farm_id, .. } = one_farm_trial()
    same_call = ada.with_header("idempotency-key", "first-report")
    _ = simulate(() => same_call.post_call(first_report(farm_id, harvested(25, 50))))
    _ = same_call.send(first_report(farm_id, harvested(25, 50)))
    expect outcomes(ada, farm_id) == [harvested(25, 50), :missing]
      and history(ada, farm_id).size == 1
  })
}

// ## Through the page

fn enter_harvest(tab: BrowserTab, area: Str, weight: Str) {
  tab.type("Area (m²)", area)
  tab.type("Root weight (kg)", weight)
}

test "an officer reports a harvest and a failure, and then withdraws one" with test_tabs {
  play(() => {
    Team { ada, farm_id, .. } = one_farm_trial()
    tab = ada.open_tab("/farms/{farm_id}")
    expect tab.texts(css(".whereabouts"))
      == ["Benue · Officer: ada · Farmer: Ene Ochai · 0803 555 0101"]
    tab.click("Report Hardy")
    enter_harvest(tab, "30", "50.5")
    expect tab.texts(css("output")) == ["That's 16.8 t/ha."]
    tab.click("Save")
    expect tab.has_text(css(".standing"), "Still to come: Bounty.")

    tab.click("Report Bounty")
    tab.click("Failed")
    tab.type("Main cause", "flooding")
    tab.type("Note (optional)", "By the stream")
    tab.click("Save")
    expect tab.texts(css(".summary p"))
      == ["16.8 t/ha", "50.5 kg from 30 m²", "0.0 t/ha", "Failed: Flooding", "“By the stream”"]
    expect tab.texts(css(".standing"))
      == ["This farm is in the chart, with an average of 8.4 t/ha."]

    tab.click("Change Hardy")
    tab.click("Unknown")
    tab.click("Save")
    expect tab.has_text(css(".standing"), "Still to come: Hardy.")
    expect tab.texts(css(".history span"))
      == ["Hardy · Left unreported", "Bounty · Failed: Flooding", "Hardy · 50.5 kg from 30 m²"]
  })
}

test "a slip in a harvest is explained, and isn't saved" with test_tabs {
  play(() => {
    Team { ada, farm_id, .. } = one_farm_trial()
    tab = ada.open_tab("/farms/{farm_id}")
    tab.click("Report Hardy")
    for (area, weight, message) in [
      ("0", "50", "Enter an area from 1 to 10,000 m²."),
      ("25", "0", "Enter the roots' weight in kg. If there were none, choose Failed."),
      ("25", "-4", "Enter the roots' weight in kg. If there were none, choose Failed."),
      (
        "25",
        "50000",
        "That's over 200 t/ha. Check that the area is in m² and the weight is in kg.",
      ),
    ] {
      enter_harvest(tab, area, weight)
      tab.click("Save")
      expect tab.has_text(css("form"), message)
    }

    expect history(ada, farm_id).is_empty()
    enter_harvest(tab, "25", "200")
    expect tab.texts(css("output"))
      == ["That's 80.0 t/ha. It's unusually high, so check both numbers."]
  })
}

test "an odd harvest gets a warning, and is saved" with test_tabs {
  play(() => {
    Team { ada, farm_id, .. } = one_farm_trial()
    report_plot(ada, farm_id, 0, harvested(200, 10))  // A correction isn't compared with this.
    report_plot(ada, farm_id, 1, harvested(200, 240))
    tab = ada.open_tab("/farms/{farm_id}")
    tab.click("Change Hardy")
    for (weight, said) in [
      ("720", "36.0 t/ha."),
      (
        "722",
        "36.1 t/ha. It's over three times every other harvest on this farm, so check both numbers.",
      ),
      ("80", "4.0 t/ha."),
      (
        "78",
        "3.9 t/ha. It's under a third of every other harvest on this farm, so check both numbers.",
      ),
    ] {
      enter_harvest(tab, "200", weight)
      expect tab.texts(css("output")) == ["That's {said}"]
    }

    tab.click("Save")
    expect outcomes(ada, farm_id) == [harvested(200, 78), harvested(200, 240)]
  })
}

test "a harvest is saved once, whatever the network does" with test_tabs {
  play(() => {
    Team { ada, farm_id, .. } = one_farm_trial()
    tab = ada.open_tab("/farms/{farm_id}")
    tab.click("Report Hardy")
    enter_harvest(tab, "25", "50")
    tab.set_network(each(:lost_request(1), :lost_reply(1), :repeat(5s)))
    tab.click("Save")
    wait(45s)
    expect history(ada, farm_id) == ["Hardy by ada"] and tab.is_visible("Change Hardy")
  })
}

test "what's typed with no signal stays, and can be saved later" with test_tabs {
  play(() => {
    Team { ada, farm_id, .. } = one_farm_trial()
    tab = ada.open_tab("/farms/{farm_id}")
    tab.click("Report Hardy")
    enter_harvest(tab, "25", "50")
    tab.set_network(:offline)
    tab.click("Save")
    wait(2m)
    expect history(ada, farm_id).is_empty() and tab.value("Root weight (kg)") == "50"
    tab.set_network(:ok)
    tab.click("Save")
    expect outcomes(ada, farm_id) == [harvested(25, 50), :missing]
  })
}

test "a reload brings back the plot that was being reported" with test_tabs {
  play(() => {
    Team { ada, farm_id, .. } = one_farm_trial()
    tab = ada.open_tab("/farms/{farm_id}")
    tab.click("Report Bounty")
    enter_harvest(tab, "25", "50")
    wait(3s)
    tab.reload()
    tab.click("Save")
    expect outcomes(ada, farm_id) == [:missing, harvested(25, 50)]
    tab.reload()
    expect tab.is_visible("Change Bounty")
  })
}

test "a harvest that was typed for Hardy is Hardy's, even if the names are swapped before it's saved"
    with test_tabs {
  play(() => {
    Team { bisi, ada, trial_id, farm_id, .. } = one_farm_trial()
    tab = ada.open_tab("/farms/{farm_id}")
    tab.click("Report Hardy")
    enter_harvest(tab, "25", "50")
    set_varieties(bisi, trial_id, [(1, "Bounty"), (2, "Hardy")])
    wait(5s)
    tab.click("Save")
    expect history(ada, farm_id) == ["Hardy by ada"]
  })
}

type Name = hardy | bounty | local
type VarietyId = Int where 1 <= it <= 3

// When the officer's page learns of a change of plan.
type Learning = at_once | at_a_reload | after_an_outage

test "however the plan changes, what's typed for a variety is saved for it alone, or can be read" (
  first: (VarietyId, Name),
  second: (VarietyId, Name),
  learning: Learning,
) with test_tabs {
  set_time_limit(5m)
  if first.0 == second.0 or first.1 == second.1 { return }
  play(() => {
    Team { bisi, ada, trial_id, farm_id, .. } = one_farm_trial()
    set_varieties(bisi, trial_id, [(1, "hardy"), (2, "bounty")])
    tab = ada.open_tab("/farms/{farm_id}")
    tab.click("Report hardy")
    enter_harvest(tab, "25", "47.5")
    wait(3s)

    if learning is not :at_once { tab.set_network(:offline, optional: true) }
    set_varieties(bisi, trial_id, [(first.0, first.1.name), (second.0, second.1.name)])
    if learning is :after_an_outage { tab.click("Save") }
    wait(5s)
    tab.set_network(:ok)
    if learning is :at_a_reload { tab.reload() }
    wait(1m)
    if tab.is_visible("Save") { tab.click("Save") }

    names = [first.1, second.1]
    expect outcomes(ada, farm_id)
      == names.map(name => if name is :hardy { harvested(25, 47.5) } else { :missing })
    if not names.has(:hardy) {
      expect tab.screen().contains("47.5") and tab.screen().contains("hardy")
    }
  })
}

test "a report from another phone isn't replaced unseen" with test_tabs {
  play(() => {
    Team { ada, farm_id, .. } = one_farm_trial()
    tab = ada.open_tab("/farms/{farm_id}")
    tab.click("Report Hardy")
    enter_harvest(tab, "25", "50")
    report_plot(ada, farm_id, 0, harvested(25, 44))
    wait(5s)
    tab.click("Save")
    expect outcomes(ada, farm_id) == [harvested(25, 44), :missing]
    expect tab.has_text(css("form"), "while you were editing")
    expect tab.texts(css(".on-record")) == ["On record: 44 kg from 25 m²"]
  })
}

test "the history's pages have every report once, newest first" with test_tabs {
  set_time_limit(5m)
  (count, on_bounty_every) = each((100, 2), (101, 1), (230, 7))
  play(() => {
    Team { bisi, ada, farm_id, .. } = one_farm_trial()
    positions = List.filled_by(count, i => if i % on_bounty_every == 0 { 1 } else { 0 })
    correct_many_times(ada, farm_id, positions)
    tab = bisi.open_tab("/farms/{farm_id}")
    var notes = List<Text>()
    for page in 0..count.ceil_div(100) {
      if page > 0 { tab.click("Earlier reports") }
      notes.append(tab.texts(css(".history .typed")))
    }

    expect notes.reversed() == List.filled_by(count, i => "“{i}”")
    expect not tab.is_visible("Earlier reports")
    if count > 100 { tab.click("Newest reports") }
    expect tab.texts(css(".history .typed"))[0] == "“{count - 1}”"
  })
}

test "the history's pages have every check once too, in order among the reports" with test_tabs {
  set_time_limit(5m)
  play(() => {
    Team { bisi, ada, farm_id, .. } = one_farm_trial()
    for i in 0..120 by 4 {
      position = i / 4 % 2
      report_plot(ada, farm_id, position, :failed(:pests), note: "{i}")
      query_plot(bisi, farm_id, position, question: "{i + 1}")
      set_farm_aside(bisi, farm_id, reason: "{i + 2}")
      reply_on_plot(ada, farm_id, position, answer: "{i + 3}")
      restore_farm(bisi, farm_id)
    }

    tab = ada.open_tab("/farms/{farm_id}")
    var words = tab.texts(css(".history .typed"))
    expect tab.count(css(".history li")) == 100
    tab.click("Earlier reports")
    words.append(tab.texts(css(".history .typed")))
    expect tab.count(css(".history li")) == 50 and not tab.is_visible("Earlier reports")
    expect words.reversed() == List.filled_by(120, i => "“{i}”")
  })
}

test "the history gives a renamed variety's present name, and what it was reported as"
    with test_tabs {
  play(() => {
    Team { bisi, ada, trial_id, farm_id, .. } = trial_yielding(["10 12 40"])
    query_plot(bisi, farm_id, 2)
    reply_on_plot(ada, farm_id, 2)
    set_varieties(bisi, trial_id, [(1, "A"), (2, "B"), (3, "Cee")])
    checks.accept_plot(bisi, farm_id, 2)
    set_farm_aside(bisi, farm_id)
    expect bisi.open_tab("/farms/{farm_id}").texts(css(".history span")) == [
      "This farm · Set aside",
      "Cee · Accepted",
      "Cee · Replied",
      "Cee · Queried",
      "Cee (reported as C) · 800 kg from 200 m²",
      "B · 240 kg from 200 m²",
      "A · 200 kg from 200 m²",
    ]
  })
}

test "a trial's instructions are on a farm's page for its officer, until the trial is closed"
    with test_tabs {
  play(() => {
    Team { bisi, ada, trial_id, farm_id, .. } = one_farm_trial()
    office = bisi.open_tab("/trials/{trial_id}/settings")
    office.type("Instructions for officers", "Weigh at noon.")
    office.click("Save changes")
    office.visit("/farms/{farm_id}")
    field = ada.open_tab("/farms/{farm_id}")
    expect field.is_visible("From the breeder: Weigh at noon.")
    expect office.is_visible("Otukpo") and not office.screen().contains("Weigh at noon.")

    bisi.send(Server.trials.close(trials.as_seen(bisi, trial_id)))
    wait(5s)
    expect field.is_visible("Otukpo") and not field.screen().contains("Weigh at noon.")
  })
}

test "a breeder sees a farm's plots, but no button to report on them" with test_tabs {
  play(() => {
    Team { bisi, farm_id, .. } = one_farm_trial()
    tab = bisi.open_tab("/farms/{farm_id}")
    expect tab.texts(css(".summary")) == ["Not reported", "Not reported"]
    expect tab.count(css(".plot button")) == 0
  })
}
