import calls { Edit, Seen }
import server/access_test { Customer }
import server/request_search
import server/scenarios { TestClient, anonymous }
import server/two_worlds
import ../share/harvest { harvested }
import ../share/plan { Plan }
import ./account { joined, signed_in }
import ./asides { AsideState, restore_farm, set_farm_aside }
import ./checks { Revision, accept_plot, plot_as_seen, query_plot, reply_on_plot }
import ./farms { Details, assign }
import ./handovers { Holdings, hand_over }
import ./helpers { Team, farm_named, one_farm_trial }
import ./main { play }
import ./people { invited }
import ./plots { first_report, report_plot }
import ./trials { Summary, as_seen, plan_of }

// This fails if a user can see or change what's another's, or use what's only for staff. It finds
// each export by itself.
test "each route keeps users apart" with scenarios {
  set_time_limit(5m)
  access_test.run(play, set_up_users, [
    :shared("/_calls/account/join"),
    :shared("/_calls/reset/*"),
  ])
}

test "no request breaks a rule or panics" (seed: request_search.Seed) with scenarios {
  set_time_limit(10m)
  request_search.run(play, seed, set_up_for_search)
}

// Each of these plays a scene twice, changing only a secret, and fails if any route then sends an
// outsider something different.

test "only breeders can tell what someone's email address is" with scenarios {
  set_time_limit(5m)
  two_worlds.run(play, worlds => {
    (admin, (bo, _)) = (signed_in("admin"), invited("bo"))
    _ = worlds.secretly_either(
      owner: admin,
      outsiders: [bo, anonymous()],
      () => admin.post_call(Server.people.invite("Ann", "ann@example.com", :officer)),
      () => admin.post_call(Server.people.invite("Ann", "amy@example.com", :officer)),
    )
    try_breeders_calls([bo, anonymous()], "")
  })
}

test "another officer in the trial can't tell who a farm's farmer is" with scenarios {
  set_time_limit(5m)
  two_worlds.run(play, worlds => {
    Team { bisi, ada, trial_id, .. } = one_farm_trial()
    details = farm_named("Uromi")
    _ = worlds.secretly_either(
      owner: bisi,
      outsiders: [ada, anonymous()],
      () => bisi.post_call(Server.farms.add(trial_id, Details {
        ..details,
        farmer: "Osas",
        phone: "0801",
      })),
      () => bisi.post_call(Server.farms.add(trial_id, Details {
        ..details,
        farmer: "Efe",
        phone: "0902",
      })),
    )
    try_breeders_calls([ada, anonymous()], trial_id)
  })
}

test "another officer in the trial can't tell what's noted about a plot" with scenarios {
  set_time_limit(5m)
  two_worlds.run(play, worlds => {
    Team { bisi, ada, trial_id, farm_id, .. } = one_farm_trial()
    (musa, musa_id) = invited("musa")
    _ = bisi.send(Server.farms.add(trial_id, farm_named("Uromi", musa_id)))
    report_plot(ada, farm_id, 1, harvested(20, 30))
    _ = worlds.secretly_either(
      owner: ada,
      outsiders: [musa, anonymous()],
      () => ada.post_call(first_report(farm_id, :failed(:pests), note: "Never weeded")),
      () => ada.post_call(first_report(farm_id, :failed(:disease), note: "Farmer was ill")),
    )
    try_breeders_calls([musa, anonymous()], trial_id)
  })
}

test "another officer in the trial can't tell why a farm was set aside" with scenarios {
  set_time_limit(5m)
  two_worlds.run(play, worlds => {
    Team { bisi, trial_id, farm_id, .. } = one_farm_trial()
    (musa, musa_id) = invited("musa")
    _ = bisi.send(Server.farms.add(trial_id, farm_named("Uromi", musa_id)))
    seen = asides.aside_as_seen(bisi, farm_id)
    _ = worlds.secretly_either(
      owner: bisi,
      outsiders: [musa, anonymous()],
      () => bisi.post_call(Server.asides.set_aside(seen, "The scale was broken")),
      () => bisi.post_call(Server.asides.set_aside(seen, "The figures were made up")),
    )
    try_breeders_calls([musa, anonymous()], trial_id, farm_id: farm_id)
    expect musa.send(first_report(farm_id, :failed(:pests))) fails _
  })
}

test "another officer in the trial can't tell that a plot was queried, answered or accepted"
    with scenarios {
  set_time_limit(5m)
  step = each("query", "reply", "accept")
  two_worlds.run(play, worlds => {
    Team { bisi, ada, trial_id, farm_id, .. } = one_farm_trial()
    (musa, musa_id) = invited("musa")
    _ = bisi.send(Server.farms.add(trial_id, farm_named("Uromi", musa_id)))
    for position in 0..2 { report_plot(ada, farm_id, position, harvested(20, 30)) }
    if step != "query" { query_plot(bisi, farm_id, 0) }
    seen = plot_as_seen(bisi, farm_id, 0)
    (owner, call) = match step {
      "query" => (copy bisi, Server.checks.ask(seen, "Sure?"))
      "reply" => (copy ada, Server.checks.reply(seen, "Yes"))
      else => (copy bisi, Server.checks.accept(seen))
    }

    _ = worlds.secretly(owner: owner, outsiders: [musa, anonymous()], () => owner.post_call(call))
    try_breeders_calls([musa, anonymous()], trial_id, farm_id: farm_id)
    expect musa.send(first_report(farm_id, :failed(:pests))) fails _
  })
}

test "someone with no farm in a trial can't tell that it has any harvest" with scenarios {
  set_time_limit(5m)
  two_worlds.run(play, worlds => {
    (Team { ada, trial_id, farm_id, .. }, stranger) = (one_farm_trial(), joined("mal"))
    report_plot(ada, farm_id, 1, harvested(20, 30))
    _ = worlds.secretly(
      owner: ada,
      outsiders: [stranger, anonymous()],
      () => ada.post_call(first_report(farm_id, harvested(20, 45))),
    )
    try_breeders_calls([stranger, anonymous()], trial_id)
  })
}

// `two_worlds` makes the other calls by itself, but can't make up the arguments of these.
fn try_breeders_calls(outsiders: [TestClient], trial_id: Str, farm_id: Str = "") {
  plan = plan_of(["Hardy", "Bounty"])
  seen = Seen.of(Summary {
    id: trial_id,
    plan,
    breeder: "bisi",
    farm_count: 1,
    complete_count: 0,
    is_sample: false,
    is_closed: false,
    reopenings: 0,
    is_own: true,
    may_change: true,
    may_delete: true,
  })

  aside = Seen.of(AsideState { farm_id, last_id: none, reason: none })
  plot = Seen.of(Revision { farm_id, variety_id: 1, report_id: none, check_id: none })
  holdings = Seen.of(Holdings { officer_id: "", passing: [farm_id], staying: [] })
  for outsider in outsiders {
    expect outsider.send(Server.trials.start(plan)) fails _
    expect outsider.send(Server.trials.change_plan(trial_id, Edit.of(plan, plan))) fails _
    expect outsider.send(Server.trials.close(seen)) fails _
    expect outsider.send(Server.trials.reopen(seen)) fails _
    expect outsider.send(Server.trials.delete(seen)) fails _
    expect outsider.send(Server.asides.restore(aside)) fails _
    expect outsider.send(Server.checks.reply(plot, "Yes")) fails _
    expect outsider.send(Server.checks.accept(plot)) fails _
    expect outsider.send(Server.handovers.confirm(holdings, none)) fails _
  }
}

// List what a lower role may use after `except`, so that a route that's added later is refused too.
const only_for_admins = """
  /_calls/people/* except /_calls/people/list /_calls/people/invite /_calls/people/withdraw
  /_calls/people/set_disabled
  """

// This is called for each of two officers, on one server.
fn set_up_users(name: Str) -> Customer {
  ((officer, officer_id), signed_out, admin) =
    (invited(name), joined("old-{name}"), signed_in("admin"))
  expect signed_out.post("/_calls/sign_out", "").status() == 204
  ((breeder, _), (leaver, leaver_id)) =
    (invited("breeder-{name}", :breeder), invited("left-{name}", :breeder))
  plan = Plan { ..plan_of(["Hardy {name}", "Bounty {name}"]), name: "Trial of {name}" }
  trial_id = breeder.send(Server.trials.start(plan))
  details = Details { ..farm_named("Farm of {name}", officer_id), farmer: "Farmer {name}" }
  farm_id = breeder.send(Server.farms.add(trial_id, details))
  report_plot(officer, farm_id, 0, :failed(:drought), note: "Noted by {name}")
  query_plot(breeder, farm_id, 0, question: "Asked of {name}")
  _ = breeder.send(Server.farms.add(trial_id, farm_named("Left by {name}", leaver_id)))
  Customer {
    people: [officer],
    staff: [copy admin, copy breeder],  // They may see every user's data.
    staff_only: [
      "/_calls/people/*", "/_calls/trials/start", "/_calls/trials/delete",
      "/_calls/trials/change_plan", "/_calls/trials/close", "/_calls/trials/reopen",
      "/_calls/sample/load", "/_calls/farms/add", "/_calls/farms/update", "/_calls/farms/remove",
      "/_calls/asides/*", "/_calls/checks/in_trial", "/_calls/checks/ask", "/_calls/checks/accept",
      "/_calls/handovers/*",
    ],
    refused: [(signed_out, "/_calls/account/me"), (breeder, only_for_admins)],
    leavers: [(leaver, admin.new_call(Server.people.set_disabled(leaver_id, true)))],
  }
}

// Also takes a trial from start to end, and renames a variety that has a report, so that the search
// has a working request for each step.
fn set_up_for_search(name: Str) -> Customer {
  customer = set_up_users(name)
  breeder = copy customer.staff[1]
  plan = plan_of(["A", "B", "C"])
  id = breeder.send(Server.trials.start(plan))
  farm_id = breeder.send(Server.farms.add(id, farm_named("Spare")))
  set_farm_aside(breeder, farm_id)
  restore_farm(breeder, farm_id)
  _ = breeder.send(Server.trials.change_plan(id, Edit.of(plan, plan_of(["A", "B"]))))
  breeder.send(Server.trials.close(as_seen(breeder, id)))
  breeder.send(Server.trials.reopen(as_seen(breeder, id)))
  breeder.send(Server.farms.remove(Seen.of(breeder.send(Server.farms.one(farm_id)).setup)))
  breeder.send(Server.trials.delete(as_seen(breeder, id)))

  (officer, officer_id) = invited("second-{name}")
  reported_id = breeder.send(Server.trials.start(plan))
  reported_farm_id = breeder.send(Server.farms.add(reported_id, farm_named("Reported")))
  assign(breeder, reported_farm_id, officer_id)
  report_plot(officer, reported_farm_id, 0, harvested(20, 30))
  query_plot(breeder, reported_farm_id, 0)
  reply_on_plot(officer, reported_farm_id, 0)
  accept_plot(breeder, reported_farm_id, 0)
  _ = breeder.send(Server.trials.change_plan(reported_id, Edit.of(plan, plan_of(["D", "B"]))))
  (_, taker_id) = invited("third-{name}")
  _ = hand_over(breeder, officer_id, taker_id)
  customer.staff[0].send(Server.people.set_role(taker_id, :breeder))
  customer
}
