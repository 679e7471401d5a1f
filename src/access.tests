import server/access_test { Customer }
import server/scenarios { anonymous }
import server/two_worlds
import ../share/plan { Plan }
import ./account { joined, signed_in }
import ./farms { Details, farm_named }
import ./main { play }
import ./people { invited }
import ./plots { report_plot }
import ./trials { plan_of }

// This fails if a user can see or change what's another's, or use what's only for staff. It finds
// each export by itself.
test "each route keeps users apart" with scenarios {
  set_time_limit(5m)
  access_test.run(play, set_up_users, [
    :shared("/_calls/account/join"),
    :shared("/_calls/reset/*"),
  ])
}

// The test above lets a `:shared` route send anything. This one plays a scene twice, changing only
// a secret, and fails if any route then sends an outsider something different.
test "only staff can tell what a member's email address is" with scenarios {
  set_time_limit(5m)
  two_worlds.run(play, worlds => {
    (admin, (bo, _)) = (signed_in("admin"), invited("bo"))
    _ = worlds.secretly_either(
      owner: admin,
      outsiders: [bo, anonymous()],
      () => admin.post_call(Server.people.invite("Ann", "ann@example.com", :officer)),
      () => admin.post_call(Server.people.invite("Ann", "amy@example.com", :officer)),
    )
  })
}

// List what a lower role may use after `except`, so that a route that's added later is refused too.
const only_for_admins = """
  /_calls/people/* except /_calls/people/list /_calls/people/invite /_calls/people/withdraw
  /_calls/people/set_disabled
  """

// This is called for each of two users, on one server. If the test can't make an export work, it
// prints a line to add here, and a release waits for that.
fn set_up_users(name: Str) -> Customer {
  ((officer, officer_id), signed_out, admin) =
    (invited(name), joined("old-{name}"), signed_in("admin"))
  expect signed_out.post("/_calls/sign_out", "").status() == 204
  ((breeder, _), (leaver, leaver_id)) =
    (invited("breeder-{name}", :breeder), invited("left-{name}", :breeder))
  plan = Plan { ..plan_of(["Hardy {name}", "Bounty {name}"]), name: "Trial of {name}" }
  trial_id = breeder.send(Server.trials.start(plan))
  details = Details { ..farm_named("Farm of {name}", officer_id), farmer: "Farmer {name}" }
  farm_id = breeder.send(Server.farms.add(trial_id, details))
  report_plot(officer, farm_id, 0, :failed(:drought), note: "Noted by {name}")
  _ = breeder.send(Server.farms.add(trial_id, farm_named("Left by {name}", leaver_id)))
  Customer {
    people: [officer],
    staff: [copy admin, copy breeder],  // They may see every user's data.
    staff_only: [
      "/_calls/people/*", "/_calls/trials/start", "/_calls/trials/delete",
      "/_calls/trials/change_plan", "/_calls/trials/close", "/_calls/trials/reopen",
      "/_calls/sample/load", "/_calls/farms/add", "/_calls/farms/update", "/_calls/farms/remove",
    ],
    refused: [(signed_out, "/_calls/account/me"), (breeder, only_for_admins)],
    leavers: [(leaver, admin.new_call(Server.people.set_disabled(leaver_id, true)))],
  }
}
