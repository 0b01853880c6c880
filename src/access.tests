import server/access_test { Customer }
import server/scenarios { TestClient, anonymous }
import server/two_worlds
import ./account { signed_in }
import ./layout { NewTank }
import ./main { play }
import ./people { invited }
import ./planner
import ./reports
import ./team {
  as_seen, confirm, march, release, report_fault, report_working, reschedule, setting_base,
  take_claim,
}
import ./tanks

// This fails if a user can see or change what's another's, or use what's only for
// coordinators. It finds each export by itself. What the whole team shares is listed here.
test "each route keeps users apart" with scenarios {
  set_time_limit(5m)
  access_test.run(play, set_up_users, [
    :shared("/_calls/account/join"),
    :shared("/_calls/reset/*"),
    :shared("/_calls/planner/*"),
    :shared("/_calls/board/* /_calls/logbook/* /_calls/tanks/* /_calls/reports/* /_calls/visits/*"),
  ])
}

// The test above lets a `:shared` route send anything. This one plays a scene twice, changing only
// a secret, and fails if any route then sends an outsider something different.
test "only a coordinator can tell what a member's email address is" with scenarios {
  set_time_limit(5m)
  two_worlds.run(play, worlds => {
    (admin, (bo, _), (olga, _)) = (signed_in("admin"), invited("bo", :technician), invited("olga"))
    _ = worlds.secretly_either(
      owner: admin,
      outsiders: [bo, olga, anonymous()],
      () => admin.post_call(Server.people.invite("Ann", "ann@example.com", :technician)),
      () => admin.post_call(Server.people.invite("Ann", "amy@example.com", :technician)),
    )

    // It can't make up the arguments for these.
    work_on_a_tank(admin, bo)
    _ = admin.send(setting_base(admin, 0, -5))
    (list, seen) = ("number,name,column,row\n9,ann@example.com,9,9", as_seen(bo, [1]))
    for outsider in [copy bo, copy olga, anonymous()] {
      _ = outsider.post_call(Server.layout.add_list(list))
      _ = outsider.post_call(Server.layout.load_sample())
      _ = outsider.post_call(Server.layout.remove(seen))
      _ = outsider.post_call(Server.planner.propose(4, 60, [:battery]))
    }
  })
}

// This is called for each of two users, on one server. Someone who has left is listed as `refused`,
// since `leavers` may go on using whatever is `:shared`, which here is every tank.
fn set_up_users(name: Str) -> Customer {
  (technician, observer) = (invited(name, :technician).0, invited("watching-{name}").0)
  (signed_out, coordinator) = (invited("old-{name}").0, signed_in("admin"))
  expect signed_out.post("/_calls/sign_out", "").status() == 204
  (disabled, disabled_id) = invited("left-{name}", :technician)
  coordinator.send(Server.people.set_disabled(disabled_id, true))
  (demoted, demoted_id) = invited("demoted-{name}", :technician)
  coordinator.send(Server.people.set_role(demoted_id, :observer))
  _ = coordinator.send(setting_base(coordinator, 0, -5))

  // A claim shows its holder's id. The test would take the technician's to mean that they were
  // still being set up, and wouldn't have them try to add the tank.
  work_on_a_tank(coordinator, technician: coordinator)

  for_members = "/_calls/* except /_calls/account/sign_in /_calls/account/join /_calls/reset/*"
  for_technicians = "/_calls/reports/* /_calls/visits/*"
  Customer {
    people: [technician, copy observer],
    staff: [coordinator],
    staff_only: ["/_calls/people/*", "/_calls/layout/*"],
    refused: [
      (signed_out, for_members),
      (disabled, for_members),
      (observer, for_technicians),
      (demoted, for_technicians),
    ],
  }
}

// Sends each call that only works on a tank in the right condition, so that the test has examples.
fn work_on_a_tank(coordinator: TestClient, technician: TestClient) {
  number = coordinator.send(Server.tanks.list()).size + 1
  coordinator.send(Server.layout.add(NewTank { number, name: "Alba", column: number, row: 0 }))
  report_working(technician, [number])
  report_fault(technician, [number], :battery)
  technician.send(Server.reports.faults_over(as_seen(technician, [number]), [:battery]))
  report_fault(technician, [number], :battery)
  take_claim(technician, [number])
  reschedule(technician, number, march(3))
  release(technician, number)
  take_claim(technician, [number])
  confirm(technician, number)
}
