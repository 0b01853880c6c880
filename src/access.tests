import calls { Seen }
import server/access_test { Customer }
import server/scenarios { TestClient, anonymous }
import server/two_worlds
import ./account { joined, signed_in }
import ./layout { NewTank }
import ./main { play }
import ./people { invited }
import ./team { claiming, march, report_down, report_working }
import ./tanks
import ./visits

// This fails if a user can see or change what's another's, or use what's only for
// coordinators. It finds each export by itself. What the whole team shares is listed here.
test "each route keeps users apart" with scenarios {
  set_time_limit(5m)
  access_test.run(play, set_up_users, [
    :shared("/_calls/account/join"),
    :shared("/_calls/reset/*"),
    :shared("/_calls/board/* /_calls/logbook/* /_calls/tanks/* /_calls/reports/* /_calls/visits/*"),
  ])
}

// The test above lets a `:shared` route send anything. This one plays a scene twice, changing only
// a secret, and fails if any route then sends an outsider something different.
test "only a coordinator can tell what a member's email address is" with scenarios {
  set_time_limit(5m)
  two_worlds.run(play, worlds => {
    (admin, (bo, _)) = (signed_in("admin"), invited("bo"))
    _ = worlds.secretly_either(
      owner: admin,
      outsiders: [bo, anonymous()],
      () => admin.post_call(Server.people.invite("Ann", "ann@example.com", :observer)),
      () => admin.post_call(Server.people.invite("Ann", "amy@example.com", :observer)),
    )
  })
}

// This is called for each of two users, on one server.
fn set_up_users(name: Str) -> Customer {
  (technician, observer) = (invited(name, :technician).0, invited("watching-{name}").0)
  (signed_out, coordinator) = (joined("old-{name}"), signed_in("admin"))
  work_on_a_tank(coordinator, technician)
  expect signed_out.post("/_calls/sign_out", "").status() == 204
  (leaver, leaver_id) = invited("left-{name}", :technician)
  Customer {
    people: [technician, copy observer],
    staff: [copy coordinator],
    staff_only: ["/_calls/people/*", "/_calls/layout/*"],
    refused: [(signed_out, "/_calls/account/me"), (observer, "/_calls/reports/* /_calls/visits/*")],
    leavers: [(leaver, coordinator.new_call(Server.people.set_disabled(leaver_id, true)))],
  }
}

// Sends each call that only works on a tank in the right condition, so that the test has examples.
fn work_on_a_tank(coordinator: TestClient, technician: TestClient) {
  number = coordinator.send(Server.tanks.list()).size + 1
  coordinator.send(Server.layout.add(NewTank { number, name: "Alba", column: number, row: 0 }))
  report_working(technician, [number])
  report_down(technician, [number])
  technician.send(claiming([number]))
  technician.send(Server.visits.reschedule(Seen.of(team.tank(technician, number)), march(3)))
  technician.send(Server.visits.release(Seen.of(team.tank(technician, number))))
  technician.send(claiming([number]))
  technician.send(Server.visits.confirm(Seen.of(team.tank(technician, number)), ""))
}
