import server/scenarios { TestClient, wait }
import ./layout { Placement }
import ./main { play }
import ./people { id_of }
import ./team {
  Team, as_seen, claiming, lay_out, march, new_team, refusal, remove_tanks, report_fault,
  report_working, take_claim, tank,
}
import ./reports

with scenarios

// Ana has claimed 55. Tank 56 is down too, 54 is working, and the rest are unreported.
fn team_with_a_claim() -> Team {
  team = new_team()
  lay_out(team, tanks: 7)
  report_working(team.ana, [54])
  report_fault(team.ana, [55, 56], :battery)
  take_claim(team.ana, [55])
  team
}

fn seen_by(person: TestClient, number: Int) -> Seen<Tank> { Seen.of(tank(person, number)) }

test "a technician claims a repair, moves the visit, and confirms it" {
  play(() => {
    team = team_with_a_claim()
    team.ana.send(Server.visits.reschedule(seen_by(team.ana, 55), march(9)))
    listed = tank(team.observer, 55)
    expect listed.status is :claimed
      and listed.visit?.holder == "ana"
      and listed.visit?.day == march(9)

    team.ana.send(Server.visits.confirm(seen_by(team.ana, 55), ""))
    expect tank(team.bo, 55).status is :working and tank(team.bo, 55).visit is none
  })
}

test "a pair isn't claimed at all if one of its tanks can't be" {
  play(() => {
    team = team_with_a_claim()
    expect refusal(team.bo, claiming(team.bo, [56, 55])) == "ana holds the claim on T55 (55)."
    expect refusal(team.bo, claiming(team.bo, [56, 54]))
      == "T54 (54) isn't reported down, so there's no repair to claim."
    with_one_gone = claiming(team.bo, [56, 65])
    remove_tanks(team.coordinator, [65])
    expect refusal(team.bo, with_one_gone) == "There's no tank 65 in the array."
    expect tank(team.bo, 56).status is :down
  })
}

test "a late claim names whoever has taken one of its tanks, even if another has changed too" {
  play(() => {
    team = team_with_a_claim()
    report_fault(team.ana, [54], :battery)
    late = claiming(team.bo, [54, 56])
    report_fault(team.ana, [54], :battery)
    expect team.bo.send(late) fails e and e.code == "changed_elsewhere"
    take_claim(team.ana, [56])
    expect refusal(team.bo, late) == "ana holds the claim on T56 (56)."
    expect tank(team.bo, 54).status is :down
  })
}

test "the page is offered just what the server then allows" {
  play(() => {
    team = team_with_a_claim()
    (person, number, expected) = each(
      (copy team.ana, 55, "report_down reschedule confirm release"),
      (copy team.bo, 55, "report_down"),
      (copy team.coordinator, 55, "report_down release"),
      (copy team.observer, 55, ""),
      (copy team.observer, 56, ""),
      (copy team.bo, 56, "report_working report_down take_claim"),
      (copy team.bo, 54, "report_down"),
      (copy team.bo, 65, "report_working report_down"),
    )

    offered = tank(person, number).allowed
    expect offered.map(action => action.name).join(" ") == expected
    for action in Action.all.filter(it => not offered.has(it)) {
      expect attempt(person, number, action) != ""
    }

    if offered.last() is some(action) { expect attempt(person, number, action) == "" }
  })
}

fn attempt(person: TestClient, number: Int, action: Action) -> Text {
  (one, list) = (seen_by(person, number), as_seen(person, [number]))
  refusal(person, match action {
    :report_working => Server.reports.working(list)
    :report_down => Server.reports.down(list, :radio, "")
    :take_claim => claiming(person, [number])
    :reschedule => Server.visits.reschedule(one, march(9))
    :confirm => Server.visits.confirm(one, "")
    :release => Server.visits.release(one)
  })
}

test "a second report of the fault leaves the claim alone" {
  play(() => {
    team = team_with_a_claim()
    report_fault(team.bo, [55], :battery)
    expect tank(team.bo, 55).visit?.holder == "ana"
  })
}

test "a late confirmation or release doesn't touch the claim that someone has made since" {
  play(() => {
    team = team_with_a_claim()
    (anas_screen, office_screen) = (seen_by(team.ana, 55), seen_by(team.coordinator, 55))
    team.coordinator.send(Server.visits.release(office_screen))
    expect refusal(team.ana, Server.visits.confirm(anas_screen, ""))
      == "Nobody holds a claim on T55 (55) now."

    take_claim(team.bo, [55])
    expect refusal(team.ana, Server.visits.confirm(anas_screen, ""))
      == "bo holds the claim on T55 (55)."
    expect team.coordinator.send(Server.visits.release(office_screen)) fails e
      and e.code == "changed_elsewhere"
  })
}

test "a late release doesn't free a new claim by the same technician, for the same day" {
  play(() => {
    team = team_with_a_claim()
    late = Server.visits.release(seen_by(team.coordinator, 55))
    team.ana.send(Server.visits.release(seen_by(team.ana, 55)))
    take_claim(team.ana, [55])
    expect team.coordinator.send(late) fails e and e.code == "changed_elsewhere"
  })
}

test "a visit is for today or the next 90 days, by the observatory's calendar" {
  play(() => {
    team = team_with_a_claim()
    wait(17h)  // It's March 2 in UTC, and just after 23:00 on March 1 in Argentina.
    yesterday = march(1).plus_days(-1) else never
    expect refusal(team.bo, claiming(team.bo, [56], yesterday))
      == "That day has passed. Choose today or later."
    take_claim(team.bo, [56], march(1))
    wait(1h)
    move_to = Server.visits.reschedule(seen_by(team.bo, 56), march(1))
    expect refusal(team.bo, move_to) == "That day has passed. Choose today or later."

    (may_31, june_1) = (march(2).plus_days(90) else never, march(2).plus_days(91) else never)
    expect refusal(team.bo, Server.visits.reschedule(seen_by(team.bo, 56), june_1))
      == "Choose a day within the next 90 days."
    team.bo.send(Server.visits.reschedule(seen_by(team.bo, 56), may_31))
  })
}

test "a claimed tank can be renamed, but not moved or removed" {
  play(() => {
    coordinator = team_with_a_claim().coordinator
    was = Placement { name: "T55", column: 0, row: 0 }
    why = "ana has claimed T55. Release that claim before you move or remove it."
    moving = Server.layout.update(55, calls.Edit.of(was, Placement { ..was, row: 5 }))
    expect refusal(coordinator, moving) == why
    expect refusal(coordinator, Server.layout.remove(as_seen(coordinator, [56, 55]))) == why
    _ = coordinator.send(Server.layout.update(55, calls.Edit.of(was, Placement {
      ..was,
      name: "Alba",
    })))

    expect tank(coordinator, 55).status is :claimed
  })
}

test "someone who is disabled or made an observer loses their claims, and nobody else does" {
  play(() => {
    team = team_with_a_claim()
    take_claim(team.bo, [56])
    ana_id = id_of(team.coordinator, "ana")
    team.coordinator.send(Server.people.set_role(ana_id, :coordinator))
    expect tank(team.bo, 55).status is :claimed

    team.coordinator.send(
      each(Server.people.set_role(ana_id, :observer), Server.people.set_disabled(ana_id, true))
    )
    expect tank(team.bo, 55).status is :down and tank(team.bo, 56).status is :claimed
  })
}

test "an invitation can't be used to demote or remove someone who holds a claim" {
  play(() => {
    team = team_with_a_claim()
    call = each(
      Server.people.invite("ana", "ana@example.com", :observer),
      Server.people.withdraw(id_of(team.coordinator, "ana")),
    )
    expect team.coordinator.post_call(call).status() == 409
    team.ana.send(Server.visits.confirm(seen_by(team.ana, 55), ""))
  })
}
