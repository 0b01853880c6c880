// Asking for an outing, in the array of 61 whose base is at column 0, row -5.
import server/scenarios { TestClient, anonymous, wait }
import ./board
import ./layout { NewTank }
import ./logbook
import ./main { play }
import ./team { refusal, remove_tanks, report_fault, take_claim, team_with_base, working_team }

with scenarios

fn stops_for(
  person: TestClient,
  most_stops: MostStops,
  faults: Equipment = Fault.all,
) -> List<Int> {
  proposal = person.send(Server.planner.propose(most_stops, 60, faults))
  (proposal.route?.stops else []).map(stop => stop.number)
}

test "an outing has no tank that's claimed, even by the person asking, or has an unticked fault" {
  play(() => {
    team = team_with_base(down: [27, 63, 65, 73])
    report_fault(team.bo, [27], :water_leak)
    take_claim(team.bo, [73])
    for person in [team.ana, team.bo, team.observer] {
      expect stops_for(person, 5) == [27, 63, 65]
      expect stops_for(person, 5, [:battery]) == [63, 65]
      expect stops_for(person, 5, [:radio]) == []
    }
  })
}

test "a tank that nobody has reported on is no stop" {
  play(() => {
    team = team_with_base(down: [])
    remove_tanks(team.coordinator, [55])
    team.coordinator.send(Server.layout.add(NewTank { number: 55, name: "New", column: 0, row: 0 }))
    expect stops_for(team.ana, 5) == []
  })
}

test "of equal gains, fewer steps win, then the longest outage, then the lowest number" {
  (first, later, winner): (List<Int>, List<Int>, Int) =
    each(([36, 53], [], 36), ([53], [36], 36), ([37, 53], [], 37), ([53], [37], 53))

  play(() => {
    team = team_with_base(down: first)
    wait(1m)
    if not later.is_empty() { report_fault(team.bo, later, :battery) }
    expect stops_for(team.ana, 1) == [winner]
  })
}

test "planning saves and reserves nothing" {
  play(() => {
    team = team_with_base(down: [27, 63, 65, 73])
    before = team.bo.send(Server.board.overview())
    entries = team.bo.send(Server.logbook.page(none))
    expect stops_for(team.ana, 3) == [63, 73, 65] and stops_for(team.bo, 3) == [63, 73, 65]
    expect team.bo.send(Server.board.overview()) == before
    expect team.bo.send(Server.logbook.page(none)) == entries
    expect ranking.summary(before.repairs[0]) == "63+73: 8"
  })
}

test "the planner needs a base, and someone who is signed in" {
  play(() => {
    call = Server.planner.propose(4, 60, Fault.all)
    expect refusal(working_team(tanks: 7, down: [55]).ana, call)
      .starts_with("The planner needs a base.")
    expect anonymous().post_call(call).status() == 401
  })
}

test "the server itself refuses limits that are out of range, saying why" {
  (stops, steps, faults, why) = each(
    (0, 60, `"radio"`, "Enter 1 to 5 stops."),
    (6, 60, `"radio"`, "Enter 1 to 5 stops."),
    (4, 0, `"radio"`, "Enter 1 to 999 steps."),
    (4, 1000, `"radio"`, "Enter 1 to 999 steps."),
    (4, 60, "", "Tick at least one fault."),
  )

  play(() => {
    body = "\{\"most_stops\":{stops},\"most_steps\":{steps},\"faults\":[{faults}]}"
    reply = team_with_base(down: [55]).ana.post("/_calls/planner/propose", body)
    expect reply.status() == 400 and reply.body.contains(why)
  })
}
