import server/scenarios { wait }
import ./account { signed_in }
import ./main { play }
import ./team {
  confirm, march, release, remove_tanks, report_fault, report_working, take_claim, working_team,
}

with scenarios

test "a tank's history says who did what, and what it did to the count" {
  play(() => {
    team = working_team(tanks: 37, down: [55])
    take_claim(team.ana, [55])
    release(team.coordinator, 55)
    take_claim(team.bo, [55], march(4))
    confirm(team.bo, 55, "New battery")
    report_fault(team.ana, [56], :battery)
    remove_tanks(team.coordinator, [55])

    history = team.observer.send(Server.logbook.of_tank(55)).reversed()
    expect history.map(entry => entry.event) == [
      :added, :reported_working, :reported_down(:battery), :claimed(march(2)), :released,
      :claimed(march(4)), :confirmed, :removed,
    ]
    expect history.map(entry => entry.author).join(" ")
      == "Coordinator ana ana ana Coordinator bo bo Coordinator"
    expect history.map(entry => entry.change) == [0, 19, -7, 0, 0, 0, 7, -3]
    expect history[4].note == "The claim was ana's." and history[6].note == "New battery"
    expect history[1].tank_count == 37 and history[1].tanks.size == 3
  })
}

test "the second page starts where the first one ends" {
  play(() => {
    observer = working_team(tanks: 37).observer
    first = observer.send(Server.logbook.page(none))
    second = observer.send(Server.logbook.page(first.next))
    expect first.entries.size == 30 and second.entries.size == 8 and second.next is none
    expect Set.of((first.entries + second.entries).map(entry => entry.id)).size == 38
  })
}

test "the trend has each day's last count, and carries it over quiet days" {
  play(() => {
    team = working_team(tanks: 37, down: [55])
    wait(17h)  // It's still March 1 in Argentina.
    report_fault(team.ana, [56], :battery)
    wait(48h)
    report_working(team.ana, [55, 56])
    wait(24h)

    counts = team.ana.send(Server.logbook.trend())
    expect counts.map(count => (Int(count.day.day), count.hexagons))
      == [(1, 9), (2, 9), (3, 19), (4, 19)]
  })
}

test "the trend has the last 30 days, even if nothing has happened in them" {
  play(() => {
    _ = working_team(tanks: 37, down: [55])
    wait(24h * 40)
    counts = signed_in("olga").send(Server.logbook.trend())
    expect counts.size == 30 and counts[0].day == march(12) and counts.all(it => it.hexagons == 12)
  })
}
