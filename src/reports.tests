import server/scenarios { wait }
import ./main { play }
import ./team {
  as_seen, lay_out, new_team, refusal, remove_tanks, report_fault, report_working, tank,
}

with scenarios

test "a new tank is unreported until a technician says that it's working or down" {
  play(() => {
    team = new_team()
    lay_out(team, tanks: 7)
    report_working(team.ana, [55, 56])
    report_fault(team.bo, [56, 65], :radio, "No signal")

    statuses = [54, 55, 56, 65].map(number => tank(team.observer, number).status)
    expect statuses == [:unreported, :working, :down, :down]
    expect tank(team.observer, 65).fault == :radio and tank(team.observer, 65).note == "No signal"
  })
}

test "a second report corrects the fault, and keeps the time that the tank went down" {
  play(() => {
    team = new_team()
    lay_out(team, tanks: 1)
    report_fault(team.ana, [55], :battery)
    since = tank(team.ana, 55).since
    wait(5m)
    report_fault(team.bo, [55], :water_leak, "Wet ground")
    expect tank(team.ana, 55).fault == :water_leak and tank(team.ana, 55).since == since
  })
}

test "a report from a screen that's behind changes none of its tanks" {
  play(() => {
    team = new_team()
    lay_out(team, tanks: 7)
    behind = as_seen(team.ana, [55, 56])
    report_fault(team.bo, [56], :battery)
    expect team.ana.send(Server.reports.working(behind)) fails e and e.code == "changed_elsewhere"
    expect tank(team.ana, 55).status is :unreported and tank(team.ana, 56).status is :down
  })
}

test "each refusal of a report says why" {
  play(() => {
    team = new_team()
    lay_out(team, tanks: 7)
    report_working(team.ana, [55])
    expect refusal(team.ana, Server.reports.working(as_seen(team.ana, [56, 55])))
      == "T55 (55) is already reported working."
    expect tank(team.ana, 56).status is :unreported
    expect refusal(team.ana, Server.reports.working(as_seen(team.ana, [])))
      == "Choose at least one tank."
    expect refusal(team.ana, Server.reports.working(as_seen(team.ana, [56, 56])))
      == "Choose each tank only once."
    expect refusal(team.observer, Server.reports.working(as_seen(team.observer, [56])))
      == "Observers can look, but only technicians change a tank."

    gone = as_seen(team.ana, [56])
    remove_tanks(team.coordinator, [56])
    expect refusal(team.ana, Server.reports.working(gone)) == "There's no tank 56 in the array."
  })
}
