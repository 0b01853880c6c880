// Reports on any mix of tanks, against a plain model that's written from NOTES.md.
import server/scenarios { wait }
import ../share/tank_fields { Fault }
import ./logbook
import ./main { play }
import ./reports
import ./tanks { Tank }
import ./team { Team, as_seen, claiming, lay_out, new_team, refusal, report_working }

with scenarios

// With so few, tanks often share one.
table Known | fault: Fault {
  radio     | :radio
  leak      | :water_leak
  unknown   | :unknown
}

type Start = unreported | working | down(Known) | claimed(Known)
type Starts = List<Start> where 1 <= it.size <= 4

// The first few get the starts, and are chosen. The last is down too, and is never chosen.
const numbers: List<Int> = [45, 46, 54, 55, 65]

fn team_starting(starts: [Start]) -> Team {
  team = new_team()
  lay_out(team, 1)
  team.bo.send(Server.reports.down(as_seen(team.bo, [65]), :radio, "Not chosen"))
  for i, start in starts {
    number = numbers[i]
    if start is :working { report_working(team.bo, [number]) }
    if start is :down(known) | :claimed(known) {
      team.bo.send(Server.reports.down(as_seen(team.bo, [number]), known.fault, "About {number}"))
    }

    if start is :claimed(_) { team.bo.send(claiming([number])) }
  }

  wait(5m)
  team
}

// Each tank is as it was, down to the size of its history, unless it's `reported`. Those are in one
// new entry, and `is_right` is given each as it was and as it is.
fn expect_only(team: Team, before: [Tank], reported: [Int], is_right: fn(Tank, Tank) -> Bool) {
  for i, now in team.ana.send(Server.tanks.list()) {
    was = before[i]
    if reported.has(now.number) {
      expect is_right(was, now) and now.revision == was.revision + 1
    } else {
      expect now == was
    }
  }

  latest = team.ana.send(Server.logbook.page(none)).entries[0]
  expect (if latest.author == "ana" { latest.tank_count } else { 0 }) == reported.size
}

test "a report of a fault only replaces one that all the chosen tanks share" (
  starts: Starts,
  known: Known,
) {
  set_time_limit(5m)
  play(() => {
    (team, chosen) = (team_starting(starts), numbers[..starts.size])
    before = team.ana.send(Server.tanks.list())
    is_diagnosis = Known.all.any(one => starts.all(it => it == :down(one) or it == :claimed(one)))
    var reported = List<Int>()
    for i, start in starts {
      if is_diagnosis or start is :unreported | :working { reported.push(numbers[i]) }
    }

    status = team.ana.post_call(Server.reports.down(as_seen(team.ana, chosen), known.fault, "New"))
      .status()
    expect status == if reported.is_empty() { 400 } else { 200 }
    expect_only(team, before, reported, (was, now) => {
      (now.fault, now.note, now.visit) == (some(known.fault), "New", was.visit)
        and (now.since == was.since) == is_diagnosis
    })
  })
}
