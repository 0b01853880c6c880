// Reports on every mix of up to three tanks, against a plain model that's written from NOTES.md.
import calls { ExportCall, Seen }
import server/scenarios { wait }
import ../share/shown_tank { Tank }
import ../share/tank_fields { Fault }
import ./layout
import ./logbook
import ./main { play }
import ./reports
import ./tanks
import ./team { Team, as_seen, new_team, release, report_fault, report_working, take_claim }

with scenarios

const known: List<Fault> = [:water_leak, :unknown]

type Start = unreported | working | down(Fault) | claimed(Fault)

fn mixes(size: Int) -> List<List<Start>> {
  if size == 0 { return [[]] }
  var starts: List<Start> = [:unreported, :working]
  for fault in known { starts.extend([Start.down(fault), :claimed(fault)]) }
  mixes(size - 1).flat_map(mix => starts.map(start => mix + [start]))
}

// Lays out the array afresh. Tanks 1, 2 and 3 get the starts. Tank 4 leaks, and is never chosen.
fn start_over(team: Team, starts: [Start]) {
  for tank in team.bo.send(Server.tanks.list()) {
    if tank.status is :claimed { release(team.bo, tank.number) }
  }

  earlier = team.coordinator.send(Server.tanks.list())
  if not earlier.is_empty() {
    team.coordinator.send(Server.layout.remove(Seen.of(earlier)))
  }

  list = "number,name,column,row\n1,A,1,0\n2,B,2,0\n3,C,3,0\n4,D,4,0"
  _ = team.coordinator.send(Server.layout.add_list(list))
  report_fault(team.bo, [4], :water_leak, "Not chosen")
  for i, start in starts {
    number = i + 1
    if start is :working { report_working(team.bo, [number]) }
    if start is :down(fault) | :claimed(fault) {
      report_fault(team.bo, [number], fault, "About {number}")
    }

    if start is :claimed(_) { take_claim(team.bo, [number]) }
  }

  wait(1s)
}

fn numbers_where(starts: [Start], is_wanted: fn(Start) -> Bool) -> List<Int> {
  var numbers = List<Int>()
  for i, start in starts {
    if is_wanted(start) { numbers.push(i + 1) }
  }

  numbers
}

// Ana makes the call, which is refused if `reported` is empty. Those tanks are in one new entry,
// and `is_right` is given each as it was and as it is. The rest are untouched, as are their
// histories.
fn expect_report(
  team: Team,
  call: ExportCall<()>,
  reported: [Int],
  is_right: fn(Tank, Tank) -> Bool,
) {
  before = team.ana.send(Server.tanks.list())
  expect team.ana.post_call(call).status() == if reported.is_empty() { 400 } else { 200 }
  for i, now in team.ana.send(Server.tanks.list()) {
    was = before[i]
    if reported.has(now.number) {
      expect is_right(was, now) and now.revision == was.revision + 1
    } else {
      expect now == was
    }
  }

  latest = team.ana.send(Server.logbook.page(none)).entries[0]
  expect (if latest.author == "ana" { latest.tank_count } else { 0 }) == reported.size
}

test "a report of a fault only replaces one that all the chosen tanks share" {
  set_time_limit(5m)
  (size, fault) = (each(1..=3), each(Fault.radio, :water_leak))
  play(() => {
    team = new_team()
    for starts in mixes(size) {
      start_over(team, starts)
      is_diagnosis = known.any(one => starts.all(it => it == :down(one) or it == :claimed(one)))
      reported = numbers_where(starts, it => is_diagnosis or it is :unreported | :working)
      call = Server.reports.down(as_seen(team.ana, numbers_where(starts, _ => true)), fault, "New")
      expect_report(team, call, reported, (was, now) => {
        (now.fault, now.note, now.visit) == (some(fault), "New", was.visit)
          and (now.since == was.since) == is_diagnosis
      })
    }
  })
}

// The page leaves out the tanks that are claimed or working.
fn is_covered(start: Start) -> Bool { start is :unreported | :down(_) }

test "tanks are only reported working with no question if they have one fault or none" {
  set_time_limit(5m)
  size = each(1..=3)
  play(() => {
    team = new_team()
    for starts in mixes(size) {
      start_over(team, starts)
      has_several = known.count(fault => starts.has(:down(fault))) > 1
      reported = numbers_where(starts, it => is_covered(it) and not has_several)
      call = Server.reports.working(as_seen(team.ana, numbers_where(starts, is_covered)))
      expect_report(team, call, reported, (_, now) => now.status is :working)
    }
  })
}

test "just the faults that someone says are over are cleared, and there has to be one" {
  set_time_limit(5m)
  answers: List<List<Fault>> = [[], [:water_leak], [:unknown, :radio], known]
  (size, over) = (each(1..=3), answers[each(0..4)])
  play(() => {
    team = new_team()
    for starts in mixes(size) {
      start_over(team, starts)
      is_answered = over.any(fault => starts.has(:down(fault)))
      reported = numbers_where(starts, it => {
        is_answered and (it is :unreported or over.any(fault => it == :down(fault)))
      })

      call = Server.reports.faults_over(as_seen(team.ana, numbers_where(starts, is_covered)), over)
      expect_report(team, call, reported, (_, now) => now.status is :working)
    }
  })
}
