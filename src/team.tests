// The people and the arrays that scenes start with, and the steps that they take.
import calls { CallError, Edit, ExportCall, Seen }
import test_tabs { BrowserTab }
import time
import server/scenarios { TestClient }
import ../share/hexagons { patch }
import ../share/shown_tank { Tank }
import ../share/tank_fields { Fault, Note }
import ./account { signed_in }
import ./board
import ./layout { NewTank, Position }
import ./people { invited }
import ./tanks
import ./visits
import ./reports

pub data Team { coordinator: TestClient, ana: TestClient, bo: TestClient, observer: TestClient }

// Ana and Bo are technicians. There are no tanks yet.
pub fn new_team() -> Team {
  Team {
    coordinator: signed_in("admin"),
    ana: invited("ana", :technician).0,
    bo: invited("bo", :technician).0,
    observer: invited("olga").0,
  }
}

// The arrays that scenes use are rings round one tank. Those of 7, 37 and 61 tanks have 1, 19 and
// 37 hexagons. Take the smallest that will do if a scene is played many times.
table rings_for(tanks: Int) -> Int? {
  1    => 0
  7    => 1
  37   => 3
  61   => 4
  else => none
}

// A tank's number says where it stands: 55 is the middle, 56 is a column east of it, and 65 is a
// row north. Its name is "T55". They all start unreported.
pub fn lay_out(team: Team, tanks: Int) {
  for site in patch(rings_for(tanks) else panic("no array has {tanks} tanks")) {
    number = 55 + 10 * site.row + site.column
    tank = NewTank { number, name: "T{number}", column: site.column, row: site.row }
    team.coordinator.send(Server.layout.add(tank))
  }
}

// Ana has reported every tank working, and then those in `down` down with a battery fault.
pub fn working_team(tanks: Int, down: [Int] = []) -> Team {
  team = new_team()
  lay_out(team, tanks)
  report_working(team.ana, team.ana.send(Server.tanks.list()).map(it => Int(it.number)))
  if not down.is_empty() { report_fault(team.ana, down, :battery) }
  team
}

// The same with 61 tanks, and the base just south of them.
pub fn team_with_base(down: [Int]) -> Team {
  team = working_team(tanks: 61, down: down)
  set_base(team, 0, -5)
  team
}

// The tank as this person would be shown it now.
pub fn tank(person: TestClient, number: Int) -> Tank {
  person.send(Server.tanks.list()).first_where(it => it.number == number) else panic("not listed")
}

pub fn as_seen(person: TestClient, numbers: [Int]) -> Seen<List<Tank>> {
  listed = person.send(Server.tanks.list())
  Seen.of(numbers.flat_map(number => listed.filter(it => it.number == number)))
}

pub fn report_working(person: TestClient, numbers: [Int]) {
  person.send(Server.reports.working(as_seen(person, numbers)))
}

pub fn report_fault(person: TestClient, numbers: [Int], fault: Fault, note: Note = "") {
  person.send(Server.reports.down(as_seen(person, numbers), fault, note))
}

// A scene starts on March 1.
pub fn march(day: Int) -> time.Date { time.Date.of(2027, 3, day) else panic("not a day in March") }

// A claim of the tanks as this person would be shown them now.
pub fn claiming(person: TestClient, numbers: [Int], day: time.Date = march(2)) -> ExportCall<()> {
  Server.visits.claim_tanks(as_seen(person, numbers), day)
}

pub fn take_claim(person: TestClient, numbers: [Int], day: time.Date = march(2)) {
  person.send(claiming(person, numbers, day))
}

pub fn reschedule(person: TestClient, number: Int, day: time.Date) {
  person.send(Server.visits.reschedule(Seen.of(tank(person, number)), day))
}

pub fn confirm(person: TestClient, number: Int, note: Note = "") {
  person.send(Server.visits.confirm(Seen.of(tank(person, number)), note))
}

pub fn release(person: TestClient, number: Int) {
  person.send(Server.visits.release(Seen.of(tank(person, number))))
}

pub fn remove_tanks(person: TestClient, numbers: [Int]) {
  person.send(Server.layout.remove(as_seen(person, numbers)))
}

// A move of the base from where this person would be shown it now.
pub fn setting_base(person: TestClient, column: Int, row: Int) -> ExportCall<Position?> {
  was = person.send(Server.board.overview()).base
    .map(it => Position { column: it.column, row: it.row })
  Server.layout.set_base(Edit.of(was, some(Position { column, row })))
}

pub fn set_base(team: Team, column: Int, row: Int) {
  _ = team.coordinator.send(setting_base(team.coordinator, column, row))
}

// What the person is told, or "" if the call works.
pub fn refusal<T: Owned>(person: TestClient, call: ExportCall<T>) -> Text {
  _ = person.send(call) catch CallError(error) { return error.message }
  ""
}

// Clicks each of these in turn.
pub fn press(tab: BrowserTab, labels: [Text]) {
  for label in labels { tab.click(label) }
}
