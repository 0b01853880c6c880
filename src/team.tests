// The people and the small array that most scenes start with.
import calls { CallError, Edit, ExportCall, Seen }
import time
import server/scenarios { TestClient }
import ../share/hexagons { patch }
import ../share/tank_fields { Fault, Note }
import ./account { signed_in }
import ./board
import ./layout { NewTank, Position }
import ./people { invited }
import ./tanks { Tank }
import ./visits
import ./reports

pub data Team { coordinator: TestClient, ana: TestClient, bo: TestClient, observer: TestClient }

// Ana and Bo are technicians. There are no tanks yet.
pub fn new_team() -> Team {
  Team {
    coordinator: signed_in("admin"),
    ana: invited("ana", :technician).0,
    bo: invited("bo", :technician).0,
    observer: invited("olga").0,
  }
}

// A tank's number says where it stands: 55 is the middle, 56 is a column east of it, and 65 is a
// row north. Its name is "T55".
pub fn lay_out(team: Team, rings: Int) {
  for site in patch(rings) {
    number = 55 + 10 * site.row + site.column
    tank = NewTank { number, name: "T{number}", column: site.column, row: site.row }
    team.coordinator.send(Server.layout.add(tank))
  }
}

// An array of 37 tanks and 19 hexagons, in which everything works but the tanks in `down`.
pub fn working_team(down: [Int] = []) -> Team { team_with_array(3, down) }

// The same with a single hexagon, for a scene that's played many times.
pub fn small_team(down: [Int]) -> Team { team_with_array(1, down) }

// An array of 61 tanks, with the base just south of it.
pub fn team_with_base(down: [Int]) -> Team {
  team = team_with_array(4, down)
  set_base(team, 0, -5)
  team
}

pub fn team_with_array(rings: Int, down: [Int]) -> Team {
  team = new_team()
  lay_out(team, rings)
  report_working(team.ana, team.ana.send(Server.tanks.list()).map(it => Int(it.number)))
  if not down.is_empty() { report_down(team.ana, down) }
  team
}

// The tank as this person would be shown it now.
pub fn tank(person: TestClient, number: Int) -> Tank {
  person.send(Server.tanks.list()).first_where(it => it.number == number) else panic("not listed")
}

pub fn as_seen(person: TestClient, numbers: [Int]) -> Seen<List<Tank>> {
  listed = person.send(Server.tanks.list())
  Seen.of(numbers.flat_map(number => listed.filter(it => it.number == number)))
}

pub fn report_working(person: TestClient, numbers: [Int]) {
  person.send(Server.reports.working(as_seen(person, numbers)))
}

pub fn report_down(person: TestClient, numbers: [Int]) {
  person.send(Server.reports.down(as_seen(person, numbers), :battery, ""))
}

pub fn report_fault(person: TestClient, numbers: [Int], fault: Fault, note: Note = "") {
  person.send(Server.reports.down(as_seen(person, numbers), fault, note))
}

// A scene starts on March 1.
pub fn march(day: Int) -> time.Date { time.Date.of(2027, 3, day) else panic("not a day in March") }

// A claim of the tanks as this person would be shown them now.
pub fn claiming(person: TestClient, numbers: [Int], day: time.Date = march(2)) -> ExportCall<()> {
  Server.visits.claim_tanks(as_seen(person, numbers), day)
}

pub fn take_claim(person: TestClient, numbers: [Int], day: time.Date = march(2)) {
  person.send(claiming(person, numbers, day))
}

pub fn confirm(person: TestClient, number: Int) {
  person.send(Server.visits.confirm(Seen.of(tank(person, number)), ""))
}

pub fn release(person: TestClient, number: Int) {
  person.send(Server.visits.release(Seen.of(tank(person, number))))
}

// A move of the base from where this person would be shown it now.
pub fn setting_base(person: TestClient, column: Int, row: Int) -> ExportCall<Position?> {
  was = person.send(Server.board.overview()).base
    .map(it => Position { column: it.column, row: it.row })
  Server.layout.set_base(Edit.of(was, some(Position { column, row })))
}

pub fn set_base(team: Team, column: Int, row: Int) {
  _ = team.coordinator.send(setting_base(team.coordinator, column, row))
}

// What the person is told, or "" if the call works.
pub fn refusal<T: Owned>(person: TestClient, call: ExportCall<T>) -> Text {
  _ = person.send(call) catch CallError(error) { return error.message }
  ""
}
