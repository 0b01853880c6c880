// Plays generated steps on the server, and on a plain model that's written from NOTES.md. The
// proofs would hold of a server that refused everything, so this expects each step to be accepted
// exactly when the notes allow it.
import calls { Edit, ExportCall, Seen }
import time
import server/scenarios { TestClient, kill, start, wait }
import ../share/grid { Site }
import ../share/shown_tank { Tank }
import ../share/tank_fields { Fault, TankNumber }
import ./account { UserName, signed_in }
import ./board
import ./layout { NewTank, Placement }
import ./logbook
import ./main { play }
import ./people { id_of }
import ./ranking
import ./reports
import ./roles { Role }
import ./tanks
import ./team { march, reschedule, take_claim, working_team }
import ./visits

type Person = admin | ana | bo

// Steps are about three tanks of a single hexagon, whose other four always work.
table Which | number: TankNumber | column: Int {
  west      | 54                 | -1
  middle    | 55                 | 0
  east      | 56                 | 1
}

// In days from today.
table When  | days: Int {
  today     | 0
  tomorrow  | 1
  yesterday | -1
}

type Deed =
  | report_working
  | say_faults_are_over
  | report_down
  | take_claim(When)
  | reschedule(When)
  | confirm
  | release
  | move
  | remove
  | add

type Step =
  | act(Person, Deed, Which)
  | by_holder(Deed, Which)
  | claim_pair(Person, Which, Which)
  | set_role(Person, Role)
  | disable_for_a_while(Person)
  | take_name_of(Person, Person)
  | rename(Person, Person)
  | next_day
  | crash

// With the ten entries that the scene starts with, the logbook still fits on one page.
type Steps = List<Step> where it.size <= 20

// ## The model

type Condition = unreported | working | down | claimed(holder: Person, day: Int)

// A tank that's moved goes to a site far from the hexagon, or back from there.
data Row { condition: Condition, is_away: Bool = false }

data Model {
  rows: Map<Which, Row>,
  roles: List<Role> = [:coordinator, :technician, :technician],
  names: List<Text> = ["Coordinator", "ana", "bo"],
  today: Int = 1,
}

fn Model.holder(self, which: Which) -> Person? {
  if @rows.get(which)?.condition is some(:claimed(holder, _)) { holder } else { none }
}

// Returns false, and changes nothing, if the deed isn't allowed.
fn Model.act(edit self, person: Person, deed: Deed, which: Which) -> Bool {
  (role, holder) = (@roles[Int(person)], @holder(which))
  if role is :observer { return false }
  if deed is :move | :remove | :add and role is not :coordinator { return false }
  var row = @rows.get(which) else {
    if deed is :add { @rows[which] = Row { condition: :unreported } }
    return deed is :add
  }

  match deed {
    :report_working if row.condition is :unreported | :down => row.condition = :working
    :say_faults_are_over if row.condition is :down => row.condition = :working
    :report_down => if holder is none { row.condition = :down }
    :take_claim(when) if row.condition is :down and when.days >= 0 =>
      row.condition = :claimed(person, @today + when.days)
    :reschedule(when) if holder == person and when.days >= 0 =>
      row.condition = :claimed(person, @today + when.days)
    :confirm if holder == person => row.condition = :working
    :release if holder == person or (holder is not none and role is :coordinator) =>
      row.condition = :down
    :move if holder is none => row.is_away = not row.is_away
    :remove if holder is none => {
      _ = @rows.swap_remove(which)
      return true
    }
    else => return false
  }

  @rows[which] = row
  true
}

fn Model.free_claims_of(edit self, person: Person) {
  for which in Which.all {
    if @holder(which) == person { @rows[which].condition = :down }
  }
}

// The count if these tanks were repaired.
fn Model.count(self, repaired: [Which] = []) -> Int {
  Int(Which.all.all(which => {
    @rows.get(which) is some(row)
      and not row.is_away
      and (row.condition is :working or repaired.has(which))
  }))
}

fn Model.statuses(self) -> List<Text> {
  Which.all.filter_map(which => @rows.get(which).map(row => match row.condition {
    :claimed(holder, day) => "{which.number} claimed by {@names[Int(holder)]} for {march(day)}"
    :unreported => "{which.number} unreported"
    :working => "{which.number} working"
    :down => "{which.number} down"
  }))
}

fn Model.repairs(self) -> List<Text> {
  down = Which.all.filter(it => @rows.get(it)?.condition is some(:down | :claimed(_, _)))
  var repairs = down.map(which => "{which.number}: {@count([which])}")
  if down is [a, b] and @count([a, b]) == 1 { repairs.push("{a.number}+{b.number}: 1") }
  repairs.sorted()
}

// ## The server

fn status_of(tank: Tank) -> Text {
  visit = tank.visit else return "{tank.number} {tank.status.name}"
  "{tank.number} {tank.status.name} by {visit.holder} for {visit.day}"
}

// A refusal has to be the mutation's own, and not a 500 from a rule or a panic.
fn is_accepted<T: Owned>(client: TestClient, call: ExportCall<T>) -> Bool {
  status = client.post_call(call).status()
  expect status is 200 | 400 | 403 | 404
  status == 200
}

fn day_of_march(day: Int) -> time.Date { march(1).plus_days(day - 1) else never }

// A tank that has been removed is made up.
fn look_at(client: TestClient, which: Which) -> Tank {
  (number, site) = (which.number, Site { column: which.column, row: 0 })
  client.send(Server.tanks.list()).first_where(it => it.number == number)
    else Tank { number, name: "T{number}", site, allowed: [] }
}

fn attempt(client: TestClient, deed: Deed, which: Which, today: Int) -> Bool {
  attempt_as_seen(client, deed, which, look_at(client, which), today)
}

fn attempt_as_seen(client: TestClient, deed: Deed, which: Which, tank: Tank, today: Int) -> Bool {
  (number, name) = (which.number, "T{which.number}")
  (one, list) = (Seen.of(tank), Seen.of(List.filled(1, tank)))
  match deed {
    :report_working => is_accepted(client, Server.reports.working(list))
    :say_faults_are_over => is_accepted(client, Server.reports.faults_over(list, Fault.all))
    :report_down => is_accepted(client, Server.reports.down(list, :radio, ""))
    :take_claim(when) =>
      is_accepted(client, Server.visits.claim_tanks(list, day_of_march(today + when.days)))
    :reschedule(when) =>
      is_accepted(client, Server.visits.reschedule(one, day_of_march(today + when.days)))
    :confirm => is_accepted(client, Server.visits.confirm(one, ""))
    :release => is_accepted(client, Server.visits.release(one))
    :move => {
      was = Placement { name, column: which.column, row: tank.site.row }
      is_accepted(client, Server.layout.update(number, Edit.of(was, Placement {
        ..was,
        row: 9 - was.row,
      })))
    }
    :remove => is_accepted(client, Server.layout.remove(list))
    :add =>
      is_accepted(client, Server.layout.add(NewTank { number, name, column: which.column, row: 0 }))
  }
}

fn take_step(edit model: Model, edit clients: List<TestClient>, step: Step) {
  match step {
    :act(person, deed, which) => expect attempt(clients[Int(person)], deed, which, model.today)
      == model.act(person, deed, which)
    :by_holder(deed, which) =>
      take_step(edit model, edit clients, :act(model.holder(which) else :admin, deed, which))
    :claim_pair(person, a, b) => {
      var both = copy model
      is_allowed =
        both.act(person, :take_claim(:today), a) and both.act(person, :take_claim(:today), b)
      if is_allowed { model = both }
      pair = [a, b].map(which => look_at(clients[Int(person)], which))
      call = Server.visits.claim_tanks(Seen.of(pair), march(model.today))
      expect is_accepted(clients[Int(person)], call) == is_allowed
    }
    :set_role(person, role) => {
      call = Server.people.set_role(id_of(clients[0], person.name), role)
      expect is_accepted(clients[0], call) == (person is not :admin)
      if person is :admin { return }
      model.roles[Int(person)] = role
      if role is :observer { model.free_claims_of(person) }
    }
    :disable_for_a_while(person) => {
      id = id_of(clients[0], person.name)
      expect is_accepted(clients[0], Server.people.set_disabled(id, true)) == (person is not :admin)
      if person is :admin { return }
      model.free_claims_of(person)
      clients[0].send(Server.people.set_disabled(id, false))
      clients[Int(person)] = signed_in(person.name)
    }
    :take_name_of(person, other) => {
      name = UserName.of(model.names[Int(other)]) else never
      expect is_accepted(clients[Int(person)], Server.account.rename(name))
      model.names[Int(person)] = name
    }
    :rename(user, person) => {
      name = UserName.of("named by {user.name}") else never
      call = Server.people.rename(id_of(clients[0], person.name), name)
      is_allowed = model.roles[Int(user)] is :coordinator
      expect is_accepted(clients[Int(user)], call) == is_allowed
      if is_allowed { model.names[Int(person)] = name }
    }
    :next_day => {
      wait(24h)
      model.today += 1
    }
    :crash => {
      kill()
      start([])
    }
  }
}

fn expect_same(model: Model, observer: TestClient) {
  shown = observer.send(Server.board.overview())
  expect shown.tanks.filter(tank => 54 <= tank.number <= 56).map(status_of) == model.statuses()
  expect shown.today == march(model.today) and shown.complete.size == model.count()
  claimed = Which.all.filter(which => model.holder(which) is not none)
  expect shown.claimed_gain == model.count(claimed) - model.count()
  expect shown.repairs.map(ranking.summary).sorted() == model.repairs()

  // The logbook's ups and downs add up to the count, as does the chart's last bar.
  entries = observer.send(Server.logbook.page(none)).entries
  expect entries.sum(entry => entry.change) == model.count()
  expect observer.send(Server.logbook.trend()).last()?.hexagons == model.count()
}

test "the server allows just what the notes do, and shows what came of it" (steps: Steps)
    with scenarios {
  set_time_limit(5m)
  play(() => {
    team = working_team(tanks: 7, down: [55, 56])
    var clients: List<TestClient> = [team.coordinator, team.ana, team.bo]
    var model = Model {
      rows: Map.of(
        Which.all,
        which => (which, Row { condition: if which is :west { :working } else { :down } }),
      ),
    }

    for step in [Step.act(:ana, :take_claim(:tomorrow), :middle)] + steps {
      take_step(edit model, edit clients, step)
      expect_same(model, team.observer)
    }
  })
}

// ## Decisions that arrive late

// Most deeds are refused, so a shorter run would seldom do anything and then undo it.
type Deeds = List<Deed> where 20 <= it.size <= 30

const decisions: List<Deed> = [
  :report_working, :say_faults_are_over, :report_down, :take_claim(:today), :reschedule(:today),
  :confirm, :release, :remove,
]

test "a decision is refused if anything has been done to its tank since it was seen" (deeds: Deeds)
    with scenarios {
  set_time_limit(5m)
  play(() => {
    admin = working_team(tanks: 7, down: [55, 56]).coordinator
    var earlier_looks = List<Tank>()
    for deed in deeds {
      seen = look_at(admin, :middle)
      if not attempt_as_seen(admin, deed, :middle, seen, today: 1) { continue }
      earlier_looks.push(seen)
      for outdated in earlier_looks {
        for late in decisions {
          expect not attempt_as_seen(admin, late, :middle, outdated, today: 1)
        }
      }
    }
  })
}

test "a decision isn't refused for what has been done to another tank" (deeds: Deeds)
    with scenarios {
  set_time_limit(5m)
  play(() => {
    admin = working_team(tanks: 7, down: [55, 56]).coordinator
    seen = look_at(admin, :middle)
    for deed in deeds { _ = attempt(admin, deed, :east, today: 1) }
    expect attempt_as_seen(admin, :report_working, :middle, seen, today: 1)
  })
}

// ## Histories

test "a tank's history has just what has been done to it since it was added" (deeds: Deeds)
    with scenarios {
  set_time_limit(5m)
  play(() => {
    admin = working_team(tanks: 7, down: [55, 56]).coordinator
    var own_ids = admin.send(Server.logbook.of_tank(55)).map(entry => copy entry.id)
    for deed in deeds + [Deed.release, :remove, :add] + deeds {
      if not attempt(admin, deed, :middle, today: 1) { continue }
      if deed is :add { own_ids.clear() }
      own_ids.insert(0, copy admin.send(Server.logbook.page(none)).entries[0].id)
      history = admin.send(Server.logbook.of_tank(55))
      expect history.map(entry => copy entry.id) == own_ids[..min(own_ids.size, 30)]

      // The logbook links a name to the tank only if it's still that one.
      for entry in admin.send(Server.logbook.page(none)).entries {
        for named in entry.tanks.filter(it => it.number == 55) {
          expect named.is_removed == (deed is :remove or not own_ids.has(entry.id))
        }
      }
    }
  })
}
