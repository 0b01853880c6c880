// These tests break each rule in `State.rules` on purpose. The mutations never do, so nothing else
// would notice if a rule were weakened or removed. Each names the rule that it expects to break,
// since another that refused the same change would hide that.

import ./team { march }

table Person  | role: Role {
  coordinator | :coordinator
  ana         | :technician
  bo          | :technician
  olga        | :observer
}

// A fake's ids are the same each time.
fn accounts() -> members.Members {
  var tx = saved_state.fake_tx("", Moment.epoch())
  for person in Person.all {
    added = members.add_account(edit tx, person.email(), members.no_password(), database)
    members.set_role(edit tx, added.id, person.role.rank(), members.allowed_by_app(), database)
  }

  tx.members
}

fn Person.email(self) -> Text { "{@name}@example.com" }

fn Person.id(self) -> Text {
  everyone = (accounts() catch _ { panic("they can be added") }).list().items
  everyone.first_where(it => it.name == @email())?.id else panic("they were added")
}

fn visit_by(holder: Person, day: Int = 1) -> Visit {
  Visit { holder_id: holder.id(), day: march(day) }
}

fn down(visit: Visit?) -> Condition {
  :down(Outage { fault: :battery, note: "", since: Moment.epoch(), visit })
}

fn entry_by(author: Person) -> Entry {
  numbers: List<TankNumber> = [1, 2, 3, 9]
  tanks = numbers.map(number => Mention { number, name: "Tank" })
  Entry {
    at: Moment.epoch(),
    author_id: author.id(),
    event: :edited,
    tanks,
    note: "",
    hexagons: 0,
    change: 0,
  }
}

// It's March 5. Tank 1 is unreported, 2 is down, and 3 has Ana's claim, for a day that has passed.
// Returns the first rule that the change breaks, or "".
fn broken_by_change(user: Person, change: fn(edit State, edit saved_state.Tx)) -> Text {
  var before = State {}
  before.tanks.insert(1, Tank { name: "Alba", column: 0, row: 0 })
  before.tanks.insert(2, Tank { name: "Beto", column: 1, row: 0, condition: down(none) })
  before.tanks.insert(3, Tank { name: "Cora", column: 2, row: 0, condition: down(visit_by(:ana)) })
  before.logbook.insert("first", entry_by(:coordinator))
  var after = copy before
  var tx = saved_state.fake_tx(user.id(), march(5).start_of_day() + 12h, user.role.rank())
  tx.members = accounts()
  change(edit after, edit tx)
  saved_state.run_rules(before, after, edit tx)
  if tx.broken_rule is some(rule) { "{rule.text()}" } else { "" }
}

// The same for an edit that's put in the logbook.
fn broken_by(user: Person, make_edit: fn(edit State)) -> Text {
  broken_by_change(user, (db, _) => {
    make_edit(edit db)
    db.logbook.insert("second", entry_by(user))
  })
}

fn set_condition(edit db: State, number: TankNumber, condition: Condition) {
  _ = db.tanks.update(number, tank => { tank.condition = condition })
}

fn rename(edit db: State, number: TankNumber) {
  _ = db.tanks.update(number, tank => { tank.name = "Renamed" })
}

fn move(edit db: State, number: TankNumber) {
  _ = db.tanks.update(number, tank => { tank.row = 5 })
}

const working = Condition.working(Moment.epoch())
const new_tank = Tank { name: "New", column: 9, row: 9 }

test "only a coordinator sets someone else's name" {
  user = each(Person.ana, :bo, :coordinator)
  expected = if user is :bo { "only a coordinator sets someone else's name" } else { "" }
  expect broken_by_change(user, (db, _) => db.names.put(Person.ana.id(), "Ana")) == expected
}

test "only a coordinator changes the layout" {
  user = each(Person.coordinator, :ana, :olga)
  expected = if user is :coordinator { "" } else { "only a coordinator changes the layout" }
  expect broken_by(user, db => db.tanks.put(9, new_tank)) == expected
  expect broken_by(user, db => db.tanks.remove(1)) == expected
  expect broken_by(user, db => move(edit db, 1)) == expected
  expect broken_by(user, db => rename(edit db, 1)) == expected
}

test "an observer reports and claims nothing" {
  rule = "an observer reports and claims nothing"
  expect broken_by(:ana, db => set_condition(edit db, 1, working)) == ""
  expect broken_by(:olga, db => set_condition(edit db, 1, working)) == rule
  expect broken_by(:olga, db => set_condition(edit db, 2, down(visit_by(:olga, 5)))) == rule
}

test "only one technician holds a tank's claim" {
  rule = "only one technician holds a tank's claim"
  expect broken_by(:bo, db => set_condition(edit db, 2, down(visit_by(:bo, 5)))) == ""
  expect broken_by(:bo, db => set_condition(edit db, 2, down(visit_by(:ana, 5)))) == rule
  expect broken_by(:bo, db => set_condition(edit db, 1, down(visit_by(:bo, 5)))) == rule
  anyone = each(Person.ana, :bo, :coordinator)
  expect broken_by(anyone, db => set_condition(edit db, 3, down(visit_by(:bo, 5)))) == rule
}

test "only its holder confirms or changes a claim, though a coordinator can release it" {
  (user, rule) =
    (each(Person.ana, :bo, :coordinator), "only its holder confirms or changes a claim")
  (unless_holder, if_rival) =
    (if user is :ana { "" } else { rule }, if user is :bo { rule } else { "" })
  expect broken_by(user, db => set_condition(edit db, 3, working)) == unless_holder
  expect broken_by(user, db => set_condition(edit db, 3, down(visit_by(:ana, 6)))) == unless_holder
  expect broken_by(user, db => set_condition(edit db, 3, down(none))) == if_rival
}

test "a claimed tank isn't moved or removed" {
  rule = "a claimed tank isn't moved or removed"
  expect broken_by(:coordinator, db => rename(edit db, 3)) == ""
  expect broken_by(:coordinator, db => move(edit db, 3)) == rule
  expect broken_by(:coordinator, db => db.tanks.remove(3))
    == "only its holder confirms or changes a claim"
}

type Departure = demoted | disabled | removed

fn depart(edit tx: saved_state.Tx, person: Person, how: Departure) {
  (id, permission) = (person.id(), members.allowed_by_app())
  match how {
    :demoted => members.set_role(edit tx, id, Role.observer.rank(), permission, database)
    :disabled => members.disable(edit tx, id, permission, database)
    :removed => members.remove_account(edit tx, id, permission, database)
  }
}

test "a claim is only held by someone who can confirm it" {
  how = each(Departure.demoted, :disabled, :removed)
  expect broken_by_change(:coordinator, (_, tx) => depart(edit tx, :bo, how)) == ""
  expect broken_by_change(:coordinator, (_, tx) => depart(edit tx, :ana, how))
    == "a claim is only held by someone who can confirm it"
}

test "no visit is planned for a day that has passed" {
  rule = "no visit is planned for a day that has passed"
  expect broken_by(:bo, db => set_condition(edit db, 2, down(visit_by(:bo, 4)))) == rule
  expect broken_by(:ana, db => set_condition(edit db, 3, down(visit_by(:ana, 4)))) == rule
}

test "every change to a tank is in the logbook" {
  rule = "every change to a tank is in the logbook"
  expect broken_by_change(:ana, (db, _) => set_condition(edit db, 1, down(none))) == rule
  expect broken_by(:coordinator, db => db.tanks.put(8, new_tank)) == rule
}

test "the logbook is only added to, in the user's own name" {
  rule = "the logbook is only added to, in the user's own name"
  expect broken_by(:ana, db => db.logbook.put("more", entry_by(:ana))) == ""
  expect broken_by(:bo, db => db.logbook.put("more", entry_by(:ana))) == rule
  expect broken_by(:coordinator, db => db.logbook.remove("first")) == rule
  reworded = Entry { ..entry_by(:coordinator), note: "Never happened" }
  expect broken_by(:coordinator, db => db.logbook.put("first", reworded)) == rule
}
