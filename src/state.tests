// These tests break each rule in `State.rules` on purpose. The mutations never do, so nothing else
// would notice if a rule were weakened or removed. Each names the rule that it expects to break,
// since another that refused the same change would hide that.

import ./team { march }

table Person  | role: Role {
  coordinator | :coordinator
  ana         | :technician
  bo          | :technician
  olga        | :observer
  pia         | :observer
}

// A fake's ids are the same each time.
fn accounts() -> members.Members {
  var tx = saved_state.fake_tx("", Moment.epoch())
  for person in Person.all {
    added = members.add_account(edit tx, person.email(), members.no_password(), database)
    members.set_role(edit tx, added.id, person.role.rank(), members.allowed_by_app(), database)
  }

  tx.members
}

fn Person.email(self) -> Text { "{@name}@example.com" }

fn Person.id(self) -> Text {
  everyone = (accounts() catch _ { panic("they can be added") }).list().items
  everyone.first_where(it => it.name == @email())?.id else panic("they were added")
}

fn visit_by(holder: Person, day: Int = 1) -> Visit {
  Visit { holder_id: holder.id(), day: march(day) }
}

fn down(visit: Visit?) -> Condition {
  :down(Outage { fault: :battery, note: "", since: Moment.epoch(), visit })
}

const noon = march(5).start_of_day() + 12h

// It says that the count is still 1.
fn entry_by(author: Person, event: Event, tanks: List<Mention> = []) -> Entry {
  Entry { at: noon, author_id: author.id(), event, tanks, note: "", hexagons: 1, change: 0 }
}

// Tank 1 is unreported, 2 is down, and 3 has Ana's claim, for a day that has passed. Further off,
// 10 to 16 are a complete hexagon.
fn array() -> State {
  var db = State {}
  db.tanks.insert(1, Tank { name: "Alba", column: 0, row: 0 })
  db.tanks.insert(2, Tank { name: "Beto", column: 1, row: 0, condition: down(none) })
  db.tanks.insert(3, Tank { name: "Cora", column: 2, row: 0, condition: down(visit_by(:ana)) })
  for i, site in (Site { column: 20, row: 20 }).hexagon() {
    db.tanks.insert(10 + i, Tank {
      name: "Far",
      column: site.column,
      row: site.row,
      condition: working,
    })
  }

  db.logbook.insert("first", entry_by(:coordinator, :added))
  db
}

// Returns the first rule that a change breaks, or "". It's made at noon on March 5.
fn broken_by_change(user: Person, change: fn(edit State, edit saved_state.Tx)) -> Text {
  broken_from(array(), user, change)
}

fn broken_from(before: State, user: Person, change: fn(edit State, edit saved_state.Tx)) -> Text {
  var after = copy before
  var tx = saved_state.fake_tx(user.id(), noon, user.role.rank())
  tx.members = accounts()
  change(edit after, edit tx)
  saved_state.run_rules(before, after, edit tx)
  if tx.broken_rule is some(rule) { "{rule.text()}" } else { "" }
}

// The same for giving one tank a new row, or none, and putting that in the logbook as `event`.
fn broken_by(user: Person, event: Event, number: TankNumber, tank: Tank?) -> Text {
  broken_by_change(user, (db, _) => {
    name = tank?.name else saved(number).name
    if tank is some(row) { db.tanks.put(number, row) } else { db.tanks.remove(number) }
    db.logbook.insert("second", entry_by(user, event, [Mention { number, name }]))
  })
}

fn saved(number: TankNumber) -> Tank { array().tanks.get(number) else panic("no such tank") }

fn broken_by_condition(
  user: Person,
  event: Event,
  number: TankNumber,
  condition: Condition,
) -> Text {
  broken_by(user, event, number, Tank { ..saved(number), condition })
}

fn broken_by_claim(user: Person, number: TankNumber, holder: Person, day: Int) -> Text {
  event: Event = if number == 3 { :rescheduled(march(day)) } else { :claimed(march(day)) }
  broken_by_condition(user, event, number, down(visit_by(holder, day)))
}

fn renamed(number: TankNumber) -> Tank { Tank { ..saved(number), name: "Renamed" } }
fn moved(number: TankNumber) -> Tank { Tank { ..saved(number), row: 5 } }

const working = Condition.working(Moment.epoch())
const new_tank = Tank { name: "New", column: 9, row: 9 }

test "only a coordinator sets someone else's name" {
  user = each(Person.ana, :bo, :coordinator)
  expected = if user is :bo { "only a coordinator sets someone else's name" } else { "" }
  expect broken_by_change(user, (db, _) => db.names.put(Person.ana.id(), "Ana")) == expected
}

test "an entry keeps the name that its author had then" {
  (id, rule) = (Person.coordinator.id(), "an entry keeps the name that its author had then")
  var before = array()
  before.names.put(id, "Coordinator")
  expect broken_from(before, :coordinator, (db, _) => db.names.put(id, "Inés")) == rule
  expect broken_from(before, :coordinator, (db, _) => db.names.remove(id)) == rule
  expect broken_from(before, :ana, (db, _) => db.former_names.put((id, "first"), "Bo")) == rule
  expect broken_from(before, :coordinator, (db, _) => {
    db.former_names.put((id, "first"), "Coordinator")
    db.names.put(id, "Inés")
  }) == ""

  before.former_names.put((id, "first"), "Admin")
  expect broken_from(before, :coordinator, (db, _) => db.former_names.remove((id, "first"))) == rule
}

test "only a coordinator changes the layout" {
  user = each(Person.coordinator, :ana, :olga)
  expected = if user is :coordinator { "" } else { "only a coordinator changes the layout" }
  expect broken_by(user, :added, 9, new_tank) == expected
  expect broken_by(user, :removed, 1, none) == expected
  expect broken_by(user, :edited, 1, moved(1)) == expected
  expect broken_by(user, :edited, 1, renamed(1)) == expected
}

test "only a coordinator sets the base" {
  user = each(Person.coordinator, :ana, :olga)
  expected = if user is :coordinator { "" } else { "only a coordinator sets the base" }
  var before = array()
  before.base = each(none, some(Base { column: 9, row: 9 }))
  expect broken_from(before, user, (db, _) => db.base = Base { column: 0, row: 0 }) == expected
}

test "an observer reports and claims nothing" {
  rule = "an observer reports and claims nothing"
  expect broken_by_condition(:ana, :reported_working, 1, working) == ""
  expect broken_by_condition(:olga, :reported_working, 1, working) == rule
  expect broken_by_claim(:olga, 2, holder: :olga, day: 5) == rule
}

test "only one technician holds a tank's claim" {
  rule = "only one technician holds a tank's claim"
  expect broken_by_claim(:bo, 2, holder: :bo, day: 5) == ""
  expect broken_by_claim(:bo, 2, holder: :ana, day: 5) == rule
  expect broken_by_claim(:bo, 1, holder: :bo, day: 5) == rule
  anyone = each(Person.ana, :bo, :coordinator)
  expect broken_by_claim(anyone, 3, holder: :bo, day: 5) == rule
}

test "only its holder confirms or changes a claim, though a coordinator can release it" {
  (user, rule) =
    (each(Person.ana, :bo, :coordinator), "only its holder confirms or changes a claim")
  (unless_holder, if_rival) =
    (if user is :ana { "" } else { rule }, if user is :bo { rule } else { "" })
  expect broken_by_condition(user, :confirmed, 3, working) == unless_holder
  expect broken_by_claim(user, 3, holder: :ana, day: 6) == unless_holder
  expect broken_by_condition(user, :released, 3, down(none)) == if_rival
}

test "a claimed tank isn't moved or removed" {
  rule = "a claimed tank isn't moved or removed"
  expect broken_by(:coordinator, :edited, 3, renamed(3)) == ""
  expect broken_by(:coordinator, :edited, 3, moved(3)) == rule
  expect broken_by(:coordinator, :removed, 3, none) == "only its holder confirms or changes a claim"
}

type Departure = demoted | disabled | removed

fn depart(edit tx: saved_state.Tx, person: Person, how: Departure) {
  (id, permission) = (person.id(), members.allowed_by_app())
  match how {
    :demoted => members.set_role(edit tx, id, Role.observer.rank(), permission, database)
    :disabled => members.disable(edit tx, id, permission, database)
    :removed => members.remove_account(edit tx, id, permission, database)
  }
}

test "a claim is only held by someone who can confirm it" {
  how = each(Departure.demoted, :disabled, :removed)
  expect broken_by_change(:coordinator, (_, tx) => depart(edit tx, :bo, how)) == ""
  expect broken_by_change(:coordinator, (_, tx) => depart(edit tx, :ana, how))
    == "a claim is only held by someone who can confirm it"
}

// Pia has an invitation, which the coordinator sent.
fn broken_with_invitation(user: Person, change: fn(edit State, edit saved_state.Tx)) -> Text {
  var before = array()
  before.inviters.insert(Person.pia.id(), Person.coordinator.id())
  broken_from(before, user, change)
}

test "an invitation is in its sender's name until it ends" {
  (rule, id) = ("an invitation is in its sender's name until it ends", Person.pia.id())
  sender = Person.coordinator.id()
  expect broken_by_change(:coordinator, (db, _) => db.inviters.put(id, sender)) == ""
  expect broken_by_change(:ana, (db, _) => db.inviters.put(id, sender)) == rule
  expect broken_with_invitation(:coordinator, (db, _) => db.inviters.remove(id)) == rule
  expect broken_with_invitation(:coordinator, (db, tx) => {
    depart(edit tx, :pia, :removed)
    db.inviters.remove(id)
  }) == ""
}

test "an invitation only stands while its sender is a coordinator" {
  rule = "an invitation only stands while its sender is a coordinator"
  how = each(Departure.demoted, :disabled, :removed)
  expect broken_with_invitation(:bo, (_, tx) => depart(edit tx, :olga, how)) == ""
  expect broken_with_invitation(:bo, (_, tx) => depart(edit tx, :coordinator, how)) == rule
  expect broken_by_change(:ana, (db, _) => db.inviters.put(Person.pia.id(), Person.ana.id()))
    == rule
}

test "no visit is planned for a day that has passed" {
  rule = "no visit is planned for a day that has passed"
  expect broken_by_claim(:bo, 2, holder: :bo, day: 4) == rule
  expect broken_by_claim(:ana, 3, holder: :ana, day: 4) == rule
}

test "the logbook is only added to, in the user's own name" {
  rule = "the logbook is only added to, in the user's own name"
  expect broken_by_change(:ana, (db, _) => db.logbook.put("more", entry_by(:ana, :edited))) == ""
  expect broken_by_change(:bo, (db, _) => db.logbook.put("more", entry_by(:ana, :edited))) == rule
  expect broken_by_change(:coordinator, (db, _) => db.logbook.remove("first")) == rule
  reworded = Entry { ..entry_by(:coordinator, :added), note: "Never happened" }
  expect broken_by_change(:coordinator, (db, _) => db.logbook.put("first", reworded)) == rule
}

// Ana reports tank 10 down, which breaks the hexagon.
fn broken_by_entry(entry: Entry?) -> Text {
  broken_by_change(:ana, (db, _) => {
    db.tanks.put(10, Tank { ..saved(10), condition: down(none) })
    if entry is some(written) { db.logbook.insert("second", written) }
  })
}

fn true_entry() -> Entry {
  tanks = [Mention { number: 10, name: "Far" }]
  Entry { ..entry_by(:ana, :reported_down(:battery), tanks), hexagons: 0, change: -1 }
}

test "every change to a tank is in the logbook" {
  rule = "every change to a tank is in the logbook"
  expect broken_by_entry(true_entry()) == ""
  expect broken_by_entry(none) == rule
  expect broken_by_entry(Entry { ..true_entry(), tanks: [Mention { number: 2, name: "Beto" }] })
    == rule
}

test "an entry has the true time, the true names, and no tank that it didn't happen to" {
  (rule, entry) = ("an entry says what happened, and when", true_entry())
  expect broken_by_entry(Entry { ..entry, at: noon - 1h }) == rule
  expect broken_by_entry(Entry { ..entry, tanks: [Mention { number: 10, name: "Near" }] }) == rule
  one_too_many = entry.tanks + [Mention { number: 11, name: "Far" }]
  expect broken_by_entry(Entry { ..entry, tanks: one_too_many }) == rule
}

test "of all the events, only the true one is accepted for each change" {
  changes: List<(Event, TankNumber, Tank?)> = [
    (:added, 9, new_tank),
    (:edited, 1, moved(1)),
    (:removed, 1, none),
    (:reported_working, 2, Tank { ..saved(2), condition: working }),
    (:reported_down(:battery), 1, Tank { ..saved(1), condition: down(none) }),
    (:claimed(march(6)), 2, saved(2).with_visit(visit_by(:ana, 6))),
    (:rescheduled(march(6)), 3, saved(3).with_visit(visit_by(:ana, 6))),
    (:released, 3, saved(3).with_visit(none)),
    (:confirmed, 3, Tank { ..saved(3), condition: working }),
  ]

  near_misses: List<Event> = [:reported_down(:radio), :claimed(march(7)), :rescheduled(march(7))]
  (true_event, number, tank) = changes[each(0..9)]
  user: Person = if true_event is :added | :edited | :removed { :coordinator } else { :ana }
  for event in changes.map(change => change.0) + near_misses {
    expected = if event == true_event { "" } else { "an entry says what happened, and when" }
    expect broken_by(user, event, number, tank) == expected
  }
}

test "an entry can't pass over a second change to its tank" {
  rule = "an entry says what happened, and when"
  both = Tank { ..moved(1), condition: working }
  expect broken_by(:coordinator, each(Event.edited, :reported_working), 1, both) == rule
  reworded = Outage { fault: :radio, note: "", since: Moment.epoch() }
  expect broken_by_condition(:ana, :released, 3, :down(reworded)) == rule
}

// Ana reports these tanks down for their radio link. Tank 4 had a leak.
fn broken_by_report(numbers: [TankNumber]) -> Text {
  var before = array()
  leak = Outage { fault: :water_leak, note: "", since: Moment.epoch() }
  before.tanks.insert(4, Tank { name: "Dora", column: 3, row: 0, condition: :down(leak) })
  broken_from(before, :ana, (db, _) => {
    var mentions = List<Mention>()
    for number in numbers {
      tank = before.tanks.get(number) else panic("no such tank")
      outage = Outage { ..leak, fault: :radio, visit: tank.visit() }
      db.tanks.put(number, Tank { ..tank, condition: :down(outage) })
      mentions.push(Mention { number, name: tank.name })
    }

    db.logbook.insert("second", entry_by(:ana, :reported_down(:radio), mentions))
  })
}

test "a report only replaces a fault that all its tanks had" {
  rule = "a report only replaces a fault that all its tanks had"
  expect broken_by_report([1]) == "" and broken_by_report([4]) == ""
  expect broken_by_report([2, 3]) == ""
  expect broken_by_report([1, 4]) == rule and broken_by_report([4, 1]) == rule
  expect broken_by_report([2, 3, 4]) == rule
}

test "an entry has the true count of hexagons" {
  rule = "an entry has the true count of hexagons"
  expect broken_by_entry(Entry { ..true_entry(), hexagons: 1, change: 0 }) == rule
  expect broken_by_entry(Entry { ..true_entry(), change: 0 }) == rule
}
