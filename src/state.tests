// These tests break each rule in `State.rules` on purpose. The mutations never do, so nothing else
// would notice if a rule were weakened or removed.

import ./team { march }

table role_of(user_id: Str) -> Role {
  "coordinator" => :coordinator
  "ana" or "bo" => :technician
  else          => :observer
}

fn visit_by(holder_id: Str, day: Int = 1) -> Visit { Visit { holder_id, day: march(day) } }

fn down(visit: Visit?) -> Condition {
  :down(Outage { fault: :battery, note: "", since: Moment.epoch(), visit })
}

fn entry_by(author_id: Str) -> Entry {
  numbers: List<TankNumber> = [1, 2, 3, 9]
  tanks = numbers.map(number => Mention { number, name: "Tank" })
  Entry { at: Moment.epoch(), author_id, event: :edited, tanks, note: "", hexagons: 0, change: 0 }
}

// It's March 5. Tank 1 is unreported, 2 is down, and 3 has Ana's claim, for a day that has passed.
fn is_allowed(user_id: Str, is_logged: Bool = true, make_edit: fn(edit State)) -> Bool {
  var before = State {}
  before.tanks.insert(1, Tank { name: "Alba", column: 0, row: 0 })
  before.tanks.insert(2, Tank { name: "Beto", column: 1, row: 0, condition: down(none) })
  before.tanks.insert(3, Tank { name: "Cora", column: 2, row: 0, condition: down(visit_by("ana")) })
  before.logbook.insert("first", entry_by("coordinator"))
  var after = copy before
  var tx = saved_state.fake_tx(user_id, march(5).start_of_day() + 12h, role_of(user_id).rank())
  make_edit(edit after)
  if is_logged { after.logbook.insert("second", entry_by(user_id)) }
  saved_state.run_rules(before, after, edit tx)
  tx.broken_rule is none
}

test "only a coordinator sets someone else's name" {
  expect is_allowed("ana", db => db.names.put("ana", "Ana"))
  expect not is_allowed("bo", db => db.names.put("ana", "Ana"))
  expect is_allowed("coordinator", db => db.names.put("ana", "Ana"))
}

test "only a coordinator changes the layout" {
  user_id = each("coordinator", "ana", "olga")
  may = user_id == "coordinator"
  expect is_allowed(user_id, db => db.tanks.put(9, Tank { name: "New", column: 9, row: 9 })) == may
  expect is_allowed(user_id, db => db.tanks.remove(1)) == may
  expect is_allowed(user_id, db => {
    _ = db.tanks.update(1, tank => { tank.row = 5 })
  }) == may

  expect is_allowed(user_id, db => {
    _ = db.tanks.update(1, tank => { tank.name = "B" })
  }) == may
}

fn set_condition(edit db: State, number: TankNumber, condition: Condition) {
  _ = db.tanks.update(number, tank => { tank.condition = condition })
}

test "an observer reports nothing" {
  working = Condition.working(Moment.epoch())
  expect is_allowed("ana", db => set_condition(edit db, 1, working))
  expect not is_allowed("olga", db => set_condition(edit db, 1, working))
}

test "only one technician holds a tank's claim" {
  expect is_allowed("bo", db => set_condition(edit db, 2, down(visit_by("bo", 5))))
  expect not is_allowed("olga", db => set_condition(edit db, 2, down(visit_by("olga", 5))))
  expect not is_allowed("bo", db => set_condition(edit db, 2, down(visit_by("ana", 5))))
  expect not is_allowed("bo", db => set_condition(edit db, 1, down(visit_by("bo", 5))))
  anyone = each("ana", "bo", "coordinator")
  expect not is_allowed(anyone, db => set_condition(edit db, 3, down(visit_by("bo", 5))))
}

test "only its holder confirms or changes a claim, though a coordinator can release it" {
  user_id = each("ana", "bo", "coordinator")
  is_holder = user_id == "ana"
  expect is_allowed(user_id, db => set_condition(edit db, 3, :working(Moment.epoch()))) == is_holder
  expect is_allowed(user_id, db => set_condition(edit db, 3, down(visit_by("ana", 6)))) == is_holder
  expect is_allowed(user_id, db => set_condition(edit db, 3, down(none))) == (user_id != "bo")
}

test "a claimed tank isn't moved or removed" {
  expect is_allowed("coordinator", db => {
    _ = db.tanks.update(3, tank => { tank.name = "D" })
  })

  expect not is_allowed("coordinator", db => {
    _ = db.tanks.update(3, tank => { tank.row = 5 })
  })

  expect not is_allowed("coordinator", db => db.tanks.remove(3))
}

test "no visit is planned for a day that has passed" {
  expect not is_allowed("bo", db => set_condition(edit db, 2, down(visit_by("bo", 4))))
  expect not is_allowed("ana", db => set_condition(edit db, 3, down(visit_by("ana", 4))))
}

test "every change to a tank is in the logbook" {
  expect not is_allowed("ana", is_logged: false, db => set_condition(edit db, 1, down(none)))
  unmentioned = Tank { name: "New", column: 9, row: 9 }
  expect not is_allowed("coordinator", db => db.tanks.put(8, unmentioned))
}

test "the logbook is only added to, in the user's own name" {
  expect is_allowed("ana", db => db.logbook.put("more", entry_by("ana")))
  expect not is_allowed("bo", db => db.logbook.put("more", entry_by("ana")))
  expect not is_allowed("coordinator", db => db.logbook.remove("first"))
  reworded = Entry { ..entry_by("coordinator"), note: "Never happened" }
  expect not is_allowed("coordinator", db => db.logbook.put("first", reworded))
}
