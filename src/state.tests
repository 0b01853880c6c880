// These tests break each rule in `State.rules` on purpose. The mutations never do, so nothing else
// would notice if a rule were weakened or removed.

table role_of(user_id: Str) -> Role {
  "coordinator" => :coordinator
  "ana" or "bo" => :technician
  else          => :observer
}

fn is_allowed(user_id: Str, make_edit: fn(edit State)) -> Bool {
  var before = State {}
  before.tanks.insert(1, Tank { name: "Alba", column: 0, row: 0 })
  var after = copy before
  var tx = saved_state.fake_tx(user_id, Moment.epoch(), role_of(user_id).rank())
  make_edit(edit after)
  saved_state.run_rules(before, after, edit tx)
  tx.broken_rule is none
}

test "only a coordinator sets someone else's name" {
  expect is_allowed("ana", db => db.names.put("ana", "Ana"))
  expect not is_allowed("bo", db => db.names.put("ana", "Ana"))
  expect is_allowed("coordinator", db => db.names.put("ana", "Ana"))
}

test "only a coordinator changes the layout" {
  user_id = each("coordinator", "ana", "olga")
  may = user_id == "coordinator"
  expect is_allowed(user_id, db => db.tanks.put(9, Tank { name: "New", column: 9, row: 9 })) == may
  expect is_allowed(user_id, db => db.tanks.remove(1)) == may
  expect is_allowed(user_id, db => {
    _ = db.tanks.update(1, tank => { tank.row = 5 })
  }) == may

  expect is_allowed(user_id, db => {
    _ = db.tanks.update(1, tank => { tank.name = "B" })
  }) == may
}

fn set_condition(edit db: State, number: TankNumber, condition: Condition) {
  _ = db.tanks.update(number, tank => { tank.condition = condition })
}

test "an observer reports nothing" {
  working = Condition.working(Moment.epoch())
  expect is_allowed("ana", db => set_condition(edit db, 1, working))
  expect not is_allowed("olga", db => set_condition(edit db, 1, working))
}
