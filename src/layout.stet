// How the coordinator maintains the layout.
import calls { Edit, Seen }
import csv
import server/backend { Staff, Tx, User }
import ../share/grid { Site }
import ../share/shown_tank { Tank }
import ../share/tank_fields { Coordinate, TankName, TankNumber }
import ./access
import ./account
import ./logbook
import ./rules/invariants
import ./sample
import ./state { Base, Condition, Mention, State }
import ./tank_list
import ./tanks

pub data NewTank { number: TankNumber, name: TankName, column: Coordinate, row: Coordinate }
pub NewTank is csv.Csv

pub data Placement { name: TankName, column: Coordinate, row: Coordinate }

pub data Position { column: Coordinate, row: Coordinate }

// A number to suggest for the next tank.
export query next_number(_: Staff, db: State) -> Int { (db.tanks.all().keys().last() else 0) + 1 }

export mutation add(_: Staff, edit db: State, edit tx: Tx, tank: NewTank) {
  add_all(edit db, edit tx, [tank])
}

// Returns how many tanks were in the list.
export mutation add_list(_: Staff, edit db: State, edit tx: Tx, list: Text) -> Int {
  listed = tank_list.parse(list)
  add_all(edit db, edit tx, listed)
  listed.size
}

export mutation load_sample(_: Staff, edit db: State, edit tx: Tx) {
  if db.tanks.size() > 0 {
    fail calls.invalid("The sample can only be loaded into an empty array.")
  }

  listed = sample.tanks()
  for at, tank in listed {
    invariant invariants.only_added(old db, db, listed[..at])

    insert(edit db, tank, sample.condition_at(Site { column: tank.column, row: tank.row }, tx.now))
  }

  logbook.record(
    edit db,
    edit tx,
    :added,
    mentions(listed),
    "This is the sample array, with made-up reports.",
  )
}

fn add_all(edit db: State, edit tx: Tx, listed: [NewTank]) {
  // `State.rules` lets a tank be added in any condition, for the sample's sake.
  claim if succeeds { are_unreported(db, listed) }

  for at, tank in listed {
    invariant invariants.only_added(old db, db, listed[..at])
    invariant are_unreported(db, listed[..at])

    insert(edit db, tank, :unreported)
  }

  logbook.record(edit db, edit tx, :added, mentions(listed))
}

spec fn are_unreported(db: State, listed: [NewTank]) -> Bool {
  every tank in listed { db.tanks.row(tank.number)?.condition is some(:unreported) }
}

fn insert(edit db: State, tank: NewTank, condition: Condition) {
  NewTank { number, name, column, row } = tank
  if db.tanks.get(number) is some(other) {
    fail calls.invalid("Number {number} already belongs to {other.name}.")
  }

  check_site_is_free(db, number, column, row)
  db.tanks.insert(number, state.Tank { name, column, row, condition })
}

fn mentions(listed: [NewTank]) -> List<Mention> {
  listed.map(tank => Mention { number: tank.number, name: tank.name })
}

// Renames a tank, moves it, or both.
export mutation update(
  _: Staff,
  edit db: State,
  edit tx: Tx,
  number: TankNumber,
  change: Edit<Placement>,
) -> Placement {
  saved = access.tank(db, number)
  earlier = Placement { name: saved.name, column: saved.column, row: saved.row }
  placement = change.over(earlier)
  if placement == earlier { return placement }

  Placement { name, column, row } = placement
  if (column, row) != (saved.column, saved.row) { check_unclaimed(db, saved) }
  check_site_is_free(db, number, column, row)
  db.tanks.put(number, state.Tank { ..saved, name, column, row })
  note = "It was {saved.name}, at {saved.site().label()}."
  logbook.record(edit db, edit tx, :edited, logbook.mentions(db, [number]), note)
  placement
}

export mutation remove(staff: Staff, edit db: State, edit tx: Tx, seen: Seen<List<Tank>>) {
  numbers = tanks.unchanged(db, User.of_staff(staff), seen)
  removed = logbook.mentions(db, numbers)
  for at, number in numbers {
    invariant invariants.only_removed(old db, db)
    invariant invariants.only_did(old db, db, :removed, numbers[..at])

    check_unclaimed(db, access.tank(db, number))
    db.tanks.remove(number)
  }

  logbook.record(edit db, edit tx, :removed, removed)
}

// Sets the base, or moves it. No tank changes, so nothing goes in the logbook.
export mutation set_base(_: Staff, edit db: State, change: Edit<Position?>) -> Position? {
  earlier = db.base.map(base => Position { column: base.column, row: base.row })
  position = change.over(earlier) else fail calls.invalid("Enter the base's column and row.")
  db.base = Base { column: position.column, row: position.row }
  position
}

fn check_site_is_free(db: State, number: TankNumber, column: Int, row: Int) {
  (other_number, other) = db.tanks.find(it => it.site, (column, row)) else return
  if other_number != number {
    fail calls.invalid("{other.name} ({other_number}) already stands at {other.site().label()}.")
  }
}

// Its technician would otherwise drive to the wrong place.
fn check_unclaimed(db: State, saved: state.Tank) {
  visit = saved.visit() else return
  holder = account.name_of(db, visit.holder_id)
  fail calls.invalid(
    "{holder} has claimed {saved.name}. Release that claim before you move or remove it."
  )
}
