// How the coordinator maintains the layout.
import calls { Edit, Seen }
import server/backend { Staff, Tx, User }
import ../share/tank_fields { Coordinate, TankName, TankNumber }
import ./access
import ./account
import ./logbook
import ./state { State }
import ./tanks { Tank }

pub data NewTank { number: TankNumber, name: TankName, column: Coordinate, row: Coordinate }
pub data Placement { name: TankName, column: Coordinate, row: Coordinate }

export mutation add(_: Staff, edit db: State, edit tx: Tx, tank: NewTank) {
  NewTank { number, name, column, row } = tank
  if db.tanks.get(number) is some(other) {
    fail calls.invalid("Number {number} already belongs to {other.name}.", field: "number")
  }

  check_site_is_free(db, number, column, row)
  db.tanks.insert(number, state.Tank { name, column, row })
  logbook.record(edit db, edit tx, :added, logbook.mentions(db, [number]))
}

// Renames a tank, moves it, or both.
export mutation update(
  _: Staff,
  edit db: State,
  edit tx: Tx,
  number: TankNumber,
  change: Edit<Placement>,
) -> Placement {
  saved = access.tank(db, number)
  earlier = Placement { name: saved.name, column: saved.column, row: saved.row }
  placement = change.over(earlier)
  if placement == earlier { return placement }

  Placement { name, column, row } = placement
  if (column, row) != (saved.column, saved.row) { check_unclaimed(db, saved) }
  check_site_is_free(db, number, column, row)
  db.tanks.put(number, state.Tank { ..saved, name, column, row })
  note = "It was {saved.name}, at {saved.site().label()}."
  logbook.record(edit db, edit tx, :edited, logbook.mentions(db, [number]), note)
  placement
}

export mutation remove(staff: Staff, edit db: State, edit tx: Tx, seen: Seen<Tank>) {
  number = seen.value.number
  saved = access.tank(db, number)
  seen.check_unchanged(tanks.shown(db, User.of_staff(staff), number, saved))
  check_unclaimed(db, saved)
  removed = logbook.mentions(db, [number])
  db.tanks.remove(number)
  logbook.record(edit db, edit tx, :removed, removed)
}

fn check_site_is_free(db: State, number: TankNumber, column: Int, row: Int) {
  (other_number, other) = db.tanks.find(it => it.site, (column, row)) else return
  if other_number != number {
    fail calls.invalid("{other.name} ({other_number}) already stands at {other.site().label()}.")
  }
}

// Its technician would otherwise drive to the wrong place.
fn check_unclaimed(db: State, saved: state.Tank) {
  visit = saved.visit() else return
  holder = account.name_of(db, visit.holder_id)
  fail calls.invalid(
    "{holder} has claimed this tank. Release that claim before you move or remove it."
  )
}
