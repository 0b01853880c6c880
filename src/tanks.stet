// The tanks, as the page sees them.
import calls
import time
import server/backend { User }
import ../share/grid { Site }
import ../share/tank_fields { Fault, TankName, TankNumber }
import ./access { Action }
import ./account
import ./state { State }

// A claimed tank is still down.
pub type Status = working | down | claimed | unreported

pub data Visit { holder: Text, is_mine: Bool, day: time.Date }

// A mutation that decides something about a tank is given this back, and refuses if it has changed.
pub data Tank {
  key number: TankNumber,
  name: TankName,
  site: Site,
  status: Status = :unreported,
  since: Moment? = none,
  fault: Fault? = none,
  note: Text = "",
  visit: Visit? = none,
  allowed: List<Action>,
}

pub fn shown(db: State, user: User, number: TankNumber, saved: state.Tank) -> Tank {
  tank = Tank { number, name: saved.name, site: saved.site(), allowed: access.allowed(user, saved) }
  match saved.condition {
    :unreported => tank
    :working(since) => Tank { ..tank, status: :working, since }
    :down(outage) => Tank {
      ..tank,
      status: if outage.visit is none { :down } else { :claimed },
      since: outage.since,
      fault: outage.fault,
      note: outage.note,
      visit: outage.visit.map(visit => shown_visit(db, user, visit)),
    }
  }
}

fn shown_visit(db: State, user: User, saved: state.Visit) -> Visit {
  holder = account.name_of(db, saved.holder_id)
  Visit { holder, is_mine: saved.holder_id == user.id, day: saved.day }
}

// In the order of their numbers.
pub fn all(db: State, user: User) -> List<Tank> {
  db.tanks.all().map(row => shown(db, user, row.key(), row.value()))
}

export query list(user: User, db: State) -> List<Tank> { all(db, user) }

// The numbers of the tanks that someone chose, provided that they're still as that person saw them.
pub fn unchanged(db: State, user: User, seen: calls.Seen<List<Tank>>) -> List<TankNumber> {
  numbers = seen.value.map(tank => tank.number)
  check_choice(numbers)
  seen.check_unchanged(numbers.map(number => shown(db, user, number, access.tank(db, number))))
  numbers
}

pub fn check_choice(numbers: [TankNumber]) {
  if numbers.is_empty() { fail calls.invalid("Choose at least one tank.") }
  if Set.of(numbers).size < numbers.size { fail calls.invalid("Choose each tank only once.") }
}
