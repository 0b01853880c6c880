// Shows tanks to the page, and checks that those which it sends back haven't changed.
import calls
import server/backend { User }
import ../share/shown_tank { Tank, Visit, without_holder_name }
import ../share/tank_fields { TankNumber }
import ./access
import ./account
import ./state { State }

pub fn shown(db: State, user: User, number: TankNumber, saved: state.Tank) -> Tank {
  claim shows(result, number, saved)
  claim result.fault == saved.fault()
    and result.revision == db.logbook.count_by(it => it.tank, number)
    and result.changes_by_others == changes_by_others(db, user, number)

  tank = Tank {
    number,
    name: saved.name,
    site: saved.site(),
    allowed: access.allowed(user, saved),
    revision: db.logbook.count_by(it => it.tank, number),
    changes_by_others: changes_by_others(db, user, number),
  }

  match saved.condition {
    :unreported => tank
    :working(since) => Tank { ..tank, status: :working, since }
    :down(outage) => Tank {
      ..tank,
      status: if outage.visit is none { :down } else { :claimed },
      since: outage.since,
      fault: outage.fault,
      note: outage.note,
      visit: outage.visit.map(visit => shown_visit(db, user, visit)),
    }
  }
}

fn changes_by_others(db: State, user: User, number: TankNumber) -> Int {
  own = db.logbook.count_by(it => it.tank_and_author, (number, user.id))
  db.logbook.count_by(it => it.tank, number) - own
}

// The page works out gains from these fields, so a claimed tank must never be shown as working.
pub spec fn shows(tank: Tank, number: Int, saved: state.Tank) -> Bool {
  is_in_place = tank.site.column == saved.column and tank.site.row == saved.row
  tank.number == number and is_in_place and match tank.status {
    :working => saved.condition is :working(_)
    :down => saved.condition is :down(outage) and outage.visit is none
    :claimed => saved.condition is :down(outage) and outage.visit is not none
    :unreported => saved.condition is :unreported
  }
}

pub spec fn shows_all(listed: [Tank], db: State) -> Bool {
  saved = db.tanks.entries()
  listed.size == saved.size and every i, tank in listed { shows(tank, saved[i].0, saved[i].1) }
}

fn shown_visit(db: State, user: User, saved: state.Visit) -> Visit {
  holder = account.name_of(db, saved.holder_id)
  Visit { holder_id: saved.holder_id, holder, is_mine: saved.holder_id == user.id, day: saved.day }
}

// In the order of their numbers.
pub fn all(db: State, user: User) -> List<Tank> {
  claim shows_all(result, db)

  db.tanks.all().to_list().map(((number, saved)) => shown(db, user, number, saved))
}

export query list(user: User, db: State) -> List<Tank> {
  claim succeeds and shows_all(result, db)

  all(db, user)
}

// Every change to a tank adds an entry, so none has been made since this was shown.
pub spec fn is_current(tank: Tank, db: State, user: User) -> Bool {
  saved = db.tanks.row(tank.number) else return false
  shows(tank, tank.number, saved)
    and tank.fault == saved.fault()
    and tank.revision == db.logbook.count_by(it => it.tank, tank.number)
    and tank.changes_by_others == changes_by_others(db, user, tank.number)
}

// The numbers of the tanks that someone chose, provided that they're still as that person saw them.
pub fn unchanged(db: State, user: User, seen: calls.Seen<List<Tank>>) -> List<TankNumber> {
  claim if succeeds {
    every number in result {
      any tank in seen.value { tank.number == number and is_current(tank, db, user) }
    }
  }

  numbers = seen.value.map(tank => tank.number)
  check_choice(numbers)
  current = numbers.map(number => shown(db, user, number, access.tank(db, number)))
  prove every tank in current { is_current(tank, db, user) }
  check_unchanged(seen.value, current)
  numbers
}

pub fn check_unchanged(seen: [Tank], current: [Tank]) {
  calls.Seen.of(seen.map(without_holder_name)).check_unchanged(current.map(without_holder_name))
}

fn check_choice(numbers: [TankNumber]) {
  if numbers.is_empty() { fail calls.invalid("Choose at least one tank.") }
  if Set.of(numbers).size < numbers.size { fail calls.invalid("Choose each tank only once.") }
}
