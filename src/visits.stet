// A technician claims the repair of a tank that's down, for a visit on some day. The tank stays
// down until they confirm the repair.
import calls { Seen }
import time
import server/backend { Tx, User }
import ../share/observatory { day_of, most_days_ahead }
import ../share/tank_fields { TankNumber }
import ./access { Action }
import ./rules
import ./state { State, Visit }
import ./tanks { Tank }

// Claims all of these tanks or none, so that nobody is left with half of a pair.
export mutation claim_tanks(
  user: User,
  edit db: State,
  edit tx: Tx,
  numbers: List<TankNumber>,
  day: time.Date,
) {
  tanks.check_choice(numbers)
  check_day(day, tx.now)
  visit = Visit { holder_id: user.id, day }
  for number in numbers {
    invariant rules.only_claimed(old db, db, visit)

    saved = access.tank_for(db, user, number, :take_claim)
    db.tanks.put(number, saved.with_visit(visit))
  }
}

export mutation reschedule(
  user: User,
  edit db: State,
  edit tx: Tx,
  seen: Seen<Tank>,
  day: time.Date,
) {
  saved = chosen_tank(db, user, seen, :reschedule)
  check_day(day, tx.now)
  db.tanks.put(seen.value.number, saved.with_visit(Visit { holder_id: user.id, day }))
}

export mutation confirm(user: User, edit db: State, edit tx: Tx, seen: Seen<Tank>) {
  saved = chosen_tank(db, user, seen, :confirm)
  db.tanks.put(seen.value.number, state.Tank { ..saved, condition: :working(tx.now) })
}

export mutation release(user: User, edit db: State, seen: Seen<Tank>) {
  saved = chosen_tank(db, user, seen, :release)
  db.tanks.put(seen.value.number, saved.with_visit(none))
}

// For someone who can no longer make their visits.
pub fn release_all(edit db: State, holder_id: Str) {
  claim rules.only_released(old db, db)

  for number in db.tanks.all_with_key(it => it.holder, holder_id).keys() {
    invariant rules.only_released(old db, db)

    saved = db.tanks.get(number) else panic("the index has just given it")
    db.tanks.put(number, saved.with_visit(none))
  }
}

fn chosen_tank(db: State, user: User, seen: Seen<Tank>, action: Action) -> state.Tank {
  number = seen.value.number
  saved = access.tank_for(db, user, number, action)
  seen.check_unchanged(tanks.shown(db, user, number, saved))
  saved
}

fn check_day(day: time.Date, now: Moment) {
  today = day_of(now)
  if day < today {
    fail calls.invalid("That day has passed. Choose today or later.", field: "day")
  }

  if time.days_between(today, day) > most_days_ahead {
    fail calls.invalid("Choose a day within the next {most_days_ahead} days.", field: "day")
  }
}
