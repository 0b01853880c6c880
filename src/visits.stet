// A technician claims the repair of a tank that's down, for a visit on some day. The tank stays
// down until they confirm the repair.
import calls { Seen }
import time
import server/backend { Tx, User }
import ../share/observatory { day_of, most_days_ahead }
import ../share/shown_tank { Action, Tank }
import ../share/tank_fields { Note, TankNumber }
import ./access
import ./account
import ./logbook
import ./rules/invariants
import ./state { State, Visit }
import ./tanks

// Claims all of these tanks or none, so that nobody is left with half of a pair.
export mutation claim_tanks(
  user: User,
  edit db: State,
  edit tx: Tx,
  seen: Seen<List<Tank>>,
  day: time.Date,
) {
  // Nobody claims a tank that has changed since they saw it.
  claim if succeeds {
    every number: TankNumber {
      identical(db.tanks.row(number), (old db).tanks.row(number)) or any tank in seen.value {
        tank.number == number and tanks.is_current(tank, old db, user)
      }
    }
  }

  // This comes first, since it's more use to be told who holds a claim than that a tank has
  // changed.
  for tank in seen.value { _ = access.tank_for(db, user, tank.number, :take_claim) }
  numbers = tanks.unchanged(db, user, seen)
  check_day(day, tx.now)
  visit = Visit { holder_id: user.id, day }
  for at, number in numbers {
    invariant invariants.only_claimed(old db, db, visit)
    invariant invariants.only_did(old db, db, :claimed(day), numbers[..at])

    saved = access.tank_for(db, user, number, :take_claim)
    db.tanks.put(number, saved.with_visit(visit))
  }

  logbook.record(edit db, edit tx, :claimed(day), logbook.mentions(db, numbers))
}

export mutation reschedule(
  user: User,
  edit db: State,
  edit tx: Tx,
  seen: Seen<Tank>,
  day: time.Date,
) {
  (number, saved) = (seen.value.number, chosen_tank(db, user, seen, :reschedule))
  check_day(day, tx.now)
  db.tanks.put(number, saved.with_visit(Visit { holder_id: user.id, day }))
  logbook.record(edit db, edit tx, :rescheduled(day), logbook.mentions(db, [number]))
}

export mutation confirm(user: User, edit db: State, edit tx: Tx, seen: Seen<Tank>, note: Note) {
  (number, saved) = (seen.value.number, chosen_tank(db, user, seen, :confirm))
  db.tanks.put(number, state.Tank { ..saved, condition: :working(tx.now) })
  logbook.record(edit db, edit tx, :confirmed, logbook.mentions(db, [number]), note)
}

export mutation release(user: User, edit db: State, edit tx: Tx, seen: Seen<Tank>) {
  (number, saved) = (seen.value.number, chosen_tank(db, user, seen, :release))
  db.tanks.put(number, saved.with_visit(none))
  record_release(edit db, edit tx, [number], saved.visit()?.holder_id else panic("it was claimed"))
}

// For someone who can no longer make their visits.
pub fn release_all(edit db: State, edit tx: Tx, holder_id: Str) {
  claim every number: TankNumber {
    was = (old db).tanks.row(number)
    db.tanks.row(number)
      == if was?.visit()?.holder_id == holder_id { was?.with_visit(none) } else { was }
  }

  numbers = db.tanks.all_with_key(it => it.holder, holder_id).keys()
  if numbers.is_empty() { return }
  for at, number in numbers {
    invariant every other: TankNumber {
      was = (old db).tanks.row(other)
      db.tanks.row(other) == if numbers[..at].has(other) { was?.with_visit(none) } else { was }
    }

    saved = db.tanks.get(number) else panic("the index has just given it")
    db.tanks.put(number, saved.with_visit(none))
  }

  // The logbook's rules need this, and their proof only sometimes finds it by itself.
  prove invariants.only_did(old db, db, :released, numbers)
  record_release(edit db, edit tx, numbers, holder_id)
}

fn record_release(edit db: State, edit tx: Tx, numbers: [TankNumber], holder_id: Str) {
  note = if holder_id == tx.user_id {
    ""
  } else {
    "The claim was {account.name_of(db, holder_id)}'s."
  }

  logbook.record(edit db, edit tx, :released, logbook.mentions(db, numbers), note)
}

fn chosen_tank(db: State, user: User, seen: Seen<Tank>, action: Action) -> state.Tank {
  number = seen.value.number
  saved = access.tank_for(db, user, number, action)
  tanks.check_unchanged([seen.value], [tanks.shown(db, user, number, saved)])
  saved
}

fn check_day(day: time.Date, now: Moment) {
  today = day_of(now)
  if day < today {
    fail calls.invalid("That day has passed. Choose today or later.", field: "day")
  }

  if time.days_between(today, day) > most_days_ahead {
    fail calls.invalid("Choose a day within the next {most_days_ahead} days.", field: "day")
  }
}
