// Reporting tanks as working or down. A report can cover many, as when a radio tower fails.
import calls { Seen }
import server/backend { Tx, User }
import ../share/faults
import ../share/shown_tank { Action, Tank }
import ../share/tank_fields { Fault, Note, TankNumber }
import ./access
import ./logbook
import ./rules/invariants
import ./state { Outage, State }
import ./tanks

export mutation working(user: User, edit db: State, edit tx: Tx, seen: Seen<List<Tank>>) {
  // Nobody has said which fault is over, so there can only have been one.
  claim if succeeds {
    every a: TankNumber {
      every b: TankNumber {
        (one, other) = (lost_fault(old db, db, a), lost_fault(old db, db, b))
        one is none or other is none or one == other
      }
    }
  }

  chosen = tanks.unchanged(db, user, seen)
  if faults.are_several(faults_of(db, user, chosen, :report_working)) {
    fail calls.invalid("These tanks have more than one fault. Say which are over.")
  }

  set_working(edit db, edit tx, user, chosen)
}

// Like `working`, but a tank whose fault isn't in `over` stays as it is.
export mutation faults_over(
  user: User,
  edit db: State,
  edit tx: Tx,
  seen: Seen<List<Tank>>,
  over: List<Fault>,
) {
  claim if succeeds {
    every number: TankNumber {
      if lost_fault(old db, db, number) is some(fault) { over.has(fault) }
    }
  }

  chosen = tanks.unchanged(db, user, seen)
  known = faults_of(db, user, chosen, :report_working)
  if not over.any(fault => known.has(fault)) {
    fail calls.invalid("Tick at least one fault that's over.", field: "over")
  }

  numbers = chosen.filter(number => over.has(db.tanks.get(number)?.fault() else return true))
  set_working(edit db, edit tx, user, numbers)
}

fn set_working(edit db: State, edit tx: Tx, user: User, numbers: [TankNumber]) {
  for at, number in numbers {
    invariant invariants.only_did(old db, db, :reported_working, numbers[..at])

    saved = access.tank_for(db, user, number, :report_working)
    db.tanks.put(number, state.Tank { ..saved, condition: :working(tx.now) })
  }

  // The logbook's rules need this, and their proof only sometimes finds it by itself.
  prove invariants.only_did(old db, db, :reported_working, numbers)
  logbook.record(edit db, edit tx, :reported_working, logbook.mentions(db, numbers))
}

// The fault that a tank had, if it no longer has it.
spec fn lost_fault(before: State, after: State, number: TankNumber) -> Fault? {
  fault = before.tanks.row(number)?.fault()
  if after.tanks.row(number)?.fault() == fault { none } else { fault }
}

export mutation down(
  user: User,
  edit db: State,
  edit tx: Tx,
  seen: Seen<List<Tank>>,
  fault: Fault,
  note: Note,
) {
  numbers = to_report_down(db, user, tanks.unchanged(db, user, seen))
  for at, number in numbers {
    invariant invariants.only_did(old db, db, :reported_down(fault), numbers[..at])

    saved = access.tank_for(db, user, number, :report_down)
    outage = match saved.condition {
      :down(earlier) => Outage { ..earlier, fault, note }
      else => Outage { fault, note, since: tx.now }
    }

    db.tanks.put(number, state.Tank { ..saved, condition: :down(outage) })
  }

  logbook.record(edit db, edit tx, :reported_down(fault), logbook.mentions(db, numbers), note)
}

// A tank that's already down keeps its own fault, unless the report is a new diagnosis.
fn to_report_down(db: State, user: User, chosen: [TankNumber]) -> List<TankNumber> {
  claim if succeeds {
    every a in result {
      every b in result { db.tanks.row(a)?.fault() == db.tanks.row(b)?.fault() }
    }
  }

  if faults.is_new_diagnosis(faults_of(db, user, chosen, :report_down)) { return chosen }
  others = chosen.filter(number => db.tanks.get(number)?.fault() is none)
  if others.is_empty() {
    fail calls.invalid(
      "Nothing was saved, since these tanks are already down with different faults."
    )
  }

  others
}

// Each tank's fault, if it's down. The user has to be allowed the action on all of them, even any
// that the report then leaves out.
fn faults_of(db: State, user: User, chosen: [TankNumber], action: Action) -> List<Fault?> {
  claim if succeeds {
    result == chosen.map(number => db.tanks.row(number)?.fault())
  }

  chosen.map(number => access.tank_for(db, user, number, action).fault())
}
