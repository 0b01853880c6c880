// Loop invariants. Each says what a mutation that loops over tanks has done so far, which the
// prover needs to show that it keeps the rules.
import ../../share/tank_fields { TankNumber }
import ../layout { NewTank }
import ../state { Event, State, Visit }
import ./logbook_rules { is_event }

pub spec fn only_claimed(before: State, after: State, visit: Visit) -> Bool {
  every number: TankNumber {
    (was, now) = (before.tanks.row(number), after.tanks.row(number))
    now == was or (was?.visit() is none and now == was?.with_visit(visit))
  }
}

pub spec fn only_added(before: State, after: State, listed: [NewTank]) -> Bool {
  are_new = every tank in listed {
    (was, now) = (before.tanks.row(tank.number), after.tanks.row(tank.number))
    is_event(:added, was, now) and now?.name == tank.name
  }

  are_new and every number: TankNumber {
    identical(after.tanks.row(number), before.tanks.row(number))
      or any tank in listed { tank.number == number }
  }
}

pub spec fn only_removed(before: State, after: State) -> Bool {
  every number: TankNumber {
    (was, now) = (before.tanks.row(number), after.tanks.row(number))
    now == was or (was?.visit() is none and now is none)
  }
}

// The event has happened to each of these tanks, and nothing has happened to any other.
pub spec fn only_did(before: State, after: State, event: Event, numbers: [TankNumber]) -> Bool {
  every number: TankNumber {
    (was, now) = (before.tanks.row(number), after.tanks.row(number))
    if numbers.has(number) { is_event(event, was, now) } else { identical(now, was) }
  }
}
