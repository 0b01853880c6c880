// What `State.rules` asks of each change to a tank. `before` is none for a tank that's being added,
// and `after` for one that's being removed.
import ../share/tank_fields { TankNumber }
import ./state { Condition, State, Tank }

pub fn keeps_layout(before: Tank?, after: Tank?) -> Bool {
  before?.name == after?.name and before?.site() == after?.site()
}

pub fn keeps_condition(before: Tank?, after: Tank?) -> Bool {
  tank = after else return true
  tank.condition == (before?.condition else Condition.unreported)
}

// ## For the proofs of mutations that loop over tanks

pub spec fn same_layout(before: State, after: State) -> Bool {
  every number: TankNumber {
    keeps_layout(before.tanks.row(number), after.tanks.row(number))
  }
}
