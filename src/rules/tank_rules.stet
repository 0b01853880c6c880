// What `State.rules` asks of each change to a tank. `before` is none for a tank that's being added,
// and `after` for one that's being removed.
import time
import server/members { Members }
import ../../share/tank_fields { TankNumber }
import ../roles { Role }
import ../state { Condition, State, Tank }

pub fn keeps_layout(before: Tank?, after: Tank?) -> Bool {
  before?.name == after?.name and before?.site() == after?.site()
}

pub fn keeps_condition(before: Tank?, after: Tank?) -> Bool {
  tank = after else return true
  tank.condition == (before?.condition else Condition.unreported)
}

// A tank only gets a new holder if it's down and has none, and that holder is the user.
pub fn claims_fairly(before: Tank?, after: Tank?, user_id: Str) -> Bool {
  visit = after?.visit() else return true
  match before?.visit() {
    some(earlier) => earlier.holder_id == visit.holder_id
    none => visit.holder_id == user_id and before?.condition is some(:down(_))
  }
}

// Confirming a repair ends its claim, so this also keeps that to the holder.
pub fn respects_holder(before: Tank?, after: Tank?, user_id: Str, is_coordinator: Bool) -> Bool {
  visit = before?.visit() else return true
  is_released = after?.visit() is none and after?.condition is some(:down(_))
  after?.visit() == visit or visit.holder_id == user_id or (is_coordinator and is_released)
}

pub fn stays_if_claimed(before: Tank?, after: Tank?) -> Bool {
  before?.visit() is none or before?.site() == after?.site()
}

pub fn plans_ahead(before: Tank?, after: Tank?, today: time.Date) -> Bool {
  visit = after?.visit() else return true
  before?.visit() == visit or visit.day >= today
}

pub fn can_be_confirmed(tank: Tank, accounts: Members) -> Bool {
  visit = tank.visit() else return true
  holder = accounts.get(visit.holder_id) else return false
  holder.role >= Role.technician.rank() and not holder.disabled
}

pub spec fn holds_nothing(db: State, user_id: Str) -> Bool {
  every number: TankNumber { db.tanks.row(number)?.visit()?.holder_id != user_id }
}
