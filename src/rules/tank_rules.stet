// The rules about changes to tanks and their claims, which `State.rules` checks at every save.
import time
import server/members { Members }
import server/saved_state { Tx }
import ../../share/observatory
import ../../share/tank_fields { TankNumber }
import ../roles { Role }
import ../state { Condition, State, Tank }

// ## Who may change a tank

pub fn check_roles(before: State, after: State, edit tx: Tx) {
  is_coordinator = tx.role >= Role.coordinator.rank()
  no_edits = after.tanks.all_changes(before.tanks, (_, was, now) => has_same_layout(was, now))
  kept_layout = tx.keeps_rule("only a coordinator changes the layout", no_edits or is_coordinator)
  proved require kept_layout

  may_report = tx.role >= Role.technician.rank()
  no_reports = after.tanks.all_changes(before.tanks, (_, was, now) => has_same_condition(was, now))
  kept_reports = tx.keeps_rule("an observer reports and claims nothing", no_reports or may_report)
  proved require kept_reports
}

// Here and below, `before` is none for a tank that's being added, and `after` for one that's being
// removed.
pub fn has_same_layout(before: Tank?, after: Tank?) -> Bool {
  before?.name == after?.name and before?.site() == after?.site()
}

fn has_same_condition(before: Tank?, after: Tank?) -> Bool {
  tank = after else return true
  tank.condition == (before?.condition else Condition.unreported)
}

// ## Claims

pub fn check_claims(before: State, after: State, edit tx: Tx) {
  is_fair =
    after.tanks.all_changes(before.tanks, (_, was, now) => claims_fairly(was, now, tx.user_id))
  kept_one_holder = tx.keeps_rule("only one technician holds a tank's claim", is_fair)
  proved require kept_one_holder

  is_coordinator = tx.role >= Role.coordinator.rank()
  is_by_holder = after.tanks.all_changes(before.tanks, (_, was, now) => {
    respects_holder(was, now, tx.user_id, is_coordinator)
  })

  kept_claims = tx.keeps_rule("only its holder confirms or changes a claim", is_by_holder)
  proved require kept_claims

  stays = after.tanks.all_changes(before.tanks, (_, was, now) => stays_if_claimed(was, now))
  kept_sites = tx.keeps_rule("a claimed tank isn't moved or removed", stays)
  proved require kept_sites

  // A change to an account edits no tank, so this looks at every claim.
  claimed = after.tanks.all_by(it => it.holder).values()
  can_all_confirm = claimed.all(tank => can_be_confirmed(tank, tx.members))
  tx.guard_rule("a claim is only held by someone who can confirm it", can_all_confirm)

  today = observatory.day_of(tx.now)
  is_ahead = after.tanks.all_changes(before.tanks, (_, was, now) => plans_ahead(was, now, today))
  kept_days = tx.keeps_rule("no visit is planned for a day that has passed", is_ahead)
  proved require kept_days
}

// A tank only gets a new holder if it's down and has none, and that holder is the user.
fn claims_fairly(before: Tank?, after: Tank?, user_id: Str) -> Bool {
  visit = after?.visit() else return true
  match before?.visit() {
    some(earlier) => earlier.holder_id == visit.holder_id
    none => visit.holder_id == user_id and before?.condition is some(:down(_))
  }
}

// Confirming a repair ends its claim, so this also keeps that to the holder.
fn respects_holder(before: Tank?, after: Tank?, user_id: Str, is_coordinator: Bool) -> Bool {
  visit = before?.visit() else return true
  is_released = after?.visit() is none and after?.condition is some(:down(_))
  after?.visit() == visit or visit.holder_id == user_id or (is_coordinator and is_released)
}

fn stays_if_claimed(before: Tank?, after: Tank?) -> Bool {
  before?.visit() is none or before?.site() == after?.site()
}

fn plans_ahead(before: Tank?, after: Tank?, today: time.Date) -> Bool {
  visit = after?.visit() else return true
  before?.visit() == visit or visit.day >= today
}

fn can_be_confirmed(tank: Tank, accounts: Members) -> Bool {
  visit = tank.visit() else return true
  holder = accounts.get(visit.holder_id) else return false
  holder.role >= Role.technician.rank() and not holder.disabled
}

pub spec fn holds_nothing(db: State, user_id: Str) -> Bool {
  every number: TankNumber { db.tanks.row(number)?.visit()?.holder_id != user_id }
}
