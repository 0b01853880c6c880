// What `State.rules` asks of each change to a tank. `before` is none for a tank that's being added,
// and `after` for one that's being removed.
import time
import server/members { Members }
import ../share/hexagons
import ../share/tank_fields { TankNumber }
import ./account
import ./board
import ./layout { NewTank }
import ./logbook
import ./roles { Role }
import ./state { Condition, Entry, Event, State, Tank, Visit }

pub fn keeps_layout(before: Tank?, after: Tank?) -> Bool {
  before?.name == after?.name and before?.site() == after?.site()
}

pub fn keeps_condition(before: Tank?, after: Tank?) -> Bool {
  tank = after else return true
  tank.condition == (before?.condition else Condition.unreported)
}

// A tank only gets a new holder if it's down and has none, and that holder is the user.
pub fn claims_fairly(before: Tank?, after: Tank?, user_id: Str) -> Bool {
  visit = after?.visit() else return true
  match before?.visit() {
    some(earlier) => earlier.holder_id == visit.holder_id
    none => visit.holder_id == user_id and before?.condition is some(:down(_))
  }
}

// Confirming a repair ends its claim, so this also keeps that to the holder.
pub fn respects_holder(before: Tank?, after: Tank?, user_id: Str, is_coordinator: Bool) -> Bool {
  visit = before?.visit() else return true
  is_released = after?.visit() is none and after?.condition is some(:down(_))
  after?.visit() == visit or visit.holder_id == user_id or (is_coordinator and is_released)
}

pub fn stays_if_claimed(before: Tank?, after: Tank?) -> Bool {
  before?.visit() is none or before?.site() == after?.site()
}

pub fn plans_ahead(before: Tank?, after: Tank?, today: time.Date) -> Bool {
  visit = after?.visit() else return true
  before?.visit() == visit or visit.day >= today
}

pub fn can_be_confirmed(tank: Tank, accounts: Members) -> Bool {
  visit = tank.visit() else return true
  holder = accounts.get(visit.holder_id) else return false
  holder.role >= Role.technician.rank() and not holder.disabled
}

pub spec fn holds_nothing(db: State, user_id: Str) -> Bool {
  every number: TankNumber { db.tanks.row(number)?.visit()?.holder_id != user_id }
}

// ## What's asked of invitations

// Whether they have an invitation that they haven't accepted.
pub fn is_invited(user_id: Str, accounts: Members) -> Bool {
  accounts.get(user_id)?.invited == true
}

pub fn can_invite(user_id: Str, accounts: Members) -> Bool {
  member = accounts.get(user_id) else return false
  member.role >= Role.coordinator.rank() and not member.disabled
}

// ## What's asked of a change of name

// Whether the entries that this person had already made still show the same name.
pub fn keeps_author(before: State, after: State, user_id: Str) -> Bool {
  before.logbook.all_with_key(it => it.author, user_id).keys().all(entry_id => {
    account.name_at(after, user_id, entry_id) == account.name_at(before, user_id, entry_id)
  })
}

// This person now has that name. No other name has changed, and nor has any tank, claim, entry or
// invitation, or the base.
pub spec fn only_renamed(before: State, after: State, user_id: Text, name: Text) -> Bool {
  after.names.row(user_id) == name
    and (every other: Text {
      other == user_id or after.names.row(other) == before.names.row(other)
    })
    and identical(after, State { ..before, names: after.names, former_names: after.former_names })
}

// ## What's asked of each new entry in the logbook

pub fn mentions_every_change(before: State, after: State, entry: Entry) -> Bool {
  mentioned = Set.of(entry.tanks.map(mention => mention.number))
  after.tanks.all_changes(before.tanks, (number, _, _) => mentioned.has(number))
}

pub fn says_what_happened(before: State, after: State, entry: Entry, now: Moment) -> Bool {
  entry.at == now and entry.tanks.all(mention => {
    (was, tank) = (before.tanks.get(mention.number), after.tanks.get(mention.number))
    is_event(entry.event, was, tank) and mention.name == (tank?.name else was?.name else "")
  })
}

// Whether `event`, and nothing more, is what happened to a tank.
pub fn is_event(event: Event, before: Tank?, after: Tank?) -> Bool {
  was = before else return event is :added and after is not none and after?.visit() is none
  now = after else return event is :removed
  if not keeps_layout(before, after) { return event is :edited and now.condition == was.condition }

  is_claimed = was.visit() is not none
  has_only_new_visit = now == was.with_visit(now.visit())
  match event {
    :added | :edited | :removed => false
    :reported_working => not is_claimed and now.condition is :working(_)
    :confirmed => is_claimed and now.condition is :working(_)
    :reported_down(fault) =>
      now.condition is :down(outage) and outage.fault == fault and now.visit() == was.visit()
    :claimed(day) => not is_claimed and now.visit()?.day == day and has_only_new_visit
    :rescheduled(day) => is_claimed and now.visit()?.day == day and has_only_new_visit
    :released => is_claimed and now.visit() is none and has_only_new_visit
  }
}

// No other event can replace a fault, by `is_event`. So the tanks that are reported down together
// either had none, or all had the same one.
pub fn keeps_known_faults(before: State, entry: Entry) -> Bool {
  if entry.event is not :reported_down(_) { return true }
  first = entry.tanks.first() else return true
  fault = before.tanks.get(first.number)?.fault()
  entry.tanks.all(mention => before.tanks.get(mention.number)?.fault() == fault)
}

pub fn has_true_count(before: State, after: State, entry: Entry) -> Bool {
  entry.hexagons == hexagons.complete(board.working_sites(after.tanks)).size
    and entry.change == entry.hexagons - logbook.latest_count(before.logbook)
}

// ## What the mutations that loop over tanks have done so far, for their proofs

pub spec fn only_claimed(before: State, after: State, visit: Visit) -> Bool {
  every number: TankNumber {
    (was, now) = (before.tanks.row(number), after.tanks.row(number))
    now == was or (was?.visit() is none and now == was?.with_visit(visit))
  }
}

pub spec fn only_added(before: State, after: State, listed: [NewTank]) -> Bool {
  are_new = every tank in listed {
    (was, now) = (before.tanks.row(tank.number), after.tanks.row(tank.number))
    is_event(:added, was, now) and now?.name == tank.name
  }

  are_new and every number: TankNumber {
    identical(after.tanks.row(number), before.tanks.row(number))
      or any tank in listed { tank.number == number }
  }
}

pub spec fn only_removed(before: State, after: State) -> Bool {
  every number: TankNumber {
    (was, now) = (before.tanks.row(number), after.tanks.row(number))
    now == was or (was?.visit() is none and now is none)
  }
}

// The event has happened to each of these tanks, and nothing has happened to any other.
pub spec fn only_did(before: State, after: State, event: Event, numbers: [TankNumber]) -> Bool {
  every number: TankNumber {
    (was, now) = (before.tanks.row(number), after.tanks.row(number))
    if numbers.has(number) { is_event(event, was, now) } else { identical(now, was) }
  }
}
