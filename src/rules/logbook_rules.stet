// What `State.rules` asks of each new entry in the logbook.
import ../../share/hexagons
import ../board
import ../logbook
import ../state { Entry, Event, State, Tank }
import ./tank_rules { keeps_layout }

pub fn mentions_every_change(before: State, after: State, entry: Entry) -> Bool {
  mentioned = Set.of(entry.tanks.map(mention => mention.number))
  after.tanks.all_changes(before.tanks, (number, _, _) => mentioned.has(number))
}

pub fn says_what_happened(before: State, after: State, entry: Entry, now: Moment) -> Bool {
  entry.at == now and entry.tanks.all(mention => {
    (was, tank) = (before.tanks.get(mention.number), after.tanks.get(mention.number))
    is_event(entry.event, was, tank) and mention.name == (tank?.name else was?.name else "")
  })
}

// Whether `event`, and nothing more, is what happened to a tank.
pub fn is_event(event: Event, before: Tank?, after: Tank?) -> Bool {
  was = before else return event is :added and after is not none and after?.visit() is none
  now = after else return event is :removed
  if not keeps_layout(before, after) { return event is :edited and now.condition == was.condition }

  is_claimed = was.visit() is not none
  has_only_new_visit = now == was.with_visit(now.visit())
  match event {
    :added | :edited | :removed => false
    :reported_working => not is_claimed and now.condition is :working(_)
    :confirmed => is_claimed and now.condition is :working(_)
    :reported_down(fault) =>
      now.condition is :down(outage) and outage.fault == fault and now.visit() == was.visit()
    :claimed(day) => not is_claimed and now.visit()?.day == day and has_only_new_visit
    :rescheduled(day) => is_claimed and now.visit()?.day == day and has_only_new_visit
    :released => is_claimed and now.visit() is none and has_only_new_visit
  }
}

// No other event can replace a fault, by `is_event`. So the tanks that are reported down together
// either had none, or all had the same one.
pub fn keeps_known_faults(before: State, entry: Entry) -> Bool {
  if entry.event is not :reported_down(_) { return true }
  first = entry.tanks.first() else return true
  fault = before.tanks.get(first.number)?.fault()
  entry.tanks.all(mention => before.tanks.get(mention.number)?.fault() == fault)
}

pub fn has_true_count(before: State, after: State, entry: Entry) -> Bool {
  entry.hexagons == hexagons.complete(board.working_sites(after.tanks)).size
    and entry.change == entry.hexagons - logbook.latest_count(before.logbook)
}
