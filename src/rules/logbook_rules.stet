// The rules about the logbook, which `State.rules` checks at every save.
import server/saved_state { Tx }
import ../../share/hexagons
import ../board
import ../logbook
import ../state { Entry, Event, State, Tank }
import ./tank_rules { has_same_layout }

pub fn check_entries(before: State, after: State, edit tx: Tx) {
  earlier = before.logbook
  entries = after.logbook
  is_only_added_to = entries.all_old_rows(earlier, _ => false)
    and entries.all_new_values(earlier, entry => entry.author_id, id => id == tx.user_id)
  kept_entries =
    tx.keeps_rule("the logbook is only added to, in the user's own name", is_only_added_to)
  proved require kept_entries

  has_entry = after.tanks.all_changes(before.tanks, (_, _, _) => entries.size() > earlier.size())
  is_logged = has_entry
    and all_new_entries(before, after, entry => mentions_every_change(before, after, entry))
  kept_changes = tx.keeps_rule("every change to a tank is in the logbook", is_logged)
  proved require kept_changes

  is_truthful =
    all_new_entries(before, after, entry => says_what_happened(before, after, entry, tx.now))
  kept_events = tx.keeps_rule("an entry says what happened, and when", is_truthful)
  proved require kept_events

  is_one_diagnosis = all_new_entries(before, after, entry => replaces_one_fault(before, entry))
  kept_faults =
    tx.keeps_rule("a report only replaces a fault that all its tanks had", is_one_diagnosis)
  proved require kept_faults

  is_counted = all_new_entries(before, after, entry => has_true_count(before, after, entry))
  kept_counts = tx.keeps_rule("an entry has the true count of hexagons", is_counted)
  proved require kept_counts
}

// Whether each entry that the change writes passes the test.
fn all_new_entries(before: State, after: State, passes: fn(Entry) -> Bool) -> Bool {
  after.logbook.all_changes(before.logbook, (_, _, entry) => passes(entry else return true))
}

fn mentions_every_change(before: State, after: State, entry: Entry) -> Bool {
  mentioned = Set.of(entry.tanks.map(mention => mention.number))
  after.tanks.all_changes(before.tanks, (number, _, _) => mentioned.has(number))
}

fn says_what_happened(before: State, after: State, entry: Entry, now: Moment) -> Bool {
  entry.at == now and entry.tanks.all(mention => {
    (was, tank) = (before.tanks.get(mention.number), after.tanks.get(mention.number))
    is_event(entry.event, was, tank) and mention.name == (tank?.name else was?.name else "")
  })
}

// Whether `event`, and nothing more, is what happened to a tank.
pub fn is_event(event: Event, before: Tank?, after: Tank?) -> Bool {
  was = before else return event is :added and after is not none and after?.visit() is none
  now = after else return event is :removed
  if not has_same_layout(before, after) {
    return event is :edited and now.condition == was.condition
  }

  is_claimed = was.visit() is not none
  has_only_new_visit = now == was.with_visit(now.visit())
  match event {
    :added | :edited | :removed => false
    :reported_working => not is_claimed and now.condition is :working(_)
    :confirmed => is_claimed and now.condition is :working(_)
    :reported_down(fault) =>
      now.condition is :down(outage) and outage.fault == fault and now.visit() == was.visit()
    :claimed(day) => not is_claimed and now.visit()?.day == day and has_only_new_visit
    :rescheduled(day) => is_claimed and now.visit()?.day == day and has_only_new_visit
    :released => is_claimed and now.visit() is none and has_only_new_visit
  }
}

// No other event can replace a fault, by `is_event`. So the tanks that are reported down together
// either had none, or all had the same one.
fn replaces_one_fault(before: State, entry: Entry) -> Bool {
  if entry.event is not :reported_down(_) { return true }
  first = entry.tanks.first() else return true
  fault = before.tanks.get(first.number)?.fault()
  entry.tanks.all(mention => before.tanks.get(mention.number)?.fault() == fault)
}

fn has_true_count(before: State, after: State, entry: Entry) -> Bool {
  entry.hexagons == hexagons.complete(board.working_sites(after.tanks)).size
    and entry.change == entry.hexagons - logbook.latest_count(before.logbook)
}
