// A tank as the server shows it to one person.
import time
import ./grid { Site }
import ./tank_fields { Fault, TankName, TankNumber }

pub type Action = report_working | report_down | take_claim | reschedule | confirm | release

// A claimed tank is still down.
pub type Status = working | down | claimed | unreported

// Two people may share a name, so it takes `holder_id` to tell whose visits go together.
pub data Visit { holder_id: Text, holder: Text, is_mine: Bool, day: time.Date }

// A mutation that decides something about a tank is given this back, and refuses if it has changed.
pub data Tank {
  key number: TankNumber,
  name: TankName,
  site: Site,
  status: Status = :unreported,
  since: Moment? = none,
  fault: Fault? = none,
  note: Text = "",
  visit: Visit? = none,
  allowed: List<Action>,
  // How many entries in the logbook have its number. Without this, a tank would look unchanged
  // after a change that was undone, or a report that repeats the last one.
  revision: Int = 0,
  // How many of those someone else made. A page sends back the count that its user has been told
  // of, so a change that it has only drawn stops their decision too.
  changes_by_others: Int = 0,
}

// What both sides compare, to tell whether a tank has changed. A holder's new name isn't a change
// to it, and `holder_id` still says who they are.
pub fn without_holder_name(tank: Tank) -> Tank {
  Tank { ..tank, visit: tank.visit.map(visit => Visit { ..visit, holder: "" }) }
}
