import ../../src/tanks { Tank, Visit }

// What a decision about a tank depends on. A holder's new name isn't a change to the tank, so it
// mustn't stop a button. The server leaves it out too, in `tanks.check_unchanged`.
pub fn without_holder_name(tank: Tank) -> Tank {
  Tank { ..tank, visit: tank.visit.map(visit => Visit { ..visit, holder: "" }) }
}
