// Anyone who is signed in can ask for an outing. It's a query, so it saves and reserves nothing.
import calls
import server/backend { User }
import ../share/grid { Site }
import ../share/tank_fields { Fault, TankNumber }
import ./board
import ./outings { Proposal }
import ./ranking { DownTank }
import ./state { State, Tank }

// A form shows the message that follows each `where`.
pub type MostStops = Int where 1 <= it <= 5, "Enter 1 to 5 stops."
pub type MostSteps = Int where 1 <= it <= 999, "Enter 1 to 999 steps."
pub type Equipment = List<Fault> where not it.is_empty(), "Tick at least one fault."

export query propose(
  _user: User,
  db: State,
  most_stops: MostStops,
  most_steps: MostSteps,
  faults: Equipment,
) -> Proposal {
  claim succeeds == (db.base is not none)
  claim if succeeds and result.route is some(route) and db.base is some(base) {
    outings.keeps_to(route, base.site(), most_stops, most_steps) and every stop in route.stops {
      any entry in db.tanks.entries() { is_free_repair(stop.number, stop.site, entry, faults) }
    }
  }

  base = db.base
    else fail calls.invalid("The planner needs a base. A coordinator can set one under Layout.")
  working = board.working_sites(db.tanks)
  outings.propose(working, base.site(), choices(db, faults), most_stops, most_steps)
}

// Whether a stop is at this saved tank, which is unclaimed, and down with one of the faults.
spec fn is_free_repair(
  number: Int,
  site: Site,
  saved: (TankNumber, Tank),
  faults: [Fault],
) -> Bool {
  :down(outage) = saved.1.condition else return false
  number == saved.0 and site == saved.1.site() and outage.visit is none and faults.has(outage.fault)
}

fn choices(db: State, faults: [Fault]) -> List<DownTank> {
  claim every tank in result {
    any entry in db.tanks.entries() { is_free_repair(tank.number, tank.site, entry, faults) }
  }

  var found = List<DownTank>()
  for (number, tank) in db.tanks.all().to_list() {
    :down(outage) = tank.condition else continue
    if outage.visit is none and faults.has(outage.fault) {
      found.push(DownTank { number, site: tank.site(), since: outage.since })
    }
  }

  found
}
