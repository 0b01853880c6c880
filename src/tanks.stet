// The tanks, as the page sees them.
import server/backend { User }
import ../share/grid { Site }
import ../share/tank_fields { TankName, TankNumber }
import ./state { State }

// A mutation that decides something about a tank is given this back, and refuses if it has changed.
pub data Tank { key number: TankNumber, name: TankName, site: Site }

pub fn shown(number: TankNumber, saved: state.Tank) -> Tank {
  Tank { number, name: saved.name, site: saved.site() }
}

// In the order of their numbers.
export query list(_user: User, db: State) -> List<Tank> {
  db.tanks.all().map(row => shown(row.key(), row.value()))
}
