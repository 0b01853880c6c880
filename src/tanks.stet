// The tanks, as the page sees them.
import server/backend { User }
import ../share/grid { Site }
import ../share/tank_fields { TankNumber }
import ./state { State }

pub data Tank { key number: TankNumber, name: Text, site: Site }

// In the order of their numbers.
export query list(_user: User, db: State) -> List<Tank> {
  db.tanks.all()
    .map(row => Tank { number: row.key(), name: row.value().name, site: row.value().site() })
}
