// Who may do what. Mutations get their tanks from here, and don't test the user themselves. The
// exports that are only for coordinators take `Staff`.
import calls
import ../share/tank_fields { TankNumber }
import ./state { State, Tank }

// Everyone who is signed in may look at every tank.
pub fn tank(db: State, number: TankNumber) -> Tank {
  db.tanks.get(number) else fail calls.not_found("There's no tank {number} in the array.")
}
