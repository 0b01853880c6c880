// Who may do what. Mutations get their tanks from here, and don't test the user themselves. The
// exports that are only for coordinators take `Staff`.
import calls
import server/backend { User }
import ../share/tank_fields { TankNumber }
import ./roles { Role }
import ./state { State, Tank }

pub type Action = report_working | report_down

// Where a tank stands, from one user's side.
type Standing = unreported | working | down

type Obstacle = only_looking | is_working

// What stops a user from doing something to a tank. The first row that matches wins.
table obstacle(role: Role, action: Action, standing: Standing) -> Obstacle? {
  :observer | _               | _        => :only_looking
  _         | :report_working | :working => :is_working
  _         | _               | _        => none
}

fn obstacle_for(user: User, saved: Tank, action: Action) -> Obstacle? {
  obstacle(roles.with_rank(user.role), action, standing_of(saved))
}

fn standing_of(saved: Tank) -> Standing {
  match saved.condition {
    :unreported => :unreported
    :working(_) => :working
    :down(_) => :down
  }
}

// The page offers just these, so it never shows a button that the server would refuse.
pub fn allowed(user: User, saved: Tank) -> List<Action> {
  Action.all.filter(action => obstacle_for(user, saved, action) is none)
}

// Everyone who is signed in may look at every tank.
pub fn tank(db: State, number: TankNumber) -> Tank {
  db.tanks.get(number) else fail calls.not_found("There's no tank {number} in the array.")
}

// Returns the tank if `user` may do `action` to it, and otherwise tells them why not.
pub fn tank_for(db: State, user: User, number: TankNumber, action: Action) -> Tank {
  saved = tank(db, number)
  if obstacle_for(user, saved, action) is some(found) {
    fail explain(found, "{saved.name} ({number})")
  }

  saved
}

fn explain(found: Obstacle, tank_label: Str) -> calls.CallError {
  match found {
    :only_looking => calls.forbidden("Observers can look, but only technicians change a tank.")
    :is_working => calls.invalid("{tank_label} is already reported working.")
  }
}
