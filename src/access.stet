// Who may do what. Mutations get their tanks from here, and don't test the user themselves. The
// exports that are only for coordinators take `Staff`.
import calls { CallError }
import server/backend { User }
import ../share/shown_tank { Action }
import ../share/tank_fields { TankNumber }
import ./account
import ./roles { Role }
import ./state { State, Tank }

// Where a tank stands, from one user's side. The last three are all down.
type Standing = unreported | working | unclaimed | mine | theirs

type Obstacle = only_looking | is_working | not_down | not_claimed | yours | someone_elses

// What stops a user from doing something to a tank. The first row that matches wins.
table obstacle(role: Role, action: Action, standing: Standing) -> Obstacle? {
  :observer    | _                              | _          => :only_looking
  _            | :report_down                   | _          => none
  :coordinator | :release                       | :theirs    => none
  _            | _                              | :theirs    => :someone_elses
  _            | :report_working or :take_claim | :mine      => :yours
  _            | _                              | :mine      => none
  _            | :report_working                | :working   => :is_working
  _            | :report_working                | _          => none
  _            | :take_claim                    | :unclaimed => none
  _            | :take_claim                    | _          => :not_down
  _            | _                              | _          => :not_claimed
}

fn obstacle_for(user: User, saved: Tank, action: Action) -> Obstacle? {
  obstacle(roles.with_rank(user.role), action, standing_of(user, saved))
}

fn standing_of(user: User, saved: Tank) -> Standing {
  match saved.condition {
    :unreported => :unreported
    :working(_) => :working
    :down(outage) => match outage.visit {
      none => :unclaimed
      some(visit) => if visit.holder_id == user.id { :mine } else { :theirs }
    }
  }
}

// The page offers just these, so it never shows a button that the server would refuse.
pub fn allowed(user: User, saved: Tank) -> List<Action> {
  Action.all.filter(action => obstacle_for(user, saved, action) is none)
}

// Everyone who is signed in may look at every tank.
pub fn tank(db: State, number: TankNumber) -> Tank {
  db.tanks.get(number) else fail calls.not_found("There's no tank {number} in the array.")
}

// Returns the tank if `user` may do `action` to it, and otherwise tells them why not.
pub fn tank_for(db: State, user: User, number: TankNumber, action: Action) -> Tank {
  saved = tank(db, number)
  if obstacle_for(user, saved, action) is some(found) { fail explain(db, found, number, saved) }
  saved
}

fn explain(db: State, found: Obstacle, number: TankNumber, saved: Tank) -> CallError {
  label = "{saved.name} ({number})"
  holder = account.name_of(db, saved.visit()?.holder_id else "")
  match found {
    :only_looking => calls.forbidden("Observers can look, but only technicians change a tank.")
    :is_working => calls.invalid("{label} is already reported working.")
    :not_down => calls.invalid("{label} isn't reported down, so there's no repair to claim.")
    :not_claimed => calls.invalid("Nobody holds a claim on {label} now.")
    :yours => calls.invalid("You hold the claim on {label}. Confirm the repair, or release it.")
    :someone_elses => calls.forbidden("{holder} holds the claim on {label}.")
  }
}
