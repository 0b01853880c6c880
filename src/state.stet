// What the server saves, and the rules that it follows. Rows are held in memory, and each change is
// synced to a log on disk before the reply is sent.
import server/members
import server/saved_state
import server/store
import ../share/grid { Site }
import ../share/tank_fields { Coordinate, Fault, Note, TankName, TankNumber }
import ./roles { Role }
import ./rules

// A form shows the message that follows each `where`.
pub type UserName = Text
  where not it.is_blank() and it.char_count() <= 100, "Enter a name of up to 100 characters."

pub data Outage { fault: Fault, note: Note, since: Moment }

pub type Condition = unreported | working(since: Moment) | down(Outage)

pub data Tank {
  name: TankName,
  column: Coordinate,
  row: Coordinate,
  condition: Condition = :unreported,
}

pub fn Tank.site(self) -> Site { Site { column: @column, row: @row } }

pub data TankIndexes { site: store.Index<(Int, Int)> }

pub TankIndexes is store.Indexes<TankNumber, Tank> {
  fn add_keys(edit self, _number: TankNumber, tank: Tank) {
    @site.add_unique((tank.column, tank.row))
  }
}

// Everyone who has been invited may see all of these rows, so none is private.
pub type State {
  // By user id. Show these to others, and not email addresses.
  pub names: store.Table<Text, UserName> = store.Table(),
  pub tanks: store.Table<TankNumber, Tank, store.InMemory, TankIndexes> = store.Table(),
}

pub State is store.Tables

pub const database = saved_state.Database<State>.new()

// Users sign in with an email address that they've shown is theirs. Their session is in a cookie.
pub const store_options: saved_state.Options = saved_state.Options {
  members: members.Options {
    token_transport: :cookie,
    names: :confirmed_emails,
    top_role: Role.coordinator.rank(),  // so that a coordinator who leaves can be disabled
  },
}

pub State is saved_state.Stored {
  keeps_members = true
  keeps_jobs = true
  staff_role = Role.coordinator.rank()

  // This runs after every change, whatever made it. If a rule is broken, nothing is saved.
  fn rules(before: State, after: State, edit tx: saved_state.Tx) {
    State { names, tanks } = after
    is_coordinator = tx.role >= Role.coordinator.rank()

    only_own_name = names.all_changes(before.names, (member_id, _, _) => member_id == tx.user_id)
    tx.guard_rule("only a coordinator sets someone else's name", only_own_name or is_coordinator)

    same_layout = tanks.all_changes(before.tanks, (_, was, now) => rules.keeps_layout(was, now))
    kept_layout =
      tx.keeps_rule("only a coordinator changes the layout", same_layout or is_coordinator)
    proved require kept_layout

    no_reports = tanks.all_changes(before.tanks, (_, was, now) => rules.keeps_condition(was, now))
    may_report = tx.role >= Role.technician.rank()
    kept_reports = tx.keeps_rule("an observer reports and claims nothing", no_reports or may_report)
    proved require kept_reports
  }
}
