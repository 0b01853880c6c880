// What the server saves, and the rules that it follows. Rows are held in memory, and each change is
// synced to a log on disk before the reply is sent.
import time
import server/members
import server/saved_state
import server/store
import ../share/grid { Site }
import ../share/tank_fields { Coordinate, Fault, Note, TankName, TankNumber }
import ./roles { Role }
import ./rules/logbook_rules
import ./rules/people_rules
import ./rules/tank_rules

// A form shows the message that follows each `where`.
pub type UserName = Text
  where not it.is_blank() and it.char_count() <= 100, "Enter a name of up to 100 characters."

// A technician's claim on a repair.
pub data Visit { holder_id: Text, day: time.Date }

// A claim is part of an outage, so a claimed tank is always down, and has room for just one holder.
pub data Outage { fault: Fault, note: Note, since: Moment, visit: Visit? = none }

pub type Condition = unreported | working(since: Moment) | down(Outage)

pub data Tank {
  name: TankName,
  column: Coordinate,
  row: Coordinate,
  condition: Condition = :unreported,
}

// The rules call these four just as the code does, so only their own claims would catch a slip.
pub fn Tank.site(self) -> Site {
  claim result.column == @column and result.row == @row

  Site { column: @column, row: @row }
}

pub fn Tank.visit(self) -> Visit? {
  claim if @condition is :down(outage) { result == outage.visit } else { result is none }

  if @condition is :down(outage) { outage.visit } else { none }
}

pub fn Tank.fault(self) -> Fault? {
  claim if @condition is :down(outage) { result == outage.fault } else { result is none }

  if @condition is :down(outage) { outage.fault } else { none }
}

// A tank that isn't down has no visit to change, and stays as it is.
pub fn Tank.with_visit(self, visit: Visit?) -> Tank {
  claim result.name == @name and result.site() == @site()
  claim match (@condition, result.condition) {
    (:down(was), :down(now)) =>
      now.visit == visit and (now.fault, now.note, now.since) == (was.fault, was.note, was.since)
    (:down(_), _) => false
    (was, now) => now == was
  }

  :down(outage) = @condition else return self
  Tank { ..self, condition: :down(Outage { ..outage, visit }) }
}

pub data TankIndexes { site: store.Index<(Int, Int)>, holder: store.Index<Text> }

pub TankIndexes is store.Indexes<TankNumber, Tank> {
  fn add_keys(edit self, _number: TankNumber, tank: Tank) {
    @site.add_unique((tank.column, tank.row))
    if tank.visit() is some(visit) { @holder.add(visit.holder_id) }
  }
}

// Where routes start and end. A tank may stand there too.
pub data Base { column: Coordinate, row: Coordinate }

pub fn Base.site(self) -> Site {
  claim result.column == @column and result.row == @row

  Site { column: @column, row: @row }
}

pub type Event =
  | added
  | edited
  | removed
  | reported_working
  | reported_down(Fault)
  | claimed(day: time.Date)
  | rescheduled(day: time.Date)
  | released
  | confirmed

// A tank by the name that it had then, since it may be renamed or removed later.
pub data Mention { number: TankNumber, name: TankName }

// `hexagons` is how many were complete afterward, and `change` is how many more that is than
// before.
pub data Entry {
  at: Moment,
  author_id: Text,
  event: Event,
  tanks: List<Mention>,
  note: Text,
  hexagons: Int,
  change: Int,
}

pub data EntryIndexes {
  tank: store.Index<Int>,
  removed_tank: store.Index<Int>,
  author: store.Index<Text>,
  tank_and_author: store.Index<(Int, Text)>,
}

pub EntryIndexes is store.Indexes<Text, Entry> {
  fn add_keys(edit self, _id: Text, entry: Entry) {
    // A tank's history is read from this index.
    claim every number: Int {
      @tank.has(number)
        == ((old @tank).has(number) or any mention in entry.tanks { mention.number == number })
    }

    @author.add(entry.author_id)
    for mention in entry.tanks {
      @tank.add(mention.number)
      @tank_and_author.add((mention.number, copy entry.author_id))
      if entry.event is :removed { @removed_tank.add(mention.number) }
    }
  }
}

pub type Tanks = store.Table<TankNumber, Tank, store.InMemory, TankIndexes>
pub type Logbook = store.Table<Text, Entry, store.InMemory, EntryIndexes>

// The whole team may see the names, the tanks, the logbook and the base, and no query shows an
// inviter. So no row is private.
pub type State {
  // By user id. Show these to others, and not email addresses.
  pub names: store.Table<Text, UserName> = store.Table(),
  pub tanks: store.Table<TankNumber, Tank, store.InMemory, TankIndexes> = store.Table(),
  pub logbook: store.Table<Text, Entry, store.InMemory, EntryIndexes> = store.Table(),  // by id

  // The id of whoever last invited each person, by that person's id. It's kept while the inviter is
  // a coordinator, even once they've joined. Invitations from before this table have no row.
  pub inviters: store.Table<Text, Text> = store.Table(),

  pub base: Base? = none,

  // The names that the logbook still shows for people who have changed theirs. The key is the
  // person's id, and the id of the last entry that they made under that name.
  pub former_names: store.Table<(Text, Text), UserName> = store.Table(),
}

pub State is store.Tables

pub const database = saved_state.Database<State>.new()

// Users sign in with an email address that they've shown is theirs. Their session is in a cookie.
pub const store_options: saved_state.Options = saved_state.Options {
  members: members.Options {
    token_transport: :cookie,
    names: :confirmed_emails,
    top_role: Role.coordinator.rank(),  // so that a coordinator who leaves can be disabled
  },
}

pub State is saved_state.Stored {
  keeps_members = true
  keeps_jobs = true
  staff_role = Role.coordinator.rank()

  // This runs after every change, whatever made it. If a rule is broken, nothing is saved.
  //
  // A `guard_rule` does only that. A `keeps_rule`, with the `proved require` below it, is also
  // proved of every route, so use it wherever the proof goes through. It doesn't for the four
  // guards. They rest on the accounts or on earlier saves, and a proof starts from any rows at all.
  fn rules(before: State, after: State, edit tx: saved_state.Tx) {
    // A new table won't compile until it's listed here, which is a reminder to give it rules.
    State { names: _, former_names: _, inviters: _, tanks: _, logbook: _, base } = after

    people_rules.check_names(before, after, edit tx)
    people_rules.check_invitations(before, after, edit tx)
    tank_rules.check_roles(before, after, edit tx)
    tank_rules.check_claims(before, after, edit tx)
    logbook_rules.check_entries(before, after, edit tx)

    // Keep a `proved require` in this function. Without one, those above would have to be proved
    // here, of any change at all, and not of each route's.
    is_allowed = base == before.base or tx.role >= Role.coordinator.rank()
    kept_base = tx.keeps_rule("only a coordinator sets the base", is_allowed)
    proved require kept_base
  }
}
