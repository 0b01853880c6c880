// What the server saves, and the rules that it follows. Rows are held in memory, and each change is
// synced to a log on disk before the reply is sent.
import time
import server/members
import server/saved_state
import server/store
import ../share/grid { Site }
import ../share/observatory
import ../share/tank_fields { Coordinate, Fault, Note, TankName, TankNumber }
import ./roles { Role }
import ./rules/logbook_rules
import ./rules/people_rules
import ./rules/tank_rules

// A form shows the message that follows each `where`.
pub type UserName = Text
  where not it.is_blank() and it.char_count() <= 100, "Enter a name of up to 100 characters."

// A technician's claim on a repair.
pub data Visit { holder_id: Text, day: time.Date }

// A claim is part of an outage, so a claimed tank is always down, and has room for just one holder.
pub data Outage { fault: Fault, note: Note, since: Moment, visit: Visit? = none }

pub type Condition = unreported | working(since: Moment) | down(Outage)

pub data Tank {
  name: TankName,
  column: Coordinate,
  row: Coordinate,
  condition: Condition = :unreported,
}

// The rules call these four just as the code does, so only their own claims would catch a slip.
pub fn Tank.site(self) -> Site {
  claim result.column == @column and result.row == @row

  Site { column: @column, row: @row }
}

pub fn Tank.visit(self) -> Visit? {
  claim if @condition is :down(outage) { result == outage.visit } else { result is none }

  if @condition is :down(outage) { outage.visit } else { none }
}

pub fn Tank.fault(self) -> Fault? {
  claim if @condition is :down(outage) { result == outage.fault } else { result is none }

  if @condition is :down(outage) { outage.fault } else { none }
}

// A tank that isn't down has no visit to change, and stays as it is.
pub fn Tank.with_visit(self, visit: Visit?) -> Tank {
  claim result.name == @name and result.site() == @site()
  claim match (@condition, result.condition) {
    (:down(was), :down(now)) =>
      now.visit == visit and (now.fault, now.note, now.since) == (was.fault, was.note, was.since)
    (:down(_), _) => false
    (was, now) => now == was
  }

  :down(outage) = @condition else return self
  Tank { ..self, condition: :down(Outage { ..outage, visit }) }
}

pub data TankIndexes { site: store.Index<(Int, Int)>, holder: store.Index<Text> }

pub TankIndexes is store.Indexes<TankNumber, Tank> {
  fn add_keys(edit self, _number: TankNumber, tank: Tank) {
    @site.add_unique((tank.column, tank.row))
    if tank.visit() is some(visit) { @holder.add(visit.holder_id) }
  }
}

// Where routes start and end. A tank may stand there too.
pub data Base { column: Coordinate, row: Coordinate }

pub fn Base.site(self) -> Site {
  claim result.column == @column and result.row == @row

  Site { column: @column, row: @row }
}

pub type Event =
  | added
  | edited
  | removed
  | reported_working
  | reported_down(Fault)
  | claimed(day: time.Date)
  | rescheduled(day: time.Date)
  | released
  | confirmed

// A tank by the name that it had then, since it may be renamed or removed later.
pub data Mention { number: TankNumber, name: TankName }

// `hexagons` is how many were complete afterward, and `change` is how many more that is than
// before.
pub data Entry {
  at: Moment,
  author_id: Text,
  event: Event,
  tanks: List<Mention>,
  note: Text,
  hexagons: Int,
  change: Int,
}

pub data EntryIndexes {
  tank: store.Index<Int>,
  removed_tank: store.Index<Int>,
  author: store.Index<Text>,
  tank_and_author: store.Index<(Int, Text)>,
}

pub EntryIndexes is store.Indexes<Text, Entry> {
  fn add_keys(edit self, _id: Text, entry: Entry) {
    // A tank's history is read from this index.
    claim every number: Int {
      @tank.has(number)
        == ((old @tank).has(number) or any mention in entry.tanks { mention.number == number })
    }

    @author.add(entry.author_id)
    for mention in entry.tanks {
      @tank.add(mention.number)
      @tank_and_author.add((mention.number, copy entry.author_id))
      if entry.event is :removed { @removed_tank.add(mention.number) }
    }
  }
}

pub type Tanks = store.Table<TankNumber, Tank, store.InMemory, TankIndexes>
pub type Logbook = store.Table<Text, Entry, store.InMemory, EntryIndexes>

// The whole team may see the names, the tanks, the logbook and the base, and no query shows an
// inviter. So no row is private.
pub type State {
  // By user id. Show these to others, and not email addresses.
  pub names: store.Table<Text, UserName> = store.Table(),
  pub tanks: store.Table<TankNumber, Tank, store.InMemory, TankIndexes> = store.Table(),
  pub logbook: store.Table<Text, Entry, store.InMemory, EntryIndexes> = store.Table(),  // by id

  // The id of whoever last invited each person, by that person's id. It's kept while the inviter is
  // a coordinator, even once they've joined. Invitations from before this table have no row.
  pub inviters: store.Table<Text, Text> = store.Table(),

  pub base: Base? = none,

  // The names that the logbook still shows for people who have changed theirs. The key is the
  // person's id, and the id of the last entry that they made under that name.
  pub former_names: store.Table<(Text, Text), UserName> = store.Table(),
}

pub State is store.Tables

pub const database = saved_state.Database<State>.new()

// Users sign in with an email address that they've shown is theirs. Their session is in a cookie.
pub const store_options: saved_state.Options = saved_state.Options {
  members: members.Options {
    token_transport: :cookie,
    names: :confirmed_emails,
    top_role: Role.coordinator.rank(),  // so that a coordinator who leaves can be disabled
  },
}

pub State is saved_state.Stored {
  keeps_members = true
  keeps_jobs = true
  staff_role = Role.coordinator.rank()

  // This runs after every change, whatever made it. If a rule is broken, nothing is saved.
  fn rules(before: State, after: State, edit tx: saved_state.Tx) {
    State { names, tanks, logbook, inviters, base, former_names } = after
    is_coordinator = tx.role >= Role.coordinator.rank()

    only_own_name = names.all_changes(before.names, (member_id, _, _) => member_id == tx.user_id)
    kept_names =
      tx.keeps_rule("only a coordinator sets someone else's name", only_own_name or is_coordinator)
    proved require kept_names

    is_traced = inviters.all_changes(before.inviters, (member_id, _, inviter_id) => {
      if inviter_id is some(id) {
        id == tx.user_id
      } else {
        not people_rules.is_invited(member_id, tx.members)
      }
    })

    tx.guard_rule("an invitation is in its sender's name until it ends", is_traced)

    // A change to an account edits none of these rows, so this looks at them all.
    can_all_invite = inviters.all().values().all(id => people_rules.can_invite(id, tx.members))
    tx.guard_rule("an invitation only stands while its sender is a coordinator", can_all_invite)

    same_layout =
      tanks.all_changes(before.tanks, (_, was, now) => tank_rules.keeps_layout(was, now))
    kept_layout =
      tx.keeps_rule("only a coordinator changes the layout", same_layout or is_coordinator)
    proved require kept_layout

    kept_base =
      tx.keeps_rule("only a coordinator sets the base", base == before.base or is_coordinator)
    proved require kept_base

    no_reports =
      tanks.all_changes(before.tanks, (_, was, now) => tank_rules.keeps_condition(was, now))
    may_report = tx.role >= Role.technician.rank()
    kept_reports = tx.keeps_rule("an observer reports and claims nothing", no_reports or may_report)
    proved require kept_reports

    is_fair = tanks.all_changes(
      before.tanks,
      (_, was, now) => tank_rules.claims_fairly(was, now, tx.user_id),
    )
    kept_one_holder = tx.keeps_rule("only one technician holds a tank's claim", is_fair)
    proved require kept_one_holder

    is_by_holder = tanks.all_changes(before.tanks, (_, was, now) => {
      tank_rules.respects_holder(was, now, tx.user_id, is_coordinator)
    })

    kept_claims = tx.keeps_rule("only its holder confirms or changes a claim", is_by_holder)
    proved require kept_claims

    stays = tanks.all_changes(before.tanks, (_, was, now) => tank_rules.stays_if_claimed(was, now))
    kept_in_place = tx.keeps_rule("a claimed tank isn't moved or removed", stays)
    proved require kept_in_place

    // A change to an account edits no tank, so this looks at every claim.
    claimed = tanks.all_by(it => it.holder).values()
    can_all_confirm = claimed.all(tank => tank_rules.can_be_confirmed(tank, tx.members))
    tx.guard_rule("a claim is only held by someone who can confirm it", can_all_confirm)

    today = observatory.day_of(tx.now)
    is_ahead =
      tanks.all_changes(before.tanks, (_, was, now) => tank_rules.plans_ahead(was, now, today))
    kept_days = tx.keeps_rule("no visit is planned for a day that has passed", is_ahead)
    proved require kept_days

    is_only_added_to = logbook.all_old_rows(before.logbook, _ => false)
      and logbook.all_new_values(before.logbook, entry => entry.author_id, id => id == tx.user_id)
    kept_logbook =
      tx.keeps_rule("the logbook is only added to, in the user's own name", is_only_added_to)
    proved require kept_logbook

    keeps_authors = names.all_changes(
      before.names,
      (id, _, _) => people_rules.keeps_author(before, after, id),
    )
      and former_names.all_changes(
        before.former_names,
        (key, _, _) => people_rules.keeps_author(before, after, key.0),
      )
    tx.guard_rule("an entry keeps the name that its author had then", keeps_authors)

    has_entry = tanks.all_changes(before.tanks, (_, _, _) => logbook.size() > before.logbook.size())
    is_logged = has_entry and logbook.all_changes(before.logbook, (_, _, entry) => {
      logbook_rules.mentions_every_change(before, after, entry else return true)
    })

    kept_logged = tx.keeps_rule("every change to a tank is in the logbook", is_logged)
    proved require kept_logged

    says_what_happened = logbook.all_changes(before.logbook, (_, _, entry) => {
      logbook_rules.says_what_happened(before, after, entry else return true, tx.now)
    })

    kept_events = tx.keeps_rule("an entry says what happened, and when", says_what_happened)
    proved require kept_events

    keeps_faults = logbook.all_changes(before.logbook, (_, _, entry) => {
      logbook_rules.keeps_known_faults(before, entry else return true)
    })

    kept_faults =
      tx.keeps_rule("a report only replaces a fault that all its tanks had", keeps_faults)
    proved require kept_faults

    has_true_count = logbook.all_changes(before.logbook, (_, _, entry) => {
      logbook_rules.has_true_count(before, after, entry else return true)
    })

    kept_counts = tx.keeps_rule("an entry has the true count of hexagons", has_true_count)
    proved require kept_counts
  }
}
