// The record of every change to a tank, and of what each did to the count of hexagons.
import calls
import time
import server/backend { Now, Tx, User }
import ../share/hexagons
import ../share/observatory { day_of }
import ../share/tank_fields { TankName, TankNumber }
import ./account
import ./board
import ./state { Event, Logbook, Mention, State }

// An import can be about a thousand tanks, so `tanks` has only the first few.
pub data Entry {
  key id: Text,
  at: Moment,
  author: Text,
  event: Event,
  tanks: List<NamedTank>,
  tank_count: Int,
  note: Text,
  change: Int,
}

// Once a tank has been removed, its number may be given to another.
pub data NamedTank { number: TankNumber, name: TankName, is_removed: Bool }

// `next` is what to pass as `before` for the following page, if there is one.
pub data EntryPage { entries: List<Entry>, next: Text? }

// `tanks` has all of the entry's, in order of number.
pub data OpenedEntry { entry: Entry, tanks: List<NamedTank> }

pub data DayCount { day: time.Date, hexagons: Int }

pub data LastRepair { technician_id: Text, number: TankNumber }

const page_size = 30
const most_tanks_named = 3
const trend_days = 30

// Call this once, after making the change, since it counts the hexagons.
pub fn record(
  edit db: State,
  edit tx: Tx,
  event: Event,
  take tanks: List<Mention>,
  note: Str = "",
) {
  count = hexagons.complete(board.working_sites(db.tanks)).size
  entry = state.Entry {
    at: tx.now,
    author_id: tx.user_id,
    event,
    tanks,
    note,
    hexagons: count,
    change: count - latest_count(db.logbook),
  }

  db.logbook.insert(tx.new_id(), entry)
}

// Ids are in the order that entries were made, so this is the count before the next change.
pub fn latest_count(entries: Logbook) -> Int {
  claim result == (entries.entries().last()?.1.hexagons else 0)

  for row in entries.all().reversed() { return row.value().hexagons }
  0
}

pub fn mentions(db: State, numbers: [TankNumber]) -> List<Mention> {
  claim every mention in result {
    numbers.has(mention.number) and db.tanks.row(mention.number)?.name == mention.name
  }

  claim every number in numbers {
    any mention in result { mention.number == number }
  }

  numbers.map(number => Mention {
    number,
    name: db.tanks.get(number)?.name else panic("no such tank"),
  })
}

// Newest first.
export query page(_user: User, db: State, before: Text?) -> EntryPage {
  found =
    db.logbook.all().reversed().page(before else "", page_size, (id, saved) => shown(db, id, saved))
  EntryPage { entries: found.items, next: found.next }
}

export query open(_user: User, db: State, id: Text) -> OpenedEntry {
  claim succeeds == (db.logbook.row(id) is not none)
  claim if succeeds and db.logbook.row(id) is some(saved) { lists_all(result.tanks, saved.tanks) }

  saved = db.logbook.get(id) else fail calls.not_found("There's no such entry in the logbook.")
  in_order = saved.tanks.sorted_by(mention => mention.number)
  OpenedEntry {
    entry: shown(db, id, saved),
    tanks: in_order.map(mention => named(db, id, mention)),
  }
}

spec fn lists_all(listed: [NamedTank], mentioned: [Mention]) -> Bool {
  listed.size == mentioned.size
    and (every mention in mentioned {
      any tank in listed { tank.number == mention.number and tank.name == mention.name }
    })
    and (every i in 1..listed.size { listed[i - 1].number <= listed[i].number })
}

// One tank's latest entries, newest first.
export query of_tank(_user: User, db: State, number: TankNumber) -> List<Entry> {
  // Nothing is from before the tank was added, when its number may have been another's.
  claim succeeds and every i in 1..result.size { result[i - 1].event is not :added }

  var history = List<Entry>()
  for row in db.logbook.all_with_key(it => it.tank, number).reversed().limit(page_size) {
    invariant every entry in history { entry.event is not :added }

    history.push(shown(db, row.key(), row.value()))
    if row.value().event is :added { break }
  }

  history
}

// The count at the end of each recent day, oldest first. It starts no earlier than the logbook.
export query trend(_user: User, db: State, now: Now) -> List<DayCount> {
  var counts = List<DayCount>(), day = day_of(now)
  for row in db.logbook.all().reversed() {
    entry = row.value()
    while day >= day_of(entry.at) and counts.size < trend_days {
      counts.push(DayCount { day, hexagons: entry.hexagons })
      day = day.plus_days(-1) else panic("the calendar goes back further than that")
    }

    if counts.size == trend_days { break }
  }

  counts.reversed()
}

// The repair that each person last confirmed today, unless its tank has since been removed.
pub fn last_repairs(db: State, today: time.Date) -> List<LastRepair> {
  var latest = Map<Text, NamedTank>()
  for row in db.logbook.all().reversed() {
    entry = row.value()
    if day_of(entry.at) < today { break }
    if entry.event is :confirmed and not latest.has(entry.author_id) {
      latest[entry.author_id] = named(db, row.key(), entry.tanks[0])
    }
  }

  latest.retain((_, tank) => not tank.is_removed)
  latest.map((technician_id, tank) => LastRepair { technician_id, number: tank.number })
}

fn shown(db: State, id: Str, saved: state.Entry) -> Entry {
  first_few = saved.tanks[..min(saved.tanks.size, most_tanks_named)]
  Entry {
    id,
    at: saved.at,
    author: account.name_at(db, saved.author_id, id),
    event: saved.event,
    tanks: first_few.map(mention => named(db, id, mention)),
    tank_count: saved.tanks.size,
    note: saved.note,
    change: saved.change,
  }
}

fn named(db: State, entry_id: Str, mention: Mention) -> NamedTank {
  Mention { number, name } = mention
  removals_since = db.logbook.all_with_key(it => it.removed_tank, number).from(entry_id).count()
  NamedTank { number, name, is_removed: removals_since > 0 }
}
