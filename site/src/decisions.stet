// Nobody reports on, removes or claims a tank without being told that someone else has changed it
// since they chose it. `calls.deciding_on` can't see to that, since it forgets a change whenever a
// button comes, goes or starts over.
import calls { CallError, Seen }
import ../../share/shown_tank { Tank }
import ../../src/tanks
import ./words

// Watches each tank from when it's first among `chosen`. One that leaves and comes back starts
// afresh, unless this `remembers`. Declare it in a view that lasts as long as the choice does.
pub helper choice(chosen: List<Tank>, remembers: Bool = false) {
  // By number, each tank's `changes_by_others` when it was chosen, or last named in a refusal.
  var known = Map<Int, Int>()

  task follow {
    restart on chosen, remembers

    var watched = if remembers { copy @known } else { Map<Int, Int>() }
    for tank in chosen { watched[tank.number] = known_of(tank) }
    @known = watched
  }

  fn known_of(tank: Tank) -> Int { @known.get(tank.number) else tank.changes_by_others }

  // These tanks, less the changes that the person hasn't been told of.
  pub fn as_known(shown: [Tank]) -> List<Tank> {
    shown.map(tank => Tank { ..tank, changes_by_others: known_of(tank) })
  }

  // Makes a decision about `shown` by calling `send`. If someone else has changed any of them, the
  // server refuses it. This then fails with their names, and those changes won't stop it again.
  pub fn decide(shown: [Tank], send: fn(Seen<List<Tank>>) fails CallError) {
    sent = as_known(shown)

    // allow(unchecked-edit): No refresh changes the counts in `known`.
    await send(Seen.of(sent)) catch refusal {
      if refusal.code != "changed_elsewhere" { fail refusal }

      // A change may have taken its tank out of `chosen`, so this asks for them all.
      changed = changed_since(sent, await Server.tanks.list())
      if changed.is_empty() { fail refusal }
      for tank in changed {
        if @known.has(tank.number) { @known[tank.number] = tank.changes_by_others }
      }

      fail calls.invalid(words.changed(changed))
    }
  }
}

// Those of `now` that someone else has changed since they were as in `earlier`.
pub fn changed_since(earlier: [Tank], now: [Tank]) -> List<Tank> {
  counts = Map.of(earlier, tank => (tank.number, tank.changes_by_others))
  now.filter(tank => counts.get(tank.number) is some(count) and count < tank.changes_by_others)
}
