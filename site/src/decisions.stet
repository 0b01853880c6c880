// How a button notices that someone has changed its tanks. The server refuses any tank that isn't
// sent back as it now is, in `tanks.check_unchanged`. But a screen follows other people's changes,
// so the page has to see to those that it has drawn and its user may have missed. It has two rules:
//
// - A report, a removal or a new claim goes through a `watcher`. It's stopped by what other people
//   have done since the tank was chosen, even while its button was gone. That's counted in the
//   tank's `changes_by_others`.
// - Confirming, rescheduling or releasing a claim goes through a `visit_watcher`. It's stopped by
//   anything that has been done since the claim's buttons appeared, which shows in the tank's
//   `revision`. So a fault that was reported before the claim doesn't stop its confirmation.
//
// Declare either in the view that shows the tanks. In a dialog, it would miss a change from before
// that opened.
import calls { CallError, Seen }
import ../../share/shown_tank { Tank, without_holder_name }
import ../../src/tanks
import ./trips
import ./words

// ## Reports, removals and new claims

// Watches each tank from when it's first among `chosen`. One that leaves and comes back starts
// afresh, unless this `remembers`. Its view has to last as long as the choice does.
// `calls.deciding_on` won't do here, since it forgets a change whenever a button comes or goes.
pub helper watcher(chosen: List<Tank>, remembers: Bool = false) {
  // By number, each tank's `changes_by_others` when it was chosen, or last named in a refusal.
  var known = Map<Int, Int>()

  task follow {
    restart on chosen, remembers

    var watched = if remembers { copy @known } else { Map<Int, Int>() }
    for tank in chosen { watched[tank.number] = known_of(tank) }
    @known = watched
  }

  fn known_of(tank: Tank) -> Int { @known.get(tank.number) else tank.changes_by_others }

  // These tanks, less the changes that the person hasn't been told of.
  pub fn as_known(shown: [Tank]) -> List<Tank> {
    shown.map(tank => Tank { ..tank, changes_by_others: known_of(tank) })
  }

  // Makes a decision about `shown` by calling `send`. If someone else has changed any of them, the
  // server refuses it. This then fails with their names, and those changes won't stop it again.
  pub fn decide(shown: [Tank], send: fn(Seen<List<Tank>>) fails CallError) {
    sent = as_known(shown)

    // allow(unchecked-edit): No refresh changes the counts in `known`.
    await send(Seen.of(sent)) catch refusal {
      if refusal.code != "changed_elsewhere" { fail refusal }

      // A change may have taken its tank out of `chosen`, so this asks for them all.
      changed = changed_since(sent, await Server.tanks.list())
      if changed.is_empty() { fail refusal }
      for tank in changed {
        if @known.has(tank.number) { @known[tank.number] = tank.changes_by_others }
      }

      fail calls.invalid(words.changed(changed))
    }
  }
}

// The tanks that were `shown` when a form opened. It keeps to those until it starts over.
pub helper form_tanks(shown: List<Tank>, watch: watcher) {
  pub var opened_on = watch.as_known(shown)

  // What the form sends, given its tanks as they are `now`. If those are no longer the same tanks,
  // it sends the ones that it opened on, and the server says what has become of them.
  pub fn to_send(now: [Tank]) -> List<Tank> {
    if trips.numbers_of(now) == trips.numbers_of(@opened_on) { now } else { copy @opened_on }
  }

  pub fn start_over() { @opened_on = watch.as_known(shown) }
}

// Those of `now` that someone else has changed since they were as in `earlier`.
pub fn changed_since(earlier: [Tank], now: [Tank]) -> List<Tank> {
  counts = Map.of(earlier, tank => (tank.number, tank.changes_by_others))
  now.filter(tank => counts.get(tank.number) is some(count) and count < tank.changes_by_others)
}

// ## Confirming, rescheduling and releasing a claim

// Its view has to begin with the claim. A mutation that's given `seen` is stopped once by a change.
pub helper visit_watcher(tank: Tank) {
  live decision = calls.deciding_on(without_holder_name(tank))
  pub live seen: Seen<Tank> = @decision.seen
}
