import widgets/dialog
import ../../share/shown_tank { Tank }
import ../../src/layout
import ./decisions { watcher }
import ./words

// The coordinator's button to take tanks out of the array. It asks first.
pub view RemoveTanks(tanks: List<Tank>, watch: watcher, on.done) {
  <button
    class="ghost danger"
    on.click={
      is_sure = await dialog.confirm(
        "Remove {words.several(tanks)} from the array?",
        detail: "A hexagon with a gap in it doesn't count. The logbook keeps the history.",
        accept: "Remove",
        is_destructive: true,
      )
      if not is_sure { return }
      await watch.decide(tanks, seen => await Server.layout.remove(seen))
      await on.done()
    }
  >
    if tanks is [tank] { "Remove {tank.name}" } else { "Remove {tanks.size.with_commas()} tanks" }
  </button>
}
