import calls
import widgets/dialog
import ../../src/layout
import ../../src/tanks { Tank }
import ./decisions { without_holder_name }
import ./words

// The coordinator's button to take tanks out of the array. It asks first.
pub view RemoveTanks(tanks: List<Tank>, on.done) {
  live decision = calls.deciding_on(tanks.map(without_holder_name))

  <button
    class="ghost danger"
    on.click={
      is_sure = await dialog.confirm(
        "Remove {words.several(tanks)} from the array?",
        detail: "A hexagon with a gap in it doesn't count. The logbook keeps the history.",
        accept: "Remove",
        is_destructive: true,
      )
      if not is_sure { return }
      await Server.layout.remove(@decision.seen)
      await on.done()
    }
  >
    if tanks is [tank] { "Remove {tank.name}" } else { "Remove {tanks.size.with_commas()} tanks" }
  </button>
}
