// The button that claims one repair or a whole trip, and its form.
import time
import ../../share/shown_tank { Tank }
import ./decisions { choice }
import ./tank_dialogs { ClaimDialog }
import ./trips

// It's for those of `tanks` that can be claimed, and isn't drawn if there are none. `offered`
// watches each from when it first could be.
pub view ClaimButton(tanks: List<Tank>, offered: choice, label: Str, today: time.Date) {
  // An open form keeps to the tanks that it opened on. If someone else claims one meanwhile, the
  // server says so, and doesn't quietly claim the rest.
  var opened_on: List<Tank>? = none
  live claimable = tanks.filter(trips.can_claim)

  if @claimable.is_empty() and @opened_on is none { return }
  <button class="primary" on.click={@opened_on = offered.as_known(@claimable)}>{label}</button>
  if @opened_on is some(at_first) {
    <ClaimDialog
      at_first={at_first}
      claimable={@claimable}
      offered={offered}
      today={today}
      on.close={@opened_on = none}
    />
  }
}
