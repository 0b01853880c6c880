// The button that claims one repair or a whole trip, and its form.
import time
import ../../share/shown_tank { Tank }
import ./decisions { watcher }
import ./tank_dialogs { ClaimDialog }

// It isn't drawn if nothing is `claimable`, unless its form is still open.
pub view ClaimButton(claimable: List<Tank>, watch: watcher, label: Str, today: time.Date) {
  var is_open = false

  if claimable.is_empty() and not @is_open { return }
  <button class="primary" on.click={@is_open = true}>{label}</button>
  if @is_open {
    <ClaimDialog claimable={claimable} watch={watch} today={today} on.close={@is_open = false}/>
  }
}
