// The button that claims one repair or a whole trip, and its form.
import calls
import time
import ../../src/tanks { Tank }
import ./tank_dialogs { ClaimDialog }
import ./trips

// It's for those of `tanks` that can be claimed, and isn't drawn if there are none.
pub view ClaimButton(tanks: List<Tank>, label: Str, today: time.Date) {
  // An open form keeps to the tanks that it opened on. If someone else claims one meanwhile, the
  // server says so, and doesn't quietly claim the rest.
  var opened_on: List<Tank>? = none
  live numbers = trips.numbers_of(@opened_on else tanks.filter(trips.can_claim))

  if @numbers.is_empty() { return }

  // This starts over for other tanks, so adding one to a trip isn't taken for someone else's
  // change.
  <ClaimChosen
    key={trips.write(@numbers)}
    chosen={tanks.filter(tank => @numbers.has(tank.number))}
    opened_on={edit @opened_on}
    label={label}
    today={today}
  />
}

view ClaimChosen(chosen: List<Tank>, edit opened_on: List<Tank>?, label: Str, today: time.Date) {
  live decision = calls.deciding_on(chosen)

  <button class="primary" on.click={@opened_on = chosen}>{label}</button>
  if @opened_on is some(at_first) {
    <ClaimDialog
      seen={@decision.seen}
      at_first={at_first}
      today={today}
      on.close={@opened_on = none}
    />
  }
}
