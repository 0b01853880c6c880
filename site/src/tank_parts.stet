// Small pieces that several screens show about a tank.
import time
import ../../share/observatory { day_of }
import ../../share/shown_tank { Status, Tank }
import ./words

pub view Gain(hexagons: Int) {
  <span
    class="gain"
    class.nothing={hexagons == 0}
    title="Restores {hexagons.with_noun("hexagon", "hexagons")}"
  >
    if hexagons == 0 { "0" } else { "+{hexagons}" }
  </span>
}

pub view StatusBadge(status: Status) {
  <span
    class="badge"
    class.primary={status is :working}
    class.danger={status is :down}
    class.claim={status is :claimed}
  >
    {words.status(status)}
  </span>
}

pub view OutageLine(tank: Tank, today: time.Date) {
  (some(fault), some(since)) = (tank.fault, tank.since) else return

  "No. {tank.number} · {fault.label} · {words.time_down(day_of(since), today)}"
}

// Draws nothing if the tank isn't claimed.
pub view ClaimBadge(tank: Tank, today: time.Date, names_tank: Bool = false) {
  visit = tank.visit else return

  <span class="badge claim" class.overdue={visit.day < today}>
    if names_tank { "{tank.name}: " }
    {words.visit(visit, today)}
  </span>
}
