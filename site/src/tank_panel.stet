// One tank, beside the map.
import icons { Icon }
import locale
import ../../share/shown_tank { Tank }
import ../../src/board { Board }
import ../../src/logbook
import ../../src/ranking { Repair }
import ./entries { EntryList }
import ./tank_actions { TankActions }
import ./tank_parts { ClaimBadge, Gain, OutageLine, StatusBadge }
import ./trips

// `gain` is what repairing it would restore.
pub view TankPanel(board: Board, tank: Tank, gain: Int) {
  live history = Server.logbook.of_tank(tank.number)

  <hgroup>
    <h2 class="row">{tank.name} <StatusBadge status={tank.status}/></h2>
    <p>
      if trips.is_down(tank) {
        <OutageLine tank={tank} today={board.today}/>
      } else {
        "No. {tank.number}"
      }
      <br/>
      "At {tank.site.label()}"
    </p>
  </hgroup>
  if not tank.note.is_blank() { <p class="note">{tank.note}</p> }
  if tank.visit is not none { <p><ClaimBadge tank={tank} today={board.today}/></p> }
  if trips.is_down(tank) {
    <div class="outlook">
      <Gain hexagons={gain}/>
      <p>
        if gain == 0 {
          "Repairing only this tank would restore no hexagons."
        } else {
          "Repairing only this tank would restore {gain.with_noun("hexagon", "hexagons")}."
        }
        " "
        <a href={trips.trip_address([tank])}>"Plan a trip with others"</a>
      </p>
    </div>
  } else {
    <p class="own-hexagon">{own_hexagon(board, tank)}</p>
  }
  <TankActions tank={tank} today={board.today}/>

  <Pairs board={board} tank={tank}/>
  <h3>"History"</h3>
  if @history is some(entries) { <EntryList entries={entries} names_tanks={false}/> }
}

view Pairs(board: Board, tank: Tank) {
  live pairs = board.repairs.filter(repair => partner_in(repair, tank.number) is not none)

  if @pairs.is_empty() { return }
  <h3>"Better together"</h3>
  <ul class="list pairs">
    for pair in @pairs key partner_in(pair, tank.number) else 0 {
      partner =
        board.tanks.first_where(it => partner_in(pair, tank.number) == it.number) else continue
      <li>
        <div><a href={trips.address_of([tank, partner])}>"With {partner.name}"</a></div>
        <span class="muted worth">{pair.gain.with_noun("hexagon", "hexagons")}</span>
      </li>
    }
  </ul>
}

fn partner_in(repair: Repair, number: Int) -> Int? {
  second = try repair.second
  if repair.first.number == number { return second.number }
  if second.number == number { repair.first.number } else { none }
}

fn own_hexagon(board: Board, tank: Tank) -> Text {
  if tank.status is :unreported {
    return "It counts toward nothing until it's reported working."
  }

  if board.complete.has(tank.site) {
    return "All six of its neighbors work, so its hexagon counts."
  }

  if not board.possible.has(tank.site) {
    return "It has fewer than six neighbors, so it only helps theirs."
  }

  sites = tank.site.hexagon()
  missing = board.tanks.filter(other => sites.has(other.site) and other.status is not :working)
  "Its hexagon is waiting for {locale.list(missing.map(other => Text(other.name)))}."
}

pub view BackToRanking() {
  <a class="back" href="/"><Icon name={icons.arrow_left}/>"All repairs"</a>
}
