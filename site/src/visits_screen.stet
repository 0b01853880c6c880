// The repairs that have been claimed, by person and day, soonest first.
import time
import ../../share/grid { Site }
import ../../share/shown_tank { Tank, Visit }
import ../../src/account
import ../../src/board { Board }
import ./frame { Shell }
import ./stop_list { StopList }
import ./tank_actions { TankActions }
import ./tank_parts { Gain }
import ./trip_routes
import ./trips
import ./words

view VisitsScreen() at "/visits" in Shell {
  live me = await Server.account.me()
  live overview = await Server.board.overview()
  live working = trips.working_sites(@overview.tanks)
  live days = day_trips(@overview.tanks)
  live mine = @days.filter(day => day.visit.is_mine)
  live others = @days.filter(day => not day.visit.is_mine)
  live my_tanks = @mine.flat_map(day => day.tanks)

  <title>"Visits"</title>
  <main class="flow">
    <header>
      <hgroup>
        <h1>"Visits"</h1>
        <p>"A claimed repair adds nothing to the count until its technician confirms it."</p>
      </hgroup>
    </header>
    if @me.role is not :observer {
      <section class="my-visits">
        <h2>"Yours"</h2>
        if @mine.is_empty() {
          <p class="empty">
            "You haven't claimed a repair. " <a href="/">"See which would help most"</a>
          </p>
        } else if @mine.size > 1 {
          <p class="together">
            "Together they'd restore {trips.restored_by(@working, @my_tanks).size.with_noun("hexagon", "hexagons")}. "
            <a href={trips.address_of(@my_tanks)}>"See them on the map"</a>
          </p>
        }
        <DayCards days={@mine} board={@overview} working={@working}/>
      </section>
    }
    <section class="other-visits">
      <h2>
        if @me.role is :observer { "The team's" } else { "The rest of the team's" }
      </h2>
      if @others.is_empty() { <p class="empty">"No visits are planned."</p> }
      <DayCards days={@others} board={@overview} working={@working}/>
    </section>
  </main>
}

// One person's claims for one day.
data DayTrip { visit: Visit, tanks: List<Tank> }

// Soonest first.
fn day_trips(all: [Tank]) -> List<DayTrip> {
  var days = Map<(Text, time.Date), DayTrip>()
  for tank in all {
    visit = tank.visit else continue
    days.get_or_insert((visit.holder_id, visit.day), DayTrip { visit, tanks: [] }).tanks.push(tank)
  }

  days.values().sorted_by(day => (day.visit.day, day.visit.holder[..]))
}

view DayCards(days: List<DayTrip>, board: Board, working: Set<Site>) {
  <ul class="visits" tabindex="-1">
    for day in days key "{day.visit.holder_id} {day.visit.day}" {
      <DayCard visit={day.visit} trip={day.tanks} board={board} working={working}/>
    }
  </ul>
}

view DayCard(visit: Visit, trip: List<Tank>, board: Board, working: Set<Site>) {
  live driver = if visit.day == board.today { some(visit.holder_id) } else { none }
  live start = if @driver is some(id) { trip_routes.start_for(board, id) } else { none }
  live route = trip_routes.route_of(trip, working, @start, board.base)
  live gain = trips.restored_by(working, trip).size
  live title = words.visit(visit, board.today)

  <li class="card stack">
    <div class="outlook">
      <Gain hexagons={@gain}/>
      <div class="about">
        <h3>{@title}</h3>
        <a href={trips.trip_address(trip, @driver)} aria-label="Open on the map: {@title}">
          "Open on the map"
        </a>
      </div>
    </div>
    <StopList trip={trip} route={@route} working={working} today={board.today}>
      view buttons(tank) {
        <TankActions tank={tank} today={board.today} offers_reports={false}/>
      }
    </StopList>
  </li>
}
