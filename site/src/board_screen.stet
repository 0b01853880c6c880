// The first screen: the figures, the map, and beside it the ranking or what has been chosen.
import router
import extra/zoomable { Zoom }
import ../../share/shown_tank { Status, Tank }
import ../../src/account
import ../../src/board { Board }
import ./array_map { ArrayMap, Legend }
import ./decisions { watcher }
import ./emblem { Emblem }
import ./frame { Shell }
import ./planner_panel { PlannerLink, PlannerPanel }
import ./ranking_panel { RankingPanel }
import ./tank_finder { TankFinder }
import ./tank_panel { BackToRanking, TankPanel }
import ./trip_panel { TripPanel }
import ./trip_routes
import ./trips

// The address says what's beside the map, so a tank or a trip can be sent to a colleague.
// `driver` is whose route for today the trip is, and `rough` marks a proposal that may fall short.
view BoardScreen(
  tank: Int? = none,
  trip: Text = "",
  driver: Text? = none,
  rough: Bool = false,
  plan: Bool = false,
) at "/" in Shell {
  live me = await Server.account.me()
  live overview = await Server.board.overview()
  live stops = trips.read(trip, @overview.tanks)

  // A trip is open for as long as the address has one, though its panel goes if every tank works.
  live watch = watcher(@stops.filter(trips.can_claim), remembers: not trip.is_empty())

  if @overview.tanks.is_empty() {
    <NoTanks may_lay_out={@me.role is :coordinator}/>
  } else {
    <Workspace
      overview={@overview}
      number={tank}
      trip={@stops}
      watch={@watch}
      driver={driver}
      may_fall_short={rough}
      is_planning={plan}
    />
  }
}

view Workspace(
  overview: Board,
  number: Int?,
  trip: List<Tank>,
  watch: watcher,
  driver: Text?,
  may_fall_short: Bool,
  is_planning: Bool,
) {
  var previewed: List<Int> = []
  var zoom = Zoom()
  live chosen: List<Int> = if number is some(only) {
    [only]
  } else {
    trips.numbers_of(trip) + @previewed
  }

  live chosen_tanks = overview.tanks.filter(tank => @chosen.has(tank.number))
  live working = trips.working_sites(overview.tanks)
  live restored = trips.restored_by(@working, @chosen_tanks)
  live start = if driver is some(id) { trip_routes.start_for(overview, id) } else { none }
  live route = if number is none {
    trip_routes.route_of(trip, @working, @start, overview.base)
  } else {
    none
  }

  // The row that was pointed at has gone, with no event to say that the pointer left it.
  task end_preview {
    restart on number, trip, is_planning

    @previewed = []
  }

  fn pick(tank: Tank) {
    if trip.is_empty() or not trips.is_down(tank) { return router.step("/?tank={tank.number}") }
    others = trip.filter(stop => stop.number != tank.number)
    stops = if others.size < trip.size { others } else { others + [tank] }
    router.step(trips.trip_address(stops, driver))
  }

  // A tank that was found by name may be outside the part of the map that's showing.
  fn find(tank: Tank) {
    @zoom = Zoom()
    pick(tank)
  }

  <main
    class="workspace"
    class.has-choice={number is not none or not trip.is_empty() or is_planning}
  >
    <h1 class="sr-only">"Board"</h1>
    <Figures overview={overview}/>
    <section class="map-pane" aria-label="Map">
      <div class="map-frame">
        <ArrayMap
          board={overview}
          chosen={@chosen}
          restored={@restored}
          route={@route}
          zoom={edit @zoom}
          on.pick={pick(value)}
        />
      </div>
      <Legend shows_restored={true} shows_base={overview.base is not none}/>
    </section>
    <aside class="side-panel">
      <TankFinder all={overview.tanks} on.pick={find(value)}/>
      if number is some(wanted) {
        <BackToRanking/>
        if @chosen_tanks is [tank] {
          <TankPanel key={wanted} board={overview} tank={tank} gain={@restored.size}/>
        } else {
          <p class="empty">"There's no tank {wanted} in the array."</p>
        }
      } else if not trip.is_empty() {
        <div class="row ways-back"><BackToRanking/><PlannerLink class="back" label="Planner"/></div>
        if may_fall_short {
          <p class="alert warning">
            "This outing may not be the best, since too many tanks were in reach to try them all."
          </p>
        }
        <TripPanel
          board={overview}
          working={@working}
          trip={trip}
          watch={watch}
          route={@route}
          on.toggle={pick(value)}
        />
      } else if is_planning {
        <BackToRanking/>
        <PlannerPanel has_base={overview.base is not none}/>
      } else {
        <PlannerLink class="button" label="Plan an outing"/>
        <RankingPanel board={overview} on.preview={@previewed = value}/>
      }
    </aside>
  </main>
}

view Figures(overview: Board) {
  fn count(status: Status) -> Int { overview.tanks.count(tank => tank.status == status) }

  <dl class="figures">
    <div class="headline">
      <dt>"Complete hexagons"</dt>
      <dd>
        <strong>{overview.complete.size.with_commas()}</strong>
        " of {overview.possible.size.with_commas()}"
      </dd>
    </div>
    <div>
      <dt>"Tanks working"</dt>
      <dd>
        <strong>{count(:working).with_commas()}</strong>" of {overview.tanks.size.with_commas()}"
      </dd>
    </div>
    <div>
      <dt>"Down"</dt>
      <dd>
        <strong>{(count(:down) + count(:claimed)).with_commas()}</strong>
        if count(:unreported) > 0 { " and {count(:unreported).with_commas()} unreported" }
      </dd>
    </div>
    <div>
      <dt>"Repairs claimed"</dt>
      <dd>
        <strong>{count(:claimed).with_commas()}</strong>
        if count(:claimed) > 0 {
          " worth +{overview.claimed_gain.with_commas()} once confirmed"
        }
      </dd>
    </div>
  </dl>
}

view NoTanks(may_lay_out: Bool) {
  <main class="flow narrow">
    <div class="empty">
      <Emblem/>
      <h1>"No tanks have been laid out yet."</h1>
      <p>"Once a coordinator has added them, the map and the ranking of repairs will be here."</p>
      if may_lay_out {
        <a class="button primary" href="/layout">"Lay out the array"</a>
      }
    </div>
  </main>
}
