// Several repairs taken together, beside the map.
import icons { Icon }
import ../../share/grid { Site }
import ../../share/shown_tank { Tank }
import ../../src/board { Board }
import ./claim_button { ClaimButton }
import ./decisions { watcher }
import ./stop_list { StopList }
import ./tank_parts { Gain, OutageLine }
import ./trip_routes { TripRoute }
import ./trips

// `watch` is for claiming the trip, and outlasts this panel. `on.toggle` has a tank to add to the
// trip, or to take out of it.
pub view TripPanel(
  board: Board,
  working: Set<Site>,
  trip: List<Tank>,
  watch: watcher,
  route: TripRoute?,
  on.toggle: Tank,
) {
  live gain = trips.restored_by(working, trip).size
  live alone = trip.map(tank => trips.restored_by(working, [tank]).size)
  live claimable = trip.filter(trips.can_claim)

  <hgroup>
    <h2>"A trip to {trip.size.with_noun("tank", "tanks")}"</h2>
    <p>"Pick tanks that are down on the map, to add them or take them out."</p>
  </hgroup>
  <div class="outlook">
    <Gain hexagons={@gain}/>
    <p>{summary(@gain, @alone)}</p>
  </div>
  <StopList trip={trip} route={route} working={working} today={board.today}>
    view buttons(tank) {
      <button class="ghost icon small" aria-label="Take out {tank.name}" on.click={on.toggle(tank)}>
        <Icon name={icons.x}/>
      </button>
    }
  </StopList>
  <ClaimButton
    claimable={@claimable}
    watch={watch}
    label={claim_label(@claimable, trip)}
    today={board.today}
  />
  <Additions board={board} working={working} trip={trip} on.add={on.toggle(value)}/>
}

view Additions(board: Board, working: Set<Site>, trip: List<Tank>, on.add: Tank) {
  live additions = trips.best_additions(board.tanks, working, trip)

  if @additions.is_empty() { return }
  <h3>"Worth adding nearby"</h3>
  <ul class="list additions">
    for addition in @additions key addition.tank.number {
      <li>
        <div>
          {addition.tank.name} <small><OutageLine tank={addition.tank} today={board.today}/></small>
        </div>
        <span class="muted worth">"{addition.extra} more"</span>
        <button
          class="icon small"
          aria-label="Add {addition.tank.name}"
          on.click={on.add(addition.tank)}
        >
          <Icon name={icons.plus}/>
        </button>
      </li>
    }
  </ul>
}

fn summary(gain: Int, alone: [Int]) -> Text {
  total = "This trip would restore {gain.with_noun("hexagon", "hexagons")}."
  shared = gain - alone.sum()
  if shared == 0 { return total }
  if shared == gain { return "{total} None of its repairs helps alone." }
  "{total} That includes {shared} that no single repair would."
}

fn claim_label(claimable: [Tank], trip: [Tank]) -> Text {
  if claimable is [tank] { return "Claim {tank.name}" }
  if claimable.size < trip.size { return "Claim the other {claimable.size}" }
  if trip.size == 2 { "Claim both" } else { "Claim all {trip.size}" }
}
