// The stops of a trip, with its route if it has one.
import time
import ../../share/driving
import ../../share/grid { Site }
import ../../share/shown_tank { Tank }
import ../../share/tank_fields { Fault }
import ./tank_parts { ClaimBadge, OutageLine }
import ./trip_routes { TripRoute }
import ./trips
import ./words

// `buttons` is drawn for each stop.
pub view StopList(
  trip: List<Tank>,
  route: TripRoute?,
  working: Set<Site>,
  today: time.Date,
  buttons: view(Tank),
) {
  live listed = route?.tanks else trip
  live alone = @listed.map(tank => trips.restored_by(working, [tank]).size)

  <div class="itinerary">
    if route is some(found) {
      <p class="muted route-start">
        if found.start is some(tank) {
          "From {words.label(tank)}, the last repair today"
        } else {
          "From the base"
        }
      </p>
    } else if trip_routes.is_too_long(trip) {
      <p class="muted no-route">
        "This trip is too long to order. A route has up to {driving.most_stops} stops."
      </p>
    } else {
      <p class="muted no-route">"There's no route until a coordinator sets the base."</p>
    }

    // The rows are the same with or without a route, so a form that's open in one stays open.
    <ol class="list stops" tabindex="-1">
      for i, tank in @listed {
        <li>
          if route is not none { <span class="place">"{i + 1}"</span> }
          <div class="about">
            <a href="/?tank={tank.number}">{tank.name}</a>
            if route is some(found) {
              <span class="leg">
                "{steps(found.way.legs[i])} · {found.so_far[i].with_noun("hexagon", "hexagons")} so far"
              </span>
            }
            <small><OutageLine tank={tank} today={today}/></small>
            if not tank.note.is_blank() { <p class="note">{tank.note}</p> }
            <ClaimBadge tank={tank} today={today}/>
          </div>
          <span class="muted worth">"{@alone[i]} alone"</span>
          buttons(tank)
        </li>
      }
    </ol>
    if route is some(found) {
      <dl class="totals">
        <div><dt>"Home to the base"</dt><dd>{steps(found.way.legs[trip.size])}</dd></div>
        <div><dt>"Total"</dt><dd>{steps(found.way.total)}</dd></div>
        <div><dt>"Parts for"</dt><dd>{fault_counts(trip)}</dd></div>
      </dl>
    }
  </div>
}

fn steps(count: Int) -> Text { count.with_noun("step", "steps") }

fn fault_counts(trip: [Tank]) -> Text {
  Fault.all
    .filter_map(fault => {
      count = trip.count(tank => tank.fault == fault)
      if count == 0 { none } else { some("{fault.label} × {count}") }
    })
    .join(", ")
}
