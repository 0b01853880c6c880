// The order in which to drive to some tanks.
import ./grid { Site, distance }

// The search takes several times as long with each stop.
pub const most_stops = 8

pub data Stop { number: Int, site: Site }

// `legs` has the steps to reach each stop, and then the steps home.
pub data Route { stops: List<Stop>, legs: List<Int>, total: Int }

// The shortest way from `start`, through every stop, to `base`. Of equally short orders, it's the
// one with the lower number at the first stop where they differ.
pub fn route(start: Site, stops: [Stop], base: Site) -> Route {
  require stops.size <= most_stops
  claim is_shortest(result, start, stops, base)

  by_number = stops.sorted_by(stop => stop.number)
  way = shortest_under(Int.max_value(), start, by_number, base) else panic("no drive is that long")
  Route { stops: way.order, legs: legs_of(start, way.order, base), total: way.steps }
}

// ## What a route is

// It visits each stop once, its total is the sum of its legs, and no other order is shorter.
pub spec fn is_shortest(found: Route, start: Site, stops: [Stop], base: Site) -> Bool {
  is_permutation(found.stops, stops)
    and are_legs(found.legs, start, found.stops, base)
    and found.total == found.legs.sum()
    and found.total == length(start, found.stops, base)
    and every order: List<Stop> {
      if is_permutation(order, stops) { found.total <= length(start, order, base) }
    }
}

spec fn are_legs(legs: [Int], start: Site, order: [Stop], base: Site) -> Bool {
  legs.size == order.size + 1 and every i, leg in legs {
    from = if i == 0 { start } else { order[i - 1].site }
    leg == distance(from, if i == order.size { base } else { order[i].site })
  }
}

pub spec fn length(start: Site, order: [Stop], base: Site) -> Int {
  first = order.first() else return distance(start, base)
  distance(start, first.site) + length(first.site, order[1..], base)
}

// ## Working it out

data Way { order: List<Stop>, steps: Int }

// The shortest way that takes fewer than `limit` steps, if there is one. A later order only
// replaces an earlier one if it's shorter, so ties go by the order of `left`.
fn shortest_under(limit: Int, from: Site, left: [Stop], base: Site) -> Way? {
  claim terminates
  claim if result is some(way) {
    is_permutation(way.order, left)
      and way.steps == length(from, way.order, base)
      and way.steps < limit
  }

  claim every order: List<Stop> {
    if is_permutation(order, left) { length(from, order, base) >= (result?.steps else limit) }
  }

  if left.is_empty() {
    steps = from.steps_to(base)
    return if steps < limit { Way { order: [], steps } } else { none }
  }

  // Most orders end here, long before their last stop.
  for stop in left {
    if from.steps_to(stop.site) + stop.site.steps_to(base) < limit { continue }
    prove every order: List<Stop> {
      if is_permutation(order, left) { length(from, order, base) >= limit }
    } by {
      no_shortcut(from, order, base, stop)
    }

    return none
  }

  var best: Way? = none
  for i, next in left {
    invariant if best is some(way) {
      is_permutation(way.order, left)
        and way.steps == length(from, way.order, base)
        and way.steps < limit
    }

    invariant every order: List<Stop> {
      if is_permutation(order, left) and left[..i].has(order[0]) {
        length(from, order, base) >= (best?.steps else limit)
      }
    }

    leg = from.steps_to(next.site)
    others = left[..i] + left[i + 1..]
    prove every order: List<Stop> {
      if is_permutation(order, left) and order[0] == next { is_permutation(order[1..], others) }
    }

    // allow(deep-input): It goes one deeper for each stop, and a route has eight at most.
    rest = shortest_under((best?.steps else limit) - leg, next.site, others, base) else continue
    best = Way { order: [next] + rest.order, steps: leg + rest.steps }
  }

  best
}

fn legs_of(start: Site, order: [Stop], base: Site) -> List<Int> {
  claim terminates
  claim are_legs(result, start, order, base) and result.sum() == length(start, order, base)

  first = order.first() else return [start.steps_to(base)]

  // allow(deep-input): It goes one deeper for each stop, and a route has eight at most.
  [start.steps_to(first.site)] + legs_of(first.site, order[1..], base)
}

// No way through a stop is shorter than going straight there and straight on.
proof fn no_shortcut(from: Site, order: [Stop], base: Site, stop: Stop) {
  claim length(from, order, base) >= distance(from, base)
  claim if order.has(stop) {
    length(from, order, base) >= distance(from, stop.site) + distance(stop.site, base)
  }

  first = order.first() else return
  no_shortcut(first.site, order[1..], base, stop)
}
