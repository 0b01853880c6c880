// A trip in driving order.
import ../../share/driving { Stop }
import ../../share/grid { Site }
import ../../share/shown_tank { Tank }
import ../../src/board { Board }
import ./trips

// It starts from the base if `start` is none. `tanks` are in the order of `way`, and `so_far` has
// the hexagons restored once each is repaired.
pub data TripRoute {
  start: Tank?,
  base: Site,
  way: driving.Route,
  tanks: List<Tank>,
  so_far: List<Int>,
}

pub fn is_too_long(trip: [Tank]) -> Bool { trip.size > driving.most_stops }

// The tank that this person's route for today starts from, if it isn't the base.
pub fn start_for(board: Board, person_id: Str) -> Tank? {
  last = try board.last_repairs.first_where(it => it.technician_id == person_id)
  board.tanks.first_where(tank => tank.number == last.number)
}

pub fn route_of(trip: [Tank], working: Set<Site>, start: Tank?, base: Site?) -> TripRoute? {
  claim (result is not none) == (base is not none and 1 <= trip.size <= 8)
  claim if result is some(found) {
    found.start == start
      and base == found.base
      and driving.is_shortest(found.way, start?.site else found.base, trip.map(stop_at), found.base)
  }

  claim if result is some(found) {
    found.tanks.map(stop_at) == found.way.stops and every tank in found.tanks { trip.has(tank) }
  }

  claim if result is some(found) {
    found.so_far.size == found.tanks.size and every i, gain in found.so_far {
      gain == trips.restored_by(working, found.tanks[..i + 1]).size
    }
  }

  home = try base
  if trip.is_empty() or is_too_long(trip) { return none }
  way = driving.route(start?.site else home, trip.map(stop_at), home)
  tanks = way.stops.map(
    stop => trip.first_where(it => stop_at(it) == stop) else panic("it's on the trip")
  )
  so_far = List.filled_by(tanks.size, i => Int(trips.restored_by(working, tanks[..i + 1]).size))
  TripRoute { start, base: home, way, tanks, so_far }
}

fn stop_at(tank: Tank) -> Stop { Stop { number: tank.number, site: tank.site } }
