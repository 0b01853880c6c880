// A trip is some tanks that are down, to be repaired together. The address has it as "12-13-40".
import ../../share/grid { Site, touches }
import ../../share/hexagons
import ../../share/shown_tank { Tank }

// `extra` is how many more hexagons the trip would restore with this tank.
pub data Addition { tank: Tank, extra: Int }

const most_steps_out_of_the_way = 6
const most_additions = 3

pub fn write(numbers: [Int]) -> Text { numbers.map(number => "{number}").join("-") }

// Anything that isn't a tank that's down is left out, such as one that has since been repaired.
pub fn read(text: Str, all: [Tank]) -> List<Tank> {
  numbers = text.split('-').list().filter_map(part => part.to_int())
  all.filter(tank => is_down(tank) and numbers.has(tank.number))
}

pub fn numbers_of(tanks: [Tank]) -> List<Int> { tanks.map(tank => Int(tank.number)) }

// One tank has a panel of its own, and more are shown as a trip.
pub fn address_of(tanks: [Tank]) -> Href {
  if tanks is [tank] { "/?tank={tank.number}" } else { trip_address(tanks) }
}

// This is a trip however many tanks it has. With a `driver`, it starts where their route for today
// does.
pub fn trip_address(tanks: [Tank], driver: Text? = none) -> Href {
  trip = write(numbers_of(tanks))
  if driver is some(id) { "/?trip={trip}&driver={id}" } else { "/?trip={trip}" }
}

// The trip that the planner proposes, which carries its warning.
pub fn proposal_address(numbers: [Int], may_fall_short: Bool) -> Href {
  trip = write(numbers)
  if may_fall_short { "/?trip={trip}&rough=true" } else { "/?trip={trip}" }
}

pub fn is_down(tank: Tank) -> Bool { tank.status is :down | :claimed }

pub fn can_claim(tank: Tank) -> Bool { tank.allowed.has(:take_claim) }

pub fn working_sites(all: [Tank]) -> Set<Site> {
  claim every site: Site {
    result.has(site) == any tank in all { tank.site == site and tank.status is :working }
  }

  Set.of(all.filter(tank => tank.status is :working).map(tank => tank.site))
}

// Every gain that the page works out comes from this.
pub fn restored_by(working: Set<Site>, trip: [Tank]) -> Set<Site> {
  claim every center: Site {
    result.has(center)
      == (not hexagons.is_complete(working, center) and every site: Site {
        if touches(center, site) { working.has(site) or repairs(trip, site) }
      })
  }

  hexagons.restored(working, trip.filter(is_down).map(tank => tank.site))
}

// A tank that nobody has reported on has no repair to make.
spec fn repairs(trip: [Tank], site: Site) -> Bool {
  any stop in trip { stop.site == site and stop.status is :down | :claimed }
}

// A trip's gain never has a hexagon that's still waiting for a claimed tank that isn't on the trip.
pub proof fn a_claimed_repair_adds_nothing(all: [Tank], trip: [Tank], claimed: Tank, center: Site) {
  require all.all_distinct(tank => tank.site), all.has(claimed), claimed.status is :claimed
  require every stop in trip { stop.site != claimed.site }
  claim if touches(center, claimed.site) { not restored_by(working_sites(all), trip).has(center) }
}

// The unclaimed repairs near a trip that would add the most to it.
pub fn best_additions(all: [Tank], working: Set<Site>, trip: [Tank]) -> List<Addition> {
  claim result.size <= 3
  claim every addition in result {
    all.has(addition.tank)
      and addition.tank.status is :down
      and is_within_six_steps(addition.tank, trip)
  }

  // The `if` only says that a list has room for one more.
  claim if trip.size < Size.max_items() {
    every addition in result {
      addition.extra
        == restored_by(working, trip + [addition.tank]).size - restored_by(working, trip).size
    }
  }

  planned = restored_by(working, trip).size
  var additions = List<Addition>()
  for tank in all {
    if tank.status is not :down or not is_near(tank, trip) { continue }
    extra = restored_by(working, trip + [tank]).size - planned
    if extra > 0 { additions.push(Addition { tank, extra }) }
  }

  additions.sort_by(addition => -addition.extra)
  additions.truncate(most_additions)
  additions
}

spec fn is_within_six_steps(tank: Tank, trip: [Tank]) -> Bool {
  any stop in trip { stop.site.steps_to(tank.site) <= 6 }
}

fn is_near(tank: Tank, trip: [Tank]) -> Bool {
  trip.any(stop => stop.site.steps_to(tank.site) <= most_steps_out_of_the_way)
}
