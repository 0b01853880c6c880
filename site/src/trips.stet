// A trip is some tanks that are down, to be repaired together. The address has it as "12-13-40".
import ../../share/grid { Site }
import ../../share/hexagons
import ../../src/tanks { Tank }

// `extra` is how many more hexagons the trip would restore with this tank.
pub data Addition { tank: Tank, extra: Int }

const most_steps_out_of_the_way = 6
const most_additions = 3

pub fn write(numbers: [Int]) -> Text { numbers.map(number => "{number}").join("-") }

// Anything that isn't a tank that's down is left out, such as one that has since been repaired.
pub fn read(text: Str, all: [Tank]) -> List<Tank> {
  numbers = text.split('-').list().filter_map(part => part.to_int())
  all.filter(tank => is_down(tank) and numbers.has(tank.number))
}

pub fn numbers_of(tanks: [Tank]) -> List<Int> { tanks.map(tank => Int(tank.number)) }

// One tank has a panel of its own, and more are shown as a trip.
pub fn address_of(tanks: [Tank]) -> Href {
  if tanks is [tank] { "/?tank={tank.number}" } else { "/?trip={write(numbers_of(tanks))}" }
}

pub fn is_down(tank: Tank) -> Bool { tank.status is :down | :claimed }

pub fn working_sites(all: [Tank]) -> Set<Site> {
  Set.of(all.filter(tank => tank.status is :working).map(tank => tank.site))
}

pub fn restored_by(working: Set<Site>, trip: [Tank]) -> Set<Site> {
  hexagons.restored(working, trip.filter(is_down).map(tank => tank.site))
}

// The unclaimed repairs near a trip that would add the most to it.
pub fn best_additions(all: [Tank], working: Set<Site>, trip: [Tank]) -> List<Addition> {
  planned = restored_by(working, trip).size
  var additions = List<Addition>()
  for tank in all {
    if tank.status is not :down or not is_near(tank, trip) { continue }
    extra = restored_by(working, trip + [tank]).size - planned
    if extra > 0 { additions.push(Addition { tank, extra }) }
  }

  additions.sort_by(addition => -addition.extra)
  additions.truncate(most_additions)
  additions
}

fn is_near(tank: Tank, trip: [Tank]) -> Bool {
  trip.any(stop => stop.site.steps_to(tank.site) <= most_steps_out_of_the_way)
}
