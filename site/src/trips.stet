// A trip is some tanks that are down, to be repaired together. The address has it as "12-13-40".
import ../../share/grid { Site }
import ../../share/hexagons
import ../../src/tanks { Tank }

pub fn write(numbers: [Int]) -> Text { numbers.map(number => "{number}").join("-") }

pub fn numbers_of(tanks: [Tank]) -> List<Int> { tanks.map(tank => Int(tank.number)) }

// One tank has a panel of its own, and more are shown as a trip.
pub fn address_of(tanks: [Tank]) -> Href {
  if tanks is [tank] { "/?tank={tank.number}" } else { "/?trip={write(numbers_of(tanks))}" }
}

pub fn is_down(tank: Tank) -> Bool { tank.status is :down | :claimed }

pub fn working_sites(all: [Tank]) -> Set<Site> {
  Set.of(all.filter(tank => tank.status is :working).map(tank => tank.site))
}

pub fn restored_by(working: Set<Site>, trip: [Tank]) -> Set<Site> {
  hexagons.restored(working, trip.filter(is_down).map(tank => tank.site))
}
