// Chooses the outing that restores the most hexagons.
import ../share/driving { Route, Stop }
import ../share/grid { Site }
import ../share/hexagons
import ./outing_search
import ./ranking { DownTank }

// Up to this many tanks, every outing is tried.
pub const most_searched = 60

// `route` is none only if no outing at all restores a hexagon, however many tanks there are.
pub data Proposal { route: Route?, may_fall_short: Bool }

// `choices` are the tanks that the outing may have, in order of number.
pub fn propose(
  working: Set<Site>,
  base: Site,
  choices: [DownTank],
  most_stops: Int,
  most_steps: Int,
  searched: Int = most_searched,
) -> Proposal {
  claim if result.route is some(route) {
    keeps_to(route, base, most_stops, most_steps) and every stop in route.stops {
      any tank in choices { tank.number == stop.number and tank.site == stop.site }
    }
  }

  in_reach = choices.filter(tank => 2 * base.steps_to(tank.site) <= most_steps)
  wanted = shortlist(groups(working, base, in_reach, most_stops, most_steps), searched)
  candidates = in_reach.filter(tank => wanted.has(tank.number))
  best = outing_search.best(working, base, candidates, most_stops, most_steps)
  may_fall_short = in_reach.size > searched
  if best.is_empty() { return Proposal { route: none, may_fall_short } }

  // The search isn't proved, so its answer is measured again by code that is.
  route = route_round(base, candidates.filter(tank => best.has(tank)))
  if route.stops.size > most_stops or route.total > most_steps { panic("the search keeps to them") }
  Proposal { route, may_fall_short }
}

pub spec fn keeps_to(route: Route, base: Site, most_stops: Int, most_steps: Int) -> Bool {
  route.stops.size <= most_stops
    and route.total <= most_steps
    and route.total == driving.length(base, route.stops, base)
}

fn route_round(base: Site, tanks: [DownTank]) -> Route {
  claim result.total == driving.length(base, result.stops, base)
  claim every stop in result.stops {
    any tank in tanks { tank.number == stop.number and tank.site == stop.site }
  }

  driving.route(base, tanks.map(tank => Stop { number: tank.number, site: tank.site }), base)
}

// All that some hexagon lacks, as an outing of its own. A row of the ranking that restores anything
// is one of these, and each stop of the best outing is in one.
data Group { numbers: List<Int>, gain: Int, steps: Int }

// Those that are within the limits.
fn groups(
  working: Set<Site>,
  base: Site,
  tanks: [DownTank],
  most_stops: Int,
  most_steps: Int,
) -> List<Group> {
  by_site = Map.of(tanks, tank => (tank.site, tank))
  var found = List<Group>()
  for center in Set.of(tanks.flat_map(tank => tank.site.hexagon())) {
    lacking = center.hexagon().filter(site => not working.has(site))
    stops = lacking.filter_map(site => by_site.get(site))
    if stops.size < lacking.size or stops.size > most_stops { continue }
    steps = route_round(base, stops).total
    if steps > most_steps { continue }
    gain = hexagons.restored(working, lacking).size
    found.push(Group { numbers: stops.map(tank => tank.number), gain, steps })
  }

  found
}

// The numbers of the tanks to search among. If there isn't room for every group, the one that
// restores most goes first, and then those that restore most for each stop.
fn shortlist(all: [Group], room: Int) -> Set<Int> {
  first = all.min_by(group => (-group.gain, group.numbers.size, group.steps)) else return Set()
  var numbers = Set.of(first.numbers)
  for group in all.sorted_by(it => (-F64(it.gain) / F64(it.numbers.size), it.steps)) {
    if numbers.size + group.numbers.count(number => not numbers.has(number)) > room { continue }
    for number in group.numbers { numbers.add(number) }
  }

  numbers
}
