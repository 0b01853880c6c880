import ./hexagons { at }

// A tank's number says where it stands: 55 is the middle, 56 is a column east of it, and 65 is a
// row north.
pub fn site_of(number: Int) -> Site { at(number % 10 - 5, number / 10 - 5) }

fn driven(start: Site, numbers: [Int]) -> (List<Int>, List<Int>, Int) {
  found = route(start, numbers.map(number => Stop { number, site: site_of(number) }), at(0, -5))
  (found.stops.map(stop => stop.number), found.legs, found.total)
}

test "a route is the shortest way round, whichever order its stops are given in" {
  numbers: List<Int> = each([27, 35, 48, 72], [72, 48, 35, 27], [35, 72, 27, 48])
  expect driven(at(0, -5), numbers) == ([27, 48, 72, 35], [4, 3, 6, 4, 3], 20)
}

test "a route that starts at a tank still ends at the base" {
  expect driven(site_of(27), [35, 48, 72]) == ([48, 72, 35], [3, 6, 4, 3], 16)
}

test "of equally short orders, the one with the lower number where they first differ is taken" {
  expect driven(at(0, -5), [55, 16, 15]) == ([15, 16, 55], [1, 1, 4, 5], 11)
}

test "a stop at the base takes no steps" { expect driven(at(0, -5), [5]) == ([5], [0, 0], 0) }

// ## Against a slow model, which tries every order

// It walks from neighbor to neighbor, always to the one that's nearest on the ground.
pub fn slow_steps(from: Site, to: Site) -> Int {
  var here = from, steps = 0
  while here != to {
    here = here.hexagon().min_by(site => {
      (east, north) = (site.column - to.column, site.row - to.row)
      east * east + east * north + north * north
    }) else never

    steps += 1
  }

  steps
}

fn every_order(stops: [Stop]) -> List<List<Stop>> {
  if stops.is_empty() { return [[]] }
  stops.flat_map(first => every_order(stops.filter(it => it != first)).map(rest => [first] + rest))
}

pub fn slow_route(start: Site, stops: [Stop], base: Site) -> Route {
  routes = every_order(stops).map(order => {
    sites = [start] + order.map(stop => stop.site) + [base]
    legs = List.filled_by(order.size + 1, i => slow_steps(sites[i], sites[i + 1]))
    Route { stops: order, legs, total: legs.sum() }
  })

  routes.min_by(it => (it.total, it.stops.map(stop => stop.number))) else never
}

// The sites are close together, so that there are many ties.
type Near = Int where -3 <= it <= 3
type Places = List<(u8, Near, Near)> where it.size <= 6

test "a route is the first of the shortest orders" (
  places: Places,
  start: (Near, Near),
  base: (Near, Near),
) {
  stops = Map
    .of(places, ((number, column, row)) => (number, Stop { number, site: at(column, row) }))
    .values()
  (from, to) = (at(start.0, start.1), at(base.0, base.1))
  expect route(from, stops, to) == slow_route(from, stops, to)
}

test "so is one with all eight stops, at the ends of the grid" {
  set_time_limit(2m)
  sites = [
    at(200, 200), at(-200, 200), at(200, -200), at(-200, -200), at(0, 0), at(1, 0), at(0, 1),
    at(199, 200),
  ]
  stops = List.filled_by(8, i => Stop { number: 8 - i, site: sites[i] })
  shortest = every_order(stops)
    .min_by(order => (legs_of(at(3, 3), order, at(3, 3)).sum(), order.map(stop => stop.number)))

  expect route(at(3, 3), stops, at(3, 3)).stops == shortest
}
