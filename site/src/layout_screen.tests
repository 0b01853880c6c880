fn tank_at(site: Site) -> Tank { Tank { number: 1, name: "Alba", site, allowed: [] } }

test "the free sites are just those beside a tank where another could be added" (
  places: List<(Coordinate, Coordinate)>,
) {
  taken = places.map(((column, row)) => Site { column, row })
  if taken.is_empty() { return }
  free = Set.of(free_sites(taken.map(tank_at)))
  near = Set.of(taken.flat_map(site => site.hexagon()))
  expect free.all(site => near.has(site))
  for site in near {
    is_on_grid = -200 <= site.column <= 200 and -200 <= site.row <= 200
    expect free.has(site) == (is_on_grid and not taken.has(site))
  }
}
