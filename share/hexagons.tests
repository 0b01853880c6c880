// Every site within `rings` steps of the origin, apart from those in `without`.
pub fn patch(rings: Int, without: [Site] = []) -> Set<Site> {
  var sites = Set<Site>()
  for column in -rings..=rings {
    for row in -rings..=rings {
      site = Site { column, row }
      if (column + row).abs() <= rings and not without.has(site) { sites.add(site) }
    }
  }

  sites
}

pub fn at(column: Int, row: Int) -> Site { Site { column, row } }

test "only inner tanks are the centers of hexagons" {
  expect complete(Set<Site>()).size == 0
  expect complete(patch(1)).keys() == [at(0, 0)]
  expect complete(patch(3)).size == 19
}

test "six tanks of the seven aren't enough" {
  expect complete(patch(1, without: [at(0, 0).hexagon()[each(0..7)]])).size == 0
}

test "a lone inner tank restores seven hexagons, and a corner restores one" {
  expect restored(patch(3, without: [at(0, 0)]), [at(0, 0)]).size == 7
  expect restored(patch(3, without: [at(3, 0)]), [at(3, 0)]).keys() == [at(2, 0)]
}

test "two neighbors restore three hexagons each, and ten together" {
  pair = [at(0, 0), at(1, 0)]
  working = patch(4, without: pair)
  expect restored(working, [pair[each(0, 1)]]).size == 3
  expect restored(working, pair).size == 10
}

test "naming a tank twice, or one that already works, adds nothing" {
  working = patch(3, without: [at(0, 0)])
  expect restored(working, [at(0, 0), at(0, 0), at(1, 0)]).size == 7
}
