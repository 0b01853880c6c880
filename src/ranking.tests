import ../share/hexagons { at, patch }

// The tanks are numbered from 1, and each went down an hour before the one ahead of it in the list.
fn down_at(sites: [Site]) -> List<DownTank> {
  List.filled_by(sites.size, i => DownTank {
    number: i + 1,
    site: sites[i],
    since: Moment.epoch() + 1h * (99 - i),
  })
}

pub fn summary(repair: Repair) -> Text {
  partner = if repair.second is some(second) { "+{second.number}" } else { "" }
  "{repair.first.number}{partner}: {repair.gain}"
}

fn ranked(rings: Int, sites: [Site]) -> List<Text> {
  rank(patch(rings, without: sites), down_at(sites)).map(summary)
}

test "a pair that only helps together comes above its tanks, which restore nothing" {
  expect ranked(1, [at(0, 0), at(1, 0)]) == ["1+2: 1", "2: 0", "1: 0"]
}

test "tanks that are two steps apart are a pair too, but not those that are three" {
  expect ranked(5, [at(-1, 0), at(1, 0)]) == ["1+2: 13", "2: 6", "1: 6"]
  expect ranked(5, [at(0, 0), at(1, 1)]) == ["1+2: 12", "2: 5", "1: 5"]
  expect ranked(5, [at(-1, 0), at(2, 0)]) == ["2: 7", "1: 7"]
}

test "two tanks aren't a pair if their hexagon lacks a third" {
  expect ranked(1, [at(0, 0), at(1, 0), at(0, 1)]) == ["3: 0", "2: 0", "1: 0"]
}

test "of equal gains, a single tank comes before a pair" {
  // All three are on the array's edge, and the first is a corner.
  expect ranked(6, [at(6, 0), at(6, -1), at(-6, 2)])[..2] == ["3: 2", "1+2: 2"]
}

test "of equal gains and outages, the lowest numbers come first" {
  sites = [at(0, 0), at(-2, 0), at(2, 0)]
  down = down_at(sites).map(tank => DownTank { ..tank, since: Moment.epoch() })
  expect rank(patch(5, without: sites), down).map(summary)
    == ["1+2: 12", "1+3: 12", "2: 6", "3: 6", "1: 5"]
}

// ## Against a slow model, which finds neighbors by their distance on the ground

type Small = Int where -3 <= it <= 3

fn slow_count(working: [Site]) -> Int {
  working.count(center => working.count(site => ground_distance(center, site) < 1.1) == 7)
}

fn ground_distance(a: Site, b: Site) -> F64 {
  north = F64(a.row - b.row) * 0.866
  east = F64(a.column - b.column) + F64(a.row - b.row) / 2.0
  (east * east + north * north).sqrt()
}

test "each gain is what a recount gives, and a pair is listed just if it beats its parts" (
  broken: List<(Small, Small)>,
  gaps: List<(Small, Small)>,
) {
  sites = Set.of(broken.map(((column, row)) => at(column, row))).keys()
  down = down_at(sites[..min(sites.size, 6)])
  missing = gaps[..min(gaps.size, 2)].map(((column, row)) => at(column, row))
  working = patch(3, without: down.map(tank => tank.site) + missing).keys()
  now = slow_count(working)

  var expected = List<Text>()
  alone = down.map(tank => slow_count(working + [tank.site]) - now)
  for i, a in down {
    expected.push("{a.number}: {alone[i]}")
    for j in i + 1..down.size {
      together = slow_count(working + [a.site, down[j].site]) - now
      if together > alone[i] + alone[j] { expected.push("{a.number}+{down[j].number}: {together}") }
    }
  }

  expect rank(Set.of(working), down).map(summary).sorted() == expected.sorted()
}
