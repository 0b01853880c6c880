import random
import ../share/driving { Stop, site_of }
import ../share/hexagons { at, patch }

// These went down together, unless one is `older`.
pub fn down(numbers: [Int], older: Int = 0) -> List<DownTank> {
  numbers.map(number => DownTank {
    number,
    site: site_of(number),
    since: Moment.epoch() + if number == older { 1h } else { 2h },
  })
}

// In the array of 61, whose base is at column 0, row -5.
fn chosen(tanks: [DownTank], most_stops: Int, most_steps: Int) -> List<Int> {
  working = patch(4, without: tanks.map(tank => tank.site))
  best(working, at(0, -5), tanks, most_stops, most_steps).map(tank => tank.number)
}

test "the best outing with more stops may leave out the best with fewer" {
  tanks = down([27, 63, 65, 73])
  expect chosen(tanks, 1, 60) == [27] and chosen(tanks, 2, 60) == [27, 65]
  expect chosen(tanks, 3, 60) == [63, 65, 73] and chosen(tanks, 5, 60) == [27, 63, 65, 73]
}

test "an outing may take all the steps allowed, and no more" {
  tanks = down([27, 63, 65, 73])
  expect chosen(tanks, 3, 15) == [63, 65, 73] and chosen(tanks, 3, 14) == [27, 65]
  expect chosen(tanks, 3, each(13, 8)) == [27] and chosen(tanks, 3, 7) == []
}

test "ties go to fewer steps, then the longest outage, then the lowest numbers" {
  expect chosen(down([36, 53], older: 53), 1, 60) == [36]
  expect chosen(down([37, 53], older: 53), 1, 60) == [53]
  expect chosen(down([37, 53]), 1, 60) == [37]
}

test "two stops that only help together are found" {
  expect chosen(down([15, 16, 55]), 5, 60) == [15, 16, 55]
}

// ## Against a slow model, which tries every choice and recounts the whole array

fn choices(tanks: [DownTank], most_stops: Int) -> List<List<DownTank>> {
  if tanks.is_empty() or most_stops == 0 { return [[]] }
  choices(tanks[1..], most_stops)
    + choices(tanks[1..], most_stops - 1).map(rest => tanks[..1] + rest)
}

fn recounted_gain(working: Set<Site>, tanks: [DownTank]) -> Int {
  after = Set.of(working.keys() + tanks.map(tank => tank.site))
  hexagons.complete(after).size - hexagons.complete(working).size
}

pub data SlowOuting { numbers: List<Int>, gain: Int, steps: Int, oldest: Moment }

// Every outing of up to five stops that restores a hexagon, best first.
pub fn slow_outings(working: Set<Site>, base: Site, tanks: [DownTank]) -> List<SlowOuting> {
  var outings = List<SlowOuting>()
  for choice in choices(tanks, 5) {
    gain = recounted_gain(working, choice)
    if gain == 0 { continue }
    stops = choice.map(tank => Stop { number: tank.number, site: tank.site })
    outings.push(SlowOuting {
      numbers: choice.map(tank => tank.number),
      gain,
      steps: driving.route(base, stops, base).total,
      oldest: choice.map(tank => tank.since).min() else never,
    })
  }

  outings.sorted_by(it => (-it.gain, it.numbers.size, it.steps, it.oldest, it.numbers[..]))
}

pub fn first_within(outings: [SlowOuting], most_stops: Int, most_steps: Int) -> List<Int> {
  outings.first_where(it => it.numbers.size <= most_stops and it.steps <= most_steps)?.numbers
    else []
}

// An array of 37 with up to eight tanks to choose from, and up to two that are claimed or missing.
pub data Scatter { working: Set<Site>, base: Site, tanks: List<DownTank> }

pub fn scatter(seed: u32) -> Scatter {
  var rng = random.new(seed), sites = patch(3).keys()
  rng.shuffle(edit sites)
  count = 1 + rng.below(8)
  Scatter {
    working: Set.of(sites[count + rng.below(3)..]),
    base: at(rng.below(7) - 3, rng.below(7) - 3),
    tanks: List.filled_by(count, i => DownTank {
      number: i + 1,
      site: sites[i],
      since: Moment.epoch() + 1h * rng.below(3),
    }),
  }
}

test "the search finds what trying every choice does" (seed: u32) {
  set_time_limit(2m)
  Scatter { working, base, tanks } = scatter(seed)
  outings = slow_outings(working, base, tanks)
  for most_stops in 1..=5 {
    for most_steps in 1..=22 {
      expect best(working, base, tanks, most_stops, most_steps).map(tank => tank.number)
        == first_within(outings, most_stops, most_steps)
    }
  }
}
