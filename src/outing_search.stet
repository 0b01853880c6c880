// Finds the best outing among a few dozen tanks, by trying every choice that could be it. There are
// six million ways to choose up to five of 60, so each is worked out from the one that it adds to.
import ../share/grid { Site }
import ./ranking { DownTank }

// A tank is in seven hexagons.
const most_per_stop = 7

// `tanks` are in order of number. The result is empty if no outing restores a hexagon.
pub fn best(
  working: Set<Site>,
  base: Site,
  tanks: [DownTank],
  most_stops: Int,
  most_steps: Int,
) -> List<DownTank> {
  centers = Set.of(tanks.flat_map(tank => tank.site.hexagon())).keys()
  var search = Search {
    most_stops,
    most_steps,
    candidates: tanks.map(tank => Candidate {
      since: tank.since,
      from_base: base.steps_to(tank.site),
      steps_to: tanks.map(other => tank.site.steps_to(other.site)),
      hexagons: tank.site.hexagon()
        .map(center => Int(centers.find(center) else panic("it's listed"))),
    }),
    lacking: centers.map(center => Int(center.hexagon().count(site => not working.has(site)))),
    paths: List.filled(most_stops << most_stops, 0),
  }

  search.add_each(from: 0, gain: 0, steps: 0)
  search.best.map(i => tanks[i])
}

// `steps_to` is by position in `Search.candidates`, and `hexagons` are positions in `lacking`.
data Candidate { since: Moment, from_base: Int, steps_to: List<Int>, hexagons: List<Int> }

data Search {
  most_stops: Int,
  most_steps: Int,
  candidates: List<Candidate>,

  // The stops being tried, and how many sites each hexagon would still lack after them.
  chosen: List<Int> = [],
  lacking: List<Int>,

  // The fewest steps from the base through a set of the chosen stops, ending at one of them.
  paths: List<Int>,

  // The lowest score wins. Staying at home beats any outing that restores nothing.
  best: List<Int> = [],
  best_score: (Int, Int, Int) = (0, 0, 0),
}

fn score(gain: Int, stops: Int, steps: Int) -> (Int, Int, Int) { (-gain, stops, steps) }

// Tries each later candidate as one more stop. `gain` and `steps` are those of the stops so far.
fn Search.add_each(edit self, from: Int, gain: Int, steps: Int) {
  for next in from..@candidates.size {
    var gain_with_next = gain
    for hexagon in @candidates[next].hexagons {
      @lacking[hexagon] -= 1
      if @lacking[hexagon] == 0 { gain_with_next += 1 }
    }

    @chosen.push(next)

    // allow(may-not-terminate): Each call has one more stop, and `most_stops` is the last.
    @try_chosen(next, gain_with_next, steps)
    _ = @chosen.pop()
    for hexagon in @candidates[next].hexagons { @lacking[hexagon] += 1 }
  }
}

// Another stop never shortens the way round, so what's too long stays too long.
fn Search.try_chosen(edit self, newest: Int, gain: Int, earlier_steps: Int) {
  most_gain = gain + most_per_stop * (@most_stops - @chosen.size)
  if score(most_gain, @most_stops, earlier_steps) > @best_score { return }
  steps = @steps_round()
  if steps > @most_steps { return }

  // Choices come in order of their numbers, so of two that tie, the lowest numbers stay.
  found = score(gain, @chosen.size, steps)
  if found < @best_score or (found == @best_score and @oldest(@chosen) < @oldest(@best)) {
    @best = @chosen
    @best_score = found
  }

  if @chosen.size < @most_stops { @add_each(newest + 1, gain, steps) }
}

fn Search.oldest(self, stops: [Int]) -> Moment {
  stops.map(i => @candidates[i].since).min() else panic("only an outing with stops can tie")
}

// The shortest way round the chosen stops. A set of them has a bit for each, and the paths through
// the sets that leave out the newest are already known.
fn Search.steps_round(edit self) -> Int {
  count = @chosen.size
  all = (1 << count) - 1
  var shortest = Int.max_value()
  for set in (1 << (count - 1))..=all {
    for last, stop in @chosen {
      if (set & (1 << last)) == 0 { continue }
      steps = @steps_through(set ^ (1 << last), to: @candidates[stop])
      @paths[set * @most_stops + last] = steps
      if set == all {
        shortest = min(shortest, steps + @candidates[stop].from_base)
      }
    }
  }

  shortest
}

fn Search.steps_through(self, set: Int, to: Candidate) -> Int {
  if set == 0 { return to.from_base }
  var shortest = Int.max_value()
  for last, stop in @chosen {
    if (set & (1 << last)) == 0 { continue }
    shortest = min(shortest, @paths[set * @most_stops + last] + to.steps_to[stop])
  }

  shortest
}
