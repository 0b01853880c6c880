import ../share/hexagons { at, patch }
import ./outing_search { Scatter, first_within, scatter, slow_outings }

fn numbers_in(proposal: Proposal) -> List<Int> {
  (proposal.route?.stops else []).map(stop => stop.number).sorted()
}

test "with few enough tanks in reach, the proposal is the best, and doesn't say otherwise" (
  seed: u32,
) {
  set_time_limit(2m)
  Scatter { working, base, tanks } = scatter(seed)
  outings = slow_outings(working, base, tanks)
  for most_stops in 1..=5 {
    for most_steps in 1..=22 {
      in_reach = tanks.count(tank => base.steps_to(tank.site) <= most_steps / 2)
      proposal = propose(working, base, tanks, most_stops, most_steps, searched: in_reach)
      expect numbers_in(proposal) == first_within(outings, most_stops, most_steps)
      expect not proposal.may_fall_short
    }
  }
}

test "with too many, it says so, finds something if it can, and beats every row of the ranking" (
  seed: u32,
) {
  set_time_limit(2m)
  Scatter { working, base, tanks } = scatter(seed)
  (outings, rows) = (slow_outings(working, base, tanks), ranking.rank(working, tanks))
  for most_stops in 1..=5 {
    for most_steps in 1..=22 {
      proposal = propose(working, base, tanks, most_stops, most_steps, searched: 2)
      in_reach = tanks.count(tank => base.steps_to(tank.site) <= most_steps / 2)
      expect proposal.may_fall_short == (in_reach > 2)

      allowed = outings.filter(it => it.numbers.size <= most_stops and it.steps <= most_steps)
      expect (proposal.route is none) == allowed.is_empty()
      if allowed.is_empty() { continue }
      proposed =
        allowed.first_where(it => it.numbers == numbers_in(proposal)) else panic("not allowed")
      for row in rows {
        numbers = [row.first.number]
          + if row.second is some(second) { [second.number] } else { List<Int>() }
        if allowed.any(it => it.numbers == numbers) { expect proposed.gain >= row.gain }
      }
    }
  }
}

test "60 tanks in reach are searched in full, and 61 aren't" {
  // The last is the only one that's 15 steps from the base.
  sites = patch(4).keys()[..60].map(site => at(3 * site.column, 3 * site.row)) + [at(15, 0)]
  tanks = List.filled_by(61, i => DownTank { number: i + 1, site: sites[i], since: Moment.epoch() })
  working = patch(16, without: sites)
  expect not propose(working, at(0, 0), tanks, 2, 29).may_fall_short
  expect propose(working, at(0, 0), tanks, 2, 30).may_fall_short
}
