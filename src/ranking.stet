// Ranks repairs by the hexagons that each would restore.
import ../share/grid { Site, touches }
import ../share/hexagons { is_restored }

pub data DownTank { number: Int, site: Site, since: Moment }

// One tank, or a pair that some hexagon needs both of.
pub data Repair { first: DownTank, second: DownTank? = none, gain: Int }

pub fn rank(working: Set<Site>, down: [DownTank]) -> List<Repair> {
  proved require are_in_order(down)
  claim is_ranking(result, working, down)

  // No hexagon is left waiting for two tanks without the board's saying so.
  claim every a in down {
    every b in down {
      if a.number < b.number and only_help_together(working, a.site, b.site) { lists(result, a, b) }
    }
  }

  var repairs = singles(working, down) + pairs(working, down)
  repairs.sort_by(repair => repair.sort_key())
  repairs
}

// ## What a ranking is

// By number, and with no number twice.
pub spec fn are_in_order(down: [DownTank]) -> Bool {
  every j in 0..down.size {
    every i in 0..j { down[i].number < down[j].number }
  }
}

// It has every repair and nothing else, once each, with its true gain and in order.
pub spec fn is_ranking(repairs: [Repair], working: Set<Site>, down: [DownTank]) -> Bool {
  has_each_tank = every tank in down { lists(repairs, tank, none) }
  has_each_pair = every a in down {
    every b in down {
      if is_pair(working, a, b) { lists(repairs, a, b) }
    }
  }

  is_sorted = every j in 0..repairs.size {
    every i in 0..j { outranks(repairs[i], repairs[j]) }
  }

  has_each_tank
    and has_each_pair
    and (every repair in repairs {
      is_real(working, down, repair) and has_true_gain(working, repair)
    })
    and repairs.all_distinct(numbers_in)
    and is_sorted
}

pub spec fn lists(repairs: [Repair], first: DownTank, second: DownTank?) -> Bool {
  any repair in repairs { repair.first == first and repair.second == second }
}

// The lower number comes first, so a tank isn't its own partner, and a pair has only one spelling.
spec fn is_pair(working: Set<Site>, first: DownTank, second: DownTank) -> Bool {
  first.number < second.number and share_a_hexagon(working, first.site, second.site)
}

// Whether an incomplete hexagon has both of these sites, and lacks nothing else.
spec fn share_a_hexagon(working: Set<Site>, a: Site, b: Site) -> Bool {
  any center: Site {
    touches(center, a) and touches(center, b) and is_restored(working, [a, b], center)
  }
}

spec fn only_help_together(working: Set<Site>, a: Site, b: Site) -> Bool {
  any center: Site {
    is_restored(working, [a, b], center)
      and not is_restored(working, [a], center)
      and not is_restored(working, [b], center)
  }
}

spec fn is_real(working: Set<Site>, down: [DownTank], repair: Repair) -> Bool {
  down.has(repair.first)
    and if repair.second is some(second) {
      down.has(second) and is_pair(working, repair.first, second)
    }
}

spec fn has_true_gain(working: Set<Site>, repair: Repair) -> Bool {
  match repair.second {
    none => repair.gain == hexagons.restored(working, [repair.first.site]).size
    some(second) => repair.gain == hexagons.restored(working, [repair.first.site, second.site]).size
  }
}

spec fn numbers_in(repair: Repair) -> (Int, Int?) { (repair.first.number, repair.second?.number) }

// By gain, then by fewer tanks, then by the longest outage, then by the lowest numbers.
spec fn outranks(a: Repair, b: Repair) -> Bool {
  if a.gain != b.gain { return a.gain > b.gain }
  match (a.second, b.second) {
    (none, none) => (a.first.since, a.first.number) <= (b.first.since, b.first.number)
    (none, some(_)) => true
    (some(_), none) => false
    (some(a_second), some(b_second)) => (
      min(a.first.since, a_second.since),
      a.first.number,
      a_second.number,
    ) <= (min(b.first.since, b_second.since), b.first.number, b_second.number)
  }
}

// ## Working it out

fn Repair.sort_key(self) -> (Int, Bool, Moment, Int, Int) {
  last = @second else @first
  (-@gain, @second is not none, min(@first.since, last.since), @first.number, last.number)
}

fn singles(working: Set<Site>, down: [DownTank]) -> List<Repair> {
  down.map(tank => Repair { first: tank, gain: hexagons.restored(working, [tank.site]).size })
}

fn pairs(working: Set<Site>, down: [DownTank]) -> List<Repair> {
  proved require are_in_order(down)
  claim every repair in result {
    repair.second is not none and is_real(working, down, repair) and has_true_gain(working, repair)
  }

  claim every a in down {
    every b in down {
      if is_pair(working, a, b) { lists(result, a, b) }
    }
  }

  claim result.all_distinct(numbers_in)

  var found = List<Repair>()
  for i, first in down {
    invariant every repair in found {
      any k in 0..i { repair.first == down[k] }
    }

    invariant found.all_distinct(numbers_in)

    for j in i + 1..down.size {
      invariant every repair in found {
        repair.first.number < first.number
          or (repair.first == first and any k in 0..j { repair.second == down[k] })
      }

      invariant found.all_distinct(numbers_in)

      second = down[j]
      if not needs_both(working, first.site, second.site) { continue }
      gain = hexagons.restored(working, [first.site, second.site]).size
      found.push(Repair { first, second, gain })
    }
  }

  found
}

fn needs_both(working: Set<Site>, a: Site, b: Site) -> Bool {
  claim result == share_a_hexagon(working, a, b)

  // Nearly all pairs are too far apart to share one, and this is much quicker than looking.
  if a.steps_to(b) > 2 { return false }

  hexagons.restored(working, [a, b])
    .any(center => center.hexagon().has(a) and center.hexagon().has(b))
}
