// Ranks repairs by the hexagons that each would restore.
import ../share/grid { Site }
import ../share/hexagons

pub data DownTank { number: Int, site: Site, since: Moment }

// One tank, or a pair that some hexagon needs both of.
pub data Repair { first: DownTank, second: DownTank? = none, gain: Int }

pub fn rank(working: Set<Site>, down: [DownTank]) -> List<Repair> {
  claim every repair in result { has_true_gain(working, repair) }
  claim every i in 1..result.size { result[i - 1].gain >= result[i].gain }
  claim every tank in down {
    any repair in result { repair.first == tank and repair.second is none }
  }

  var repairs = singles(working, down) + pairs(working, down)
  repairs.sort_by(repair => (-repair.gain, repair.second is not none, repair.oldest_outage()))
  repairs
}

spec fn has_true_gain(working: Set<Site>, repair: Repair) -> Bool {
  match repair.second {
    none => repair.gain == hexagons.restored(working, [repair.first.site]).size
    some(second) => repair.gain == hexagons.restored(working, [repair.first.site, second.site]).size
  }
}

fn Repair.oldest_outage(self) -> Moment { min(@first.since, @second?.since else @first.since) }

fn singles(working: Set<Site>, down: [DownTank]) -> List<Repair> {
  down.map(tank => Repair { first: tank, gain: hexagons.restored(working, [tank.site]).size })
}

fn pairs(working: Set<Site>, down: [DownTank]) -> List<Repair> {
  claim every repair in result { has_true_gain(working, repair) }

  var found = List<Repair>()
  for i, first in down {
    for second in down[i + 1..] {
      if not needs_both(working, first.site, second.site) { continue }
      gain = hexagons.restored(working, [first.site, second.site]).size
      found.push(Repair { first, second, gain })
    }
  }

  found
}

// Whether there's a hexagon that has both of these sites, and lacks nothing else.
fn needs_both(working: Set<Site>, a: Site, b: Site) -> Bool {
  // Nearly all pairs are too far apart to share one, and this is much quicker than looking.
  if a.steps_to(b) > 2 { return false }

  hexagons.restored(working, [a, b])
    .any(center => center.hexagon().has(a) and center.hexagon().has(b))
}
