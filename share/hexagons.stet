// Counting hexagons. Each is known by the site at its center, so a Set can't hold one twice.
import ./grid { Site, touches }

pub spec fn is_complete(working: Set<Site>, center: Site) -> Bool {
  every site: Site {
    if touches(center, site) { working.has(site) }
  }
}

// Whether a hexagon isn't complete now, and would be once `repaired` were working too.
pub spec fn is_restored(working: Set<Site>, repaired: [Site], center: Site) -> Bool {
  not is_complete(working, center) and every site: Site {
    if touches(center, site) { working.has(site) or repaired.has(site) }
  }
}

// The hexagons whose seven sites are all in `working`.
pub fn complete(working: Set<Site>) -> Set<Site> {
  claim every center: Site { result.has(center) == is_complete(working, center) }

  working.filter(center => center.hexagon().all(site => working.has(site)))
}

// The hexagons that repairing all of these tanks would complete.
pub fn restored(working: Set<Site>, repaired: [Site]) -> Set<Site> {
  claim every center: Site { result.has(center) == is_restored(working, repaired, center) }

  var centers = Set<Site>()
  nearby = around(repaired)
  for at, center in nearby {
    invariant every found in centers { is_restored(working, repaired, found) }
    invariant every i in 0..at {
      if is_restored(working, repaired, nearby[i]) { centers.has(nearby[i]) }
    }

    if lacks_only(working, repaired, center) { centers.add(center) }
  }

  // No other hexagon can be restored, since it would have to have a repaired tank in it.
  prove every center: Site {
    if is_restored(working, repaired, center) { nearby.has(center) }
  } by {
    prove if is_restored(working, repaired, center) {
      any site in repaired { touches(center, site) }
    }
  }

  centers
}

// The hexagons that have any of these sites in them.
fn around(sites: [Site]) -> List<Site> {
  claim every site in sites {
    every center: Site {
      if touches(center, site) { result.has(center) }
    }
  }

  var centers = List<Site>()
  for site in sites { centers.extend(site.hexagon()) }
  centers
}

fn lacks_only(working: Set<Site>, repaired: [Site], center: Site) -> Bool {
  claim result == is_restored(working, repaired, center)

  sites = center.hexagon()
  sites.any(site => not working.has(site))
    and sites.all(site => working.has(site) or repaired.has(site))
}

// The board never promises more or less than the repairs deliver: once they're made, the count has
// gone up by exactly their gain.
pub proof fn gain_is_delivered(before: Set<Site>, repaired: [Site], after: Set<Site>) {
  require every site: Site { after.has(site) == (before.has(site) or repaired.has(site)) }
  claim complete(after).size == complete(before).size + restored(before, repaired).size

  // Each hexagon that counts afterward either counted before or was gained, and never both.
  (had, gained, has) = (complete(before), restored(before, repaired), complete(after))
  prove every center: Site { has.has(center) == (had.has(center) or gained.has(center)) }
  prove every center: Site { not (had.has(center) and gained.has(center)) }

  // Two lists with no repeats and the same items have the same size.
  both = had.keys() + gained.keys()
  pigeonhole(both, center => center, has.keys())
  pigeonhole(has.keys(), center => center, both)
}
