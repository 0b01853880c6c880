import ../../share/hexagons { at, patch }
import ../../share/shown_tank { Status }

// An array in which everything works but the tanks in `others`, which are numbered from 1.
fn array(rings: Int, others: [(Site, Status)]) -> List<Tank> {
  working = patch(rings, without: others.map(other => other.0)).keys()
  sites = others + working.map(site => (site, Status.working))
  List.filled_by(sites.size, i => Tank {
    number: i + 1,
    name: "T{i + 1}",
    site: sites[i].0,
    status: sites[i].1,
    allowed: [],
  })
}

fn suggested(all: [Tank]) -> List<Text> {
  best_additions(all, working_sites(all), all[..1]).map(it => "{it.tank.number}: {it.extra}")
}

test "a neighbor's claim adds nothing to a tank's gain, unless both are on the trip" {
  all = array(3, [(at(0, 0), :down), (at(1, 0), each(Status.down, :claimed))])
  expect restored_by(working_sites(all), all[..1]).size == 3
  expect restored_by(working_sites(all), all[..2]).size == 10
}

test "a tank that nobody has reported on adds nothing, even on the trip" {
  all = array(3, [(at(0, 0), :down), (at(1, 0), :unreported)])
  expect restored_by(working_sites(all), all[..2]).size == 3
}

test "a repair is suggested from six steps away, and not from seven" {
  expect suggested(array(9, [(at(0, 0), :down), (at(7, 0), :down), (at(-6, 0), :down)])) == ["3: 7"]
}

test "of four repairs nearby, the three that add most are suggested" {
  // The second is a corner, the third is on an edge, and the fourth is one step in from a corner.
  sites = [at(0, 0), at(5, 0), at(-5, 2), at(0, 4), at(0, -3)]
  expect suggested(array(5, sites.map(site => (site, Status.down)))) == ["5: 7", "4: 4", "3: 2"]
}
