// Everything that the board shows, read at one moment so that its figures agree.
import time
import server/backend { Now, User }
import ../share/grid { Site }
import ../share/hexagons
import ../share/observatory
import ./ranking { DownTank, Repair }
import ./state { State }
import ./tanks { Tank }

pub data Board {
  today: time.Date,
  tanks: List<Tank>,
  complete: List<Site>,  // the centers of the hexagons that count
  possible: List<Site>,  // and of those that would, if every tank worked
  claimed_gain: Int,     // what confirming every claim would add
  repairs: List<Repair>,
}

export query overview(user: User, db: State, now: Now) -> Board {
  working = working_sites(db)
  listed = tanks.all(db, user)
  claimed = listed.filter(tank => tank.status is :claimed).map(tank => tank.site)
  Board {
    today: observatory.day_of(now),
    tanks: listed,
    complete: hexagons.complete(working).keys(),
    possible: hexagons.complete(Set.of(listed.map(tank => tank.site))).keys(),
    claimed_gain: hexagons.restored(working, claimed).size,
    repairs: ranking.rank(working, down_tanks(db)),
  }
}

// Every count and gain on the server starts from this.
pub fn working_sites(db: State) -> Set<Site> {
  claim every site: Site {
    result.has(site) == any entry in db.tanks.entries() { works_at(entry.1, site) }
  }

  // A claimed repair adds nothing: a site only counts for a tank that nobody has a claim on.
  claim every site in result {
    any entry in db.tanks.entries() { entry.1.site() == site and entry.1.visit() is none }
  }

  var sites = Set<Site>()
  saved = db.tanks.all().to_list()
  for at, (_, tank) in saved {
    invariant every site in sites {
      any i in 0..at { works_at(saved[i].1, site) }
    }

    invariant every i in 0..at {
      if saved[i].1.condition is :working(_) { sites.has(saved[i].1.site()) }
    }

    if tank.condition is :working(_) { sites.add(tank.site()) }
  }

  sites
}

spec fn works_at(tank: state.Tank, site: Site) -> Bool {
  tank.site() == site and tank.condition is :working(_)
}

fn down_tanks(db: State) -> List<DownTank> {
  claim ranking.are_in_order(result)

  var down = List<DownTank>()
  for row in db.tanks.all() {
    tank = row.value()
    if tank.condition is :down(outage) {
      down.push(DownTank { number: row.key(), site: tank.site(), since: outage.since })
    }
  }

  down
}
