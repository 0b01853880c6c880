// Everything that the board shows, read at one moment so that its figures agree.
import time
import server/backend { Now, User }
import ../share/grid { Site, touches }
import ../share/hexagons
import ../share/observatory
import ../share/shown_tank { Tank }
import ./logbook { LastRepair }
import ./ranking { DownTank, Repair }
import ./state { State, Tanks }
import ./tanks

pub data Board {
  today: time.Date,
  tanks: List<Tank>,
  complete: List<Site>,  // the centers of the hexagons that count
  possible: List<Site>,  // and of those that would, if every tank worked
  claimed_gain: Int,     // what confirming every claim would add
  repairs: List<Repair>,
  base: Site?,
  last_repairs: List<LastRepair>,  // where today's routes start
}

export query overview(user: User, db: State, now: Now) -> Board {
  claim succeeds and is_true_of(result, db)

  (working, today) = (working_sites(db.tanks), observatory.day_of(now))
  Board {
    today,
    tanks: tanks.all(db, user),
    complete: hexagons.complete(working).keys(),
    possible: hexagons.complete(occupied_sites(db)).keys(),
    claimed_gain: hexagons.restored(working, claimed_sites(db)).size,
    repairs: ranking.rank(working, down_tanks(db)),
    base: db.base?.site(),
    last_repairs: logbook.last_repairs(db, today),
  }
}

// Each function that this calls has claims that tie its answer to the saved tanks.
spec fn is_true_of(board: Board, db: State) -> Bool {
  tanks.shows_all(board.tanks, db)
    and (every center: Site { board.complete.has(center) == has_seven_working(db, center) })
    and (every center: Site { board.possible.has(center) == has_seven_tanks(db, center) })
    and board.complete.all_distinct(center => center)
    and board.possible.all_distinct(center => center)
    and board.claimed_gain == hexagons.restored(working_sites(db.tanks), claimed_sites(db)).size
    and ranking.is_ranking(board.repairs, working_sites(db.tanks), down_tanks(db))
    and board.base == db.base?.site()
}

spec fn has_seven_working(db: State, center: Site) -> Bool {
  every site: Site {
    if touches(center, site) {
      any entry in db.tanks.entries() { works_at(entry.1, site) }
    }
  }
}

spec fn has_seven_tanks(db: State, center: Site) -> Bool {
  every site: Site {
    if touches(center, site) {
      any entry in db.tanks.entries() { entry.1.site() == site }
    }
  }
}

// Every count and gain on the server starts from this.
pub fn working_sites(array: Tanks) -> Set<Site> {
  claim every site: Site {
    result.has(site) == any entry in array.entries() { works_at(entry.1, site) }
  }

  // A claimed repair adds nothing: a site only counts for a tank that nobody has a claim on.
  claim every site in result {
    any entry in array.entries() { entry.1.site() == site and entry.1.visit() is none }
  }

  var sites = Set<Site>()
  saved = array.all().to_list()
  for at, (_, tank) in saved {
    invariant every site in sites {
      any i in 0..at { works_at(saved[i].1, site) }
    }

    invariant every i in 0..at {
      if saved[i].1.condition is :working(_) { sites.has(saved[i].1.site()) }
    }

    if tank.condition is :working(_) { sites.add(tank.site()) }
  }

  sites
}

spec fn works_at(tank: state.Tank, site: Site) -> Bool {
  tank.site() == site and tank.condition is :working(_)
}

fn occupied_sites(db: State) -> Set<Site> {
  claim every site: Site {
    result.has(site) == any entry in db.tanks.entries() { entry.1.site() == site }
  }

  Set.of(db.tanks.all().to_list().map(((_, tank)) => tank.site()))
}

spec fn is_claimed_at(tank: state.Tank, site: Site) -> Bool {
  tank.site() == site and tank.visit() is not none
}

fn claimed_sites(db: State) -> List<Site> {
  claim every site: Site {
    result.has(site) == any entry in db.tanks.entries() { is_claimed_at(entry.1, site) }
  }

  saved = db.tanks.all().to_list()
  saved.filter(((_, tank)) => tank.visit() is not none).map(((_, tank)) => tank.site())
}

// Claimed or not.
fn down_tanks(db: State) -> List<DownTank> {
  claim every tank in result {
    any entry in db.tanks.entries() { as_down(entry.0, entry.1) == tank }
  }

  claim every entry in db.tanks.entries() {
    if as_down(entry.0, entry.1) is some(tank) { result.has(tank) }
  }

  claim ranking.are_in_order(result)

  var down = List<DownTank>()
  for (number, tank) in db.tanks.all().to_list() {
    if tank.condition is :down(outage) {
      down.push(DownTank { number, site: tank.site(), since: outage.since })
    }
  }

  down
}

spec fn as_down(number: Int, saved: state.Tank) -> DownTank? {
  :down(outage) = saved.condition else return none
  DownTank { number, site: saved.site(), since: outage.since }
}
