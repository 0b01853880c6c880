// The triangular grid that the tanks stand on. Rows run west to east and are numbered northward.
// Each row is shifted half a step east of the one below, which gives every site six neighbors.

pub data Site { column: Int, row: Int }

pub fn Site.label(self) -> Text { "column {@column}, row {@row}" }

// Whether two sites are the same, or next to each other. The claims are written with this, and the
// code goes by the list in `hexagon`, so a slip in either is caught by the other.
pub spec fn touches(a: Site, b: Site) -> Bool {
  (east, north) = (a.column - b.column, a.row - b.row)
  -1 <= east <= 1 and -1 <= north <= 1 and -1 <= east + north <= 1
}

// This site, and then its six neighbors, counterclockwise from the east.
pub fn Site.hexagon(self) -> List<Site> {
  claim every site: Site { result.has(site) == touches(self, site) }

  Site { column, row } = self
  [
    Site { column, row },
    Site { column: column + 1, row },
    Site { column, row: row + 1 },
    Site { column: column - 1, row: row + 1 },
    Site { column: column - 1, row },
    Site { column, row: row - 1 },
    Site { column: column + 1, row: row - 1 },
  ]
}

// A move changes each of these three by one at most. The claims about routes are written with this.
pub spec fn distance(a: Site, b: Site) -> Int {
  (east, north) = (a.column - b.column, a.row - b.row)
  max(max(east.abs(), north.abs()), (east + north).abs())
}

// How many moves from neighbor to neighbor it takes to get there.
pub fn Site.steps_to(self, other: Site) -> Int {
  claim (result <= 1) == touches(self, other)
  claim result == distance(self, other)

  (east, north) = (other.column - @column, other.row - @row)
  (east.abs() + north.abs() + (east + north).abs()) / 2
}
