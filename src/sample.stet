// A made-up array, for trying the board.
import ../share/grid { Site }
import ../share/tank_fields { Fault, Note }
import ./layout { NewTank }
import ./state { Condition, Outage }

const nouns: List<Text> = [
  "Puma", "Cóndor", "Guanaco", "Ñandú", "Zorro", "Jarilla", "Vizcacha", "Piche", "Mara", "Zonda",
  "Cardón", "Calandria", "Hornero", "Tero", "Chañar", "Coirón", "Lucero", "Cometa", "Aurora",
  "Luna", "Sol", "Río", "Volcán", "Nube", "Estrella", "Trueno", "Halcón", "Lechuza", "Flamenco",
]

const adjectives: List<Text> = [
  "Azul", "Norte", "Veloz", "Gris", "Austral", "Feliz", "Verde", "Sur", "Grande",
]

// The first and last column of each row, from the south.
const rows: List<(Int, Int)> = [
  (0, 6), (-2, 8), (-3, 9), (-4, 9), (-6, 9), (-7, 9), (-8, 8), (-9, 8), (-9, 7), (-9, 6), (-10, 5),
  (-10, 4), (-10, 2), (-10, 0), (-9, -2), (-6, -5),
]

// A lagoon leaves a gap here.
const lagoon: List<Site> = [Site { column: -5, row: 0 }, Site { column: -6, row: 1 }]

pub fn tanks() -> List<NewTank> {
  var listed = List<NewTank>()
  for i, (first, last) in rows {
    for column in first..=last {
      (row, at) = (i - 7, listed.size)
      if lagoon.has(Site { column, row }) { continue }
      name = "{nouns[at % nouns.size]} {adjectives[at % adjectives.size]}"
      listed.push(NewTank { number: 101 + at, name, column, row })
    }
  }

  listed
}

pub fn condition_at(site: Site, now: Moment) -> Condition {
  if site == Site { column: -2, row: 7 } or site == Site { column: -3, row: 7 } {
    return :unreported
  }

  (fault, days, note) = trouble(site.column, site.row) else return :working(now)
  :down(Outage { fault, note, since: now - 24h * days })
}

// The fault, how many days ago it began, and a note.
table trouble(column: Int, row: Int) -> (Fault, Int, Note)? {
  1  | 1  => (:battery, 12, "Voltage drops below 23 V before dawn.")
  2  | 1  => (:solar_panel, 5, "Panel cracked by hail.")
  -6 | 4  => (:radio, 2, "Antenna mast bent by the Zonda wind.")
  -1 | -3 => (:phototube, 21, "PMT 2 is noisy, and PMT 3 is dead.")
  1  | -4 => (:electronics, 8, "")
  7  | -3 => (:water_leak, 33, "The track floods after rain. Take the 4×4.")
  -6 | 8  => (:battery, 16, "")
  -5 | 8  => (:unknown, 3, "")
  -9 | 1  => (:battery, 40, "Cables chewed by cattle.")
  -9 | 0  => (:radio, 9, "")
  3  | 4  => (:unknown, 1, "Stopped sending overnight.")
  _  | _  => none
}
