import ../../share/grid { Site }
import ../../share/tank_fields { TankName }

// So few pieces that one tank's name or number is often inside another's.
table Piece | text: Str {
  ana       | "ana"
  accented  | "Ána"
  mari      | "Mari"
  one       | "1"
  two       | "2"
  space     | " "
}

type Name = List<Piece> where 1 <= it.size <= 3

fn array(names: [Name]) -> List<Tank> {
  List.filled_by(names.size, i => Tank {
    number: i + 1,
    name: TankName.of(names[i].map(piece => piece.text).join("")) else "Alba",
    site: Site { column: i, row: 0 },
    allowed: [],
  })
}

test "a whole number, or else a whole name, finds its own tank first" (names: List<Name>) {
  all = array(names[..min(names.size, 30)])
  for tank in all {
    expect best_matches(all, "{tank.number}").first() == tank

    typed = tank.name.trim()
    if all.any(other => "{other.number}" == typed) { continue }
    first = best_matches(all, typed).first() else panic("it matches itself")
    expect text_search.fold(first.name.trim()) == text_search.fold(typed)
  }
}
