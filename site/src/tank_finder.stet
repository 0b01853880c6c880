// A search field that finds a tank by its name or number.
import text_search
import widgets/combobox { Combobox }
import ../../share/shown_tank { Tank }
import ./words

const most_matches = 8

pub view TankFinder(all: List<Tank>, on.pick: Tank) {
  var typed = ""
  live matches = best_matches(all, @typed.trim())

  <div class="finder">
    <Combobox
      aria-label="Find a tank"
      placeholder="Find a tank by name or number"
      mode={:auto_highlight}
      text={@typed}
      options={@matches}
      no_options={if @typed.is_blank() { none } else { some("No tank matches that.") }}
      on.input={@typed = value}
      on.pick={
        @typed = ""
        on.pick(value)
      }
    >
      view row(tank) { {words.label(tank)} }
    </Combobox>
  </div>
}

// Enter picks the first, so that's the tank whose whole number or name was typed. The rest stay in
// order of number.
fn best_matches(all: [Tank], typed: Str) -> List<Tank> {
  if typed.is_empty() { return [] }
  var found = all.filter(tank => text_search.contains(words.label(tank), typed))
  found.sort_by(tank => ("{tank.number}" != typed, not is_named(tank, typed)))
  found.truncate(most_matches)
  found
}

fn is_named(tank: Tank, typed: Str) -> Bool {
  text_search.fold(tank.name.trim()) == text_search.fold(typed)
}
