// Where the coordinator maintains the layout. The map's free sites can be picked too.
import ../../share/grid { Site }
import ../../share/shown_tank { Tank }
import ../../share/tank_fields { Coordinate }
import ../../src/board
import ../../src/layout
import ./array_map { ArrayMap, FreeSite }
import ./frame { Shell }
import ./layout_forms { AddListDialog, AddTankForm, BaseForm, EditTankForm, Pick }
import ./tank_finder { TankFinder }

view LayoutScreen() at "/layout" in Shell {
  // Anyone but a coordinator is refused this, and gets the error page.
  live next_number = await Server.layout.next_number()
  live overview = await Server.board.overview()
  var number: Int? = none
  var picked: Pick? = none
  var is_setting_base = false
  live chosen = @overview.tanks.filter(
    tank => @number == tank.number or (@is_setting_base and @picked?.site == tank.site)
  )
  live free = free_sites(@overview.tanks)

  fn choose(tank: Tank?) {
    @number = tank?.number
    @picked = none
    @is_setting_base = false
  }

  fn pick(site: Site) { @picked = Pick { site, count: (@picked?.count else 0) + 1 } }

  <title>"Layout"</title>
  <main class="workspace">
    <section class="map-pane" aria-label="Map">
      <div class="map-frame">
        <ArrayMap
          board={@overview}
          chosen={@chosen.map(tank => Int(tank.number))}
          restored={Set<Site>()}
          on.pick={if @is_setting_base { pick(value.site) } else { choose(value) }}
        >
          for place in @free key place.label() {
            <FreeSite site={place} is_chosen={@picked?.site == place} on.pick={pick(place)}/>
          }
        </ArrayMap>
      </div>
    </section>
    <aside class="side-panel">
      <h1>"Layout"</h1>
      if @is_setting_base {
        <BaseForm base={@overview.base} picked={@picked} on.close={choose(none)}/>
      } else if @chosen is [tank] {
        <EditTankForm key={tank.number} tank={tank} picked={@picked} on.close={choose(none)}/>
      } else if @picked is some(picked) {
        <AddTankForm picked={picked} number={@next_number} on.close={choose(none)}/>
      } else {
        if not @overview.tanks.is_empty() {
          <TankFinder all={@overview.tanks} on.pick={choose(value)}/>
        }
        <Start
          is_empty={@overview.tanks.is_empty()}
          on.add={if @free.first() is some(site) { pick(site) }}
        />
        <BaseSummary base={@overview.base} on.set={@is_setting_base = true}/>
      }
    </aside>
  </main>
}

view Start(is_empty: Bool, on.add) {
  var is_pasting = false

  <p>"Pick a free site on the map to add a tank there, or a tank to rename, move or remove it."</p>
  <div class="row actions">
    <button class="primary" on.click={on.add()}>"Add a tank"</button>
    <button on.click={@is_pasting = true}>"Paste a list"</button>
    if is_empty {
      <button on.click={await Server.layout.load_sample()}>"Load the sample array"</button>
    }
  </div>
  <h3>"How sites are numbered"</h3>
  <p class="muted">
    "Columns count eastward and rows northward. Each row starts half a step east of the one below, which gives every site six neighbors."
  </p>
  <p class="muted">"A new tank counts toward nothing until someone reports it working."</p>
  if @is_pasting { <AddListDialog on.close={@is_pasting = false}/> }
}

view BaseSummary(base: Site?, on.set) {
  <h3>"The base"</h3>
  <p class="muted">
    if base is some(site) {
      "Routes start and end at {site.label()}, which the map marks with a house."
    } else {
      "No base has been set, so there are no routes, and nobody can plan an outing."
    }
  </p>
  <div class="row">
    <button on.click={on.set()}>
      if base is none { "Set the base" } else { "Move the base" }
    </button>
  </div>
}

// The empty sites next to a tank, or the origin if there are no tanks yet.
fn free_sites(all: [Tank]) -> List<Site> {
  if all.is_empty() { return [Site { column: 0, row: 0 }] }
  taken = Set.of(all.map(tank => tank.site))
  Set.of(all.flat_map(tank => tank.site.hexagon())).difference(taken).keys().filter(is_on_grid)
}

fn is_on_grid(site: Site) -> Bool {
  Coordinate.of(site.column) is not none and Coordinate.of(site.row) is not none
}
