// The drawing of the array. Hexagons overlap, so each is drawn as a tile round its center tank, and
// there are as many filled tiles as complete hexagons.
import extra/zoomable { Zoom, Zoomable }
import ../../share/grid { Site }
import ../../share/shown_tank { Status, Tank }
import ../../src/board { Board }
import ./trip_routes { TripRoute }
import ./words

// Neighbors are 60 units apart, which puts rows 52 apart.
fn x_of(site: Site) -> Int { 60 * site.column + 30 * site.row }
fn y_of(site: Site) -> Int { -52 * site.row }

fn place(site: Site) -> Text { "translate({x_of(site)} {y_of(site)})" }

const tile_corners = "0,-33 28.5,-16.5 28.5,16.5 0,33 -28.5,16.5 -28.5,-16.5"
const neighbor_corners = "60,0 30,-52 -30,-52 -60,0 -30,52 30,52"

// It's wide enough to go round a tank that stands on the same site.
const house_outline = "M0-31l23 18v35h-46v-35z"

// `restored` has the hexagons to light up. `children` are drawn under the tanks.
pub view ArrayMap(
  board: Board,
  chosen: List<Int>,
  restored: Set<Site>,
  children: view(),
  route: TripRoute? = none,
  edit zoom: Zoom = Zoom(),
  on.pick: Tank,
) {
  live complete = Set.of(board.complete)
  live sites = sites_on(board)
  live across = span(@sites.map(x_of))
  live down = span(@sites.map(y_of))

  // How many times too small the marks are to be read, at this zoom.
  live crowding = F64(max(@across.length, @down.length)) / @zoom.scale / 900.0

  <Zoomable label="Map of the array" fills={true} most={12.0} zoom={edit @zoom}>
    <svg
      class="array"
      class.numbered={@crowding <= 1.0}
      style.--crowding={@crowding}
      viewBox="{@across.start} {@down.start} {@across.length} {@down.length}"
    >
      for center in board.possible key center.label() {
        <polygon
          class="tile"
          class.complete={@complete.has(center)}
          class.restored={restored.has(center)}
          points={tile_corners}
          transform={place(center)}
        />
      }
      children()
      if route is some(found) { <polyline class="route-line" points={corners_of(found)}/> }
      if board.base is some(base) {
        <g class="base" role="img" aria-label="Base at {base.label()}" transform={place(base)}>
          <path class="house" d={house_outline}/>
        </g>
      }
      for tank in board.tanks if chosen == [tank.number] {
        <polygon class="neighbors" points={neighbor_corners} transform={place(tank.site)}/>
      }
      for tank in board.tanks {
        <TankMark tank={tank} is_chosen={chosen.has(tank.number)} on.pick={on.pick(tank)}/>
      }
      if route is some(found) {
        for i, tank in found.tanks { <StopMark tank={tank} position={i + 1}/> }
      }
    </svg>
  </Zoomable>
}

fn corners_of(route: TripRoute) -> Text {
  sites = [route.start?.site else route.base] + route.tanks.map(tank => tank.site) + [route.base]
  sites.map(site => "{x_of(site)},{y_of(site)}").join(" ")
}

// The base may be far from the tanks, or from the origin, where the first of them is offered a
// site.
fn sites_on(board: Board) -> List<Site> {
  var sites = board.tanks.map(tank => tank.site)
  if sites.is_empty() { sites.push(Site { column: 0, row: 0 }) }
  if board.base is some(base) { sites.push(base) }
  sites
}

data Span { start: Int, length: Int }

// The margin leaves room for a ring of free sites, and keeps a small array from looking huge.
fn span(positions: [Int]) -> Span {
  (low, high) = (positions.min() else 0, positions.max() else 0)
  length = max(high - low + 180, 480)
  Span { start: (low + high - length) / 2, length }
}

// A thousand tab stops would be no use, so the keyboard reaches a tank by the search field instead.
view TankMark(tank: Tank, is_chosen: Bool, on.pick) {
  <g
    class="tank"
    class.chosen={is_chosen}
    role="button"
    aria-label="{words.label(tank)}, {words.status(tank.status).lower_ascii()}"
    transform={place(tank.site)}
    tabindex="-1"
    on.click={on.pick()}
    on.keydown.enter={on.pick()}
  >
    <title>{words.label(tank)}</title>
    <circle class="target" r="24"/>
    <Symbol status={tank.status}/>
    <text class="tank-number" y={if tank.status is :working { "18" } else { "25" }}>
      "{tank.number}"
    </text>
  </g>
}

// It sits on the tank's shoulder, so that the tank's own mark still shows.
view StopMark(tank: Tank, position: Int) {
  <g
    class="stop-mark"
    role="img"
    aria-label="Stop {position}: {words.label(tank)}"
    transform={place(tank.site)}
  >
    <g transform="translate(16 -16)">
      <g class="counter"><circle r="13"/><text y="6">"{position}"</text></g>
    </g>
  </g>
}

pub view FreeSite(site: Site, is_chosen: Bool, on.pick) {
  <g
    class="free"
    class.chosen={is_chosen}
    role="button"
    aria-label="Free site at {site.label()}"
    transform={place(site)}
    tabindex="-1"
    on.click={on.pick()}
    on.keydown.enter={on.pick()}
  >
    <title>"Free site at {site.label()}"</title>
    <circle class="target" r="24"/>
    <path class="plus" d="M-7 0h14M0-7v14"/>
  </g>
}

// Each status has its own shape, so that it doesn't depend on color.
view Symbol(status: Status) {
  match status {
    :working => <circle class="mark-working" r="6"/>
    :unreported => <circle class="mark-unreported" r="10"/>
    :down => {
      <circle class="mark-down" r="15"/>
      <path class="glyph" d="M-5.5-5.5l11 11m0-11l-11 11"/>
    }
    :claimed => {
      <rect class="mark-claimed" x="-14" y="-14" width="28" height="28" rx="7"/>
      <path class="glyph" d="M-4.5 8V-7.5h11l-3 4l3 4h-11"/>
    }
  }
}

pub view Legend(shows_restored: Bool, shows_base: Bool) {
  <ul class="legend" aria-label="Legend">
    for status in Status.all {
      <li>
        <svg viewBox="-18 -18 36 36" aria-hidden="true"><Symbol status={status}/></svg>
        {words.status(status)}
      </li>
    }
    <li><Swatch class="swatch complete"/>"Center of a complete hexagon"</li>
    <li><Swatch class="swatch"/>"Incomplete"</li>
    if shows_restored {
      <li><Swatch class="swatch restored"/>"Would be restored"</li>
    }
    if shows_base {
      <li>
        <svg viewBox="-36 -38 72 72" aria-hidden="true">
          <path class="house" d={house_outline}/>
        </svg>
        "Base"
      </li>
    }
  </ul>
}

view Swatch(...polygon) {
  <svg viewBox="-36 -36 72 72" aria-hidden="true"><polygon points={tile_corners} .../></svg>
}
