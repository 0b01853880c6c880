// The first screen: the figures, the map and the ranking.
import icons { Icon }
import ../../src/board { Board }
import ../../src/tanks { Status }
import ./array_map { ArrayMap, Legend }
import ./layout { Shell }
import ./ranking_panel { RankingPanel }
import ./trips

view BoardScreen() at "/" in Shell {
  live overview = await Server.board.overview()
  var previewed: List<Int> = []
  live working = trips.working_sites(@overview.tanks)
  live restored = trips.restored_by(@working, @overview.tanks.filter(it => @previewed.has(it.number)))

  if @overview.tanks.is_empty() {
    <NoTanks/>
  } else {
    <main class="workspace">
      <h1 class="sr-only">"Board"</h1>
      <Figures overview={@overview}/>
      <section class="map-pane" aria-label="Map">
        <div class="map-frame">
          <ArrayMap board={@overview} chosen={@previewed} restored={@restored}/>
        </div>
        <Legend shows_restored={true}/>
      </section>
      <aside class="side-panel"><RankingPanel board={@overview} on.preview={@previewed = value}/></aside>
    </main>
  }
}

view Figures(overview: Board) {
  fn count(status: Status) -> Int { overview.tanks.count(tank => tank.status == status) }

  <dl class="figures">
    <div class="headline">
      <dt>"Complete hexagons"</dt>
      <dd><strong>{overview.complete.size.with_commas()}</strong>" of {overview.possible.size.with_commas()}"</dd>
    </div>
    <div>
      <dt>"Tanks working"</dt>
      <dd><strong>{count(:working).with_commas()}</strong>" of {overview.tanks.size.with_commas()}"</dd>
    </div>
    <div>
      <dt>"Down"</dt>
      <dd>
        <strong>{(count(:down) + count(:claimed)).with_commas()}</strong>
        if count(:unreported) > 0 { " and {count(:unreported).with_commas()} unreported" }
      </dd>
    </div>
    <div>
      <dt>"Repairs claimed"</dt>
      <dd>
        <strong>{count(:claimed).with_commas()}</strong>
        if count(:claimed) > 0 { " worth +{overview.claimed_gain.with_commas()} once confirmed" }
      </dd>
    </div>
  </dl>
}

view NoTanks() {
  <main class="flow narrow">
    <div class="empty">
      <Icon name={icons.hexagon}/>
      <h1>"No tanks have been laid out yet."</h1>
      <p>"Once a coordinator has added them, the map and the ranking of repairs will be here."</p>
    </div>
  </main>
}
