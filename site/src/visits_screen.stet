// The repairs that have been claimed, soonest first.
import time
import ../../share/grid { Site }
import ../../src/account
import ../../src/board
import ../../src/tanks { Tank }
import ./frame { Shell }
import ./tank_actions { TankActions }
import ./tank_parts { ClaimBadge, Gain, OutageLine }
import ./trips

view VisitsScreen() at "/visits" in Shell {
  live me = await Server.account.me()
  live overview = await Server.board.overview()
  live working = trips.working_sites(@overview.tanks)
  live claimed = @overview.tanks
    .filter(tank => tank.status is :claimed)
    .sorted_by(tank => tank.visit?.day else @overview.today)
  live mine = @claimed.filter(tank => tank.visit?.is_mine == true)
  live others = @claimed.filter(tank => tank.visit?.is_mine == false)

  <title>"Visits"</title>
  <main class="flow">
    <header>
      <hgroup>
        <h1>"Visits"</h1>
        <p>"A claimed repair adds nothing to the count until its technician confirms it."</p>
      </hgroup>
    </header>
    if @me.role is not :observer {
      <section class="my-visits">
        <h2>"Yours"</h2>
        if @mine.is_empty() {
          <p class="empty">
            "You haven't claimed a repair. " <a href="/">"See which would help most"</a>
          </p>
        } else if @mine.size > 1 {
          <p class="together">
            "Together they'd restore {trips.restored_by(@working, @mine).size.with_noun("hexagon", "hexagons")}. "
            <a href={trips.address_of(@mine)}>"See them on the map"</a>
          </p>
        }
        <VisitCards tanks={@mine} working={@working} today={@overview.today}/>
      </section>
    }
    <section class="other-visits">
      <h2>
        if @me.role is :observer { "The team's" } else { "The rest of the team's" }
      </h2>
      if @others.is_empty() { <p class="empty">"No visits are planned."</p> }
      <VisitCards tanks={@others} working={@working} today={@overview.today}/>
    </section>
  </main>
}

view VisitCards(tanks: List<Tank>, working: Set<Site>, today: time.Date) {
  <ul class="visits" tabindex="-1">
    for tank in tanks {
      <li class="card stack">
        <div class="outlook">
          <Gain hexagons={trips.restored_by(working, [tank]).size}/>
          <div class="about">
            <h3><a href="/?tank={tank.number}">{tank.name}</a></h3>
            <small class="muted"><OutageLine tank={tank} today={today}/></small>
            <ClaimBadge tank={tank} today={today}/>
          </div>
        </div>
        if not tank.note.is_blank() { <p class="note">{tank.note}</p> }
        <TankActions tank={tank} today={today} offers_reports={false}/>
      </li>
    }
  </ul>
}
