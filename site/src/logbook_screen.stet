// How the count has gone lately, and every change that anyone has made.
import ../../src/logbook
import ./entries { EntryList }
import ./frame { Shell }
import ./trend_chart { TrendChart }

view LogbookScreen(before: Text? = none) at "/logbook" in Shell {
  live page = await Server.logbook.page(before)
  live trend = await Server.logbook.trend()

  <title>"Logbook"</title>
  <main class="flow">
    <header><h1>"Logbook"</h1></header>
    if @trend.size > 1 and before is none {
      <section>
        <h2>"Complete hexagons at the end of each day"</h2>
        <TrendChart counts={@trend}/>
      </section>
    }
    <section>
      <h2>
        if before is none { "Latest changes" } else { "Earlier changes" }
      </h2>
      if @page.entries.is_empty() { <p class="empty">"Nothing has been recorded yet."</p> }
      <EntryList entries={@page.entries} names_tanks={true}/>
      <nav class="row" aria-label="Pages">
        if before is not none { <a href="/logbook">"Latest entries"</a> }
        if @page.next is some(next) {
          <a href="/logbook?before={next}" class="end">"Older entries"</a>
        }
      </nav>
    </section>
  </main>
}
