// A bar for each day's count of hexagons.
import locale
import ../../src/logbook { DayCount }

// Bars start from zero, so the count is written above each that differs from the day before.
pub view TrendChart(counts: List<DayCount>) {
  live highest = max(1, counts.map(count => count.hexagons).max() else 1)

  <ol class="trend">
    for i, count in counts key i {
      label = "{locale.date(count.day, :month_and_day)}: {count.hexagons.with_commas()}"
      is_news = i == 0 or i == counts.size - 1 or counts[i - 1].hexagons != count.hexagons
      <li aria-label={label} title={label}>
        if is_news { <span class="value">{count.hexagons.with_commas()}</span> }
        <span class="bar" style.height="{100 * count.hexagons / @highest}%"></span>
      </li>
    }
  </ol>
  if counts.first() is some(first) {
    <div class="row axis">
      <span>{locale.date(first.day, :month_and_day)}</span><span class="end">"Today"</span>
    </div>
  }
}
