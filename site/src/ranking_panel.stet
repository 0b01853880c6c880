// The repairs, best first.
import time
import ../../share/shown_tank { Tank }
import ../../src/board { Board }
import ../../src/ranking { Repair }
import ./tank_parts { ClaimBadge, Gain, OutageLine }
import ./trips

table Kind     | label: Str {
  every_repair | "All"
  singles      | "Single tanks"
  pairs        | "Pairs"
}

// `alone` has what each of the tanks would restore by itself.
data Row { key id: Text, tanks: List<Tank>, alone: List<Int>, gain: Int }

const rows_at_a_time = 25

// These are kept while the person looks at a tank and comes back.
var kind = Kind.every_repair
var hides_claimed = false

// `on.preview` has the tanks of the row that's pointed at, or none of them.
pub view RankingPanel(board: Board, on.preview: List<Int>) {
  var limit = rows_at_a_time
  live rows = rows_of(board).filter(row => is_wanted(row, @kind, @hides_claimed))

  <hgroup>
    <h2>"Repairs, best first"</h2>
    <p>"Each gain is the hexagons that would be restored if only that repair were made."</p>
  </hgroup>
  <div class="row">
    <div class="segmented" role="group" aria-label="Repairs to list">
      for choice in Kind.all {
        <button class="small" aria-pressed={choice == @kind} on.click={@kind = choice}>
          {choice.label}
        </button>
      }
    </div>
    <label class="end"><input type="checkbox" checked={edit @hides_claimed}/>"Hide claimed"</label>
  </div>
  if board.repairs.is_empty() {
    <p class="empty">"No tank is reported down."</p>
  } else if @rows.is_empty() {
    <p class="empty">"There are no repairs of this kind."</p>
  }
  <ol class="repairs" on.pointerleave={on.preview([])} on.focusout={on.preview([])}>
    for row in @rows[..min(@rows.size, @limit)] {
      <RepairRow
        row={row}
        today={board.today}
        on.preview={on.preview(trips.numbers_of(row.tanks))}
      />
    }
  </ol>
  if @rows.size > @limit {
    <button on.click={@limit += rows_at_a_time}>"Show more ({@rows.size - @limit} left)"</button>
  }
}

view RepairRow(row: Row, today: time.Date, on.preview) {
  <li on.pointerenter={on.preview()} on.focusin={on.preview()}>
    <a href={trips.address_of(row.tanks)}>
      <Gain hexagons={row.gain}/>
      <div class="about">
        <strong>{row.tanks.map(tank => tank.name).join(" + ")}</strong>
        <small>
          if row.tanks is [tank] {
            <OutageLine tank={tank} today={today}/>
          } else {
            {pair_line(row)}
          }
        </small>
        if row.tanks.size > 1 and row.alone.sum() == 0 {
          <span class="badge warning">"Only helps together"</span>
        }
        for tank in row.tanks {
          <ClaimBadge tank={tank} today={today} names_tank={row.tanks.size > 1}/>
        }
      </div>
    </a>
  </li>
}

fn pair_line(row: Row) -> Text {
  apart = row.alone.map(gain => "{gain}").join(" + ")
  "Pair · {apart} apart, and {row.gain - row.alone.sum()} more together"
}

fn rows_of(board: Board) -> List<Row> {
  by_number = Map.of(board.tanks, tank => (Int(tank.number), copy tank))
  singles = board.repairs.filter(repair => repair.second is none)
  alone = Map.of(singles, repair => (repair.first.number, repair.gain))
  board.repairs.map(repair => {
    numbers = numbers_in(repair)
    Row {
      id: trips.write(numbers),
      tanks: numbers.map(number => by_number.get(number) else panic("a ranked tank is listed")),
      alone: numbers.map(number => alone.get(number) else panic("each tank is ranked alone too")),
      gain: repair.gain,
    }
  })
}

fn numbers_in(repair: Repair) -> List<Int> {
  if repair.second is some(second) {
    [repair.first.number, second.number]
  } else {
    [repair.first.number]
  }
}

// A pair is still on offer while either of its tanks is.
fn is_wanted(row: Row, wanted: Kind, without_claimed: Bool) -> Bool {
  if without_claimed and row.tanks.all(tank => tank.status is :claimed) { return false }
  match wanted {
    :every_repair => true
    :singles => row.tanks.size == 1
    :pairs => row.tanks.size == 2
  }
}
