// A trip's route, in the array of 61 whose base is at column 0, row -5.
import test_tabs { BrowserTab, css }
import server/scenarios { wait }
import ../main { play }
import ../team { press, report_fault, set_base, tank, team_with_base, working_team }

with scenarios, test_tabs

// The route that's listed inside `within`. `legs` ends with the way home.
pub fn expect_route(tab: BrowserTab, within: Str, numbers: [Int], legs: [Int], so_far: [Int]) {
  steps = legs.map(leg => leg.with_noun("step", "steps"))
  expect tab.texts(css("{within} .stops a")) == numbers.map(number => "T{number}")
  expect tab.texts(css("{within} .place")) == List.filled_by(numbers.size, i => "{i + 1}")
  expect tab.texts(css("{within} .leg"))
    == List.filled_by(numbers.size, i => "{steps[i]} · {so_far[i]} hexagons so far")
  expect tab.texts(css("{within} .totals dd"))[..2] == [steps[numbers.size], "{legs.sum()} steps"]
}

// The route beside the map, whose stops the map numbers in the same order.
pub fn expect_trip(tab: BrowserTab, numbers: [Int], legs: [Int], so_far: [Int]) {
  expect_route(tab, ".side-panel", numbers, legs, so_far)
  expect tab.count(css(".stop-mark")) == numbers.size
  for i, number in numbers {
    expect tab.texts(css(".stop-mark[aria-label='Stop {i + 1}: T{number} ({number})']"))
      == ["{i + 1}"]
  }
}

test "tanks that are picked on the map, in any order, are listed and drawn in driving order" {
  picks = each([27, 35, 48, 72], [72, 35, 48, 27])
  play(() => {
    tab = team_with_base(down: picks).ana.open_tab("/?trip={picks[0]}")
    for number in picks[1..] { tab.click("T{number} ({number}), down") }
    expect_trip(tab, [27, 48, 72, 35], legs: [4, 3, 6, 4, 3], so_far: [3, 8, 13, 20])
    expect tab.texts(css(".route-start")) == ["From the base"]
    expect tab.attribute(css(".route-line"), "points")
      == "-150,260 30,156 150,52 -120,-104 -60,104 -150,260"
  })
}

test "a route shows each stop's fault and note, and counts the faults" {
  play(() => {
    team = team_with_base(down: [27, 63, 65])
    report_fault(team.bo, [27], :water_leak, "Liner torn")
    tab = team.observer.open_tab("/?trip=65-63-27")
    expect tab.texts(css(".stops small")) == [
      "No. 27 · Water leak · down since today",
      "No. 63 · Battery · down since today",
      "No. 65 · Battery · down since today",
    ]
    expect tab.texts(css(".stops li:first-child .note")) == ["Liner torn"]
    expect tab.texts(css(".totals dd")) == ["6 steps", "16 steps", "Battery × 2, Water leak × 1"]
  })
}

test "there's no route until the base is set, and then it follows the base" {
  play(() => {
    team = working_team(tanks: 61, down: [27])
    tab = team.ana.open_tab("/?trip=27")
    expect tab.texts(css(".no-route")) == ["There's no route until a coordinator sets the base."]
    expect tab.count(css(".leg, .place, .totals, .route-line, .stop-mark")) == 0
    press(tab, ["Claim T27", "Claim", "T27", "Release", "Release claim"])
    expect tank(team.ana, 27).status is :down

    tab.visit("/?trip=27")
    for (column, row, steps) in [(0, -5, 4), (2, -3, 0)] {
      set_base(team, column, row)
      wait(5s)
      expect_trip(tab, [27], legs: [steps, steps], so_far: [5])
    }
  })
}

test "a trip of nine is too long to order but can be claimed, and one of eight has a route" {
  play(() => {
    row = [51, 52, 53, 54, 55, 56, 57, 58, 59]
    team = team_with_base(down: row)
    tab = team.ana.open_tab("/?trip=51-52-53-54-55-56-57-58-59")
    expect tab.texts(css(".outlook .gain")) == ["+19"] and tab.count(css(".stops li")) == 9
    expect tab.texts(css(".no-route"))
      == ["This trip is too long to order. A route has up to 8 stops."]
    expect tab.count(css(".leg, .place, .totals, .route-line, .stop-mark")) == 0

    press(tab, ["Claim all 9", "Claim", "Take out T59"])
    expect row.all(number => tank(team.bo, number).status is :claimed)
    expect_trip(tab, row[..8], legs: [5, 1, 1, 1, 1, 1, 1, 1, 8], so_far: [
      0, 0, 3, 6, 9, 12, 15, 18,
    ])
  })
}
