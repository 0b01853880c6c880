// The coordinator's screen for the layout.
import test_tabs { css }
import server/scenarios
import ../../share/hexagons { at }
import ../layout { NewTank }
import ../main { play }
import ../team { lay_out, new_team, tank }

with scenarios, test_tabs

test "the coordinator starts an array by picking free sites" {
  play(() => {
    team = new_team()
    tab = team.coordinator.open_tab("/")
    tab.click("Lay out the array")
    tab.click("Free site at column 0, row 0")
    tab.type("Name", "Alba")
    tab.click("Add tank")
    expect tab.count(css(".free")) == 6

    tab.click("Free site at column -1, row 1")
    expect tab.value("Number") == "2"
    tab.type("Name", "Beto")
    tab.type("Number", "1")
    tab.click("Add tank")
    expect tab.is_visible("Number 1 already belongs to Alba.")
    tab.type("Number", "2")
    tab.click("Add tank")
    expect tank(team.ana, 2).site == at(-1, 1) and tab.count(css(".free")) == 8
  })
}

test "a tank is renamed and moved to a picked site, and then removed" {
  play(() => {
    team = new_team()
    lay_out(team, tanks: 7)
    tab = team.coordinator.open_tab("/layout")
    tab.click("T56 (56), unreported")
    tab.type("Name", "Alba")
    tab.click("Free site at column 2, row -1")
    tab.click("Save")
    expect tank(team.ana, 56).site == at(2, -1) and tab.count(css(".tile")) == 0

    tab.click("Alba (56), unreported")
    tab.click("Remove Alba")
    tab.click("Remove")
    expect tab.count(css(".tank")) == 6
  })
}

test "a new tank's name stays when another site is picked for it" {
  play(() => {
    team = new_team()
    lay_out(team, tanks: 1)
    tab = team.coordinator.open_tab("/layout")
    tab.click("Add a tank")
    tab.type("Name", "Alba")
    tab.click("Free site at column -1, row 1")
    expect tab.value("Name") == "Alba"
  })
}

test "picking the same site again undoes a column that was typed" {
  play(() => {
    tab = new_team().coordinator.open_tab("/layout")
    tab.click("Add a tank")
    tab.type("Column", "9")
    tab.press_in("Free site at column 0, row 0", "enter")
    expect tab.value("Column") == "0"
  })
}

test "no site is offered beyond the last row" {
  play(() => {
    coordinator = new_team().coordinator
    coordinator.send(Server.layout.add(NewTank { number: 1, name: "Alba", column: 0, row: 200 }))
    tab = coordinator.open_tab("/layout")
    expect not tab.is_visible("Free site at column -1, row 201") and tab.count(css(".free")) == 4
  })
}

test "a mistake in a pasted list is explained, and the list stays to be corrected" {
  play(() => {
    tab = new_team().coordinator.open_tab("/layout")
    field = css("textarea")
    tab.click("Paste a list")
    tab.type(field, "number,name,column,row\n1,Alba,0,0\n2,Beto,x,0")
    tab.click("Add tanks")
    expect tab.is_visible("Check “column” on line 3: must be a whole number")
    tab.type(field, tab.value(field).replace("x", "1"))
    tab.click("Add tanks")
    expect tab.count(css(".tank")) == 2 and not tab.is_visible("Load the sample array")
  })
}

test "the sample has a pair that only helps together" {
  play(() => {
    tab = new_team().coordinator.open_tab("/layout")
    tab.click("Load the sample array")
    tab.click("Board")
    expect tab.is_visible("Only helps together")
  })
}

test "a technician has no link to the screen, and is turned away from its address" {
  play(() => {
    tab = new_team().ana.open_tab("/")
    expect not tab.is_visible("Layout") and not tab.is_visible("Lay out the array")
    tab.visit("/layout")
    expect tab.is_visible("Go to the board") and tab.count(css(".free")) == 0
  })
}

type Input = name | number | column | pick_north | pick_south
type Inputs = List<Input> where 3 <= it.size <= 6

test "in whatever order a tank's form is filled in, it keeps the last word on each field" (
  inputs: Inputs,
) {
  set_time_limit(5m)
  is_new = each(true, false)
  play(() => {
    team = new_team()
    lay_out(team, tanks: 1)
    tab = team.coordinator.open_tab("/layout")
    tab.press_in(
      if is_new { "Free site at column 1, row 0" } else { "T55 (55), unreported" },
      "enter",
    )
    tab.type("Name", "Alba")
    var expected = NewTank {
      number: if is_new { 56 } else { 55 },
      name: "Alba",
      column: Int(is_new),
      row: 0,
    }

    for input in inputs {
      match input {
        :name => {
          tab.type("Name", "Beto")
          expected.name = "Beto"
        }
        :number => if is_new {
          tab.type("Number", "7")
          expected.number = 7
        }
        :column => {
          tab.type("Column", "9")
          expected.column = 9
        }
        :pick_north | :pick_south => {
          (expected.column, expected.row) = (0, if input is :pick_north { 1 } else { -1 })

          // Two clicks in a row would zoom the map.
          tab.press_in("Free site at column 0, row {expected.row}", "enter")
        }
      }
    }

    tab.click(if is_new { "Add tank" } else { "Save" })
    saved = tank(team.ana, expected.number)
    expect saved.name == expected.name and saved.site == at(expected.column, expected.row)
  })
}
